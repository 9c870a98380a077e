# Reviews

## 2027-01-08, of 56417b8

Two bugs, both in the game's rules. I saw no lost data, panic or slow request, and nobody could read or change what isn't theirs.

In each example, Ann and Bea host a fresh season of seven nights, and the guests named are newcomers who are amiable and have no opinions, except as stated. Only the hosts who are named make a plan.

### Bugs

**1. A quarrel ignores that evening's gossip, and can be blamed on the innocent neighbor.**
- Input: Mr Gorse thinks -30 of Mr Fenn and 40 of Ann. The narrator starts "He is kind." about Fenn, with a sway of 40 and Mr Ash as its witness. On night 1, Ann seats Ash, Gorse and Fenn.
- Right: README.md puts the gossip (step 4) before the quarrels (step 5). Ash's story takes Gorse to 10, so neither neighbor is an enemy, and they warm to 18 and 8. If quarrels are meant to go by how guests felt on arriving, which neither README.md nor NOTES.md says, the quarrel is Gorse's doing, since Fenn never had anything against him.
- Seen: they quarrel, ending at 0 and -10, and each cools toward Ann. The new scandal is about Fenn: "Mr Fenn was heard at dinner to call Mr Gorse an upholstered goose." Both letters say "I can't think what I have done to" the other.
- It goes the other way too. Gorse thinks -20 of Fenn and 40 of Ann, who seats Gorse and Fenn and tells Gorse a slander of Fenn. That makes -45, so they should quarrel. They warm to each other instead (-37 and 8), and Ann overhears nothing.
- In random play, the gossip should have changed how 65 of 4,077 pairs of neighbors got on.

**2. A story that differs only by an apostrophe, or other punctuation inside a word, sways twice.**
- Input: on night 1, Ann seats Mr Ash and invents "He can't cook." about Mr Fenn. On a later night she seats him and invents "He cant cook."
- Right: NOTES.md says that stories are the same "whatever the case, spacing, punctuation or invisible characters". So by rule 4, nothing is told and Ash stays at -25. That's what happens with "He can't cook", without the period.
- Seen: Ash falls to -50, and is flattered again. The same spelling starts the slander again after it has been exposed, which README.md rules out.
- The narrator's second copy gets 201 in place of 409 `old_story` too, and took a listener from -20 to -40. These pairs were also accepted: "M.P." and "MP", "ill-bred" and "illbred", "1,000" and "1000", and a Chinese sentence with and without its comma. So were the names "Mr O'Hara" and "Mr OHara", in one town.
- The harm is small, since a rewording is a new story anyway.

### For the owner to decide
These are gaps that README.md or NOTES.md already names. I tried each.

- **Should a slander be so easy to spot?** Unless the narrator adds stories, one on a desk is a slander just when its `sway` is -25 and its `id` is at least 27 plus the number of hosts. That was right for all 132 that it picked out in random play. For 43 of them, the last guest in `passed_through` had dined with only one possible rival, who was always the inventor. NOTES.md counts this as inference, but it leaves little of rule 11 against a host who knows the trick.
- **Should `passed_through` stop short of a rival?** It's the open question in NOTES.md, and it lets the ticket's complaint still happen. Mr Ash tells Bea, who confides in Mr Birch, who tells Ann. Ann's list is `["Mr Birch"]`, with no sign that it's cut short. She confides the story to Ash, and gets "I already knew that".
- **Should wrong sign-up codes be limited?** One connection tried 2,000 in a quarter of a second, and none was held off. A random code is safe from that, and a common phrase isn't.
- **Should members be able to fill the server?** Fifty of the largest seasons took 170 MB, about as README.md says. With `STET_MEMORY=128M`, plans in the 27th got 507. Another season's small plan was still accepted, and its night still passed.

### What I tried
All of it was over HTTP, on the built server.

- 120 random seasons (1,088 nights, 1 to 6 hosts, with newcomers, slanders and denunciations) against a separate model. Every table, opinion, telling, verdict and `passed_through` agreed, once the model went by bug 1's timing of quarrels.
- Strangers, a repeated request, twelve calls at once for one night, ten members at once for six places, and the 51st season.
- Closing an account with plans in 50 full seasons, and signing up again under a closed account's name.
- Huge, negative and fractional numbers, unknown and doubled fields, odd Unicode in names and stories, and odd sign-up codes.
- Killing the server across a nightfall, and a season that ends by the clock after its narrator has left.
- Starting it on data from before there were slanders, with a plan waiting.
- Full towns with nearly all their stories about one guest, at the greatest length and in several scripts. The slowest night took 61 ms.
