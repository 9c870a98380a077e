# Reviews

## 2027-01-08, of 56417b8

Two bugs, both in the game's rules. I saw no lost data, panic or slow request, and nobody could read or change what isn't theirs.

In each example, Ann and Bea host a fresh season of seven nights, and the guests named are newcomers who are amiable and have no opinions, except as stated. Only the hosts who are named make a plan.

### Bugs

**1. A quarrel ignores that evening's gossip, and can be blamed on the innocent neighbor.**
- Input: Mr Gorse thinks -30 of Mr Fenn and 40 of Ann. The narrator starts "He is kind." about Fenn, with a sway of 40 and Mr Ash as its witness. On night 1, Ann seats Ash, Gorse and Fenn.
- Right: README.md puts the gossip (step 4) before the quarrels (step 5). Ash's story takes Gorse to 10, so neither neighbor is an enemy, and they warm to 18 and 8. If quarrels are meant to go by how guests felt on arriving, which neither README.md nor NOTES.md says, the quarrel is Gorse's doing, since Fenn never had anything against him.
- Seen: they quarrel, ending at 0 and -10, and each cools toward Ann. The new scandal is about Fenn: "Mr Fenn was heard at dinner to call Mr Gorse an upholstered goose." Both letters say "I can't think what I have done to" the other.
- It goes the other way too. Gorse thinks -20 of Fenn and 40 of Ann, who seats Gorse and Fenn and tells Gorse a slander of Fenn. That makes -45, so they should quarrel. They warm to each other instead (-37 and 8), and Ann overhears nothing.
- In random play, the gossip should have changed how 65 of 4,077 pairs of neighbors got on.

**2. A story that differs only by an apostrophe, or other punctuation inside a word, sways twice.**
- Input: on night 1, Ann seats Mr Ash and invents "He can't cook." about Mr Fenn. On a later night she seats him and invents "He cant cook."
- Right: NOTES.md says that stories are the same "whatever the case, spacing, punctuation or invisible characters". So by rule 4, nothing is told and Ash stays at -25. That's what happens with "He can't cook", without the period.
- Seen: Ash falls to -50, and is flattered again. The same spelling starts the slander again after it has been exposed, which README.md rules out.
- The narrator's second copy gets 201 in place of 409 `old_story` too, and took a listener from -20 to -40. These pairs were also accepted: "M.P." and "MP", "ill-bred" and "illbred", "1,000" and "1000", and a Chinese sentence with and without its comma. So were the names "Mr O'Hara" and "Mr OHara", in one town.
- The harm is small, since a rewording is a new story anyway.

### For the owner to decide
These are gaps that README.md or NOTES.md already names. I tried each.

- **Should a slander be so easy to spot?** Unless the narrator adds stories, one on a desk is a slander just when its `sway` is -25 and its `id` is at least 27 plus the number of hosts. That was right for all 132 that it picked out in random play. For 43 of them, the last guest in `passed_through` had dined with only one possible rival, who was always the inventor. NOTES.md counts this as inference, but it leaves little of rule 11 against a host who knows the trick.
- **Should `passed_through` stop short of a rival?** It's the open question in NOTES.md, and it lets the ticket's complaint still happen. Mr Ash tells Bea, who confides in Mr Birch, who tells Ann. Ann's list is `["Mr Birch"]`, with no sign that it's cut short. She confides the story to Ash, and gets "I already knew that".
- **Should wrong sign-up codes be limited?** One connection tried 2,000 in a quarter of a second, and none was held off. A random code is safe from that, and a common phrase isn't.
- **Should members be able to fill the server?** Fifty of the largest seasons took 170 MB, about as README.md says. With `STET_MEMORY=128M`, plans in the 27th got 507. Another season's small plan was still accepted, and its night still passed.

### What I tried
All of it was over HTTP, on the built server.

- 120 random seasons (1,088 nights, 1 to 6 hosts, with newcomers, slanders and denunciations) against a separate model. Every table, opinion, telling, verdict and `passed_through` agreed, once the model went by bug 1's timing of quarrels.
- Strangers, a repeated request, twelve calls at once for one night, ten members at once for six places, and the 51st season.
- Closing an account with plans in 50 full seasons, and signing up again under a closed account's name.
- Huge, negative and fractional numbers, unknown and doubled fields, odd Unicode in names and stories, and odd sign-up codes.
- Killing the server across a nightfall, and a season that ends by the clock after its narrator has left.
- Starting it on data from before there were slanders, with a plan waiting.
- Full towns with nearly all their stories about one guest, at the greatest length and in several scripts. The slowest night took 61 ms.

## 2027-01-08, of 1bafe6e

The code is the same as in the review above, so its two bugs stand. This one looked where that didn't, and found one more, which takes very large seasons and a tight memory limit. The examples are set up as above.

### Bugs

**1. A closed account can stay in all its seasons, and go on giving dinners, on a server that isn't full.**
- Input: set `STET_MEMORY=256M`. One narrator and six hosts play 50 of the largest seasons (40 guests, 300 stories, the longest names and texts) through night 29 of 30. The server says that it uses 131 MB, and still accepts plans and new seasons. One host plans night 30 in each, and then sends `DELETE /me`.
- Right: NOTES.md says that "closing an account leaves every season", and that a host who leaves "loses tonight's plan". So none of those dinners is held. The member is within their quota, and README.md puts that at about 180 MB.
- Seen: the request gets 204, but they leave no season. The log says "members.clean_up_removed is stuck … it ran out of memory", 64 times in two minutes. After a restart, the narrator brought on night 30, and the closed account gave its dinner in all 50 seasons. No player is told that anything failed.
- It also happens with 30 such seasons at 128M. It doesn't at 320M or more, or if the players leave one season at a time. Other players' plans were still accepted meanwhile.

### For the owner to decide
- **Should a season of one night be allowed?** It deals aims that can't be won in the time. Nobody won in 6,000 such seasons, with no rival and random plans built around the aim's guests. The Doctor has to think 60 of Miss Dove, and never got past 33. README.md's "each aim can be won" is tested only at seven nights.
- **Should confiding an old story do anything?** README.md calls it "a waste" to confide in someone in `passed_through`, but it decides what they tell. Mr Ash has told Ann a scandal about Miss Elm (-20), and also knows a kind story (40). Ann seats Ash and Mr Birch, who ends at 40 of Miss Elm, or at -20 if she confides the scandal back to Ash. That follows step 4, so it may be the advice that should change.
- **Should a guest write "I find myself cooling toward" someone they've just warmed to?** Hosts plan by the letters, and 306 of 3,541 such postscripts came on a night when that opinion rose. NOTES.md allows that a dinner can outweigh the cooling, but sometimes there was no cooling at all. Ash, Birch and Cole each think 40 of Miss Elm. Ash thinks -40 of Cole, and Birch 29. Ann seats Ash and Miss Elm. Ash goes from 0 to 1 of Birch, and writes that he's cooling toward him.
- **Should a quarrel be news to its victim?** Gorse calls Fenn a name to his face, and Fenn falls to -10 of him. The next night Ann confides that story to Fenn, who is "honored" by it, and falls to -25.
- **Should README.md say more of what a full server refuses?** It mentions only plans. Filled at 96M, it also refused logging in (503), leaving a large season (507) and the narrator's bringing on its night (507), even after a restart. Nights did still fall by the clock.
- **Should a blank that isn't a space count as a word?** A host may join as "Ann" followed by U+2800, the Braille blank, beside Ann, or as that blank alone. It makes a new story too. So does leaving a space out, as in "know nothing" and "knownothing", which belongs with bug 2 above.

### What I tried
All of it was over HTTP, on the built server. Apart from the above, it behaved.

- 13,885 letters from 150 random seasons, comparing what they say of cooling, enemies and confidences with the chronicle.
- 200 seasons of 30 nights in which nobody gave a dinner. No aim was ever met.
- Data files cut short, altered, removed, replaced while in use and reached through a link, a second server on the same data, and a file that couldn't grow. Each lost nothing, was refused, or was reported in the log.
- Upgrading from c902235 and e962573, with seasons at every stage and names that are now refused, and then trying to go back.
- Idempotency keys: a late repeat, a rival's use of the same key, and a repeat after a crash.
- 3,000 seasons that fell due during an outage. Each passed one night, with its plan, within about a second.
- 32 connections saving plans in a largest season, while another season was played. Its slowest plan took 31 ms.
- Closing an account while joining a season, logging out across a crash, `HOSTS`, odd paths, and README.md's first night.
