# A Season of Invitations

A comedy of manners, played over HTTP. Up to six rival hosts in Little Prattling each have a secret aim, such as reconciling the Finch cousins. Each day they invite guests, arrange a table and confide one story, which they may have made up. Overnight the guests choose a dinner, gossip with their neighbors and change their minds, and in the morning they write:

> Dear Lady Ashby, thank you for what was described as veal. Doctor Quill passes the salt agreeably. P.S. I find myself cooling toward Colonel Blunt, who is so thick with Mr Brass.

## Running it

    stet build
    tmp/main

It listens on `HOST` and `PORT` (127.0.0.1 and 8080), and keeps its data in the folder `DATA` (data). Behind a public name, list that in `HOSTS`.

**A public server should set `SIGN_UP_CODE`,** or else anyone who can reach it may sign up. Use a random code, such as `openssl rand -hex 16` prints, and give it to the people you ask. Wrong guesses aren't limited, so a common phrase could be found. It needs at least 12 characters, and the server won't start with a shorter or an empty one. Only signing up needs it, so you can change it without shutting any member out.

**The members you let in can still fill the server's memory,** at about 180 MB for 50 of the largest seasons, which is one member's quota. It's full at three quarters of `STET_MEMORY`, which is all of the container's or the machine's memory unless you set it. Players who are logged in can then still read, but it may refuse:

- Plans, and anything else that adds data (507).
- Logging in, signing up, and closing an account with a password (503).
- Leaving a large season, and the narrator's bringing on its night (507).

Nights mostly still fall by the clock. But a large season's night, or a closed account's leaving its seasons, may have to wait for memory, and the log then says that it's "stuck".

**To mend that, restart it with a higher limit,** such as `STET_MEMORY=1G`, on a machine that has that much. Nothing is lost, and whatever was waiting goes ahead. A restart alone may not help, and players may be unable to make room by leaving. So act when the log warns that "half of memory is used": raise the limit, or ask players to leave their finished seasons, since each is deleted only when its last player has left.

Here is a first night, in another shell, on a server with no code:

```sh
api() { token=$1 route=$2; shift 2; curl -s -w '\n' "127.0.0.1:8080$route" -H "Authorization: Bearer $token" "$@"; }
field() { sed -n "s/.*\"$1\":\"\([^\"]*\)\".*/\1/p"; }
nell=$(curl -s 127.0.0.1:8080/join --json '{"name":"nell","password":"a long password"}' | field token)
ann=$(curl -s 127.0.0.1:8080/join --json '{"name":"ann","password":"a long password"}' | field token)

announced=$(api $nell /seasons --json '{"title":"Spring"}')
season=/seasons/$(echo "$announced" | field id) code=$(echo "$announced" | field code)
api $ann $season/hosts --json '{"name":"Lady Ashby","code":"'$code'"}'
api $nell $season/begin -X POST

api $ann $season/desk
api $ann $season/nights/1/dinner -X PUT --json '{"seats":["Aunt Lavinia","Augusta Finch","Barnaby Finch"]}'
api $nell $season/nights/1 -X POST
api $ann $season/nights/1
```

## How a night goes

Each guest has an opinion of every guest and host, from -100 to 100. At 30 they count someone a **friend**, at 60 they're **devoted**, and at -30 they have an **enemy**. Hosts never see these numbers during play, and have to read the descriptions and the letters.

1. **Guests choose.** Each adds up their opinions of everyone on an invitation, with the host counted twice, and takes the best. If every total is below 0, they stay at home.
2. **They sit down,** in the order of `seats`, around a table with the host between the last and the first. Empty chairs are taken away, which can make unplanned neighbors.
3. **The host confides** a story that they've heard, or a slander that they've invented. If it's news, that guest likes the host better (+5).
4. **Guests gossip.** Each tells each neighbor, the host included, one story that the neighbor hasn't heard: the host's confidence first, and otherwise their most striking. What's heard at the table is passed on from the next night. Nobody harms a friend, praises an enemy, or talks about themselves or the listener. A story moves a guest's opinion of its subject by its `sway`, the first time that they hear it.
5. **Neighbors warm to each other** (+8), and everyone to the host (+3). But if either neighbor counts the other an enemy, they quarrel (-10 each, and -8 toward the host), and the host overhears a new story. A guest whom both count a friend, anywhere at the table, turns the quarrel into a truce (+16). Every pair is judged at one moment, once the table's confidence and gossip have all been heard, and before any warming or quarreling. A quarrel's story is about the angrier of the two.
6. **The whole town sleeps on it,** once any denunciations have been judged. A guest cools toward anyone who counts one of their enemies a friend (-2 for each, to -6), and otherwise warms to anyone who shares a friend (+1). That enemy or friend may be a host.

A `talkative` guest tells two stories, a `discreet` one repeats no scandal, a `credulous` one is swayed half as much again, a `skeptical` one half as much, and an `amiable` one is ordinary. Every host whose aim is met after the last night wins. A short season is allowed, though its aims may be out of reach.

A guest writes that they're **cooling toward** someone only if they think less of them in the morning than as the evening began, and that person counts one of the writer's enemies a friend. A letter has one postscript at most, so not every cooling is mentioned.

## How a story came to you

Each story on a desk has `passed_through`, a list of names, nearest first: the person in `heard_from`, then whoever told that person, and so on back. If Mr Ash told Mr Birch, who told Mr Cole, who told you, it's `["Mr Cole", "Mr Birch", "Mr Ash"]`. They all know the story, so confiding it to one of them neither sways nor flatters them, though it does make them lead with it at that dinner. Others may know it too, but only those on its way to you are listed.

- Only a first hearing counts. If both neighbors told you at one dinner, the list begins with the one in `heard_from`.
- A story that its witness told you, as with the three opening ones, lists that guest alone. One that nobody told you, such as a quarrel that you overheard or your own slander, has an empty list.
- **Until the season is over, the list stops short of a rival host,** since what they confide or invent is their secret. So the last guest listed may be the story's witness, or may have had it from a rival. The one rival who is named during play is the inventor of a slander that has been exposed. Once the season is over, every list goes back to the story's witness.

Seasons from before there was this field show it too, for the stories already on their desks.

## When two stories or names are the same

Two texts, or two names, are the same if they match once case is ignored and all spaces, punctuation and invisible characters are taken out, the Braille blank (U+2800) among them. So "now here" is the same as "nowhere", while a rewording, or a look-alike letter such as a Cyrillic M for a Latin one, is different.

- The town has a story already if it has the same text about the same person. The narrator then gets 409 `old_story`, and a slander isn't told.
- A name that's the same as a guest's or a host's gets 409 `name_taken`, and one with nothing left gets 400.
- Stories and names that are already saved stay as they are, even if they'd now be refused.

## Slanders

**A host may lie.** In place of `confide`, a plan may have `"invent": {"about": "Lady Orme", "text": "She cheats at whist.", "guest": "Mr Wisp"}`. The subject is any guest or host but the listener and the inventor, and the text is one line of 1 to 500 bytes, like the narrator's.

- Each host has one slander for every three nights of the season, rounded up. Their desk shows `slanders_left`.
- If that guest comes, one is spent. It becomes a story of sway -25, with the host as its witness, and is confided and spreads like any other. The town's limit of 300 stories doesn't stop it.
- If the guest stays away, or the town already has that story, nothing is told or spent. A plan is never refused for matching a story. If two hosts would start the same one on a night, the one with precedence does. That's the first to join on the first night, and passes to the next each night.
- Until it's exposed or the season is over, nothing tells a rival that the story is invented, or who began it. They have to work that out.

**A host may catch a liar.** Any plan may also have `"denounce": {"story": 31, "host": "Lady Ashby"}`, which names a story on their desk and a rival, even one who has left. It's judged after all the dinners and before the town sleeps, even if nobody came. Each host gets one judgment on each story.

- It's upheld only if that rival invented that story, which is then **exposed**. Each guest who has heard it, tonight included, gets back what it really took from their opinion of its subject: one who could only fall from -90 to -100 gets back 10. Those guests then cool toward the inventor (-10), and any who write thanks for that night remark on it.
- Otherwise every guest cools toward the accuser (-5).
- Several hosts may expose a story on one night. All are upheld, and it's exposed once.
- All of a night's giving back comes before these coolings, and opinions stay within -100 to 100.
- Nobody repeats an exposed story, and it can't be started again.
- A host can't denounce a slander about themselves, since they never hear it. So in a season of two hosts, a slander of the rival can't be exposed.

Every player's morning lists the `denunciations`, in that night's precedence, each with `by`, `host`, `story`, `about` and `upheld`, and never the text. A story on a desk says whether it's `exposed`, and one in the chronicle also says whether it was `invented`.

A plan that's refused leaves the earlier one standing, and one that's replaced or canceled spends nothing.

| Refusal | Why |
|-|-|
| 400 `one_confidence` | It has both `invent` and `confide` |
| 400 `not_invited` | The listener isn't in `seats` |
| 400 `unknown_person` | The subject is neither a guest nor a host |
| 400 `own_story` | The subject is the listener or the inventor |
| 400 `unknown_story` | The host hasn't heard that story, or there's none |
| 400 `not_a_rival` | It denounces its own host, or anyone but a host |
| 409 `no_slanders` | The host has none left |
| 409 `exposed` | It confides or denounces an exposed story |
| 409 `tried_already` | The host has had their judgment on that story, and it isn't exposed |

A season from before there were slanders goes on, with a full allowance for each host, and its past mornings list no denunciations. The older server can't read what this one saves, so back the data up first if you may want to go back.

## Routes

Bodies are JSON. `POST /join` and `POST /login` take a `name` and a `password`, and return the bearer token that the others need. If `SIGN_UP_CODE` is set, `POST /join` also takes a `sign_up_code`, which has to be exactly that text, or it gets 403 `bad_sign_up_code`. That isn't the code that a host joins a season with. `POST /logout` ends a session, `DELETE /me` closes an account, and `GET /healthz` is open to all. A refusal has an `error` code and a `message`.

| Route | Who | What it does |
|-|-|-|
| `POST /seasons` | any member | Announces a season, as its narrator: `title`, `nights` (1 to 30, or else 7) and `day_minutes` (1 to 10,080, or else 1,440). Returns its `id`, and the `code` to give to hosts |
| `GET /seasons` | any member | Lists their seasons |
| `POST /seasons/:id/hosts` | any member | Joins before it begins, with the `code` and a `name` to play under |
| `GET /seasons/:id` | player | The guests, the hosts, `tonight`'s number and its `nightfall`, and at the end the `winners` |
| `GET /seasons/:id/nights/:night` | player | Who dined where, the `denunciations`, and the host's own letters. The narrator gets everyone's |
| `DELETE /seasons/:id/me` | player | Leaves |
| `GET /seasons/:id/desk` | host | Their aim and its prospect (`distant`, `near` or `met`), the stories they've heard and whom each `passed_through`, their `slanders_left`, and tonight's plan |
| `PUT /seasons/:id/nights/:night/dinner` | host | Plans tonight: 1 to 8 `seats`, and optionally `"confide": {"story": 4, "guest": "Mr Wisp"}` with a story's `id` from the desk, or else `invent`. It may also `denounce`. `DELETE` cancels it |
| `POST /seasons/:id/begin` | narrator | Deals the aims, and starts the clock |
| `POST /seasons/:id/nights/:night` | narrator | Brings tonight on without waiting for the clock |
| `POST /seasons/:id/guests` | narrator | Introduces a character: `name`, `description`, and optionally `temperament`, and `thinks` and `thought_of`, which are like `{"Mr Wisp": -50}` |
| `POST /seasons/:id/stories` | narrator | Starts a story: `about`, `text`, `sway` (-40 to 40) and the guest who is its `witness` |
| `GET /seasons/:id/chronicle` | narrator, and hosts once it's over | Every aim and opinion, which stories were invented, and who told each to whom |

## What's proved, and what's tested

The numbers are those of the rules in NOTES.md. The proofs take the store's library on trust, and don't cover a request that crashes, or that's refused because the server's memory or disk is full.

**Who dines where (1 and 2).** It's proved, for every route and the clock, that a night which is recorded holds each saved plan once, and no other dinner. No guest is at two. Each is at one that they were invited to, and had no invitation whose company they liked better as the evening began. Nobody stays at home who had one totaling 0 or more. The morning shows those same tables. Ties, and who sits by whom, are only tested.

**How stories spread (3).** It's proved that everyone who has told a story was its witness or had been told it earlier, and that someone who is at no table hears nothing that night. That guests tell only their neighbors, and what they choose to tell, is only tested.

**The way that a story came (12).** It's proved that, by the season's record of who told whom, the first person in `passed_through` told the host, each later one told the one before, and the host isn't listed. The list follows first hearings, which never change, and goes all the way back, except that during play it stops just before a rival, unless they've been exposed as that story's inventor. That a dinner records the right teller, and which of two neighbors is first, are only tested.

**What moves an opinion (4).** It's proved that:
- Telling a story to someone who knows it changes nothing, and confiding it doesn't flatter them. No step of a season makes anyone forget one, and the same text about the same person can't be started as a second story. Which texts, or names, count as the same is only tested.
- A night's dinners move an opinion no further than the stories that are new to its holder, each counted once, plus the amounts in steps 3 and 5.
- Between nights, an opinion moves only by news, or as a newcomer arrives who holds it or is its subject.

The dinners' proof gives a limit. The exact result is only tested, as is what each temperament believes.

**Quarrels (13).** It's proved that at each dinner, every pair of neighbors is judged by the opinions that its confidence and gossip leave. They quarrel if and only if one then counts the other an enemy and no guest at the table is a friend to both. With such a friend they make a truce, and if neither is an enemy they warm. That those amounts are then applied in full, and whom a quarrel's story is about, are only tested.

**Overnight (5).** It's proved that each night of a season ends with step 6, once, for every guest including newcomers, and by exactly the amounts given there. So in that step a guest cools toward each friend of an enemy, unless already at -100, and toward nobody else. The evening's dinner can outweigh it.

**Postscripts (14).** It's proved that a guest's choice of postscripts has a cooling only toward someone whom they think less of than before, and who counts one of their enemies a friend. That "before" is as the evening began, and that the letter's words say the same, are only tested, by reading the letters of random seasons.

**Secrets (6).** It's proved that the overview, the desk, a morning, the chronicle and the answer to a plan, refusals included, don't show a host:
- A rival's letters, or who declined them.
- Until the season is over, a rival's aim, plan or confidences, a story that the host hasn't heard, or who told whom, beyond what `passed_through` lists.
- Until then too, unless a story is exposed, whether a rival invented it, or whether it began with the last guest in `passed_through`.

It isn't proved that a host can't work these out. The proof, in src/privacy.stet, shows that two saved seasons with different secrets get the same answers, provided that they agree on:
- Every opinion, table and verdict, and the number of stories.
- That host's own aim, plan and letters.
- Each story that the host has heard: its `id`, subject, text and `sway`, the way that it came, and whether it's exposed.

So any of those may give a secret away, and some do. Every slander has a sway of -25 and a later `id` than the town's opening stories, which is usually enough to spot one. That dealing the aims and playing a night let no more slip is only tested, by playing one season twice with a different plan, aim, confidence or slander for a rival. The other routes are only tested too, as is that each route passes on the real caller and request.

It's also proved that a host's desk has their plan and exactly the stories they've heard, that each invitation gets one letter, which thanks the host if and only if the guest came, and that a host's morning has all of their letters and no others. The letters' words are only tested.

**Denouncing (10).** It's proved that:
- Each denunciation in a night's plans gets one verdict, which is upheld if and only if that rival invented that story. The morning shows the verdicts that were recorded.
- What a slander took from a guest is noted as they hear it, is just how far their opinion fell, and never changes.
- The verdicts expose just the stories that were upheld. Each guest who had heard one gets back what was noted, once, though no opinion goes above 100. The coolings follow, by exactly the amounts above, and the verdicts move no other opinion.
- An exposed story stays exposed, and reaches nobody new.
- A judgment is recorded against its host that night, and a plan is refused if it denounces a story on that record, or confides or denounces an exposed one.

That a judgment stays on the record, so that a host gets only one, is only tested. So are the order of the verdicts, which refusal a plan gets, and what the letters say of an exposure.

**Inventing (11).** It's proved that no host ever has more slanders than their allowance, that their desk shows what's left, and that one starts only at a dinner that planned it and that its guest came to, with the planned subject and text and a sway of -25. That it does start then, that it's confided, and who wins when two hosts have the same one are only tested.

**Nights and plans (7).** It's proved that a plan for tonight is accepted and saved as given unless it breaks one of the game's rules, and that a season is over after its last night. These are proved for every route and the clock, and are checked on every change too:
- A season moves on one night at a time, and only together with that night's record, which is kept unchanged as long as the season.
- Until night falls or the season is deleted, only its host makes, changes or cancels a plan.
- Only players change a season whose night isn't due, and nobody swaps roles.

**The narrator's powers.** It's proved, for every route, that only the narrator begins a season, and that until a night is due nobody else can bring it on, or change the town's guests, stories or opinions. It's also proved that leaving a season ends the leaver's part in it, and doesn't delete it while it has another player, unless the narrator leaves before it begins.

**Closing an account (15).** It's proved that each step of the cleanup takes the member out of a season, and that it reports being done only when they're in none. No route or job edits more than one season in a change, so a step needs no more memory for a member of many. That the steps are all run within ten seconds, despite a crash, and that the member's plans go with them, are only tested. So is closing an account in 30 of the largest seasons with `STET_MEMORY=128M`, by slow/closing.stet, which is run by hand.

**Winning.** It's proved that there are no winners until the season is over, and that they're then exactly the hosts whose aims are met. Whether an unmet aim is `near` or `distant`, that each aim can be won, and that the town can't be changed after the last night are only tested.

**Signing up (8).** It's proved that the server takes `SIGN_UP_CODE` exactly as it's given and refuses one of under 12 characters, and that while it's set, `POST /join` signs up only a request that has that very text. No other route signs anyone up, and package.stet forbids the library's other ways to make an account. That the right code does get someone in, what a refusal says, that a short code leaves the data unopened, and that the code stays out of answers, the log and the data are only tested.

**Hosts' scandals (9).** It's proved that as a season begins, each host is the subject of a scandal whose witness is a guest, and is at that moment neither discreet nor their friend. That the town always has such a guest, that any of them may be drawn, that a host has no second scandal, and that the witness does tell it at dinner are only tested.

The limit of 50 seasons for each member is only checked, on every change. Whole nights are tested against a plain model of steps 1 to 6, slanders and verdicts. All else about the server is only tested: that joining a season takes its code, keeping one season's data from another's players, the clock, the request that closes an account, deleting a season with its last player, simultaneous requests, and surviving crashes and disk faults.
