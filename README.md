# A Season of Invitations

This is a server for a comedy of manners, which is played over HTTP. Up to six rival hosts in Little Prattling each have a secret aim, such as reconciling the Finch cousins. Each day they invite guests, arrange a table and confide one story, which they may have made up. Overnight the guests choose a dinner, gossip with their neighbors and change their minds, and in the morning they write:

> Dear Lady Ashby, thank you for what was described as veal. Doctor Quill passes the salt agreeably. P.S. I find myself cooling toward Colonel Blunt, who is so thick with Mr Brass.

One game is a season. Its narrator announces it, and may add characters and stories between nights. Every host whose aim is met after the last night wins. A short season is allowed, though its aims may be out of reach.

## A first night

Build the server and start it, with no data from an earlier run:

    stet build
    tmp/main

Then paste this into another shell. Nell announces a season, and Ann joins it as Lady Ashby. Ann reads her aim and invites three guests, Nell brings on the night, and Ann reads her letters.

```sh
api() { token=$1 route=$2; shift 2; curl -s -w '\n' "127.0.0.1:8080$route" -H "Authorization: Bearer $token" "$@"; }
field() { grep -o "\"$1\":\"[^\"]*\"" | cut -d'"' -f4; }

nell=$(curl -s 127.0.0.1:8080/join --json '{"name":"nell","password":"a long password"}' | field token)
ann=$(curl -s 127.0.0.1:8080/join --json '{"name":"ann","password":"a long password"}' | field token)

announced=$(api $nell /seasons --json '{"title":"Spring"}')
season=/seasons/$(echo "$announced" | field id) code=$(echo "$announced" | field code)
api $ann $season/hosts --json '{"name":"Lady Ashby","code":"'$code'"}' | field host
api $nell $season/begin -X POST | field stage

api $ann $season/desk | field brief
api $ann $season/nights/1/dinner -X PUT --json '{"seats":["Aunt Lavinia","Augusta Finch","Barnaby Finch"]}'
api $nell $season/nights/1 -X POST > /dev/null
api $ann $season/nights/1 | field text
```

It prints Ann's name, the season's stage, her aim, her plan and three letters, of which the first two are cut short here. The aim is drawn at random, and a few sentences of the letters vary.

```text
Lady Ashby
playing
Reconcile the Finch cousins. It was you who chipped the teapot.
{"seats":["Aunt Lavinia","Augusta Finch","Barnaby Finch"]}
Dear Lady Ashby, the flowers were lovely, and useful to look at. …
Dear Lady Ashby, it was all delightful, and I'm sure the jelly was meant to do that. …
Dear Lady Ashby, what a happy evening! I hardly noticed the soup. I can't say that I care for Augusta Finch. We were civil for the sake of Aunt Lavinia, and it did us good. Augusta Finch told me something about Mrs Tattersall that quite put me off the trifle. P.S. Do ask my friend Doctor Quill another time.
```

The last is Barnaby's, and shows that the cousins get on better with their aunt at the table. To play on, repeat the last three commands with `nights/2`. Before you let others in, read [Running a server](#running-a-server).

## How a night goes

Each guest has an opinion of every guest and host, from -100 to 100. At 30 they count someone a **friend**, at 60 they're **devoted**, and at -30 they have an **enemy**. Hosts never see these numbers during play, and have to read the descriptions and the letters.

1. **Guests choose.** Each adds up their opinions of everyone on an invitation, not knowing who will come, with the host counted twice, and takes the best. If every total is below 0, they stay at home.
2. **They sit down,** in the order of `seats`, around a table with the host between the last and the first. Empty chairs are taken away, which can make unplanned neighbors.
3. **The host confides** a story that they've heard, or a slander that they've invented. If it's news, that guest likes the host better (+5).
4. **Guests gossip.** Each tells each neighbor, the host included, one story that the neighbor hasn't heard: the host's confidence first, and otherwise their most striking. What's heard at the table is passed on from the next night. Nobody harms a friend, praises an enemy, or talks about themselves or the listener. A story moves a guest's opinion of its subject by its `sway`, the first time that they hear it.
5. **Neighbors warm to each other** (+8), and everyone to the host (+3). But if either neighbor counts the other an enemy, they quarrel (-10 each, and -8 toward the host), and the host overhears a new story. A guest whom both count a friend, anywhere at the table, turns the quarrel into a truce (+16). Every pair is judged at one moment, once the table's confidence and gossip have all been heard, and before any warming or quarreling. A quarrel's story is about the angrier of the two.
6. **The whole town sleeps on it,** once any denunciations have been judged. A guest cools toward anyone who counts one of their enemies a friend (-2 for each, to -6), and otherwise warms to anyone who shares a friend (+1). That enemy or friend may be a host. The evening's dinner can outweigh this.

A `talkative` guest tells two stories, a `discreet` one repeats no scandal, a `credulous` one is swayed half as much again, a `skeptical` one half as much, and an `amiable` one is ordinary.

The hosts take turns to have **precedence**, which settles ties between them. The first to join has it on the first night, and it passes to the next each night.

A guest writes that they're **cooling toward** someone only if they think less of them in the morning than as the evening began, and that person counts one of the writer's enemies a friend. A letter has one postscript at most, so not every cooling is mentioned.

## Slanders

**A host may lie.** In place of `confide`, a plan may have `"invent": {"about": "Lady Orme", "text": "She cheats at whist.", "guest": "Mr Wisp"}`. The subject is any guest or host but the listener and the inventor, and the text is one line of 1 to 500 bytes, like the narrator's.

- Each host has one slander for every three nights of the season, rounded up. Their desk shows `slanders_left`.
- If that guest comes, one is spent. It becomes a story of sway -25, with the host as its witness, and is confided and spreads like any other. The town's limit of 300 stories doesn't stop it.
- If the guest stays away, or the town already has that story, nothing is told or spent. A plan is never refused for matching a story. If two hosts would start the same one on a night, the one with precedence does.
- Until it's exposed or the season is over, nothing tells a rival that the story is invented, or who began it. They have to work that out.

**A host may catch a liar.** Any plan may also have `"denounce": {"story": 31, "host": "Lady Ashby"}`, which names a story on their desk and a rival, even one who has left. It's judged after all the dinners and before the town sleeps, even if nobody came. Each host gets one judgment on each story.

- It's upheld only if that rival invented that story, which is then **exposed**. Each guest who has heard it, tonight included, gets back what it really took from their opinion of its subject: one who could only fall from -90 to -100 gets back 10. Those guests then cool toward the inventor (-10), and any who write thanks for that night remark on it.
- Otherwise every guest cools toward the accuser (-5).
- Several hosts may expose a story on one night. All are upheld, and it's exposed once.
- All of a night's giving back comes before these coolings, and opinions stay within -100 to 100.
- Nobody repeats an exposed story, and it can't be started again.
- A host can't denounce a slander about themselves, since they never hear it. So in a season of two hosts, a slander of the rival can't be exposed.

Every player's morning lists the `denunciations`, in that night's precedence, each with `by`, `host`, `story`, `about` and `upheld`, and never the text. A story on a desk says whether it's `exposed`, and one in the chronicle also says whether it was `invented`.

## How a story came to you

Each story on a desk has `passed_through`, a list of names, nearest first: the person in `heard_from`, then whoever told that person, and so on back. If Mr Ash told Mr Birch, who told Mr Cole, who told you, it's `["Mr Cole", "Mr Birch", "Mr Ash"]`. They all know the story, so confiding it to one of them neither sways nor flatters them, though it does make them lead with it at that dinner. Others may know it too, but only those on its way to you are listed.

- Only a first hearing counts. If both neighbors told you at one dinner, the list begins with the one in `heard_from`.
- A story that its witness told you, as with the three opening ones, lists that guest alone. One that nobody told you, such as a quarrel that you overheard or your own slander, has an empty list.
- **Until the season is over, the list stops short of a rival host,** since what they confide or invent is their secret. So the last guest listed may be the story's witness, or may have had it from a rival. The one rival who is named during play is the inventor of a slander that has been exposed. Once the season is over, every list goes back to the story's witness.

## When two stories or names are the same

Two texts, or two names, are the same if they match once case is ignored and all spaces, punctuation and invisible characters are taken out, the Braille blank (U+2800) among them. So "now here" is the same as "nowhere", while a rewording, or a look-alike letter such as a Cyrillic M for a Latin one, is different.

- The town has a story already if it has the same text about the same person. The narrator then gets 409 `old_story`, and a slander isn't told.
- A name that's the same as a guest's or a host's gets 409 `name_taken`, and one with nothing left gets 400.

## Routes

Bodies are JSON. `POST /join` and `POST /login` take a `name` and a `password`, and return the bearer token that the others need. If `SIGN_UP_CODE` is set, `POST /join` also takes a `sign_up_code`, which has to be exactly that text, or it gets 403 `bad_sign_up_code`. That isn't the code that a host joins a season with. `POST /logout` ends a session, `DELETE /me` closes an account, and `GET /healthz` is open to all. A refusal has an `error` code and a `message`.

| Route | Who | What it does |
|-|-|-|
| `POST /seasons` | any member | Announces a season, as its narrator: `title`, `nights` (1 to 30, or else 7) and `day_minutes` (1 to 10,080, or else 1,440). Returns its `id`, and the `code` to give to hosts |
| `GET /seasons` | any member | Lists their seasons |
| `POST /seasons/:id/hosts` | any member | Joins before it begins, with the `code` and a `name` to play under |
| `GET /seasons/:id` | player | The guests, the hosts, `tonight`'s number and its `nightfall`, and at the end the `winners` |
| `GET /seasons/:id/nights/:night` | player | Who dined where, the `denunciations`, and the host's own letters. The narrator gets everyone's |
| `DELETE /seasons/:id/me` | player | Leaves. A season is deleted when its last player has left |
| `GET /seasons/:id/desk` | host | Their aim and its prospect (`distant`, `near` or `met`), the stories they've heard and whom each `passed_through`, their `slanders_left`, and tonight's plan |
| `PUT /seasons/:id/nights/:night/dinner` | host | Plans tonight: 1 to 8 `seats`, and optionally `"confide": {"story": 4, "guest": "Mr Wisp"}` with a story's `id` from the desk, or else `invent`. It may also `denounce`. `DELETE` cancels it |
| `POST /seasons/:id/begin` | narrator | Deals the aims, and starts the clock |
| `POST /seasons/:id/nights/:night` | narrator | Brings tonight on without waiting for the clock |
| `POST /seasons/:id/guests` | narrator | Introduces a character: `name`, `description`, and optionally `temperament`, and `thinks` and `thought_of`, which are like `{"Mr Wisp": -50}` |
| `POST /seasons/:id/stories` | narrator | Starts a story: `about`, `text`, `sway` (-40 to 40) and any other guest as its `witness` |
| `GET /seasons/:id/chronicle` | narrator, and hosts once it's over | Every aim and opinion, which stories were invented, and who told each to whom |

A plan that's refused leaves the earlier one standing, and one that's replaced or canceled spends nothing. What it confides, invents or denounces may be refused for these reasons:

| Refusal | Why |
|-|-|
| 400 `one_confidence` | It has both `invent` and `confide` |
| 400 `not_invited` | The listener isn't in `seats` |
| 400 `unknown_person` | The subject is neither a guest nor a host |
| 400 `own_story` | The story is about its listener, or its inventor |
| 400 `unknown_story` | The host hasn't heard that story, or there's none |
| 400 `not_a_rival` | It denounces its own host, or anyone but a host |
| 409 `no_slanders` | The host has none left |
| 409 `exposed` | It confides or denounces an exposed story |
| 409 `tried_already` | The host has had their judgment on that story, and it isn't exposed |

## Running a server

The server listens on `HOST` and `PORT` (127.0.0.1 and 8080), and keeps its data in the folder `DATA` (data). Behind a public name, list that in `HOSTS`.

**A public server should set `SIGN_UP_CODE`,** or else anyone who can reach it may sign up. Use a random code, such as `openssl rand -hex 16` prints, and give it to the people you ask. Wrong guesses aren't limited, so a common phrase could be found. It needs at least 12 characters, and the server won't start with a shorter or an empty one. Only signing up needs it, so you can change it without shutting any member out.

**The members you let in can still fill the server's memory,** at about 180 MB for 50 of the largest seasons, which is one member's quota. It's full at three quarters of `STET_MEMORY`, which is all of the container's or the machine's memory unless you set it. Players who are logged in can then still read, but it may refuse:

- Plans, and anything else that adds data (507).
- Logging in, signing up, and closing an account with a password (503).
- Leaving a large season, and the narrator's bringing on its night (507).

Nights mostly still fall by the clock. But a large season's night, or a closed account's leaving its seasons, may have to wait for memory, and the log then says that it's "stuck".

**To mend that, restart it with a higher limit,** such as `STET_MEMORY=1G`, on a machine that has that much. Nothing is lost, and whatever was waiting goes ahead. A restart alone may not help, and players may be unable to make room by leaving. So act when the log warns that "half of memory is used": raise the limit, or ask players to leave their finished seasons, since each is deleted only when its last player has left.

**Data from an older server still opens.** A season from before there were slanders goes on with a full allowance for each host, and its past mornings list no denunciations. The stories already on its desks show `passed_through`. Saved stories and names stay as they are, even if they'd now be refused. A server from before slanders can't read what this one saves, so back the data up first if you may want to go back.

## What's proved, and what's only tested

A proof covers every input, while a test tries only some. Each numbered rule in NOTES.md has a part that's proved, and most have a part that's only tested. The proofs take the store's library on trust, and don't cover a request that crashes, or that's refused because the server's memory or disk is full.

| Rule | Proved | Only tested |
|-|-|-|
| **Who dines where** (1, 2) | A night holds just the saved plans, once each. No guest is at two, and each chooses as step 1 says. The morning shows those tables. | Precedence settles a tie, and guests sit as step 2 says. |
| **How stories spread** (3) | Every teller was the story's witness, or had been told it. Someone who is at no table hears nothing that night. | Guests tell only their neighbors, and choose what to tell as step 4 says. |
| **What moves an opinion** (4) | A story that's heard again neither sways nor flatters. None is forgotten, or started twice. Dinners move an opinion no further than its holder's news and steps 3 and 5 allow. Between nights, only news or a newcomer does. | A dinner's result is exact, each temperament believes its share, and the right texts and names count as the same. |
| **Overnight** (5) | Each night ends with step 6, once, for every guest, by exactly its amounts. | |
| **Secrets** (6) | The overview, the desk, a morning, the chronicle and the answer to a plan show no rival's secret, within the limits below. | The other routes keep secrets too, and each route passes on the real caller and request. |
| **Nights and plans** (7) | A plan for tonight that keeps the rules is saved as given, and until night falls or the season is deleted, only its host changes it. Nights pass one at a time, each with a record that lasts unchanged as long as the season. The last night ends it. | Nights fall on time, and both they and plans survive crashes and disk faults. |
| **Signing up** (8) | While a code is set, nobody signs up without that very text. One of under 12 characters stops the server. | The right code gets someone in, and a wrong one gets its 403. A short code leaves the data unopened. The code stays out of answers, the log and the data. |
| **Hosts' scandals** (9) | As a season begins, each host has a scandal whose witness is a guest, and is neither discreet nor their friend. | There's always such a guest, and any of them may be drawn. A host has no second scandal. The witness does tell it. |
| **Denouncing** (10) | Each denunciation gets one verdict, which the morning shows. Just the true ones are upheld, and they expose the story for good. Its hearers get back what it took, once and up to 100, and the coolings are exact. A judgment is recorded, and a plan can't denounce a story on that record, or use an exposed one. | A judgment stays on the record, so a host gets only one. Verdicts come in order, a plan gets the right refusal, and letters remark on an exposure. |
| **Inventing** (11) | No host exceeds their allowance, and their desk shows what's left. A slander starts only as planned, with a sway of -25, and only if its guest came. | It does start then, and is confided. Precedence decides between two hosts who have the same one. |
| **`passed_through`** (12) | The list follows the season's record of first hearings all the way back, except that during play it stops before any rival but an exposed inventor. | A dinner records the right teller, even if both neighbors tell the story. |
| **Quarrels** (13) | Each pair of neighbors quarrel, make a truce or warm just when step 5 says, by their opinions after the gossip. | The amounts are applied in full, and the story is about the angrier guest. |
| **Postscripts** (14) | A cooling is chosen only toward an enemy's friend whom the writer thinks less of than before. | "Before" is as the evening began, and the letter's words say the same. |
| **Closing an account** (15) | Each step of the cleanup takes the member out of a season, and it's done only when they're in none. No change edits two seasons. | The request works, every step runs within ten seconds despite a crash, and the member's plans go. It works for 30 of the largest seasons in 128 MB (slow/closing.stet, which is run by hand). |
| **A host's desk and post** | A desk has its host's plan and just the stories they've heard. Each invitation gets one letter, of thanks just if the guest came. A host's morning has all their letters, and no others. | The letters' words are right. |
| **Who may do what** | Until a night is due, only players change a season, and only its narrator begins it, brings a night on or changes the town. Nobody swaps roles. Leaving ends the leaver's part, and deletes no season that has another player, unless the narrator leaves before it begins. | Joining takes the season's code. One season's data is kept from another's players. A season is deleted with its last player. |
| **Winning** | There are no winners until the season is over. They're then exactly the hosts whose aims are met. | An unmet aim is rightly `near` or `distant`, each aim can be won in seven nights, and the town can't be changed after the last night. |

**The proof about secrets doesn't say that a host can't work them out.** The secrets are a rival's letters and who declined them, and until the season is over, their aim, plan, confidences and unexposed slanders, any story that the host hasn't heard, and who told whom beyond `passed_through`. src/privacy.stet shows that two seasons with different secrets give a host the same answers, refusals included, provided that they agree on:

- Every opinion, table and verdict, and the number of stories.
- That host's own aim, plan and letters.
- Each story that the host has heard: its `id`, subject, text and `sway`, the way that it came, and whether it's exposed.

Any of those may give a secret away, and some do. Every slander has a sway of -25 and a later `id` than the town's opening stories, which is usually enough to spot one. That dealing the aims and playing a night let no more slip is only tested.

The limit of 50 seasons for each member isn't proved, but is checked on every change. Whole nights are tested against a plain model of the six steps, slanders and verdicts. All else about the server, such as simultaneous requests, is only tested. To check it all, run `stet prove --thorough`, and then `stet test --thorough --scripts`.
