# A Season of Invitations

A comedy of manners, played over HTTP. Up to six rival hosts in Little Prattling each have a secret aim, such as reconciling the Finch cousins. Each day they invite guests, arrange a table and confide one story. Overnight the guests choose a dinner, gossip with their neighbors and change their minds, and in the morning they write:

> Dear Lady Ashby, thank you for what was described as veal. Doctor Quill passes the salt agreeably. P.S. I find myself cooling toward Colonel Blunt, who is so thick with Mr Brass.

## Running it

    stet build
    tmp/main

It listens on `HOST` and `PORT` (127.0.0.1 and 8080), and keeps its data in the folder `DATA` (data). Behind a public name, list that in `HOSTS`. Here is a first night, in another shell:

```sh
api() { token=$1 route=$2; shift 2; curl -s -w '\n' "127.0.0.1:8080$route" -H "Authorization: Bearer $token" "$@"; }
field() { sed -n "s/.*\"$1\":\"\([^\"]*\)\".*/\1/p"; }
nell=$(curl -s 127.0.0.1:8080/join --json '{"name":"nell","password":"a long password"}' | field token)
ann=$(curl -s 127.0.0.1:8080/join --json '{"name":"ann","password":"a long password"}' | field token)

announced=$(api $nell /seasons --json '{"title":"Spring"}')
season=/seasons/$(echo "$announced" | field id) code=$(echo "$announced" | field code)
api $ann $season/hosts --json '{"name":"Lady Ashby","code":"'$code'"}'
api $nell $season/begin -X POST

api $ann $season/desk
api $ann $season/nights/1/dinner -X PUT --json '{"seats":["Aunt Lavinia","Augusta Finch","Barnaby Finch"]}'
api $nell $season/nights/1 -X POST
api $ann $season/nights/1
```

## How a night goes

Each guest has an opinion of every guest and host, from -100 to 100. At 30 they count someone a **friend**, at 60 they're **devoted**, and at -30 they have an **enemy**. Hosts never see these numbers during play, and have to read the descriptions and the letters.

1. **Guests choose.** Each adds up their opinions of everyone on an invitation, with the host counted twice, and takes the best. If every total is below 0, they stay at home.
2. **They sit down,** in the order of `seats`, around a table with the host between the last and the first. Empty chairs are taken away, which can make unplanned neighbors.
3. **The host confides** a story that they've heard. If it's news, that guest likes the host better (+5).
4. **Guests gossip.** Each tells each neighbor, the host included, one story that the neighbor hasn't heard: the host's confidence first, and otherwise their most striking. What's heard at the table is passed on from the next night. Nobody harms a friend, praises an enemy, or talks about themselves or the listener. A story moves a guest's opinion of its subject by its `sway`, the first time that they hear it.
5. **Neighbors warm to each other** (+8), and everyone to the host (+3). But if either neighbor counts the other an enemy, they quarrel (-10 each, and -8 toward the host), and the host overhears a new story. A friend of both, anywhere at the table, turns the quarrel into a truce (+16).
6. **The whole town sleeps on it.** A guest cools toward anyone who counts one of their enemies a friend (-2 for each, to -6), and otherwise warms to anyone who shares a friend (+1).

A `talkative` guest tells two stories, a `discreet` one repeats no scandal, a `credulous` one is swayed half as much again, a `skeptical` one half as much, and an `amiable` one is ordinary. Every host whose aim is met after the last night wins.

## Routes

Bodies are JSON. `POST /join` and `POST /login` take a `name` and a `password`, and return the bearer token that the others need. `POST /logout` ends a session, `DELETE /me` closes an account, and `GET /healthz` is open to all. A refusal has an `error` code and a `message`.

| Route | Who | What it does |
|-|-|-|
| `POST /seasons` | any member | Announces a season, as its narrator: `title`, `nights` (1 to 30, or else 7) and `day_minutes` (1 to 10,080, or else 1,440). Returns its `id`, and the `code` to give to hosts |
| `GET /seasons` | any member | Lists their seasons |
| `POST /seasons/:id/hosts` | any member | Joins before it begins, with the `code` and a `name` to play under |
| `GET /seasons/:id` | player | The guests, the hosts, `tonight`'s number and its `nightfall`, and at the end the `winners` |
| `GET /seasons/:id/nights/:night` | player | Who dined where, and the host's own letters. The narrator gets everyone's |
| `DELETE /seasons/:id/me` | player | Leaves |
| `GET /seasons/:id/desk` | host | Their aim and its prospect (`distant`, `near` or `met`), the stories they've heard, and tonight's plan |
| `PUT /seasons/:id/nights/:night/dinner` | host | Plans tonight: 1 to 8 `seats`, and optionally `"confide": {"story": 4, "guest": "Mr Wisp"}` with a story's `id` from the desk. `DELETE` cancels it |
| `POST /seasons/:id/begin` | narrator | Deals the aims, and starts the clock |
| `POST /seasons/:id/nights/:night` | narrator | Brings tonight on without waiting for the clock |
| `POST /seasons/:id/guests` | narrator | Introduces a character: `name`, `description`, and optionally `temperament`, and `thinks` and `thought_of`, which are like `{"Mr Wisp": -50}` |
| `POST /seasons/:id/stories` | narrator | Starts a story: `about`, `text`, `sway` (-40 to 40) and the guest who is its `witness` |
| `GET /seasons/:id/chronicle` | narrator, and hosts once it's over | Every aim and opinion, and who told each story to whom |

## What's proved, and what's tested

Proved:
- No guest is at two of a night's dinners. Each is at one that they were invited to, and had no invitation whose company they liked better as the evening began. Nobody stays at home who had one totaling 0 or more.
- Everyone who has told a story was its witness, or had been told it earlier.
- Telling a story to someone who knows it changes nothing, and no step of a season makes anyone forget one. That the same words can't be started as a second story is only tested.
- When the town sleeps on it, each guest cools toward every friend of an enemy, unless already at -100, and toward nobody else. That each night ends with this step is only tested.
- A season passes only its coming night, and is over after the last.
- A host's morning has no letter to another host, their desk lists only stories that they've heard, and they get the chronicle only once the season is over.

Checked on every change to the data: a past night is kept unchanged as long as its season, only players change a season whose night isn't due, and nobody swaps roles.

Only tested: who sits by whom and what they choose to tell, the amounts in steps 3 to 6, the letters' words, judging the aims, and that each aim can be won. So is all else about the server: that no route gives away a rival's plan or aim or another season's data, the clock, leaving, simultaneous requests, and surviving crashes and disk faults.
