// What the scenes share: a helper for each request, some seasons to start from, and plans.
import json
import server/scenarios { Reply, TestClient, anonymous, as_user }
import ../dinners { Confidence, Denunciation, Invention }
import ../gossip { Sway }
import ../opinions { Opinion }
import ../season { Name, NewStory, Newcomer }
import ../town { Temperament }
import ../views { Desk, HeardStory, Plan }

pub fn sign_up(name: Str) -> TestClient {
  as_user(name).with_login(anonymous().post("/join", "name={name}&password={name}+password", :form))
}

pub fn log_in(name: Str) -> TestClient {
  as_user(name)
    .with_login(anonymous().post("/login", "name={name}&password={name}+password", :form))
}

pub fn credentials(name: Str) -> json.Writer {
  json.object().put("name", name).put("password", "{name} password")
}

pub fn can_log_in(name: Str) -> Bool {
  anonymous().post("/login", credentials(name).finish()).status() == 200
}

pub fn refusal(reply: Reply) -> Text { "{reply.status()} {reply.text_at("error")}" }

// A season on the server. A method that returns nothing expects its request to succeed.
pub data Game { narrator: TestClient, path: Text, code: Text }

pub fn announce(narrator: TestClient, nights: Int = 7) -> Game {
  body = json.object().put("title", "{narrator.name}'s season").put("nights", nights).finish()
  reply = narrator.post("/seasons", body)
  Game { narrator, path: "/seasons/{reply.text_at("id")}", code: reply.text_at("code") }
}

pub fn Game.join(self, member: TestClient, name: Str) -> Reply {
  member.post("{@path}/hosts", json.object().put("code", @code).put("name", name).finish())
}

pub fn Game.leave(self, player: TestClient) { expect player.delete("{@path}/me").status() == 204 }

pub fn Game.begin(self) { expect @narrator.post("{@path}/begin", "").status() == 200 }

// This deals as `samples.begun` does with the same seed.
pub fn Game.begin_with_seed(self, seed: Int) -> Reply {
  Random.below.answer_next(seed)
  @narrator.post("{@path}/begin", "")
}

pub fn Game.introduce(
  self,
  name: Name,
  thinks: [(Text, Opinion)] = [],
  thought_of: [(Text, Opinion)] = [],
  temperament: Temperament = :amiable,
) {
  newcomer = Newcomer {
    name,
    description: "New.",
    temperament,
    thinks: Map.of_pairs(thinks),
    thought_of: Map.of_pairs(thought_of),
  }

  expect @narrator.post("{@path}/guests", json.encode(newcomer)).status() == 201
}

pub fn Game.start_story(self, about: Str, text: Str, sway: Sway, witness: Str) -> Reply {
  @narrator.post("{@path}/stories", json.encode(NewStory { about, text, sway, witness }))
}

pub fn Game.plan(self, host: TestClient, night: Int, plan: Plan) -> Reply {
  host.put("{@path}/nights/{night}/dinner", json.encode(plan))
}

pub fn Game.bring_on(self, night: Int) -> Reply { @narrator.post("{@path}/nights/{night}", "") }

// Has each plan accepted, and brings the night on. Returns the narrator's morning.
pub fn Game.play(self, night: Int, plans: [(TestClient, Plan)]) -> Reply {
  for (host, plan) in plans { expect @plan(host, night, plan).status() == 200 }
  morning = @bring_on(night)
  expect morning.status() == 201
  morning
}

pub fn Game.morning(self, player: TestClient, night: Int) -> Reply {
  player.get("{@path}/nights/{night}")
}

pub fn Game.desk(self, host: TestClient) -> Reply { host.get("{@path}/desk") }

pub fn Game.heard_by(self, host: TestClient) -> List<HeardStory> {
  json.decode<Desk>(@desk(host).body).stories
}

// The id of the story at this position on the host's desk, which starts with three.
pub fn Game.story_on_desk(self, host: TestClient, at: Size) -> Size {
  Size(@desk(host).int_at("stories.{at}.id"))
}

// The story has to be on the host's desk once, and heard from the first person on its way.
pub fn Game.way_of(self, text: Str, host: TestClient) -> List<Text> {
  listed = @heard_by(host).filter(story => story.text == text)
  expect listed.size == 1 and listed[0].heard_from == listed[0].passed_through.first()
  listed[0].passed_through
}

pub fn Game.chronicle(self) -> Reply { @narrator.get("{@path}/chronicle") }

pub fn Game.opinions_of(self, subject: Str, holders: [Str]) -> List<Int> {
  chronicle = json.parse(@chronicle().body)
  holders.map(holder => chronicle.at("opinions").at(holder).at(subject).opt_int() else 0)
}

// The member ann plays as Ann.
pub fn host_name(member: TestClient) -> Text { member.name[..1].upper_ascii() + member.name[1..] }

// A new season that these hosts have joined.
pub fn gather(narrator: TestClient, hosts: [TestClient], nights: Int = 7) -> Game {
  game = announce(narrator, nights)
  for host in hosts { expect game.join(host, host_name(host)).status() == 201 }
  game
}

// A season that has just begun, and its hosts, Ann and Bea.
pub fn rivals(nights: Int = 7) -> (Game, TestClient, TestClient) {
  (ann, bea) = (sign_up("ann"), sign_up("bea"))
  game = gather(sign_up("nell"), [ann, bea], nights)
  game.begin()
  (game, ann, bea)
}

pub const elm = "Miss Elm"
pub const ash = "Mr Ash"
pub const birch = "Mr Birch"
pub const cole = "Mr Cole"
pub const dale = "Mr Dale"
pub const fenn = "Mr Fenn"
pub const gorse = "Mr Gorse"
pub const whist = "Miss Elm cheats at whist."
pub const bees = "Miss Elm keeps bees."

// A season that has begun, with three hosts, and six newcomers who know nobody else in town.
pub data Salon { game: Game, ann: TestClient, bea: TestClient, cat: TestClient }

// A salon's town has 27 stories of its own and one about each host, so this is the next one's id.
pub const first_slander = 30

// `bystanders` are the members who join as further hosts, and then do nothing.
pub fn salon(nights: Int = 7, bystanders: [Text] = []) -> Salon {
  (ann, bea, cat) = (sign_up("ann"), sign_up("bea"), sign_up("cat"))
  game = gather(sign_up("nell"), [ann, bea, cat] + bystanders.map(name => sign_up(name)), nights)
  game.begin()
  for name in [elm, ash, fenn] { game.introduce(name) }
  game.introduce(birch, temperament: :credulous)
  game.introduce(cole, temperament: :skeptical)
  game.introduce(dale, thinks: [(elm, -90)])
  Salon { game, ann, bea, cat }
}

pub fn seating(seats: [Text]) -> Plan { Plan { seats } }

pub fn confiding(seats: [Text], guest: Str, story: Size) -> Plan {
  Plan { seats, confide: Confidence { story, guest } }
}

pub fn inventing(seats: [Text], guest: Str, about: Str = elm, text: Str = whist) -> Plan {
  Plan { seats, invent: Invention { about, text, guest } }
}

pub fn denouncing(seats: [Text], host: Str, story: Size = first_slander) -> Plan {
  Plan { seats, denounce: Denunciation { story, host } }
}

// Augusta is on both lists, and would far rather see her aunt than her cousin.
pub const with_her_aunt = seating(["Augusta Finch", "Aunt Lavinia"])
pub const with_her_cousin = seating(["Augusta Finch", "Barnaby Finch"])

// A newcomer and his story, as a client would spell them.
pub const captain = `{"name":"Captain Rook","description":"Back from the sea.",`
  + `"thinks":{"Mr Wisp":-50,"Miss Dove":20},"thought_of":{"Mr Wisp":-10,"Miss Dove":70}}`

pub const wig =
  `{"about":"Mr Wisp","text":"The curls come off.","sway":-20,"witness":"Captain Rook"}`
