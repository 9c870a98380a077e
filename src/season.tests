import unicode
import ./aims { Goal }
import ./samples { any_of, begun, gathered, noon, six_hosts, town_with }

test "a host needs a name of their own, and room, before the season begins" {
  var season = gathered(["Duke"])
  var full = gathered(six_hosts)
  var late = begun(["Duke"])
  expect season.add_host(each("DUKE", "miss dove")) fails error.Error { code: "name_taken", .. }
  expect full.add_host("G") fails error.Error { code: "full", .. }
  expect late.add_host("Earl") fails error.Error { code: "begun", .. }
  expect begun([]) fails error.Error { code: "no_hosts", .. }
}

test "each host is dealt an aim of their own, and is told a story that helps it" (seed: Int) {
  season = begun(six_hosts, seed)
  for host in season.hosts {
    aim = host.aim else panic("aims are dealt")
    expect season.hosts.count(other => other.aim == aim) == 1
    heard = season.town.stories.filter(story => story.is_known_to(host.name))
    expect heard.size == 3 and heard.any(story => aim.goal.is_helped_by(story.tale))
    expect heard.all(story => story.source_for(host.name) == story.witness)
  }
}

test "a discreet guest brings no scandal on their opening calls" {
  var rng = random.new(1), season = gathered(six_hosts)
  for about in season.town.guests.keys().filter(guest => guest != "Aunt Lavinia") {
    season.start_story(NewStory { about, text: "Cheats.", sway: -40, witness: "Aunt Lavinia" })
  }

  season.begin(noon, edit rng)
  expect season.town.stories.all(story => story.tale.text != "Cheats." or story.tellings.is_empty())
}

// The plain model holds the talk at dinner to the same manners.
test "whatever the narrator has added, hosts first hear three stories that guests would repeat" (
  seed: Int,
) {
  var rng = random.new(seed), season = gathered(six_hosts, seed)
  for number in 0..60 {
    pair = rng.sample(season.town.guests.keys(), 2)
    sway = rng.below(81) - 40
    season.start_story(NewStory { about: pair[0], text: "Story {number}", sway, witness: pair[1] })
  }

  season.begin(noon, edit rng)
  for host in season.hosts {
    expect season.town.stories.count(story => story.is_known_to(host.name)) == 3
  }

  for story in season.town.stories {
    for telling in story.tellings {
      opinion = season.town.opinions.of(telling.teller, story.tale.about)
      is_discreet = season.town.temperament_of(telling.teller) is :discreet
      expect if story.tale.sway < 0 { opinion < 30 and not is_discreet } else { opinion > -30 }
    }
  }
}

test "one guest starts out knowing a scandal about each host" (seed: Int) {
  season = begun(six_hosts, seed)
  for host in season.hosts {
    scandals = season.town.stories.filter(story => story.tale.about == host.name)
    expect scandals.size == 1 and scandals[0].tale.sway < 0
    expect season.town.guests.has(scandals[0].witness) and scandals[0].tellings.is_empty()
  }
}

// A guest may have three other stories to get through first.
test "whoever is in town, a rival who dines with its witness hears a host's scandal" (
  seed: Int,
  newcomers: List<Temperament>,
) {
  var rng = random.new(seed), season = gathered(["Duke", "Earl"], seed, nights: 4)
  for at, temperament in newcomers.first_items(28) {
    season.introduce(Newcomer { name: "Guest {at}", description: "Nobody much.", temperament })
  }

  season.begin(noon, edit rng)
  id = season.town.stories.find_where(story => story.tale.about == "Duke") else panic("he has one")
  for night in 1..=4 {
    season.plan(night, Dinner { host: "Earl", seats: [season.town.stories[id].witness] })
    _ = season.pass_night(night, noon)
  }

  expect season.town.stories[id].is_known_to("Earl")
}

test "regrets go by how the guest felt as they chose, and not by the morning" {
  var season = begun(["Duke"])
  season.town = town_with([("Ann", "Bo", -9), ("Ann", "Cy", -30), ("Bo", "Cy", 30)])
  season.plan(1, Dinner { host: "Duke", seats: ["Ann", "Bo"] })
  letter = season.pass_night(1, noon).letters[0]
  expect season.town.opinions.of("Ann", "Bo") == -11
  expect letter.kind is :regrets and not letter.text.contains("Bo")
}

test "a plan is refused if its table can't be laid" {
  var season = begun(["Duke"])
  everyone = season.town.guests.keys()
  tables: List<(List<Text>, Text)> = [
    ([], "table_size"),
    (copy everyone[..9], "table_size"),
    (["Duke"], "unknown_guest"),
    (["Mr Wisp", "Miss Dove", "Mr Wisp"], "seated_twice"),
  ]

  for (seats, code) in tables {
    expect refusal_of(() => season.plan(1, Dinner { host: "Duke", seats })) == code
  }

  season.plan(1, Dinner { host: "Duke", seats: everyone[..8] })
}

test "a host confides only what they've heard, to someone they've invited" {
  var season = begun(["Duke"])
  story = each(0..season.town.stories.size + 1)
  var dinner = Dinner { host: "Duke", seats: ["Mr Wisp"] }
  dinner.confidence = Confidence { story, guest: "Miss Dove" }
  expect season.plan(1, dinner) fails error.Error { code: "not_invited", .. }

  dinner.confidence = Confidence { story, guest: "Mr Wisp" }
  if season.town.stories.get(story)?.source_for("Duke") is none {
    expect season.plan(1, dinner) fails error.Error { code: "unknown_story", .. }
  } else {
    season.plan(1, dinner)
  }
}

test "a story isn't confided to its own subject" {
  var season = begun(["Duke"])
  story =
    season.town.stories.find_where(each => each.is_known_to("Duke")) else panic("he has three")
  guest = season.town.stories[story].tale.about
  dinner = Dinner { host: "Duke", seats: [guest], confidence: Confidence { story, guest } }
  expect season.plan(1, dinner) fails error.Error { code: "own_story", .. }
}

test "each night happens once, and a plan is for one night" {
  var season = begun(["Duke"])
  dinner = Dinner { host: "Duke", seats: ["Mr Wisp"] }
  season.plan(1, dinner)
  expect season.pass_night(1, noon + 5h).parties.size == 1 and season.nightfall() == noon + 6h
  expect season.pass_night(each(1, 3), noon) fails error.Error { code: "not_tonight", .. }
  expect season.plan(1, dinner) fails error.Error { code: "not_tonight", .. }
  expect season.pass_night(2, noon).parties.is_empty() and season.phase is :over
  expect season.pass_night(3, noon) fails error.Error { code: "over", .. }
}

test "a canceled dinner isn't held" {
  var season = begun(["Duke"])
  season.plan(1, Dinner { host: "Duke", seats: ["Mr Wisp"] })
  season.cancel(1, "Duke")
  expect season.pass_night(1, noon).parties.is_empty()
}

test "the hosts take turns to win a tie" {
  (night, winner) = each((1, "Duke"), (2, "Earl"))
  var season = begun(["Duke", "Earl"])
  if night == 2 { _ = season.pass_night(1, noon) }
  for host in ["Duke", "Earl"] { season.plan(night, Dinner { host, seats: ["Mr Wisp"] }) }
  attended = season.pass_night(night, noon).parties.filter(party => not party.guests.is_empty())
  expect attended.size == 1 and attended[0].dinner.host == winner
}

test "precedence goes around the hosts and starts again, past any who give no dinner" {
  var season = begun(["A", "B", "C", "D"], nights: 5)
  for at, order in ["A C D", "C D A", "C D A", "D A C", "A C D"] {
    for host in ["D", "C", "A"] { season.plan(at + 1, Dinner { host, seats: ["Mr Wisp"] }) }
    expect season.pass_night(at + 1, noon).parties.map(party => party.dinner.host).join(" ")
      == order
  }
}

test "every host whose aim is met wins, and one who is a point short doesn't" {
  var season = begun(["Duke", "Earl", "Count", "Baron"])
  season.town =
    town_with([("Ann", "Bo", 30), ("Bo", "Ann", 30), ("Cy", "Di", 30), ("Di", "Cy", 29)])
  goals = [
    Goal.reconcile("Ann", "Bo"),
    :reconcile("Cy", "Di"),
    :launch("Ed"),
    :estrange("Ed", "Flo"),
  ]
  for at, goal in goals { season.hosts[at].aim = Aim { goal, brief: "A whim." } }
  _ = season.pass_night(1, noon)
  expect season.winners() is none
  _ = season.pass_night(2, noon)
  expect season.winners()?.join(" ") == "Duke Baron"
}

const captain = Newcomer {
  name: "Captain Rook",
  description: "Back from the sea.",
  thinks: Map.of_pairs([("Mr Wisp", -50)]),
  thought_of: Map.of_pairs([("Miss Dove", 70)]),
}

test "a newcomer arrives with feelings, and acts on them that night" {
  var season = begun(["Duke", "Earl"])
  _ = season.pass_night(1, noon)
  season.introduce(captain)
  expect season.town.opinions.of("Miss Dove", "Captain Rook") == 70

  season.plan(2, Dinner { host: "Earl", seats: ["Captain Rook", "Mr Wisp"] })
  season.plan(2, Dinner { host: "Duke", seats: ["Captain Rook", "Miss Dove"] })
  parties = season.pass_night(2, noon).parties
  expect parties.map(party => party.guests.join(", ")) == ["Mr Wisp", "Captain Rook, Miss Dove"]
  expect season.introduce(Newcomer { ..captain, name: "Late" }) fails error.Error {
    code: "over",
    ..,
  }
}

test "the last newcomer to a full town cools overnight, and is cooled toward" {
  var season = begun(["Duke"])
  for number in 13..=39 {
    season.introduce(Newcomer { name: "Guest {number}", description: "Nobody much." })
  }

  // Canon Plum is a friend of Mr Wisp, and Lady Orme is an enemy of Mr Brass.
  season.introduce(Newcomer {
    ..captain,
    thinks: Map.of_pairs([("Mr Wisp", -50), ("Mr Brass", 50)]),
  })

  _ = season.pass_night(1, noon)
  expect season.town.opinions.of("Captain Rook", "Canon Plum") == -2
  expect season.town.opinions.of("Lady Orme", "Captain Rook") == -2
}

test "a guest cools toward the friend of a host who is their enemy" {
  var season = begun(["Duke"])
  for (name, opinion) in [("Mr Sour", -50), ("Miss Sweet", 50)] {
    thinks: Map<Text, Opinion> = Map.of_pairs([("Duke", opinion)])
    season.introduce(Newcomer { name, description: "Knew the Duke at school.", thinks })
  }

  _ = season.pass_night(1, noon)
  expect season.town.opinions.of("Mr Sour", "Miss Sweet") == -2
}

test "a newcomer needs a free name, real acquaintances and room" {
  var season = begun(["Duke"])
  stranger: Map<Text, Opinion> = Map.of_pairs([(each("Nobody", "Captain Rook"), 5)])
  expect season.introduce(Newcomer { ..captain, name: "duke" }) fails error.Error {
    code: "name_taken",
    ..,
  }

  expect season.introduce(Newcomer { ..captain, thinks: stranger }) fails error.Error {
    status: 400,
    ..,
  }

  expect season.introduce(Newcomer { ..captain, thought_of: stranger }) fails error.Error {
    status: 400,
    ..,
  }

  for number in 13..=40 {
    season.introduce(Newcomer { ..captain, name: "Guest {number}" })
  }

  expect season.introduce(captain) fails error.Error { code: "full", .. }
}

test "the narrator's story starts with its witness alone, and only once" {
  story = NewStory { about: "Duke", text: "He isn't one.", sway: -40, witness: "Mr Wisp" }
  var early = gathered(["Duke"]), season = begun(["Duke"])
  expect early.start_story(story) fails error.Error { code: "unknown_person", .. }

  season.start_story(story)
  started = season.town.stories.last() else panic("it was added")
  expect started.witness == "Mr Wisp" and started.tellings.is_empty()
  again = NewStory { ..story, witness: "Miss Dove" }
  expect season.start_story(again) fails error.Error { code: "old_story", .. }
}

// Some of these differ only by an accent, a Cyrillic o or a symbol, or by where a word ends.
const vocabulary: List<Text> = [
  "no",
  "n\u{43e}",
  "where",
  "nowhere",
  "café",
  "cafe",
  "1",
  "11",
  "$1",
  "🦢",
  "🦆",
  "\u{2801}",
]

const gaps: List<Text> = [
  "",
  " ",
  "  ",
  "\u{a0}",
  "\u{3000}",
  ", ",
  "，",
  "-",
  " — ",
  "'",
  "’",
  ". ",
]

const flourishes: List<Text> = ["", "", ".", "!", "…", "\"", "\u{200b}", "\u{2800}"]

const invisibles: List<Text> = [
  "",
  "",
  "",
  "",
  "",
  "\u{ad}",
  "\u{200d}",
  "\u{3164}",
  "\u{2800}",
  "\u{fff9}",
  "\u{1d159}",
]

fn any_words(edit rng: Rng) -> List<Text> {
  count = 1 + rng.below(2)
  List.filled_by(count, _ => any_of(vocabulary, edit rng))
}

// One of the ways that someone might type or paste these words.
fn typed(words: [Text], edit rng: Rng) -> Text {
  var text = any_of(flourishes, edit rng)
  for at, word in words {
    if at > 0 { text.add(any_of(gaps, edit rng)) }
    spelling = any_of([word, unicode.upper(word), unicode.nfd(word)], edit rng)
    split = 1 + rng.below(7)
    for place, letter in spelling.char_list() {
      if place == split { text.add(any_of(gaps, edit rng)) }
      text.push_char(letter)
      if place % 3 == 0 { text.add(any_of(invisibles, edit rng)) }
    }
  }

  text + any_of(flourishes, edit rng)
}

fn refusal_of(action: fn() fails error.Error) -> Text? {
  action() catch e { return e.code }
  none
}

test "two stories, or two names, are the same if and only if their letters are" (seed: Int) {
  var rng = random.new(seed), season = gathered([])
  words = any_words(edit rng)
  others = each(words, any_words(edit rng), [words.join("")])
  (first, second) = (typed(words, edit rng), typed(others, edit rng))
  are_same = words.join("") == others.join("")

  story = NewStory { about: "Mr Brass", text: first, sway: -40, witness: "Mr Wisp" }
  season.start_story(story)
  expect refusal_of(() => season.start_story(NewStory { ..story, text: second }))
    == if are_same { "old_story" } else { none }

  season.add_host(first)
  is_host = each(false, true)
  expect refusal_of(() => {
    if is_host {
      season.add_host(second)
    } else {
      season.introduce(Newcomer { ..captain, name: second })
    }
  }) == if are_same { "name_taken" } else { none }
}

test "a name can't be made of spaces, punctuation and invisible characters" {
  name = each(flourishes) + each(gaps) + each(invisibles)
  expect Name.of(name) is none and Name.of("A{name}A") is not none
}

test "a saved season goes on with names and stories that would now be refused" {
  var rng = random.new(1), season = gathered([], nights: 7)
  hosts: List<Text> = ["Ann", "Ann\u{2800}", "\u{2800}"]
  season.hosts = hosts.map(name => Host { name })
  season.begin(noon, edit rng)
  for name in ["Mr Ash", "Mr Fenn"] { season.introduce(Newcomer { name, description: "New." }) }
  for night, text in ["He can't cook.", "He cant cook."] {
    tale = Tale { about: "Mr Fenn", text, sway: -25 }
    id = town.add_saved_slander(edit season.town, tale, inventor: "Ann")
    expect season.town.tell(id, "Ann", "Mr Ash")
    _ = season.pass_night(night + 1, noon)
  }

  for host in hosts { season.plan(3, Dinner { host, seats: ["Mr Ash"] }) }
  expect season.pass_night(3, noon).parties.map(party => party.dinner.host).sorted() == hosts
  expect season.town.stories.count(story => story.tale.about == "Mr Fenn") == 2
  expect season.town.opinions.of("Mr Ash", "Mr Fenn") == -50
}

fn slander_of(about: Str, text: Prose = "Snores.") -> Dinner {
  Dinner {
    host: "Duke",
    seats: ["Mr Wisp"],
    invention: Invention { about, text, guest: "Mr Wisp" },
  }
}

test "a slander that's replaced, canceled or left behind spends nothing" {
  var season = begun(["Duke", "Earl"])
  season.plan(1, slander_of("Earl"))
  match each(0..3) {
    0 => season.plan(1, Dinner { host: "Duke", seats: ["Mr Wisp"] })
    1 => season.cancel(1, "Duke")
    else => season.withdraw("Duke")
  }

  _ = season.pass_night(1, noon)
  expect season.slanders_left("Duke") == 1
}

test "a full town takes a slander, even of a host who has left" {
  var season = begun(["Duke", "Earl"])
  for number in season.town.stories.size..300 {
    season.start_story(NewStory { about: "Earl", text: "{number}", sway: 0, witness: "Miss Dove" })
  }

  season.withdraw("Earl")
  season.plan(1, slander_of("Earl"))
  _ = season.pass_night(1, noon)
  expect season.town.stories[300].is_invented_by("Duke") and season.slanders_left("Duke") == 0
}

test "a plan that matches a story is accepted, and tells nothing, even if the host has heard it" {
  var season = begun(["Duke"])
  has_heard = each(false, true)
  tale = season.town.stories.first_where(story => story.is_known_to("Duke") == has_heard)?.tale
    else panic("he has heard some, and not others")

  season.introduce(Newcomer { name: "Miss Prism", description: "Knows nobody." })
  invention = Invention { about: tale.about, text: tale.text, guest: "Miss Prism" }
  season.plan(1, Dinner { host: "Duke", seats: ["Miss Prism"], invention })
  night = season.pass_night(1, noon)
  expect night.letters[0].kind is :thanks and not night.letters[0].text.contains(tale.about)
  expect not season.town.stories.any(story => story.is_invented or story.is_known_to("Miss Prism"))
  expect season.slanders_left("Duke") == 1
}

test "a denunciation that's replaced or canceled isn't judged, and can be made again" {
  var season = begun(["Duke", "Earl"])
  story =
    season.town.stories.find_where(each => each.is_known_to("Duke")) else panic("he has three")
  quiet = Dinner { host: "Duke", seats: ["Mr Wisp"] }
  dinner = Dinner { ..quiet, denunciation: Denunciation { story, host: "Earl" } }
  season.plan(1, dinner)
  if each(false, true) { season.cancel(1, "Duke") } else { season.plan(1, quiet) }
  expect season.pass_night(1, noon).verdicts.is_empty()

  season.plan(2, dinner)
  expect season.pass_night(2, noon).verdicts.size == 1
}
