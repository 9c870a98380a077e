import ./samples { begun, gathered, noon }

const captain = Newcomer {
  name: "Captain Rook",
  description: "Back from the sea.",
  thinks: Map.of_pairs([("Mr Wisp", -50)]),
  thought_of: Map.of_pairs([("Miss Dove", 70)]),
}

test "a newcomer arrives with feelings, and acts on them that night" {
  var season = begun(["Duke", "Earl"])
  _ = season.pass_night(1, noon)
  season.introduce(captain)
  expect season.town.opinions.of("Miss Dove", "Captain Rook") == 70

  season.plan(2, Dinner { host: "Earl", seats: ["Captain Rook", "Mr Wisp"] })
  season.plan(2, Dinner { host: "Duke", seats: ["Captain Rook", "Miss Dove"] })
  parties = season.pass_night(2, noon).parties
  expect parties.map(party => party.guests.join(", ")) == ["Mr Wisp", "Captain Rook, Miss Dove"]
  expect season.introduce(Newcomer { ..captain, name: "Late" }) fails error.Error {
    code: "over",
    ..,
  }
}

test "the last newcomer to a full town cools overnight, and is cooled toward" {
  var season = begun(["Duke"])
  for number in 13..=39 {
    season.introduce(Newcomer { name: "Guest {number}", description: "Nobody much." })
  }

  // Canon Plum is a friend of Mr Wisp, and Lady Orme is an enemy of Mr Brass.
  season.introduce(Newcomer {
    ..captain,
    thinks: Map.of_pairs([("Mr Wisp", -50), ("Mr Brass", 50)]),
  })

  _ = season.pass_night(1, noon)
  expect season.town.opinions.of("Captain Rook", "Canon Plum") == -2
  expect season.town.opinions.of("Lady Orme", "Captain Rook") == -2
}

test "a newcomer needs a free name, real acquaintances and room" {
  var season = begun(["Duke"])
  stranger: Map<Text, Opinion> = Map.of_pairs([(each("Nobody", "Captain Rook"), 5)])
  expect season.introduce(Newcomer { ..captain, name: "duke" }) fails error.Error {
    code: "name_taken",
    ..,
  }

  expect season.introduce(Newcomer { ..captain, thinks: stranger }) fails error.Error {
    status: 400,
    ..,
  }

  expect season.introduce(Newcomer { ..captain, thought_of: stranger }) fails error.Error {
    status: 400,
    ..,
  }

  for number in 13..=40 {
    season.introduce(Newcomer { ..captain, name: "Guest {number}" })
  }

  expect season.introduce(captain) fails error.Error { code: "full", .. }
}

test "the narrator's story starts with its witness alone, and only once" {
  story = NewStory { about: "Duke", text: "He isn't one.", sway: -40, witness: "Mr Wisp" }
  var early = gathered(["Duke"]), season = begun(["Duke"])
  expect early.start_story(story) fails error.Error { code: "unknown_person", .. }

  season.start_story(story)
  started = season.town.stories.last() else panic("it was added")
  expect started.witness == "Mr Wisp" and started.tellings.is_empty()
  again = NewStory { ..story, witness: "Miss Dove" }
  expect season.start_story(again) fails error.Error { code: "old_story", .. }
}
