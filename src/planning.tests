import ./samples { begun, noon, refusal_of }

test "a plan is refused if its table can't be laid" {
  var season = begun(["Duke"])
  everyone = season.town.guests.keys()
  tables: List<(List<Text>, Text)> = [
    ([], "table_size"),
    (copy everyone[..9], "table_size"),
    (["Duke"], "unknown_guest"),
    (["Mr Wisp", "Miss Dove", "Mr Wisp"], "seated_twice"),
  ]

  for (seats, code) in tables {
    expect refusal_of(() => season.plan(1, Dinner { host: "Duke", seats })) == code
  }

  season.plan(1, Dinner { host: "Duke", seats: everyone[..8] })
}

test "a host confides only what they've heard, to someone they've invited" {
  var season = begun(["Duke"])
  story = each(0..season.town.stories.size + 1)
  var dinner = Dinner { host: "Duke", seats: ["Mr Wisp"] }
  dinner.confidence = Confidence { story, guest: "Miss Dove" }
  expect season.plan(1, dinner) fails error.Error { code: "not_invited", .. }

  dinner.confidence = Confidence { story, guest: "Mr Wisp" }
  if season.town.stories.get(story)?.source_for("Duke") is none {
    expect season.plan(1, dinner) fails error.Error { code: "unknown_story", .. }
  } else {
    season.plan(1, dinner)
  }
}

test "a story isn't confided to its own subject" {
  var season = begun(["Duke"])
  story =
    season.town.stories.find_where(each => each.is_known_to("Duke")) else panic("he has three")
  guest = season.town.stories[story].tale.about
  dinner = Dinner { host: "Duke", seats: [guest], confidence: Confidence { story, guest } }
  expect season.plan(1, dinner) fails error.Error { code: "own_story", .. }
}

test "a canceled dinner isn't held" {
  var season = begun(["Duke"])
  season.plan(1, Dinner { host: "Duke", seats: ["Mr Wisp"] })
  season.cancel(1, "Duke")
  expect season.pass_night(1, noon).parties.is_empty()
}

test "a denunciation that's replaced or canceled isn't judged, and can be made again" {
  var season = begun(["Duke", "Earl"])
  story =
    season.town.stories.find_where(each => each.is_known_to("Duke")) else panic("he has three")
  quiet = Dinner { host: "Duke", seats: ["Mr Wisp"] }
  dinner = Dinner { ..quiet, denunciation: Denunciation { story, host: "Earl" } }
  season.plan(1, dinner)
  if each(false, true) { season.cancel(1, "Duke") } else { season.plan(1, quiet) }
  expect season.pass_night(1, noon).verdicts.is_empty()

  season.plan(2, dinner)
  expect season.pass_night(2, noon).verdicts.size == 1
}
