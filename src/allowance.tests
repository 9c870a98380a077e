import ./samples { begun, noon }

fn slander_of(about: Str, text: Prose = "Snores.") -> Dinner {
  Dinner {
    host: "Duke",
    seats: ["Mr Wisp"],
    invention: Invention { about, text, guest: "Mr Wisp" },
  }
}

test "a slander that's replaced, canceled or left behind spends nothing" {
  var season = begun(["Duke", "Earl"])
  season.plan(1, slander_of("Earl"))
  match each(0..3) {
    0 => season.plan(1, Dinner { host: "Duke", seats: ["Mr Wisp"] })
    1 => season.cancel(1, "Duke")
    else => season.withdraw("Duke")
  }

  _ = season.pass_night(1, noon)
  expect season.slanders_left("Duke") == 1
}

test "a full town takes a slander, even of a host who has left" {
  var season = begun(["Duke", "Earl"])
  for number in season.town.stories.size..300 {
    season.start_story(NewStory { about: "Earl", text: "{number}", sway: 0, witness: "Miss Dove" })
  }

  season.withdraw("Earl")
  season.plan(1, slander_of("Earl"))
  _ = season.pass_night(1, noon)
  expect season.town.stories[300].is_invented_by("Duke") and season.slanders_left("Duke") == 0
}

test "a plan that matches a story is accepted, and tells nothing, even if the host has heard it" {
  var season = begun(["Duke"])
  has_heard = each(false, true)
  tale = season.town.stories.first_where(story => story.is_known_to("Duke") == has_heard)?.tale
    else panic("he has heard some, and not others")

  season.introduce(Newcomer { name: "Miss Prism", description: "Knows nobody." })
  invention = Invention { about: tale.about, text: tale.text, guest: "Miss Prism" }
  season.plan(1, Dinner { host: "Duke", seats: ["Miss Prism"], invention })
  night = season.pass_night(1, noon)
  expect night.letters[0].kind is :thanks and not night.letters[0].text.contains(tale.about)
  expect not season.town.stories.any(story => story.is_invented or story.is_known_to("Miss Prism"))
  expect season.slanders_left("Duke") == 1
}
