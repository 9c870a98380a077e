import ./samples { add_slander, add_story, names, town_with }

fn denouncing(by: Str, story: Size, host: Str) -> Dinner {
  Dinner { host: by, seats: ["Ann"], denunciation: Denunciation { story, host } }
}

test "a denunciation is upheld only against the story's inventor" {
  var town = town_with([])
  slander = add_slander(edit town, about: "Flo", inventor: "Duke")
  overheard = add_story(edit town, about: "Flo", sway: -25, witness: "Duke")
  expect town.tell(slander, "Duke", "Ann")

  (story, host) = each((slander, "Count"), (overheard, "Duke"))
  expect not judge(edit town, [denouncing(by: "Earl", story, host)])[0].is_upheld
  expect names.all(guest => town.opinions.of(guest, "Earl") == -5)
  expect town.opinions.of("Ann", "Flo") == -25 and town.opinions.of("Ann", host) == 0
  expect not town.stories[story].is_exposed
}

test "two hosts expose a story once, and a third who names the wrong rival still pays" {
  var town = town_with([])
  story = add_slander(edit town, about: "Flo", inventor: "Duke")
  expect town.tell(story, "Duke", "Ann")
  verdicts = judge(edit town, [
    denouncing(by: "Earl", story, host: "Duke"),
    denouncing(by: "Baron", story, host: "Earl"),
    denouncing(by: "Count", story, host: "Duke"),
  ])

  expect verdicts.map(verdict => verdict.is_upheld) == [true, false, true]
  expect ["Flo", "Duke", "Baron"].map(subject => town.opinions.of("Ann", subject)) == [0, -10, -5]
  expect town.opinions.of("Bo", "Duke") == 0
}

// The Duke has slandered the Earl, who is either found out in his turn or accuses falsely.
test "all giving back comes before any cooling, at either end of the scale" {
  (accused, cooling) = each(("Earl", 10), ("Duke", 5))
  (first, since, restored) = each((-80, 0, -80), (100, 25, 100))
  var town = town_with([("Ann", "Earl", first)])
  dukes = add_slander(edit town, about: "Earl", inventor: "Duke")
  earls = add_slander(edit town, about: "Flo", inventor: "Earl")
  expect town.tell(dukes, "Duke", "Ann") and town.tell(earls, "Earl", "Ann")
  town.shift_opinion("Ann", "Earl", since)
  _ = judge(edit town, [
    denouncing(by: if accused == "Earl" { "Duke" } else { "Earl" }, story: earls, host: accused),
    denouncing(by: "Count", story: dukes, host: "Duke"),
  ])

  expect town.opinions.of("Ann", "Earl") == restored - cooling
}
