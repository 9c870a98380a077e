import ./samples { set_temperament, town_with }

fn between(goal: Goal, ann: Int, bo: Int) -> Prospect {
  goal.prospect(town_with([("Ann", "Bo", ann), ("Bo", "Ann", bo)]))
}

test "an aim about two people needs both of them" {
  expect between(:reconcile("Ann", "Bo"), 30, 30) == :met
  expect between(:reconcile("Ann", "Bo"), 100, 29) == :near
  expect between(:betroth("Ann", "Bo"), 60, 60) == :met
  expect between(:betroth("Ann", "Bo"), 35, 100) == :near
  expect between(:betroth("Ann", "Bo"), 34, 100) == :distant
  expect between(:estrange("Ann", "Bo"), 29, 29) == :met
  expect between(:estrange("Ann", "Bo"), 30, -100) == :near
}

test "a reputation takes four guests, however strongly three feel" {
  (goal, sign) = each((Goal.launch("Flo"), 1), (Goal.topple("Flo"), -1))
  var town = town_with([("Di", "Flo", 29 * sign)])
  for guest in ["Ann", "Bo", "Cy"] { town.shift_opinion(guest, "Flo", 100 * sign) }
  expect goal.prospect(town) == :near
  town.shift_opinion("Di", "Flo", sign)
  expect goal.prospect(town) == :met
}

test "three guests don't make a reputation, even if they're the whole town" {
  var town = Town()
  for guest in ["Ann", "Bo", "Cy"] {
    set_temperament(edit town, guest, :amiable)
    town.shift_opinion(guest, "Flo", 100)
  }

  expect Goal.launch("Flo").prospect(town) == :distant
}
