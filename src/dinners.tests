import ./samples { town_with }

const two_dinners: List<Dinner> = [
  Dinner { host: "Duke", seats: ["Ann", "Bo"] },
  Dinner { host: "Earl", seats: ["Cy", "Ann"] },
]

fn tables(held: [(Str, Str, Int)]) -> Text {
  attendance(town_with(held).opinions, two_dinners).map(guests => guests.join(" ")).join(" / ")
}

test "a guest goes where they like the company best" {
  expect tables([("Ann", "Bo", 10), ("Ann", "Cy", 11)]) == "Bo / Cy Ann"
  expect tables([("Ann", "Bo", 11), ("Ann", "Cy", 10)]) == "Ann Bo / Cy"
}

test "the host counts double" {
  expect tables([("Ann", "Bo", 19), ("Ann", "Earl", 10)]) == "Bo / Cy Ann"
  expect tables([("Ann", "Bo", 21), ("Ann", "Earl", 10)]) == "Ann Bo / Cy"
}

test "a tie goes to one dinner, and not to both" { expect tables([]) == "Ann Bo / Cy" }

test "a guest who dislikes every party stays at home" {
  expect tables([("Ann", "Bo", -1), ("Ann", "Cy", -1)]) == "Bo / Cy"
}

test "a night may have no dinners" { expect attendance(Opinions {}, []).is_empty() }
