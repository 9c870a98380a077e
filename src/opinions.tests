const guests: List<Text> = ["Ann", "Bo", "Cy", "Di"]

fn holding(held: [(Str, Str, Int)]) -> Opinions {
  var opinions = Opinions {}
  for (holder, subject, points) in held { opinions.shift(holder, subject, points) }
  opinions
}

test "an opinion goes one way, and stops at the ends of the scale" {
  opinions = holding([("Ann", "Bo", 70), ("Ann", "Bo", 70), ("Cy", "Bo", -300)])
  expect opinions.of("Ann", "Bo") == 100 and opinions.of("Cy", "Bo") == -100
  expect opinions.of("Bo", "Ann") == 0
}

test "the friend of an enemy grows cooler, even with a friend in common" {
  evening = holding([("Ann", "Cy", -30), ("Bo", "Cy", 30), ("Ann", "Di", 90), ("Bo", "Di", 90)])
  expect evening.slept_on(guests).of("Ann", "Bo") == -2
  expect evening.slept_on(guests).of("Bo", "Ann") == 1
}

test "mere dislike, or mere acquaintance, cools nobody" {
  (dislike, liking) = each((-29, 30), (-30, 29))
  evening = holding([("Ann", "Cy", dislike), ("Bo", "Cy", liking)])
  expect evening.slept_on(guests) == evening
}

test "each enemy cools a friend of theirs by 2, and the cooling stops at 6" {
  (count, opinion) = each((1, -2), (2, -4), (3, -6), (4, -6), (38, -6))
  enemies = List.filled_by(count, number => "Enemy {number}")
  var evening = Opinions {}
  for enemy in enemies {
    evening.shift("Ann", enemy, -30)
    evening.shift("Bo", enemy, 30)
  }

  expect evening.slept_on(guests + enemies).of("Ann", "Bo") == opinion
}

type Place = Int where 0 <= it < 4

test "the order of the guests doesn't matter" (held: [(Place, Place, Opinion)]) {
  var evening = Opinions {}
  for (holder, subject, points) in held { evening.shift(guests[holder], guests[subject], points) }
  expect evening.slept_on(guests) == evening.slept_on(guests.reversed())
}
