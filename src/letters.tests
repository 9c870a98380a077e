import random
import ./dinners { Confidence, Denunciation, Dinner }
import ./evening { Evening }
import ./opinions { Opinion }
import ./samples { add_slander, add_story, any_dinner, begun, noon, six_hosts, town_with }

fn post_after(take town: Town, offered: [Dinner]) -> List<Letter> {
  before = copy town.opinions
  Evening { parties, verdicts } = evening.pass_night(edit town, offered)
  morning_post(town, before, parties, verdicts, night: 1)
}

test "a thank-you note gives away feelings and talk, but not the story" {
  var town = town_with([("Ann", "Bo", 25), ("Ann", "Ed", -50), ("Di", "Ed", 50)])
  story = add_story(edit town, about: "Flo", sway: -20, witness: "Duke")
  confidence = Confidence { story, guest: "Bo" }
  post = post_after(town, [Dinner { host: "Duke", seats: ["Ann", "Bo", "Cy"], confidence }])
  expect post[0].text
    == "Dear Duke, thank you for having me. I hope the stain comes out. "
      + "Bo is a friend, and gave me the last potato. "
      + "Bo told me something about Flo that quite put me off the trifle. "
      + "P.S. I find myself cooling toward Di, who is so thick with Ed."
  expect post[1].text.contains("what you told me of Flo, and have told nobody but Ann and Cy.")
  expect post.all(letter => not letter.text.contains("Story number"))
}

test "every invitation is answered, and regrets give away their reason" {
  post = post_after(town_with([("Ann", "Bo", -40), ("Cy", "Duke", -10)]), [
    Dinner { host: "Duke", seats: ["Ann", "Bo", "Cy"] },
    Dinner { host: "Earl", seats: ["Ann"] },
  ])

  expect post.map(letter => "{letter.guest} {letter.kind} {letter.host}")
    == ["Ann regrets Duke", "Bo thanks Duke", "Cy regrets Duke", "Ann thanks Earl"]
  expect post[0].text.contains("promised to Earl") and post[0].text.ends_with("to do with Bo.")
  expect not post[2].text.contains("promised") and post[2].text.contains("don't think of you")
}

test "the letters after a quarrel show who began it" {
  town = town_with([("Ann", "Bo", -40), ("Ann", "Duke", 20), ("Bo", "Ann", 15)])
  post = post_after(town, [Dinner { host: "Duke", seats: ["Ann", "Bo"] }])
  expect post[0].text.contains("enemy in Bo") and post[0].text.contains("We had words")
  expect post[1].text.contains("I can't think what I have done to Ann")
}

test "a host is warned of talk about themselves" {
  var town = town_with([])
  _ = add_story(edit town, about: "Flo", sway: -40, witness: "Ann")
  _ = add_story(edit town, about: "Duke", sway: -15, witness: "Cy")
  post = post_after(town, [Dinner { host: "Duke", seats: ["Ann", "Bo", "Cy"] }])
  expect post[1].text.contains("Cy told me something about you")
}

test "a postscript owns to cooling toward the friend of a hated host" {
  (host, called) = each(("Earl", "Earl"), ("Duke", "you"))
  town = town_with([("Ann", host, -35), ("Bo", host, 30), ("Ann", "Cy", 70)])
  post = post_after(town, [Dinner { host: "Duke", seats: ["Ann", "Cy"] }])
  expect post[0].text.ends_with("cooling toward Bo, who is so thick with {called}.")
}

test "a guest who was duped remarks on the exposure once, and nobody else lets on" {
  accused = each("Duke", "Baron")
  var town = town_with([])
  story = add_slander(edit town, about: "Flo", inventor: "Duke")
  for listener in ["Ann", "Bo"] { expect town.tell(story, "Duke", listener) }
  denunciation = Denunciation { story, host: accused }
  post = post_after(town, [
    Dinner { host: "Duke", seats: ["Ann"] },
    Dinner { host: "Earl", seats: ["Bo"], denunciation },
    Dinner { host: "Count", seats: ["Cy"], denunciation },
  ])

  is_upheld = accused == "Duke"
  expect post.map(letter => letter.text.count("exposed"))
    == if is_upheld { [1, 1, 0] } else { [0, 0, 0] }
  expect post[0].text.contains("about Flo is exposed as a slander, and that you made") == is_upheld
  expect post[1].text.contains("Duke") == is_upheld
  expect post.all(letter => not letter.text.contains("Story number"))
}

test "a letter's words for a feeling can be relied on" (opinion: Opinion) {
  for line in feelings("Bo", opinion) {
    expect line.contains("devoted") == (opinion >= 60)
    expect line.contains("friend") == (30 <= opinion < 60)
    expect line.contains("enemy") == (opinion <= -30)
  }
}

fn between(text: Str, opening: Str, closing: Str) -> Str? {
  (try text.cut_text(opening).1).cut_text(closing).0
}

test "in a crowded season, every postscript is true" (seed: Int) {
  var rng = random.new(seed), game = begun(six_hosts, seed, nights: 7), postscripts = 0
  for night in 1..=7 {
    before = copy game.town.opinions
    dinners = game.hosts.map(host => any_dinner(game.town, host.name, edit rng))
    for dinner in dinners { game.plan(night, dinner) }
    for Letter { host, guest, text, .. } in game.pass_night(night, noon).letters {
      postscript = text.cut_text(" P.S. ").1 else continue
      after = game.town.opinions
      postscripts += 1
      if between(postscript, "Do ask my friend ", " another time.") is some(friend) {
        expect after.of(guest, friend) >= 30
        expect not dinners.any(dinner => dinner.host == host and dinner.seats.has(friend))
        continue
      }

      other = between(postscript, "cooling toward ", ",") else panic("there are two kinds")
      called = between(postscript, "so thick with ", ".") else panic("it gives a reason")
      enemy = if called == "you" { host } else { copy called }
      expect after.of(guest, other) < before.of(guest, other)
      expect after.of(guest, enemy) <= -30 and after.of(other, enemy) >= 30
    }
  }

  expect postscripts > 0
}
