// Inventing a slander, and denouncing one.
import json
import tasks
import server/scenarios { TestClient, kill, start }
import ../dinners { Confidence }
import ../main { with_server }
import ../views { Plan }
import ./helpers {
  Game, Salon, ash, birch, cole, confiding, dale, denouncing, elm, fenn, first_slander, inventing,
  refusal, rivals, salon, seating, whist,
}

fn Salon.slanders_left(self) -> List<Int> {
  [@ann, @bea, @cat].map(host => @game.desk(host).int_at("slanders_left"))
}

// What every player's morning lists, which has to be the same for all of them.
fn Salon.denunciations(self, night: Int) -> Text {
  mornings = [@game.narrator, @ann, @bea, @cat].map(player => @game.morning(player, night))
  listed = mornings[0].json_at("denunciations")
  expect mornings.all(morning => morning.json_at("denunciations") == listed)
  expect not mornings.any(morning => morning.contains("cheats at whist"))
  listed
}

fn verdict(by: Str, host: Str, upheld: Bool) -> Text {
  `{"by":"` + by + `","host":"` + host + `","story":30,"about":"Miss Elm","upheld":` + "{upheld}}"
}

// The first slander, as a host's desk shows it.
fn Game.slander_on_desk(self, host: TestClient) -> Text? {
  desk = json.parse(@desk(host).body)
  desk.at("stories").items().first_where(story => story.at("id").int() == first_slander)?.json()
}

fn as_heard(way: [Text], exposed: Bool) -> Text {
  source = if way.first() is some(name) { `"heard_from":"` + name + `",` } else { "" }
  `{"id":30,"about":"Miss Elm","text":"Miss Elm cheats at whist.","sway":-25,`
    + source
    + `"passed_through":`
    + json.encode(way)
    + `,"exposed":`
    + "{exposed}}"
}

// Ann's slander reaches both rivals, and Bea then names the wrong one.
fn Salon.play_three_nights(self) {
  Salon { game, ann, bea, cat } = self
  _ = game.play(1, [(ann, inventing([birch, ash, cole], guest: ash))])
  _ = game.play(2, [(bea, seating([ash])), (cat, seating([birch]))])
  _ = game.play(3, [(bea, denouncing([ash], host: "Cat"))])
}

test "a slander is spent at dinner, and spreads like any other story" with scenarios {
  with_server(() => {
    town = salon()
    Salon { game, ann, .. } = town
    expect town.slanders_left() == [3, 3, 3]

    plan = inventing([birch, ash, cole], guest: ash)
    expect game.plan(ann, 1, plan).status() == 200
    expect game.desk(ann).json_at("dinner") == json.encode(plan)
    expect town.slanders_left() == [3, 3, 3] and not game.chronicle().contains(whist)

    morning = game.play(1, [])
    expect town.slanders_left() == [2, 3, 3]
    expect game.chronicle().json_at("stories.{first_slander}")
      == `{"id":30,"about":"Miss Elm","text":"Miss Elm cheats at whist.","sway":-25,`
        + `"witness":"Ann","invented":true,"exposed":false,`
        + `"tellings":[{"teller":"Ann","listener":"Mr Ash"},`
        + `{"teller":"Mr Ash","listener":"Mr Birch"},{"teller":"Mr Ash","listener":"Mr Cole"}]}`
    expect game.opinions_of(elm, [ash, birch, cole]) == [-25, -37, -12]
    expect game.opinions_of("Ann", [ash, birch, cole]) == [8, 3, 3]
    expect morning.json_at("denunciations") == "[]"
    expect morning.text_at("letters.1.text").contains("honored by what you told me of Miss Elm")
  })
}

test "of two hosts with one slander, precedence decides, and an absent guest hears none"
    with scenarios {
  with_server(() => {
    town = salon()
    Salon { game, ann, bea, cat } = town
    _ = game.play(1, [
      (cat, inventing([cole], guest: cole, text: "Miss Elm snores.")),
      (bea, inventing([birch], guest: birch)),
      (ann, inventing([ash, cole], guest: ash)),
    ])

    expect game.chronicle().int_at("stories.size") == first_slander + 1
    expect game.chronicle().text_at("stories.{first_slander}.witness") == "Ann"
    expect town.slanders_left() == [2, 3, 3] and game.opinions_of(elm, [birch]) == [0]
    expect not game.desk(bea).contains(whist)
  })
}

test "an improper slander is refused, and the earlier plan stands" with scenarios {
  with_server(() => {
    Salon { game, ann, .. } = salon()
    expect game.plan(ann, 1, seating([ash])).status() == 200

    confide = Confidence { story: game.story_on_desk(ann, 0), guest: ash }
    for (plan, code) in [
      (Plan { ..inventing([ash], guest: ash), confide }, "one_confidence"),
      (inventing([ash], guest: birch), "not_invited"),
      (inventing([ash], guest: ash, about: "Mr Nobody"), "unknown_person"),
      (inventing([ash], guest: ash, about: ash), "own_story"),
      (inventing([ash], guest: ash, about: "Ann"), "own_story"),
    ] {
      expect refusal(game.plan(ann, 1, plan)) == "400 {code}"
      expect game.desk(ann).json_at("dinner") == `{"seats":["Mr Ash"]}`
    }

    for text in ["", " Snores.", "Sno\nres.", "x".repeat(501)] {
      invent = json.object().put("about", elm).put("text", text).put("guest", ash)
      body = json.object().put("seats", [ash]).object("invent", invent).finish()
      expect refusal(ann.put("{game.path}/nights/1/dinner", body)) == "400 bad_request"
      expect game.desk(ann).json_at("dinner") == `{"seats":["Mr Ash"]}`
    }
  })
}

test "a host has a slander for every three nights, rounded up" with scenarios {
  (nights, allowance) = each((1, 1), (3, 1), (4, 2), (30, 10))
  with_server(() => { expect salon(nights).slanders_left() == [allowance; 3] })
}

test "a host who has spent their slanders may still give a dinner" with scenarios {
  with_server(() => {
    Salon { game, ann, .. } = salon(nights: 4)
    for (night, text) in [(1, "Bea snores."), (2, "Bea bites.")] {
      _ = game.play(night, [(ann, inventing([ash], guest: ash, about: "Bea", text))])
    }

    expect game.opinions_of("Bea", [ash]) == [-50] and game.opinions_of("Ann", [ash]) == [16]
    third = inventing([ash], guest: ash, about: "Bea", text: "Bea hums.")
    expect refusal(game.plan(ann, 3, third)) == "409 no_slanders"
    expect game.plan(ann, 3, seating([ash])).status() == 200
  })
}

test "a host denounces only a story that they've heard, and only a rival" with scenarios {
  with_server(() => {
    Salon { game, ann, .. } = salon()
    expect game.plan(ann, 1, seating([ash])).status() == 200

    // The last story so far is Cat's scandal, which only its witness knows.
    story = game.story_on_desk(ann, 0)
    replies = [("Bea", first_slander - 1), ("Bea", 999), ("Ann", story), (ash, story)].map(
      ((host, id)) => {
        reply = game.plan(ann, 1, denouncing([birch], host, story: id))
        expect game.desk(ann).json_at("dinner") == `{"seats":["Mr Ash"]}`
        reply
      }
    )

    expect refusal(replies[0]) == "400 unknown_story" and replies[1].body == replies[0].body
    expect replies[2..].all(reply => refusal(reply) == "400 not_a_rival")

    morning = game.play(1, [(ann, denouncing([ash], host: "Bea", story))])
    expect morning.json_at("denunciations.0.upheld") == "false"
    expect game.opinions_of("Ann", [fenn]) == [-5]
  })
}

test "a false accusation costs the accuser, and uses up their judgment" with scenarios {
  with_server(() => {
    town = salon()
    Salon { game, bea, cat, .. } = town
    town.play_three_nights()
    expect game.slander_on_desk(bea) == as_heard([ash], exposed: false)
    expect game.slander_on_desk(cat) == as_heard([birch, ash], exposed: false)
    expect town.denunciations(3) == "[{verdict(by: "Bea", host: "Cat", upheld: false)}]"
    expect game.opinions_of("Bea", [ash, birch, cole, dale, fenn]) == [1, -5, -5, -5, -5]
    expect game.opinions_of(elm, [ash]) == [-25]
    expect refusal(game.plan(bea, 4, denouncing([ash], host: "Ann"))) == "409 tried_already"
  })
}

test "a host who denounces their own slander isn't upheld, and uses up their judgment"
    with scenarios {
  with_server(() => {
    (game, ann, _) = rivals()
    for name in [ash, fenn] { game.introduce(name) }
    _ = game.play(1, [(ann, inventing([ash], guest: ash, about: fenn, "He snores."))])

    story = game.story_on_desk(ann, 3)
    plan = denouncing([ash], host: "Bea", story)
    expect game.play(2, [(ann, plan)]).json_at("denunciations.0.upheld") == "false"
    expect game.chronicle().json_at("stories.{story}.exposed") == "false"
    expect game.opinions_of(fenn, [ash]) == [-25]
    expect game.opinions_of("Ann", [ash, fenn]) == [6, -5]
    expect refusal(game.plan(ann, 3, plan)) == "409 tried_already"
  })
}

test "an exposed slander is undone, and is never told again" with scenarios {
  with_server(() => {
    town = salon()
    Salon { game, ann, bea, cat } = town
    town.play_three_nights()
    plan = denouncing([birch, dale], host: "Ann")
    expect game.plan(cat, 4, plan).status() == 200
    kill()
    start([])
    expect game.desk(cat).json_at("dinner") == json.encode(plan)

    post = game.play(4, [])
    expect [0, 1].all(at => post.text_at("letters.{at}.text").contains("exposed as a slander"))
    expect town.denunciations(4) == "[{verdict(by: "Cat", host: "Ann", upheld: true)}]"
    expect game.opinions_of(elm, [ash, birch, cole, dale]) == [0, 0, 0, -90]
    expect game.opinions_of("Ann", [ash, birch, cole, dale, fenn]) == [-2, -7, -7, -10, 0]
    expect game.slander_on_desk(ann) == as_heard([], exposed: true)
    expect game.slander_on_desk(bea) == as_heard([ash, "Ann"], exposed: true)
    expect game.slander_on_desk(cat) == as_heard([birch, ash, "Ann"], exposed: true)
    expect game.chronicle().json_at("stories.{first_slander}.exposed") == "true"
    expect town.slanders_left() == [2, 3, 3]

    retelling = confiding([fenn], guest: fenn, story: first_slander)
    for refused in [retelling, denouncing([fenn], host: "Ann")] {
      expect refusal(game.plan(bea, 5, refused)) == "409 exposed"
    }

    again = inventing([fenn], guest: fenn, text: "miss elm CHEATS at whist")
    expect game.play(5, [(ann, again)]).json_at("dinners.0.guests") == json.encode([fenn])
    expect game.chronicle().int_at("stories.size") == first_slander + 1
    expect game.opinions_of(elm, [fenn]) == [0] and game.opinions_of("Ann", [fenn]) == [3]
    expect town.slanders_left() == [2, 3, 3]

    morning = game.play(6, [(cat, seating([ash, fenn]))])
    expect morning.json_at("dinners.0.guests") == json.encode([ash, fenn])
    expect not morning.contains("exposed")
    expect not game.chronicle().json_at("stories.{first_slander}.tellings").contains(fenn)
    expect game.opinions_of(elm, [ash, fenn]) == [0, 0]
  })
}

test "two hosts who denounce a slander at once are both upheld, and it's exposed once"
    with scenarios {
  with_server(() => {
    town = salon()
    Salon { game, ann, bea, cat } = town
    _ = game.play(1, [
      (ann, inventing([ash, cole], guest: ash)),
      (bea, inventing([birch], guest: birch)),
      (cat, inventing([cole], guest: cole, text: "Miss Elm snores.")),
    ])

    _ = game.play(2, [(bea, seating([ash])), (cat, seating([cole]))])
    plans = [(bea, denouncing([ash], host: "Ann")), (cat, denouncing([cole], host: "Ann"))]
    statuses = simulate(
      only: [],
      () => tasks.map(plans, ((host, plan)) => game.plan(host, 3, plan).status()),
    )
    expect statuses == [200, 200]

    _ = game.play(3, [])
    verdicts = ["Cat", "Bea"].map(by => verdict(by, host: "Ann", upheld: true))
    expect town.denunciations(3) == "[{verdicts.join(",")}]"
    expect game.opinions_of(elm, [ash, cole]) == [0, 0]
    expect game.opinions_of("Ann", [ash, cole]) == [-2, -7]
  })
}

test "a host who has left can be found out, though not by one who hasn't heard" with scenarios {
  with_server(() => {
    Salon { game, ann, bea, cat } = salon()
    _ = game.play(1, [(ann, inventing([ash], guest: ash))])
    game.leave(ann)
    _ = game.play(2, [(bea, seating([ash]))])
    morning = game.play(3, [(bea, denouncing([ash], host: "Ann"))])
    expect morning.json_at("denunciations.0") == verdict(by: "Bea", host: "Ann", upheld: true)
    expect refusal(game.plan(cat, 4, denouncing([ash], host: "Ann"))) == "400 unknown_story"
  })
}
