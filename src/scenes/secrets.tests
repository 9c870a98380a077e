// What a host's rivals mustn't learn (rule 6). Most of these play a season in two worlds that
// differ only in a secret, and compare all that the rival is sent.
import json
import server/scenarios { TestClient, anonymous }
import server/two_worlds
import ../dinners { Confidence }
import ../main { with_server }
import ../samples { begun }
import ../views { Desk, Plan }
import ./helpers {
  Game, Salon, ash, bees, birch, confiding, denouncing, elm, fenn, gather, inventing, rivals, salon,
  seating, sign_up, whist, with_her_aunt,
}

test "a host's aim is kept from rivals until the last night has passed" with scenarios {
  with_server(() => {
    (game, ann, bea) = rivals(nights: 3)
    aim = game.desk(ann).text_at("aim.condition")
    expect game.chronicle().contains(aim)
    for night in 1..=3 {
      expect bea.get("{game.path}/chronicle").status() == 403
      for page in ["", "/desk", "/nights/1"] {
        expect not bea.get("{game.path}{page}").contains(aim)
      }

      expect not bea.get(game.path).contains("winners")
      expect game.bring_on(night).status() == 201
    }

    expect bea.get("{game.path}/chronicle").text_at("hosts.0.aim.condition") == aim
    expect bea.get(game.path).json_at("winners") == "[]"
  })
}

test "a rival can't tell that a host has made a plan" with scenarios {
  set_time_limit(5m)
  two_worlds.run(with_server, worlds => {
    (game, ann, bea) = rivals()
    _ = worlds.secretly(
      owner: ann,
      outsiders: [bea, anonymous()],
      () => game.plan(ann, 1, with_her_aunt),
    )
  })
}

// Spends the first night on having a newcomer tell the host two stories, and returns their ids.
fn Game.learn_two_trifles(self, host: TestClient) -> (Size, Size) {
  @introduce("Miss Prism", thought_of: [("Mr Brass", -25)], temperament: :talkative)
  for about in ["Mr Wisp", "Canon Plum"] {
    expect @start_story(about, "He takes sugar.", sway: 0, witness: "Miss Prism").status() == 201
  }

  _ = @play(1, [(host, seating(["Miss Prism"]))])
  (@story_on_desk(host, 3), @story_on_desk(host, 4))
}

// Ann's stories sway nobody, since the town's opinions are meant to show in everyone's post.
test "once the night has passed, a rival can't tell what a host confided, or who declined"
    with scenarios {
  set_time_limit(5m)
  confides_in_both = each(false, true)
  two_worlds.run(with_server, worlds => {
    (game, ann, bea) = rivals()
    (first, second) = game.learn_two_trifles(ann)
    expect game.plan(bea, 2, seating(["Colonel Blunt", "Doctor Quill", "Aunt Lavinia"])).status()
      == 200

    // Mr Brass stays at home, and Aunt Lavinia sends Bea her regrets.
    seats = with_her_aunt.seats + ["Miss Prism"]
    one = confiding(seats, guest: "Aunt Lavinia", story: first)
    other = if confides_in_both {
      confiding(seats + ["Mr Brass"], guest: "Augusta Finch", story: second)
    } else {
      seating(seats + ["Mr Brass"])
    }

    _ = worlds.secretly_either(
      owner: ann,
      outsiders: [bea],
      () => game.plan(ann, 2, one),
      () => game.plan(ann, 2, other),
    )

    expect game.bring_on(2).json_at("dinners.1.guests") == json.encode(seats)
    expect game.morning(bea, 2).text_at("letters.2.text").contains("promised to Ann")
  })
}

// Two seeds that deal the second host the same aim and stories, and the first host different aims.
// A seed also decides who knows each host's scandal, so neither gives one to any of the `diners`.
fn seeds_for_two_aims(diners: [Text]) -> (Int, Int) {
  var deals = List<(Int, List<Desk>)>()
  for seed in 0..1_000 {
    spring = begun(["Ann", "Bea"], seed)
    scandals = spring.town.stories.filter(story => not spring.town.guests.has(story.tale.about))
    if scandals.any(story => diners.has(story.witness)) { continue }

    desks = spring.hosts.map(host => views.desk(spring, host))
    for (earlier, others) in deals {
      if others[0].aim != desks[0].aim and others[1] == desks[1] { return (earlier, seed) }
    }

    deals.push((seed, desks))
  }

  panic("a host's own desk gives away their rival's aim")
}

test "a rival can't tell which aim a host was dealt, on any day of the season" with scenarios {
  set_time_limit(5m)
  (one, other) = seeds_for_two_aims(diners: with_her_aunt.seats + ["Miss Dove"])
  two_worlds.run(with_server, worlds => {
    (ann, bea) = (sign_up("ann"), sign_up("bea"))
    game = gather(sign_up("nell"), [ann, bea], nights: 3)
    _ = worlds.secretly_either(
      owner: ann,
      outsiders: [bea],
      () => game.begin_with_seed(one),
      () => game.begin_with_seed(other),
    )

    for night in 1..=2 {
      for page in ["", "/desk", "/chronicle"] { _ = bea.get("{game.path}{page}") }
      _ = game.play(night, [(ann, with_her_aunt), (bea, seating(["Miss Dove", "Aunt Lavinia"]))])
      expect game.morning(bea, night).int_at("letters.size") == 2
    }
  })
}

// In the second world Ash has the story from Cat, or from the narrator. Bea hears it through the
// same guests, confides it and denounces it, though she names nobody who could have made it up.
test "a rival can't tell that a story is invented, or by whom" with scenarios {
  set_time_limit(5m)
  is_cats = each(false, true)
  two_worlds.run(with_server, worlds => {
    Salon { game, ann, bea, cat } = salon(bystanders: ["dot"])
    expect game.plan(ann, 1, seating([ash])).status() == 200
    expect game.plan(cat, 1, seating([birch])).status() == 200
    _ = worlds.secretly_either(
      owner: ann,
      outsiders: [bea],
      () => game.plan(ann, 1, inventing([ash], guest: ash)),
      () => if is_cats {
        game.plan(ann, 1, seating([ash]))
      } else {
        game.start_story(about: elm, whist, sway: -25, witness: ash)
      },
    )

    expect game.plan(bea, 1, inventing([fenn], guest: fenn)).status() == 200
    _ = game.play(1, [(bea, seating([fenn]))])

    // This comes to nothing if the town already has the story.
    _ = game.play(2, [(cat, inventing([ash, birch], guest: ash))])
    _ = game.play(3, [(bea, seating([birch]))])
    heard = game.desk(bea)
    expect heard.text_at("stories.3.text") == whist

    id = Size(heard.int_at("stories.3.id"))
    for host in ["Ann", "Cat"] {
      expect game.plan(bea, 4, denouncing([fenn], host, story: id)).status() == 200
    }

    confide = Confidence { story: id, guest: fenn }
    _ = game.play(4, [(bea, Plan { ..denouncing([fenn, ash], host: "Dot", story: id), confide })])
    expect game.morning(bea, 4).json_at("denunciations.0.upheld") == "false"
  })
}

// In the second world Birch has the story from Cat, a night later.
test "a rival can't tell who confided a story that then reaches them" with scenarios {
  set_time_limit(5m)
  two_worlds.run(with_server, worlds => {
    Salon { game, ann, bea, cat } = salon()
    expect game.start_story(about: elm, bees, sway: 20, witness: ash).status() == 201
    _ = game.play(1, [(ann, seating([ash]))])
    _ = game.play(2, [(cat, seating([ash]))])

    telling_birch = confiding([birch], guest: birch, story: game.story_on_desk(ann, 3))
    _ = worlds.secretly_either(
      owner: ann,
      outsiders: [bea],
      () => game.plan(ann, 3, telling_birch),
      () => game.plan(ann, 3, seating([birch])),
    )

    _ = game.play(3, [])
    _ = game.play(4, [(cat, telling_birch)])
    _ = game.play(5, [(bea, seating([birch]))])
    expect game.way_of(bees, bea) == [birch]
  })
}
