// Planning a dinner, and the passing of nights, by the narrator or by the clock.
import json
import tasks
import server/scenarios { day, kill, start, wait }
import ../main { with_server }
import ./helpers { gather, refusal, rivals, seating, sign_up, with_her_aunt, with_her_cousin }

test "a guest with two invitations accepts one, and each host gets their own post" with scenarios {
  with_server(() => {
    (game, ann, bea) = rivals()
    expect game.plan(ann, 1, with_her_cousin).status() == 200
    expect game.plan(bea, 1, with_her_aunt).status() == 200
    expect game.morning(ann, 1).status() == 404
    expect game.bring_on(1).int_at("letters.size") == 4

    (snubbed, thanked) = (game.morning(ann, 1), game.morning(bea, 1))
    expect snubbed.json_at("dinners.0.guests") == "[]"
    expect snubbed.json_at("dinners.1.guests") == json.encode(with_her_aunt.seats)
    expect snubbed.int_at("letters.size") == 2 and snubbed.text_at("letters.0.kind") == "regrets"
    expect thanked.int_at("letters.size") == 2 and thanked.text_at("letters.0.kind") == "thanks"
    expect game.plan(ann, 1, with_her_aunt).status() == 409
  })
}

test "a host may change or cancel a plan until night falls" with scenarios {
  with_server(() => {
    (game, ann, _) = rivals()
    for plan in [with_her_cousin, with_her_aunt] { expect game.plan(ann, 1, plan).status() == 200 }

    expect game.plan(ann, 1, seating(["Nobody"])).status() == 400
    expect game.desk(ann).json_at("dinner.seats") == json.encode(with_her_aunt.seats)
    expect ann.delete("{game.path}/nights/1/dinner").status() == 204
    expect game.bring_on(1).int_at("dinners.size") == 0
  })
}

test "a season has no night before it begins, and takes no story once it's over" with scenarios {
  with_server(() => {
    ann = sign_up("ann")
    game = gather(sign_up("nell"), [ann, sign_up("bea")], nights: 1)
    expect refusal(game.plan(ann, 1, with_her_aunt)) == "409 not_begun"
    expect refusal(game.bring_on(1)) == "409 not_begun"

    game.begin()
    _ = game.play(1, [])
    late = game.start_story(about: "Mr Brass", "He snores.", sway: -20, witness: "Mr Wisp")
    expect refusal(late) == "409 over"
  })
}

test "a plan that races the night is either held or refused, and the night happens once"
    with scenarios {
  with_server(() => {
    (game, ann, bea) = rivals()
    statuses = simulate(only: [], () => tasks.map_index(4, task => match task {
      0 => game.plan(ann, 1, with_her_aunt).status()
      1 => game.plan(bea, 1, with_her_aunt).status()
      else => game.bring_on(1).status()
    }))

    expect statuses[2..].sorted() == [201, 409] and ann.get(game.path).int_at("tonight") == 2
    for at, host in [ann, bea] {
      letters = game.morning(host, 1).int_at("letters.size")
      expect (statuses[at], letters) is (200, 2) | (409, 0)
    }

    expect game.bring_on(2).int_at("dinners.size") == 0
  })
}

test "night falls each day by itself, until the season is over" with scenarios {
  with_server(() => {
    (game, ann, _) = rivals(nights: 3)
    expect game.plan(ann, 1, with_her_aunt).status() == 200
    wait(day - 1m)
    expect ann.get(game.path).int_at("tonight") == 1
    wait(2m)
    expect game.morning(ann, 1).int_at("letters.size") == 2
    wait(day * 4)
    expect ann.get(game.path).text_at("stage") == "over"
    expect game.morning(ann, 3).status() == 200
    expect game.morning(ann, 4).status() == 404
  })
}

test "a long outage costs one night, and the hosts then get a whole day" with scenarios {
  with_server(() => {
    (game, ann, _) = rivals()
    kill()
    wait(day * 5)
    start([])
    wait(day - 1m)
    expect ann.get(game.path).int_at("tonight") == 2
    wait(2m)
    expect ann.get(game.path).int_at("tonight") == 3
  })
}

test "a night that's brought on early doesn't fall again at its old hour" with scenarios {
  with_server(() => {
    (game, ann, _) = rivals()
    wait(23h)
    expect game.bring_on(1).status() == 201
    wait(23h)
    expect ann.get(game.path).int_at("tonight") == 2
  })
}

// Each run has a different fault: a crash, a power loss, a full disk or a failed sync.
test "whatever fails, an accepted plan is kept and a night is whole or absent" with scenarios {
  set_time_limit(2m)
  with_server(() => {
    (game, ann, _) = rivals()
    (planned, passed) = simulate(() => (game.plan(ann, 1, with_her_aunt), game.bring_on(1)))

    has_passed = ann.get(game.path).int_at("tonight") == 2
    expect has_passed or passed.end is not :status(201)
    expect game.morning(ann, 1).status() == if has_passed { 200 } else { 404 }
    expect game.bring_on(1).status() == if has_passed { 409 } else { 201 }
    if planned.end is :status(200) { expect game.morning(ann, 1).int_at("letters.size") == 2 }
  })
}
