// These tests run the real server on a simulated network, disk and clock, and try every route.
// scenes/ has the rest, with a file for each subject.
import server/access_test { Customer }
import server/request_search
import server/scenarios
import ./scenes/helpers {
  captain, confiding, denouncing, gather, host_name, inventing, log_in, sign_up, wig, with_her_aunt,
}

pub fn with_server(scenario: fn()) { scenarios.run(main, scenario) }

pub fn with_sign_up_code(code: Str, scenario: fn()) {
  scenarios.run(main, settings: ["SIGN_UP_CODE={code}"], scenario)
}

pub fn with_server_stopped(scenario: fn()) { scenarios.run(main, autostart: false, scenario) }

fn set_up_customer(name: Str) -> Customer {
  (owner, spare) = (sign_up(name), log_in(name))
  (leaver, host) = (sign_up("{name}_leaver"), sign_up("{name}_host"))
  game = gather(owner, [leaver, host], nights: 3)
  game.begin()
  _ = game.play(1, [(host, with_her_aunt)])
  expect game.morning(host, 1).status() == 200
  expect owner.post("{game.path}/guests", captain).status() == 201
  expect owner.post("{game.path}/stories", wig).status() == 201

  (story, about) = (game.story_on_desk(host, 0), game.desk(host).text_at("stories.0.about"))
  guest = if about == "Mr Wisp" { "Canon Plum" } else { "Mr Wisp" }
  for plan in [
    inventing(["Mr Wisp"], guest: "Mr Wisp", about: "Mr Brass", text: "He hums."),
    denouncing(["Mr Wisp"], host: host_name(leaver), story),
    confiding([guest], guest, story),
  ] {
    expect game.plan(host, 2, plan).status() == 200
  }

  Customer {
    people: [owner, host, leaver],
    leavers: [
      (spare, spare.new_request("POST", "/logout", "")),
      (leaver, leaver.new_request("DELETE", "{game.path}/me", "")),
    ],
  }
}

test "each route keeps one season's players from another's" with scenarios {
  set_time_limit(5m)
  access_test.run(with_server, set_up_customer, [
    :shared_input("POST /seasons/:id/hosts", "code"),
    :shared_input("POST /seasons/:id/stories", "about"),  // Every season has the same cast.
    // Each numbers its own from 0.
    :shared_input("PUT /seasons/:id/nights/:night/dinner", "story"),
  ])
}

// This sends thousands of generated requests, and fails if one breaks a rule in state.stet, causes
// a panic or gets a 500.
test "no sequence of requests breaks a rule" (seed: request_search.Seed) with scenarios {
  set_time_limit(2m)
  request_search.run(with_server, seed, set_up_customer)
}
