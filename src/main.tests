// These tests run the real server on a simulated network, disk and clock.
import json
import tasks
import server/access_test { Customer }
import server/request_search
import server/scenarios { Reply, TestClient, anonymous, as_user, day, wait }

fn with_server(scenario: fn()) { scenarios.run(main, scenario) }

fn sign_up(name: Str) -> TestClient {
  as_user(name).with_login(anonymous().post("/join", "name={name}&password={name}+password", :form))
}

fn log_in(name: Str) -> TestClient {
  as_user(name)
    .with_login(anonymous().post("/login", "name={name}&password={name}+password", :form))
}

test "a member announces a season" with scenarios {
  with_server(() => {
    nell = sign_up("nell")
    expect nell.post("/seasons", `{"title":"Spring"}`).text_at("title") == "Spring"
    expect nell.post("/seasons", `{"title":""}`).status() == 400
    expect anonymous().post("/seasons", `{"title":"Spring"}`).status() == 401
  })
}

data Game { narrator: TestClient, path: Text, code: Text }

fn announce(narrator: TestClient, nights: Int = 3) -> Game {
  body = json.object().put("title", "{narrator.name}'s season").put("nights", nights).finish()
  reply = narrator.post("/seasons", body)
  Game { narrator, path: "/seasons/{reply.text_at("id")}", code: reply.text_at("code") }
}

fn Game.join(self, member: TestClient, name: Str) -> Reply {
  member.post("{@path}/hosts", json.object().put("code", @code).put("name", name).finish())
}

fn Game.new_host(self, name: Str) -> TestClient {
  member = sign_up(name)
  expect @join(member, "Lady {name}").status() == 201
  member
}

test "a host joins with the narrator's code, and nobody has two parts" with scenarios {
  with_server(() => {
    (game, ann) = (announce(sign_up("nell")), sign_up("ann"))
    expect Game { ..game, code: "" }.join(ann, "Lady Ann").status() == 404
    expect ann.get(game.path).status() == 404

    expect game.join(ann, "Lady Ann").status() == 201
    expect ann.get(game.path).text_at("hosts.0.name") == "Lady Ann"
    expect ann.get("/seasons").text_at("seasons.0.host") == "Lady Ann"
    expect game.narrator.get("/seasons").contains(game.code)
    expect not ann.get("/seasons").contains(game.code)
    for member in [ann, game.narrator] { expect game.join(member, "Lord Other").status() == 409 }
  })
}

test "when two members ask for one name at once, one gets it" with scenarios {
  with_server(() => {
    (game, rivals) = (announce(sign_up("nell")), [sign_up("ann"), sign_up("bo")])
    statuses =
      simulate(only: [], () => tasks.map(rivals, rival => game.join(rival, "Duke").status()))
    expect statuses.sorted() == [201, 409]
  })
}

test "an old session needs the password to delete the account" with scenarios {
  with_server(() => {
    ann = sign_up("ann")
    wait(day)
    expect ann.delete("/me").status() == 403
    expect ann.call("DELETE", "/me", `{"password":"ann password"}`).status() == 204
  })
}

fn set_up_customer(name: Str) -> Customer {
  (owner, spare) = (sign_up(name), log_in(name))
  game = announce(owner)
  host = game.new_host("{name}_host")
  Customer { people: [owner, host], leavers: [(spare, spare.new_request("POST", "/logout", ""))] }
}

test "each route keeps one season's players from another's" with scenarios {
  set_time_limit(5m)
  access_test.run(with_server, set_up_customer, [:shared_input("POST /seasons/:id/hosts", "code")])
}

// This sends thousands of generated requests, and fails if one breaks a rule in state.stet, causes
// a panic or gets a 500.
test "no sequence of requests breaks a rule" (seed: request_search.Seed) with scenarios {
  request_search.run(with_server, seed, set_up_customer)
}
