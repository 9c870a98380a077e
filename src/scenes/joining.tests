// Announcing a season and joining it, and what each part in it may do.
import json
import server/scenarios { anonymous }
import ../main { with_server }
import ./helpers { Game, announce, rivals, sign_up, with_her_aunt }

test "a member announces a season" with scenarios {
  with_server(() => {
    nell = sign_up("nell")
    expect nell.post("/seasons", `{"title":"Spring"}`).text_at("title") == "Spring"
    expect nell.post("/seasons", `{"title":""}`).status() == 400
    expect anonymous().post("/seasons", `{"title":"Spring"}`).status() == 401
  })
}

test "a season has 1 to 30 nights, and a day has 1 to 10,080 minutes" with scenarios {
  with_server(() => {
    nell = sign_up("nell")
    for (nights, day_minutes, status) in [
      (0, 60, 400),
      (31, 60, 400),
      (7, 0, 400),
      (7, 10_081, 400),
      (30, 10_080, 201),
    ] {
      body =
        json.object().put("title", "Spring").put("nights", nights).put("day_minutes", day_minutes)
      expect nell.post("/seasons", body.finish()).status() == status
    }
  })
}

test "a host joins with the narrator's code, and nobody has two parts" with scenarios {
  with_server(() => {
    (game, ann) = (announce(sign_up("nell")), sign_up("ann"))
    expect Game { ..game, code: "" }.join(ann, "Lady Ann").status() == 404
    expect ann.get(game.path).status() == 404

    expect game.join(ann, "Lady Ann").status() == 201
    expect ann.get(game.path).text_at("hosts.0") == "Lady Ann"
    expect ann.get("/seasons").text_at("seasons.0.host") == "Lady Ann"
    expect game.narrator.get("/seasons").contains(game.code)
    expect not ann.get("/seasons").contains(game.code)
    for member in [ann, game.narrator] { expect game.join(member, "Lord Other").status() == 409 }
  })
}

test "hosts don't narrate, and the narrator doesn't host" with scenarios {
  with_server(() => {
    (game, ann, _) = rivals()
    for route in ["begin", "nights/1"] {
      expect ann.post("{game.path}/{route}", "").status() == 403
    }

    expect game.plan(game.narrator, 1, with_her_aunt).status() == 403
    expect game.desk(game.narrator).status() == 403
  })
}
