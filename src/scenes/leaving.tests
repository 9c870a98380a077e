// Leaving a season, and closing an account.
import json
import server/scenarios { TestClient, day, kill, start, stored_rows, wait }
import ../main { with_server }
import ../views { Morning }
import ./helpers { Game, can_log_in, gather, refusal, rivals, sign_up, with_her_aunt }

test "a host who leaves early frees their name, and a narrator who does calls it off"
    with scenarios {
  with_server(() => {
    (ann, bea) = (sign_up("ann"), sign_up("bea"))
    game = gather(sign_up("nell"), [ann])
    game.leave(ann)
    expect ann.get(game.path).status() == 404
    expect game.join(bea, "Ann").status() == 201

    game.leave(game.narrator)
    expect bea.get("/seasons").int_at("seasons.size") == 0
      and game.join(ann, "Duke").status() == 404
  })
}

test "a host who leaves once it has begun can't return, but is still listed" with scenarios {
  with_server(() => {
    (game, ann, bea) = rivals()
    game.leave(ann)
    expect ann.get(game.path).status() == 404 and refusal(game.join(ann, "Ann")) == "409 begun"
    expect bea.get(game.path).json_at("hosts") == `["Ann","Bea"]`
  })
}

test "a season goes on for whoever is left" with scenarios {
  closes_account = each(false, true)
  with_server(() => {
    (game, ann, bea) = rivals()
    for host in [ann, bea] { expect game.plan(host, 1, with_her_aunt).status() == 200 }
    for leaver in [ann, game.narrator] {
      expect leaver.delete(if closes_account { "/me" } else { "{game.path}/me" }).status() == 204
    }

    wait(day + 1m)
    morning = game.morning(bea, 1)
    expect morning.int_at("dinners.size") == 1 and morning.int_at("dinners.0.guests.size") == 2

    // The code finds the season for as long as it's stored.
    latecomer = sign_up("cy")
    expect game.join(latecomer, "Duke").status() == 409
    game.leave(bea)
    expect game.join(latecomer, "Duke").status() == 404
  })
}

// Seasons that have begun, in each of which Ann and Bea have planned the first night.
fn planned_seasons(count: Size) -> (List<Game>, TestClient) {
  (nell, ann, bea) = (sign_up("nell"), sign_up("ann"), sign_up("bea"))
  games = List.filled_by(count, _ => gather(nell, [ann, bea]))
  for game in games {
    game.begin()
    for host in [ann, bea] { expect game.plan(host, 1, with_her_aunt).status() == 200 }
  }

  (games, ann)
}

fn Game.hosts_of_first_night(self) -> List<Text> {
  json.decode<Morning>(@bring_on(1).body).dinners.map(dinner => dinner.host)
}

test "a closed account is out of all 50 of its seasons in ten seconds" with scenarios {
  is_killed = each(false, true)
  with_server(() => {
    (games, ann) = planned_seasons(50)
    expect ann.delete("/me").status() == 204
    if is_killed {
      kill()
      start([])
    }

    wait(10s)
    for game in games { expect game.hosts_of_first_night() == ["Bea"] }
    expect stored_rows("roles").size == 2 * 50
  })
}

test "whatever fails on the way, a closed account leaves every season" with scenarios {
  set_time_limit(2m)
  with_server(() => {
    (games, ann) = planned_seasons(3)
    closing = simulate(() => {
      reply = ann.delete("/me")
      wait(1s)
      reply
    })

    is_closed = not can_log_in("ann")
    expect is_closed or closing.end is not :status(204)
    wait(10s)
    expected: List<Text> = if is_closed { ["Bea"] } else { ["Ann", "Bea"] }
    for game in games { expect game.hosts_of_first_night() == expected }
  })
}

test "an old session needs the password to delete the account" with scenarios {
  with_server(() => {
    ann = sign_up("ann")
    wait(day)
    expect ann.delete("/me").status() == 403
    expect ann.call("DELETE", "/me", `{"password":"ann password"}`).status() == 204
  })
}
