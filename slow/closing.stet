// Closes the account of a host in 30 of the largest seasons, on a server with little memory to
// spare. It takes over a minute, so run it by hand, from the project's top:
//
//     stet build && PROGRAM=tmp/main PORT=8099 URL=http://127.0.0.1:8099 stet run slow/closing.stet
import exec
import io
import json
import random
import tasks
import web
import /test/largest_season { begin_season, bring_on_night, fill_town, host_name, plan_dinner }
import /test/serving { sign_up, start }

fn start_in_128_mb() -> exec.Child {
  start([
    exec.EnvVar { name: "STET_MEMORY", value: "128M" },
    exec.EnvVar { name: "DATA", value: "tmp/closing/data" },
  ])
}

// Plays 29 nights of a new season, and has the first two hosts plan the last. Returns its id.
fn play_until_last_night(narrator: web.Client, hosts: [web.Client], seed: Int) -> Text {
  var rng = random.new(seed)
  id = begin_season(narrator, hosts)
  names = fill_town(narrator, id)
  for night in 1..=30 {
    for host in hosts.first_items(if night < 30 { 6 } else { 2 }) {
      plan_dinner(host, id, night, json.object().put("seats", rng.sample(names, 8)))
    }

    if night < 30 { _ = bring_on_night(narrator, id, night) }
  }

  id
}

fn copy_folder(from: Path, to: Path) {
  io.remove_tree(to)
  io.make_folders(to)
  for name in io.list_names(from) { io.copy_file("{from}/{name}", "{to}/{name}", durable: false) }
}

fn main() {
  io.remove_tree("tmp/closing")
  io.make_folders("tmp/closing")
  var server = start_in_128_mb()
  narrator = sign_up("nell")
  hosts = List.filled_by(6, number => sign_up("host{number}"))
  ids = List.filled_by(30, seed => play_until_last_night(narrator, hosts, seed))
  _ = exec.stop(server, :kill, 0s)
  copy_folder("tmp/closing/data", "tmp/closing/played")

  for is_killed in [false, true] {
    copy_folder("tmp/closing/played", "tmp/closing/data")
    server = start_in_128_mb()
    closed = hosts[0].request("/me", web.Request {
      method: "DELETE",
      body: :json(`{"password":"a long password"}`),
    })

    if closed.status != 204 { panic("the account wasn't closed") }
    if is_killed {
      _ = exec.stop(server, :kill, 0s)
      server = start_in_128_mb()
    }

    _ = tasks.sleep(10s)
    for id in ids {
      dinners = bring_on_night(narrator, id, 30).dinners
      if dinners.map(dinner => dinner.host) != [host_name(1)] {
        panic("only the host who stayed should give a dinner")
      }
    }

    _ = exec.stop(server, :kill, 0s)
  }
}
