// Closes the account of a host in 30 of the largest seasons, on a server with little memory to
// spare. It takes over a minute, so run it by hand, from the project's top:
//
//     stet build && PROGRAM=tmp/main PORT=8099 URL=http://127.0.0.1:8099 stet run slow/closing.stet
import exec
import io
import json { Json }
import random { Rng }
import tasks
import web
import /test/serving { host_name, sign_up, start }

data Announced is Json { id: Text, code: Text }
data Guest { name: Text }
data Overview is Json { guests: List<Guest> }
data Story { id: Int }
data Chronicle is Json { stories: List<Story> }
data Table { host: Text }
data Morning is Json { dinners: List<Table> }

fn start_in_128_mb() -> exec.Child {
  start([
    exec.EnvVar { name: "STET_MEMORY", value: "128M" },
    exec.EnvVar { name: "DATA", value: "tmp/closing/data" },
  ])
}

// Brings the town to 40 guests and 300 stories, and returns the guests' names.
fn fill_town(narrator: web.Client, id: Str, edit rng: Rng) -> List<Text> {
  var names = narrator.get_json<Overview>("/seasons/{id}").guests.map(guest => guest.name)
  while names.size < 40 {
    name = "Guest {names.size}".pad_start(60, 'x')
    newcomer = json.object()
      .put("name", name)
      .put("description", "x".repeat(500))
      .put("temperament", "talkative")
      .put("thinks", Map.of(names, other => (copy other, rng.between(-40, 60))))
    _ = narrator.post("/seasons/{id}/guests", :json(newcomer.finish()))
    names.push(name)
  }

  for number in narrator.get_json<Chronicle>("/seasons/{id}/chronicle").stories.size..300 {
    pair = rng.sample(names, 2)
    story = json.object()
      .put("about", pair[0])
      .put("witness", pair[1])
      .put("text", "{number}".pad_start(500, 'x'))
      .put("sway", rng.between(-40, 40))
    _ = narrator.post("/seasons/{id}/stories", :json(story.finish()))
  }

  names
}

// Plays 29 nights of a new season, and has the first two hosts plan the last. Returns its id.
fn play_until_last_night(narrator: web.Client, hosts: [web.Client], seed: Int) -> Text {
  var rng = random.new(seed)
  Announced { id, code } = narrator.post_json<Announced>("/seasons", `{"title":"Long","nights":30}`)
  for number, host in hosts {
    new_host = json.object().put("code", code).put("name", host_name(number)).finish()
    _ = host.post("/seasons/{id}/hosts", :json(new_host))
  }

  _ = narrator.post("/seasons/{id}/begin", :json(`{}`))
  names = fill_town(narrator, id, edit rng)
  for night in 1..=30 {
    for host in hosts.first_items(if night < 30 { 6 } else { 2 }) {
      plan = json.object().put("seats", rng.sample(names, 8)).finish()
      _ = host.request("/seasons/{id}/nights/{night}/dinner", web.Request {
        method: "PUT",
        body: :json(plan),
      })
    }

    if night < 30 {
      _ = narrator.post("/seasons/{id}/nights/{night}", :json(`{}`))
    }
  }

  id
}

fn copy_folder(from: Path, to: Path) {
  io.remove_tree(to)
  io.make_folders(to)
  for name in io.list_names(from) { io.copy_file("{from}/{name}", "{to}/{name}", durable: false) }
}

fn main() {
  io.remove_tree("tmp/closing")
  io.make_folders("tmp/closing")
  var server = start_in_128_mb()
  narrator = sign_up("nell")
  hosts = List.filled_by(6, number => sign_up("host{number}"))
  ids = List.filled_by(30, seed => play_until_last_night(narrator, hosts, seed))
  _ = exec.stop(server, :kill, 0s)
  copy_folder("tmp/closing/data", "tmp/closing/played")

  for is_killed in [false, true] {
    copy_folder("tmp/closing/played", "tmp/closing/data")
    server = start_in_128_mb()
    closed = hosts[0].request("/me", web.Request {
      method: "DELETE",
      body: :json(`{"password":"a long password"}`),
    })

    if closed.status != 204 { panic("the account wasn't closed") }
    if is_killed {
      _ = exec.stop(server, :kill, 0s)
      server = start_in_128_mb()
    }

    _ = tasks.sleep(10s)
    for id in ids {
      dinners = narrator.post_json<Morning>("/seasons/{id}/nights/30", `{}`).dinners
      if dinners.map(dinner => dinner.host) != [host_name(1)] {
        panic("only the host who stayed should give a dinner")
      }
    }

    _ = exec.stop(server, :kill, 0s)
  }
}
