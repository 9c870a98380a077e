// Plays the largest season that the limits allow on the built server, and then kills the server, to
// see that the season is really on the disk. PROGRAM is its path, and URL is where it will listen.
import exec
import io
import json { Json }
import settings
import system
import unix
import web

data Login is Json { name: Text, password: Text }
data Joined is Json { token: Text }
data Announced is Json { id: Text, code: Text }
data Guest { name: Text }
data Overview is Json { stage: Text, guests: List<Guest> }
data Story { id: Int, about: Text }
data Stories is Json { stories: List<Story> }
data Table { guests: List<Text> }
data Letter { text: Text }
data Morning is Json { dinners: List<Table>, letters: List<Letter> }

// Starts the server, and waits until it says that it's ready.
fn start() -> exec.Child {
  program = settings.program("PROGRAM") else panic("PROGRAM isn't set")
  options = exec.Start { output: :pipe, error: :inherit, overrides: exec.any_environment() }
  :started(server) = exec.start(program, options) else panic("the server didn't start")
  if Exec.stream(server, :output)?.next() is none { panic("the server didn't start") }
  server
}

// A sign-up code that's too short, even an empty one, stops the server before it makes its folder.
fn refuse_short_code(code: system.Setting) {
  program = settings.program("PROGRAM") else panic("PROGRAM isn't set")
  options = exec.Start {
    settings: [exec.EnvVar { name: "SIGN_UP_CODE", value: code }],
    overrides: exec.any_environment(),
  }

  ended = exec.run(program, options, timeout: 30s)
  if ended.status is not :exited(2) { panic("the server took a short sign-up code") }
  if io.exists("data") { panic("the server opened its data") }
}

fn sign_up(name: Str) -> web.Client {
  url = settings.url("URL") else panic("URL isn't set")
  var member = web.Client { site: web.site(url) }
  login = Login { name, password: "a long password" }
  member.auth =
    web.bearer_from_secret(member.post_json<Joined>("/join", json.encode(login)).token, url)
  member
}

// Brings the town to 40 guests and 300 stories, with names and texts of the greatest length.
fn fill_town(narrator: web.Client, id: Str) -> List<Text> {
  var names = narrator.get_json<Overview>("/seasons/{id}").guests.map(guest => guest.name)
  while names.size < 40 {
    name = "Guest {names.size}".pad_start(60, 'x')
    opinions = Map.of(names, other => (copy other, if other.size < 10 { -30 } else { 25 }))
    newcomer = json.object()
      .put("name", name)
      .put("description", "x".repeat(500))
      .put("temperament", "talkative")
      .put("thinks", opinions)
      .put("thought_of", opinions)
      .finish()
    _ = narrator.post("/seasons/{id}/guests", :json(newcomer))
    names.push(name)
  }

  for number in narrator.get_json<Stories>("/seasons/{id}/chronicle").stories.size..=300 {
    story = json.object()
      .put("about", names[number % 40])
      .put("witness", names[(number + 1) % 40])
      .put("text", "{number}".pad_start(500, 'x'))
      .put("sway", number % 9 - 2)
      .finish()
    sent =
      narrator.send("/seasons/{id}/stories", web.Request { method: "POST", body: :json(story) })
    if sent.status() != if number < 300 { 201 } else { 409 } { panic("a town holds 300 stories") }
  }

  names
}

// Every table is full, so eight guests have two invitations.
fn play_night(narrator: web.Client, hosts: [web.Client], id: Str, names: [Text], night: Int) {
  for at, host in hosts {
    seats = List.filled_by(8, seat => names[((at * 8 + seat) * [1, 3, 7][night % 3] + night) % 40])
    story =
      host.get_json<Stories>("/seasons/{id}/desk").stories.last() else panic("a host has gossip")
    confide = json.object()
      .put("story", story.id)
      .put("guest", seats[if story.about == seats[3] { 4 } else { 3 }])
    plan = json.object().put("seats", seats).object("confide", confide).finish()
    _ = host.request("/seasons/{id}/nights/{night}/dinner", web.Request {
      method: "PUT",
      body: :json(plan),
    })
  }

  morning = narrator.post_json<Morning>("/seasons/{id}/nights/{night}", `{}`)
  diners = morning.dinners.flat_map(dinner => dinner.guests)
  if diners.is_empty() { panic("nobody dined") }
  if Set.of(diners).size != diners.size { panic("a guest dined twice") }
  if morning.letters.size != 48 { panic("an invitation wasn't answered") }
}

fn main() {
  refuse_short_code("eleven-char")
  refuse_short_code("")

  var server = start()
  narrator = sign_up("nell")
  Announced { id, code } = narrator.post_json<Announced>("/seasons", `{"title":"Long","nights":30}`)
  hosts = List.filled_by(6, number => sign_up("host{number}"))
  for number, host in hosts {
    new_host =
      json.object().put("code", code).put("name", "Host {number}".pad_start(60, 'x')).finish()
    _ = host.post("/seasons/{id}/hosts", :json(new_host))
  }

  _ = narrator.post("/seasons/{id}/begin", :json(`{}`))
  names = fill_town(narrator, id)
  for night in 1..=30 { play_night(narrator, hosts, id, names, night) }
  if narrator.get_json<Overview>("/seasons/{id}").stage != "over" { panic("the season didn't end") }
  chronicle = narrator.get("/seasons/{id}/chronicle").body

  _ = exec.stop(server, :kill, 0s)
  server = start()
  if hosts[0].get("/seasons/{id}/chronicle").body != chronicle { panic("the season has changed") }

  // On Windows, :term is a kill.
  stopped = exec.stop(server, :term, 10s)
  if stopped is not :exited(0) and Process.system() is not :windows {
    panic("the server didn't stop cleanly")
  }
}
