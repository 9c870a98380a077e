// The requests by which the scripts set up and play the largest season that the limits allow.
import json { Json }
import web

data Announced is Json { id: Text, code: Text }
pub data Guest { name: Text }
pub data Overview is Json { stage: Text, guests: List<Guest> }
pub data Trail { witness: Text, invented: Bool, exposed: Bool }
pub data Chronicle is Json { stories: List<Trail> }
pub data Table { host: Text, guests: List<Text> }
pub data Letter { text: Text }
pub data Verdict { by: Text, story: Int }

pub data Morning is Json {
  dinners: List<Table>,
  denunciations: List<Verdict>,
  letters: List<Letter>,
}

pub fn host_name(number: Int) -> Text { "Host {number}".pad_start(60, 'x') }

// Announces a season of 30 nights, has the hosts join it, and begins it. Returns its id.
pub fn begin_season(narrator: web.Client, hosts: [web.Client]) -> Text {
  Announced { id, code } = narrator.post_json<Announced>("/seasons", `{"title":"Long","nights":30}`)
  for number, host in hosts {
    new_host = json.object().put("code", code).put("name", host_name(number)).finish()
    _ = host.post("/seasons/{id}/hosts", :json(new_host))
  }

  _ = narrator.post("/seasons/{id}/begin", :json(`{}`))
  id
}

// Brings the town to 40 guests and 300 stories, with names and texts of the greatest length, and
// returns the guests' names.
pub fn fill_town(narrator: web.Client, id: Str) -> List<Text> {
  var names = narrator.get_json<Overview>("/seasons/{id}").guests.map(guest => guest.name)
  while names.size < 40 {
    name = "Guest {names.size}".pad_start(60, 'x')
    opinions = Map.of(names, other => (copy other, if other.size < 10 { -30 } else { 25 }))
    newcomer = json.object()
      .put("name", name)
      .put("description", "x".repeat(500))
      .put("temperament", "talkative")
      .put("thinks", opinions)
      .put("thought_of", opinions)
      .finish()
    _ = narrator.post("/seasons/{id}/guests", :json(newcomer))
    names.push(name)
  }

  for number in narrator.get_json<Chronicle>("/seasons/{id}/chronicle").stories.size..=300 {
    story = json.object()
      .put("about", names[number % 40])
      .put("witness", names[(number + 1) % 40])
      .put("text", "{number}".pad_start(500, 'x'))
      .put("sway", number % 9 - 2)
      .finish()
    sent =
      narrator.send("/seasons/{id}/stories", web.Request { method: "POST", body: :json(story) })
    if sent.status() != if number < 300 { 201 } else { 409 } { panic("a town holds 300 stories") }
  }

  names
}

pub fn plan_dinner(host: web.Client, id: Str, night: Int, take plan: json.Writer) {
  request = web.Request { method: "PUT", body: :json(plan.finish()) }
  _ = host.request("/seasons/{id}/nights/{night}/dinner", request)
}

pub fn bring_on_night(narrator: web.Client, id: Str, night: Int) -> Morning {
  narrator.post_json<Morning>("/seasons/{id}/nights/{night}", `{}`)
}
