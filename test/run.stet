// Plays the largest season that the limits allow on the built server, and then kills the server, to
// see that the season is really on the disk.
import exec
import io
import json { Json }
import settings
import system
import unix
import web
import ./largest_season {
  Chronicle, Overview, Verdict, begin_season, bring_on_night, fill_town, host_name, plan_dinner,
}
import ./serving { sign_up, start }

data Story { id: Int, about: Text, exposed: Bool }
data Desk is Json { stories: List<Story>, slanders_left: Int }

// A sign-up code that's too short, even an empty one, stops the server before it makes its folder.
fn refuse_short_code(code: system.Setting) {
  program = settings.program("PROGRAM") else panic("PROGRAM isn't set")
  options = exec.Start {
    settings: [exec.EnvVar { name: "SIGN_UP_CODE", value: code }],
    overrides: exec.any_environment(),
  }

  ended = exec.run(program, options, timeout: 30s)
  if ended.status is not :exited(2) { panic("the server took a short sign-up code") }
  if io.exists("data") { panic("the server opened its data") }
}

// Every table is full, so eight guests have two invitations, though never the one in the middle.
// Hosts invent while they can, and confide after that. They peek at the chronicle to see whom to
// denounce, and risk a false charge only once they need no guest to come and hear a slander.
fn play_night(
  narrator: web.Client,
  hosts: [web.Client],
  id: Str,
  names: [Text],
  night: Int,
  edit judged: List<Verdict>,
) {
  trails = narrator.get_json<Chronicle>("/seasons/{id}/chronicle").stories
  for at, host in hosts {
    seats =
      List.filled_by(8, seat => names[((at * 40 / 6 + seat) * [1, 3, 7][night % 3] + night) % 40])
    desk = host.get_json<Desk>("/seasons/{id}/desk")
    current = desk.stories.filter(story => not story.exposed)
    story = current.last() else panic("a host has gossip")
    var plan = json.object().put("seats", seats)
    if desk.slanders_left > 0 {
      text = "{at} {night}".pad_start(500, 'y')
      invent = json.object().put("about", seats[0]).put("text", text).put("guest", seats[3])
      plan = plan.object("invent", invent)
    } else {
      guest = seats[if story.about == seats[3] { 4 } else { 3 }]
      plan = plan.object("confide", json.object().put("story", story.id).put("guest", guest))
    }

    by = host_name(at)
    suspect = current.last_where(each => {
      (trails[each.id].invented or desk.slanders_left == 0)
        and trails[each.id].witness != by
        and not judged.has(Verdict { by, story: each.id })
    })

    if suspect is some(charged) {
      trail = trails[charged.id]
      rival = if trail.invented { trail.witness } else { host_name((at + 1) % 6) }
      plan = plan.object("denounce", json.object().put("story", charged.id).put("host", rival))
    }

    plan_dinner(host, id, night, plan)
  }

  morning = bring_on_night(narrator, id, night)
  diners = morning.dinners.flat_map(dinner => dinner.guests)
  if diners.is_empty() { panic("nobody dined") }
  if Set.of(diners).size != diners.size { panic("a guest dined twice") }
  if morning.letters.size != 48 { panic("an invitation wasn't answered") }
  judged.extend(morning.denunciations)
}

fn main() {
  refuse_short_code("eleven-char")
  refuse_short_code("")

  var server = start()
  narrator = sign_up("nell")
  hosts = List.filled_by(6, number => sign_up("host{number}"))
  id = begin_season(narrator, hosts)
  names = fill_town(narrator, id)
  var judged = List<Verdict>()
  for night in 1..=30 { play_night(narrator, hosts, id, names, night, edit judged) }
  if narrator.get_json<Overview>("/seasons/{id}").stage != "over" { panic("the season didn't end") }
  chronicle = narrator.get("/seasons/{id}/chronicle").body
  slanders = json.decode<Chronicle>(chronicle).stories.filter(story => story.invented)
  if slanders.size != 60 { panic("six hosts have ten slanders each") }

  if not slanders.any(story => story.exposed) { panic("no slander was exposed") }

  _ = exec.stop(server, :kill, 0s)
  server = start()
  if hosts[0].get("/seasons/{id}/chronicle").body != chronicle { panic("the season has changed") }

  // On Windows, :term is a kill.
  stopped = exec.stop(server, :term, 10s)
  if stopped is not :exited(0) and Process.system() is not :windows {
    panic("the server didn't stop cleanly")
  }
}
