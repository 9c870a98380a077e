// How a night's denunciations are judged, and what the town makes of them.
import ./dinners { Denunciation, Dinner }
import ./town { Town }

// `by` said that `host` invented a story. One that isn't upheld doesn't say whether anyone did.
pub data Verdict { by: Text, host: Text, story: Size, about: Text, is_upheld: Bool }

// What being found out does to the opinion of each guest who was duped, and what a false accusation
// does to every guest's.
const disgrace = -10
const discredit = -5

// Returns a verdict for each denunciation, in the order of the dinners.
pub fn judge(edit town: Town, offered: [Dinner]) -> List<Verdict> {
  verdicts = offered.filter_map(dinner => verdict_on(town, dinner))

  // All the giving back comes first, which matters to an opinion near either end of the scale.
  var exposed = List<Size>()
  for verdict in verdicts {
    if verdict.is_upheld and town.expose(verdict.story) { exposed.push(verdict.story) }
  }

  for id in exposed {
    cool(edit town, town.hearers_of(id), town.stories[id].witness, disgrace)
  }

  for verdict in verdicts {
    if not verdict.is_upheld { cool(edit town, town.guests.keys(), verdict.by, discredit) }
  }

  verdicts
}

fn verdict_on(town: Town, dinner: Dinner) -> Verdict? {
  Denunciation { story: id, host } = try dinner.denunciation
  story = town.stories[id]
  is_upheld = story.is_invented_by(host)
  Verdict { by: dinner.host, host, story: id, about: story.tale.about, is_upheld }
}

fn cool(edit town: Town, guests: [Text], host: Str, points: Int) {
  for guest in guests { town.shift_opinion(guest, host, points) }
}
