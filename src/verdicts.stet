// How a night's denunciations are judged, and what the town makes of them.
import ./dinners { Denunciation, Dinner }
import ./town { Town, has_no_news, is_exposed, is_guest_who_knows, starts_no_slander }

// `by` said that `host` invented a story. One that isn't upheld doesn't say whether anyone did.
pub data Verdict { by: Text, host: Text, story: Size, about: Text, is_upheld: Bool }

// How far each guest who was duped cools toward the inventor, and every guest toward a false
// accuser.
const disgrace = 10
const discredit = 5

// There's one verdict for each denunciation, in the order of the dinners. It's upheld if and only
// if that rival invented that story.
pub spec fn answers_each_charge(verdicts: [Verdict], offered: [Dinner], town: Town) -> Bool {
  charges = offered.filter(dinner => dinner.denunciation is not none)
  verdicts.size == charges.size and every at, verdict in verdicts {
    verdict.by == charges[at].host
      and charges[at].denunciation == Denunciation { story: verdict.story, host: verdict.host }
      and town.stories.get(verdict.story) is some(story)
      and verdict.about == story.tale.about
      and verdict.is_upheld == (story.is_invented and story.witness == verdict.host)
  }
}

spec fn exposes_the_upheld(verdicts: [Verdict], before: Town, after: Town) -> Bool {
  every id: Int {
    is_exposed(after, id)
      == (is_exposed(before, id)
        or any verdict in verdicts { verdict.is_upheld and verdict.story == id })
  }
}

spec fn false_charges(verdicts: [Verdict], host: Str) -> Int {
  verdicts.count(verdict => not verdict.is_upheld and verdict.by == host)
}

// All that the verdicts do, by "Slanders" in README.md. It has its own numbers.
pub spec fn has_taken_effect(verdicts: [Verdict], before: Town, after: Town) -> Bool {
  has_no_news(before, after)
    and exposes_the_upheld(verdicts, before, after)
    and every a: Text, b: Text {
      restored = min(before.opinions.of(a, b) + after.repaid(a, b) - before.repaid(a, b), 100)
      cooling = 10 * (after.grievances(a, b) - before.grievances(a, b))
        + if before.guests.has(a) { 5 * false_charges(verdicts, b) } else { 0 }
      after.opinions.of(a, b) == max(restored - cooling, -100)
    }
}

pub fn judge(edit town: Town, offered: [Dinner]) -> List<Verdict> {
  claim answers_each_charge(result, offered, old town)
  claim has_taken_effect(result, old town, town) and starts_no_slander(old town, town)

  verdicts = verdicts_on(town, offered)

  // All the giving back comes first, which matters to an opinion near either end of the scale.
  exposed = expose_the_upheld(edit town, verdicts)
  disgrace_inventors(edit town, exposed)
  discredit_accusers(edit town, verdicts)
  verdicts
}

fn verdicts_on(town: Town, offered: [Dinner]) -> List<Verdict> {
  claim answers_each_charge(result, offered, town)

  var verdicts = List<Verdict>()
  for dinner in offered {
    Denunciation { story: id, host } = dinner.denunciation else continue
    story = town.stories[id]
    is_upheld = story.is_invented_by(host)
    verdicts.push(Verdict { by: dinner.host, host, story: id, about: story.tale.about, is_upheld })
  }

  verdicts
}

// How many of these stories have `host` as their witness, and are known to the guest `holder`.
spec fn count_witnessed_by(town: Town, ids: [Size], holder: Str, host: Str) -> Int {
  ids.count(id => {
    town.stories.get(id) is some(story)
      and story.witness == host
      and is_guest_who_knows(town.guests, story, holder)
  })
}

// Returns each story that this exposed, once.
fn expose_the_upheld(edit town: Town, verdicts: [Verdict]) -> List<Size> {
  claim has_no_news(old town, town) and starts_no_slander(old town, town)
  claim exposes_the_upheld(verdicts, old town, town)
  claim every a: Text, b: Text {
    given = town.repaid(a, b) - (old town).repaid(a, b)
    town.opinions.of(a, b) == min((old town.opinions).of(a, b) + given, 100)
      and town.grievances(a, b)
        == (old town).grievances(a, b) + count_witnessed_by(old town, result, a, b)
  }

  var exposed = List<Size>()
  for verdict in verdicts {
    invariant has_no_news(old town, town) and starts_no_slander(old town, town)
    invariant every a: Text, b: Text {
      given = town.repaid(a, b) - (old town).repaid(a, b)
      town.opinions.of(a, b) == min((old town.opinions).of(a, b) + given, 100)
    }

    invariant every a: Text, b: Text {
      town.grievances(a, b)
        == (old town).grievances(a, b) + count_witnessed_by(old town, exposed, a, b)
    }

    if verdict.is_upheld and town.expose(verdict.story) { exposed.push(verdict.story) }
  }

  exposed
}

// Nothing has changed but that opinions have fallen, by these amounts or to the end of the scale.
spec fn only_lowers_opinions(before: Town, after: Town, points: fn(Str, Str) -> Int) -> Bool {
  identical(after.guests, before.guests)
    and identical(after.stories, before.stories)
    and every a: Text, b: Text {
      after.opinions.of(a, b) == max(before.opinions.of(a, b) - points(a, b), -100)
    }
}

fn disgrace_inventors(edit town: Town, exposed: [Size]) {
  claim only_lowers_opinions(
    old town,
    town,
    (a, b) => 10 * count_witnessed_by(old town, exposed, a, b),
  )

  for id in exposed {
    cool(edit town, town.hearers_of(id), town.stories[id].witness, disgrace)
  }
}

fn discredit_accusers(edit town: Town, verdicts: [Verdict]) {
  claim only_lowers_opinions(old town, town, (a, b) => if town.guests.has(a) {
    5 * false_charges(verdicts, b)
  } else {
    0
  })

  for at, verdict in verdicts {
    invariant only_lowers_opinions(old town, town, (a, b) => if town.guests.has(a) {
      5 * false_charges(verdicts[..at], b)
    } else {
      0
    })

    if not verdict.is_upheld { cool(edit town, town.guests.keys(), verdict.by, discredit) }
  }
}

fn cool(edit town: Town, guests: [Text], host: Str, points: Size) {
  claim only_lowers_opinions(old town, town, (a, b) => if b == host {
    points * guests.count_of(a)
  } else {
    0
  })

  for guest in guests { town.shift_opinion(guest, host, -points) }
}
