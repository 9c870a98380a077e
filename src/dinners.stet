// What a host plans for a night, and who accepts.
import ./opinions { Opinions }
import ./wording { Prose }

// A story that the host tells one guest before dinner, if that guest comes.
pub data Confidence { story: Size, guest: Text }

// A slander that the host makes up and confides, if that guest comes and the town hasn't heard it.
pub data Invention { about: Text, text: Prose, guest: Text }

// A charge that a rival `host` invented a story. It's judged even if nobody comes to dinner.
pub data Denunciation { story: Size, host: Text }

// `seats` is everyone who's invited, in order around the table from the host's right hand.
pub data Dinner {
  host: Text,
  seats: List<Text>,
  confidence: Confidence? = none,
  invention: Invention? = none,
  denunciation: Denunciation? = none,
}

// What a guest thinks of the company on an invitation. The host counts double.
pub spec fn company(opinions: Opinions, guest: Str, dinner: Dinner) -> Int {
  2 * opinions.of(guest, dinner.host)
    + dinner.seats.sum(other => if other == guest { 0 } else { opinions.of(guest, other) })
}

fn appeal(opinions: Opinions, guest: Str, dinner: Dinner) -> Int {
  claim result == company(opinions, guest, dinner)

  var total = 2 * opinions.of(guest, dinner.host)
  for other in dinner.seats {
    if other != guest { total += opinions.of(guest, other) }
  }

  total
}

// The position of the dinner that a guest goes to, or none if they stay at home. A tie goes to the
// earlier one.
fn choice(opinions: Opinions, guest: Str, dinners: [Dinner]) -> Size? {
  claim match result {
    some(at) => at < dinners.size and is_best(opinions, guest, dinners[at], dinners)
    none => every dinner in dinners { not is_tempting(opinions, guest, dinner) }
  }

  var best: Size? = none, best_appeal = -1
  for at, dinner in dinners {
    invariant match best {
      some(leader) => leader < at
        and is_tempting(opinions, guest, dinners[leader])
        and best_appeal == company(opinions, guest, dinners[leader])
      none => best_appeal == -1
    }

    invariant every seen in dinners[..at] {
      if seen.seats.has(guest) { company(opinions, guest, seen) <= best_appeal }
    }

    if not dinner.seats.has(guest) { continue }
    points = appeal(opinions, guest, dinner)
    if points > best_appeal {
      best = at
      best_appeal = points
    }
  }

  best
}

pub spec fn is_tempting(opinions: Opinions, guest: Str, dinner: Dinner) -> Bool {
  dinner.seats.has(guest) and company(opinions, guest, dinner) >= 0
}

pub spec fn is_best(opinions: Opinions, guest: Str, dinner: Dinner, dinners: [Dinner]) -> Bool {
  is_tempting(opinions, guest, dinner) and every other in dinners {
    if other.seats.has(guest) {
      company(opinions, guest, other) <= company(opinions, guest, dinner)
    }
  }
}

// For each dinner, the guests who come, in the order of their seats.
pub fn attendance(opinions: Opinions, dinners: [Dinner]) -> List<List<Text>> {
  claim result.size == dinners.size

  // No guest is at two dinners.
  claim every here in 0..result.size, there in 0..result.size {
    here == there or every guest in result[here] { not result[there].has(guest) }
  }

  // Each was invited, and had no invitation that they liked better.
  claim every at, guests in result {
    every guest in guests { is_best(opinions, guest, dinners[at], dinners) }
  }

  // Nobody stays at home who was offered tolerable company.
  claim every dinner in dinners {
    every guest in dinner.seats {
      if is_tempting(opinions, guest, dinner) {
        any guests in result { guests.has(guest) }
      }
    }
  }

  List.filled_by(dinners.size, at => {
    dinners[at].seats.filter(guest => choice(opinions, guest, dinners) == at)
  })
}
