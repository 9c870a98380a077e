// The terms that the claims about a night are written in. The server runs none of this.
part of evening

// The town as the dinners leave it. Claims need this because they can't call a function that edits.
pub fn after_dinners(town: Town, offered: [Dinner]) -> Town {
  var dined = copy town
  _ = hold_dinners(edit dined, offered)
  dined
}

// Likewise, the town as the verdicts leave it.
pub fn at_bedtime(town: Town, offered: [Dinner]) -> Town {
  var judged = after_dinners(town, offered)
  _ = judge(edit judged, offered)
  judged
}

// Likewise, the town once a table's confidence and gossip have been heard, and nothing more.
fn after_gossip(town: Town, dinner: Dinner, guests: [Text]) -> Town {
  var informed = copy town
  confidence = invent(edit informed, dinner, guests) else dinner.confidence
  _ = confide(edit informed, dinner.host, confidence, guests)
  _ = converse(edit informed, dinner.host, confidence, guests)
  informed
}

// Rules 1 and 2 in NOTES.md, which make up step 1.
pub spec fn follow_guests_choices(parties: [Party], opinions: Opinions, offered: [Dinner]) -> Bool {
  nobody_dines_twice = every here in 0..parties.size, there in 0..parties.size {
    here == there or every guest in parties[here].guests { not parties[there].guests.has(guest) }
  }

  each_chose_best = every party in parties {
    every guest in party.guests { dinners.is_best(opinions, guest, party.dinner, offered) }
  }

  nobody_tempted_stays_home = every dinner in offered {
    every guest in dinner.seats {
      if dinners.is_tempting(opinions, guest, dinner) {
        any party in parties { party.guests.has(guest) }
      }
    }
  }

  nobody_dines_twice and each_chose_best and nobody_tempted_stays_home
}

// The claims' own account of steps 3 and 5 in README.md, with its own numbers. An encounter acts on
// each neighbor's opinion of the other, so this is 1 for those, and 0 for any other.
spec fn Encounter.ties(self, holder: Str, subject: Str) -> Int {
  (if holder == @first and subject == @second { 1 } else { 0 })
    + (if holder == @second and subject == @first { 1 } else { 0 })
}

spec fn Encounter.gain(self, holder: Str, subject: Str) -> Int {
  match @rapport {
    :pleasant => 8 * @ties(holder, subject)
    :truce(_) => 16 * @ties(holder, subject)
    :quarrel => 0
  }
}

spec fn Encounter.loss(self, host: Str, holder: Str, subject: Str) -> Int {
  if @rapport is not :quarrel { return 0 }
  10 * @ties(holder, subject)
    + (if holder == @first and subject == host { 8 } else { 0 })
    + (if holder == @second and subject == host { 8 } else { 0 })
}

// What a dinner adds to an opinion, apart from its stories.
spec fn Party.gain(self, holder: Str, subject: Str) -> Int {
  is_flattered = @confidence_was_news and @confidence()?.guest == holder
  thanks = 3 * @guests.count(guest => guest == holder) + if is_flattered { 5 } else { 0 }
  @encounters.sum(encounter => encounter.gain(holder, subject))
    + if subject == @dinner.host { thanks } else { 0 }
}

spec fn Party.loss(self, holder: Str, subject: Str) -> Int {
  @encounters.sum(encounter => encounter.loss(@dinner.host, holder, subject))
}

// No opinion has moved further than news and these dinners account for. A story that its hearer
// already knew accounts for nothing, and one that they heard twice counts once.
pub spec fn accounts_for(parties: [Party], before: Town, after: Town) -> Bool {
  every a: Text, b: Text {
    moved_by_news(
      before,
      after,
      a,
      b,
      loss: parties.sum(party => party.loss(a, b)),
      gain: parties.sum(party => party.gain(a, b)),
    )
  }
}

spec fn Party.is_honest(self, before: Town) -> Bool {
  are_of_neighbors(@encounters, @guests)
    and if @confidence_was_news {
      @confidence() is some(confidence) and not knows(before, confidence.guest, confidence.story)
    }
}

spec fn are_of_neighbors(encounters: [Encounter], guests: [Text]) -> Bool {
  encounters.size == max(guests.size - 1, 0) and every at, encounter in encounters {
    encounter.first == guests[at] and encounter.second == guests[at + 1]
  }
}

// How step 5 in README.md has two neighbors get on, if these are the opinions at their table.
spec fn Encounter.goes_by(self, opinions: Opinions, guests: [Text]) -> Bool {
  are_at_odds = min(opinions.of(@first, @second), opinions.of(@second, @first)) <= -30
  match @rapport {
    :pleasant => not are_at_odds
    :truce(friend) => are_at_odds and guests.has(friend) and @both_like(opinions, friend)
    :quarrel => are_at_odds and every guest in guests { not @both_like(opinions, guest) }
  }
}

spec fn Encounter.both_like(self, opinions: Opinions, guest: Str) -> Bool {
  opinions.of(@first, guest) >= 30 and opinions.of(@second, guest) >= 30
}

// A host starts a slander only for a dinner at which they planned to.
pub spec fn starts_only_planned(offered: [Dinner], before: Town, after: Town) -> Bool {
  every host: Text {
    after.slanders_by(host) <= before.slanders_by(host) + inventions_by(offered, host)
  }
}

pub spec fn inventions_by(offered: [Dinner], host: Str) -> Int {
  offered.count(dinner => dinner.host == host and dinner.invention is not none)
}

spec fn is_at(host: Str, guests: [Text], person: Str) -> Bool {
  person == host or guests.has(person)
}
