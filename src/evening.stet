// One night in the town: the guests choose their dinners, talk to their neighbors, hear the
// verdicts, and sleep on it. The steps are those of "How a night goes" in README.md.
part evening_specs

import ./dinners { Confidence, Dinner, Invention }
import ./gossip { Tale }
import ./opinions { Opinions }
import ./town {
  Town, has_slept, is_left_alone, knows, moved_by_news, moved_only_by_news, remembers,
  starts_no_slander,
}
import ./verdicts { Verdict, answers_each_charge, has_taken_effect, judge }

pub data Remark { story: Size, teller: Text, listener: Text }

// How two neighbors got on. A truce names the friend who kept the peace.
pub type Rapport = pleasant | truce(Text) | quarrel
pub data Encounter { first: Text, second: Text, rapport: Rapport }

// What came of a dinner. `guests` is those who came, in the order that they sat.
pub data Party {
  dinner: Dinner,
  guests: List<Text>,
  confidence_was_news: Bool,
  remarks: List<Remark>,
  encounters: List<Encounter>,
  slander: Confidence? = none,  // The story that the dinner's invention became, if it became one.
}

pub fn Party.confidence(self) -> Confidence? { @slander else @dinner.confidence }

// A party for each dinner, and a verdict for each denunciation, in the order of the dinners.
pub data Evening { parties: List<Party>, verdicts: List<Verdict> }

const slander_sway = -25

// What each of these does to a guest's opinion of their host.
const hospitality = 3
const flattery = 5
const embarrassment = -8

table warmth(rapport: Rapport) -> Int {
  :pleasant => 8
  :truce(_) => 16
  :quarrel  => -10
}

pub fn pass_night(edit town: Town, offered: [Dinner]) -> Evening {
  // Each dinner is held, and its guests chose it by how they felt as the evening began.
  claim result.parties.map(party => party.dinner) == offered
  claim follow_guests_choices(result.parties, old town.opinions, offered)

  claim remembers(old town.stories, town.stories)
  claim accounts_for(result.parties, old town, after_dinners(old town, offered))

  // That account can't be padded: only neighbors meet, and an old story doesn't flatter.
  claim every party in result.parties { party.is_honest(old town) }

  // Someone who is at no table hears nothing, and is of the same mind until the verdicts.
  claim every person: Text {
    if every party in result.parties { not is_at(party.dinner.host, party.guests, person) } {
      is_left_alone(person, old town, after_dinners(old town, offered))
    }
  }

  // After the last dinner come the verdicts, and then the whole town sleeps on it.
  claim answers_each_charge(result.verdicts, offered, after_dinners(old town, offered))
  claim has_taken_effect(
    result.verdicts,
    after_dinners(old town, offered),
    at_bedtime(old town, offered),
  )
  claim has_slept(at_bedtime(old town, offered), town)
  claim starts_only_planned(offered, old town, town)

  parties = hold_dinners(edit town, offered)  // steps 1 to 5
  verdicts = judge(edit town, offered)
  town.sleep()  // step 6
  Evening { parties, verdicts }
}

// Step 1: the guests choose, all before the first dinner. Each dinner is then held in turn.
fn hold_dinners(edit town: Town, offered: [Dinner]) -> List<Party> {
  claim remembers(old town.stories, town.stories)
  claim starts_only_planned(offered, old town, town)
  claim accounts_for(result, old town, town)
  claim every party in result { party.is_honest(old town) }
  claim every person: Text {
    if every party in result { not is_at(party.dinner.host, party.guests, person) } {
      is_left_alone(person, old town, town)
    }
  }

  tables = dinners.attendance(town.opinions, offered)
  var parties = List<Party>()
  for at, dinner in offered {
    invariant parties.size == at and every done, party in parties {
      party.guests == tables[done] and party.dinner == offered[done]
    }

    invariant starts_only_planned(offered[..at], old town, town)

    parties.push(dine(edit town, dinner, tables[at]))
  }

  parties
}

// Steps 2 to 5, at one table. `guests` is those who came, in the order that they sit.
fn dine(edit town: Town, dinner: Dinner, guests: [Text]) -> Party {
  claim result.guests == guests and result.dinner == dinner
  claim remembers(old town.stories, town.stories)
  claim every a: Text, b: Text {
    moved_by_news(old town, town, a, b, result.loss(a, b), result.gain(a, b))
  }

  claim every host: Text {
    is_spent = host == dinner.host and result.slander is not none
    town.slanders_by(host) == (old town).slanders_by(host) + if is_spent { 1 } else { 0 }
  }

  claim if result.slander is not none {
    dinner.invention is some(invention) and guests.has(invention.guest)
  }

  claim result.is_honest(old town)
  claim every person: Text {
    is_at(dinner.host, guests, person) or is_left_alone(person, old town, town)
  }

  // Every pair is judged at the one moment, after the gossip and before any warming or quarreling.
  claim every encounter in result.encounters {
    encounter.goes_by(after_gossip(old town, dinner, guests).opinions, guests)
  }

  slander = invent(edit town, dinner, guests)
  confidence = slander else dinner.confidence
  confidence_was_news = confide(edit town, dinner.host, confidence, guests)
  remarks = converse(edit town, dinner.host, confidence, guests)
  encounters = meet(town.opinions, guests)
  thank_host(edit town, dinner.host, guests)
  take_all_to_heart(edit town, encounters, dinner.host)
  if encounters.first_where(encounter => encounter.rapport is :quarrel) is some(quarrel) {
    overhear(edit town, quarrel, dinner.host)
  }

  Party { dinner, guests, confidence_was_news, remarks, encounters, slander }
}

// Step 2: each pair who sit side by side. The table is round, with the host between the last guest
// and the first, and the chairs of those who declined are taken away.
fn neighbors(host: Str, guests: [Text]) -> List<(Text, Text)> {
  claim every pair in result { is_at(host, guests, pair.0) and is_at(host, guests, pair.1) }

  var pairs = List<(Text, Text)>()
  if guests.size > 0 { pairs.push((host, guests[0])) }
  for at in 1..guests.size { pairs.push((guests[at - 1], guests[at])) }
  if guests.size > 1 { pairs.push((guests[guests.size - 1], host)) }
  pairs
}

// Step 3: starts the host's slander, and returns it for them to confide. Dinners are held in order
// of precedence, so that decides between two hosts who have the same idea.
fn invent(edit town: Town, dinner: Dinner, guests: [Text]) -> Confidence? {
  claim remembers(old town.stories, town.stories) and moved_only_by_news(old town, town)
  claim every person: Text {
    person == dinner.host or is_left_alone(person, old town, town)
  }

  claim every host: Text {
    is_spent = host == dinner.host and result is not none
    town.slanders_by(host) == (old town).slanders_by(host) + if is_spent { 1 } else { 0 }
  }

  claim if result is some(Confidence { story: id, guest }) {
    story = town.stories[id]
    dinner.invention is some(planned)
      and (guest, id) == (planned.guest, old town.stories.size)
      and story.tale == Tale { about: planned.about, text: planned.text, sway: -25 }
      and story.is_invented
      and story.witness == dinner.host
  } else {
    identical(town, old town)
  }

  Invention { about, text, guest } = try dinner.invention
  if not guests.has(guest) { return none }

  tale = Tale { about, text, sway: slander_sway }
  Confidence { story: try town.start_story(tale, dinner.host, is_invented: true), guest }
}

// Returns whether the host told their guest anything new.
fn confide(edit town: Town, host: Str, confidence: Confidence?, guests: [Text]) -> Bool {
  claim remembers(old town.stories, town.stories) and starts_no_slander(old town, town)
  claim every a: Text, b: Text {
    gain = if result and confidence?.guest == a and b == host { 5 } else { 0 }
    moved_by_news(old town, town, a, b, loss: 0, gain)
  }

  Confidence { story, guest } = confidence else return false
  if not guests.has(guest) { return false }

  is_news = town.tell(story, host, guest)
  if is_news { town.shift_opinion(guest, host, flattery) }
  is_news
}

// Step 4: the guests gossip. Everyone settles what to say before anyone speaks, so a story moves
// only one seat in a night, in both directions alike. Returns the remarks that were news.
fn converse(edit town: Town, host: Str, confidence: Confidence?, guests: [Text]) -> List<Remark> {
  claim remembers(old town.stories, town.stories) and starts_no_slander(old town, town)
  claim moved_only_by_news(old town, town)
  claim every person: Text {
    is_at(host, guests, person) or is_left_alone(person, old town, town)
  }

  var said = List<Remark>(), news = List<Remark>()
  for (first, second) in neighbors(host, guests) {
    for (teller, listener) in [(first, second), (second, first)] {
      if teller == host { continue }
      for story in choose_stories(town, confidence, teller, listener) {
        said.push(Remark { story, teller, listener })
      }
    }
  }

  prove every remark in said { is_at(host, guests, remark.listener) }
  for remark in said {
    if town.tell(remark.story, remark.teller, remark.listener) { news.push(remark) }
  }

  news
}

// A guest leads with what the host has just confided, and then the most striking story that their
// neighbor hasn't heard. A tie goes to the newer.
fn choose_stories(town: Town, confidence: Confidence?, teller: Str, listener: Str) -> List<Size> {
  var fit = List<Size>()
  for id, story in town.stories {
    is_news = story.is_known_to(teller) and not story.is_known_to(listener)
    if is_news and not story.is_exposed and town.would_repeat(story.tale, teller, listener) {
      fit.push(id)
    }
  }

  confided = if confidence?.guest == teller { confidence?.story } else { none }
  fit.sort_by(id => (confided != id, -town.stories[id].tale.sway.abs(), -id))
  fit.truncate(town.temperament_of(teller).chatter)
  fit
}

// Step 5: how each pair of neighbors get on.
fn meet(opinions: Opinions, guests: [Text]) -> List<Encounter> {
  claim are_of_neighbors(result, guests)
  claim every encounter in result { encounter.goes_by(opinions, guests) }

  var encounters = List<Encounter>()
  for at in 1..guests.size {
    (first, second) = (guests[at - 1], guests[at])
    encounters.push(Encounter { first, second, rapport: rapport(opinions, first, second, guests) })
  }

  encounters
}

// Enemies quarrel, unless someone whom they both like is at the table.
fn rapport(opinions: Opinions, first: Str, second: Str, guests: [Text]) -> Rapport {
  if not opinions.detests(first, second) and not opinions.detests(second, first) {
    return :pleasant
  }

  friend =
    guests.first_where(guest => opinions.likes(first, guest) and opinions.likes(second, guest))
  :truce(friend else return :quarrel)
}

fn thank_host(edit town: Town, host: Str, guests: [Text]) {
  claim identical(town.stories, old town.stories)
  claim every a: Text, b: Text {
    gain = if b == host { 3 * guests.count(guest => guest == a) } else { 0 }
    moved_by_news(old town, town, a, b, loss: 0, gain)
  }

  claim every person: Text { guests.has(person) or is_left_alone(person, old town, town) }

  for at, guest in guests {
    invariant every a: Text, b: Text {
      gain = if b == host { 3 * guests[..at].count(each => each == a) } else { 0 }
      moved_by_news(old town, town, a, b, loss: 0, gain)
    }

    town.shift_opinion(guest, host, hospitality)
  }
}

fn take_all_to_heart(edit town: Town, encounters: [Encounter], host: Str) {
  claim identical(town.stories, old town.stories)
  claim every a: Text, b: Text {
    loss = encounters.sum(each => each.loss(host, a, b))
    gain = encounters.sum(each => each.gain(a, b))
    moved_by_news(old town, town, a, b, loss, gain)
  }

  claim every person: Text {
    encounters.any(each => person == each.first or person == each.second)
      or is_left_alone(person, old town, town)
  }

  for encounter in encounters { take_to_heart(edit town, encounter, host) }
}

fn take_to_heart(edit town: Town, encounter: Encounter, host: Str) {
  claim identical(town.stories, old town.stories)
  claim every a: Text, b: Text {
    moved_by_news(old town, town, a, b, encounter.loss(host, a, b), encounter.gain(a, b))
  }

  claim every person: Text {
    person == encounter.first or person == encounter.second or is_left_alone(person, old town, town)
  }

  for (guest, neighbor) in [
    (encounter.first, encounter.second),
    (encounter.second, encounter.first),
  ] {
    town.shift_opinion(guest, neighbor, warmth(encounter.rapport))
    if encounter.rapport is :quarrel { town.shift_opinion(guest, host, embarrassment) }
  }
}

const insults: List<Text> = [
  "an upholstered goose",
  "a sermon in search of a congregation",
  "the best argument yet for staying at home",
  "a suet pudding with opinions",
  "a draught in human form",
]

// A quarrel costs its host some goodwill, but leaves them with a story of their own.
fn overhear(edit town: Town, quarrel: Encounter, host: Str) {
  claim remembers(old town.stories, town.stories) and starts_no_slander(old town, town)
  claim moved_only_by_news(old town, town)
  claim every person: Text { person == host or is_left_alone(person, old town, town) }

  Encounter { first, second, .. } = quarrel
  is_first_angrier = town.opinions.of(first, second) <= town.opinions.of(second, first)
  (speaker, victim) = if is_first_angrier { (first, second) } else { (second, first) }

  // An insult that has been used before would make no new story, so the speaker finds another.
  for attempt in 0..insults.size {
    insult = insults[(town.stories.size + attempt) % insults.size]
    text = "{speaker} was heard at dinner to call {victim} {insult}."
    if town.start_story(Tale { about: speaker, text, sway: -15 }, host) is not none { return }
  }
}
