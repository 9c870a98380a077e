// A slow, plain night, written from "How a night goes" and "Slanders" in README.md and from
// NOTES.md. It calls none of the game's rules, and has its own numbers.
import random { Rng }
import ./dinners { Confidence, Denunciation, Dinner, Invention }
import ./evening
import ./samples { add_story, any_of, names, set_temperament, town_with }
import ./town { Temperament, Town }

data Rumor {
  about: Text,
  sway: Int,
  knowers: List<Text>,
  lie: Text? = none,
  is_exposed: Bool = false,
}

data Model {
  temperaments: Map<Text, Temperament> = Map(),
  opinions: Map<(Text, Text), Int> = Map(),
  rumors: List<Rumor> = [],
  insults: List<(Text, Text)> = [],
  falls: Map<(Size, Text), Int> = Map(),  // how far each story lowered each listener's opinion
  ways: Map<(Size, Text), List<Text>> = Map(),  // how each story came to each listener
}

fn Model.of(self, holder: Text, subject: Text) -> Int { @opinions.get((holder, subject)) else 0 }

fn Model.add(edit self, holder: Text, subject: Text, points: Int) {
  opinion = (@of(holder, subject) + points).clamp(-100, 100)
  @opinions[(holder, subject)] = opinion
}

fn Model.way(self, id: Size, person: Text) -> List<Text> { @ways.get((id, person)) else [] }

// Returns who sat at each table.
fn Model.pass_night(edit self, offered: [Dinner]) -> List<List<Text>> {
  tables =
    offered.map(dinner => dinner.seats.filter(guest => @host_of(guest, offered) == dinner.host))
  for at, dinner in offered { @dine(dinner, tables[at]) }
  @judge(offered)

  bedtime = copy self
  for a in names {
    for b in names.filter(other => other != a) {
      friends = people.filter(third => bedtime.of(b, third) >= 30)
      enemies = friends.count(third => bedtime.of(a, third) <= -30)
      @add(a, b, -2 * min(enemies, 3))
      if enemies == 0 and friends.any(third => bedtime.of(a, third) >= 30) { @add(a, b, 1) }
    }
  }

  tables
}

// An inventor is the first to know their own lie.
fn Model.is_upheld(self, charge: Denunciation) -> Bool {
  @rumors[charge.story].lie is not none and @rumors[charge.story].knowers[0] == charge.host
}

fn Model.judge(edit self, offered: [Dinner]) {
  charges = offered.filter_map(dinner => dinner.denunciation)
  exposed = Set.of(charges.filter(charge => @is_upheld(charge)).map(charge => charge.story))
  for id in exposed {
    @rumors[id].is_exposed = true
    for guest in names {
      @add(guest, @rumors[id].about, @falls.get((id, guest)) else 0)
    }
  }

  for guest in names {
    for dinner in offered {
      if dinner.denunciation is some(charge) and not @is_upheld(charge) {
        @add(guest, dinner.host, -5)
      }
    }

    for id in exposed {
      if @rumors[id].knowers.has(guest) { @add(guest, @rumors[id].knowers[0], -10) }
    }
  }
}

fn Model.host_of(self, guest: Text, offered: [Dinner]) -> Text? {
  var best: Text? = none, to_beat = -1
  for Dinner { host, seats, .. } in offered.filter(dinner => dinner.seats.has(guest)) {
    total = (seats + [host, host]).sum(person => @of(guest, person))
    if total > to_beat { (best, to_beat) = (host, total) }
  }

  best
}

fn Model.dine(edit self, dinner: Dinner, guests: List<Text>) {
  host = dinner.host
  var confidence = dinner.confidence
  if dinner.invention is some(Invention { about, text, guest })
      and guests.has(guest)
      and not @rumors.any(rumor => rumor.about == about and rumor.lie == text.lower_ascii()) {
    confidence = Confidence { story: @rumors.size, guest }
    @rumors.push(Rumor { about, sway: -25, knowers: [host], lie: text.lower_ascii() })
  }

  if confidence is some(Confidence { story, guest }) and guests.has(guest) {
    if @hear(story, host, guest) { @add(guest, host, 5) }
  }

  // The order only matters to an opinion that reaches the end of the scale.
  circle: List<Text> = [host] + guests + [host]
  seated = copy self
  for seat in 1..=guests.size {
    for listener in [circle[seat - 1], circle[seat + 1]] {
      for id in seated.talk(circle[seat], listener, confidence) {
        _ = @hear(id, circle[seat], listener)
      }
    }
  }

  // Every pair is judged once the gossip has been heard, before any of them warms or quarrels.
  informed = copy self
  for guest in guests { @add(guest, host, 3) }

  var quarrels = List<(Text, Text)>()
  for seat in 1..guests.size {
    (a, b) = (guests[seat - 1], guests[seat])
    is_tense = min(informed.of(a, b), informed.of(b, a)) <= -30
    has_peacemaker = guests.any(third => min(informed.of(a, third), informed.of(b, third)) >= 30)
    points = if not is_tense { 8 } else if has_peacemaker { 16 } else { -10 }
    @add(a, b, points)
    @add(b, a, points)
    if points < 0 {
      for guest in [a, b] { @add(guest, host, -8) }
      quarrels.push(if @of(a, b) <= @of(b, a) { (a, b) } else { (b, a) })
    }
  }

  // It's news the first five times that one guest insults another.
  if quarrels.first() is some((angrier, victim))
      and @insults.count(earlier => earlier == (angrier, victim)) < 5 {
    @insults.push((angrier, victim))
    @rumors.push(Rumor { about: angrier, sway: -15, knowers: [host] })
  }
}

fn Model.talk(self, teller: Text, listener: Text, confidence: Confidence?) -> List<Size> {
  (temperament, ids) = (@temperaments[teller], List.filled_by(@rumors.size, id => Size(id)))
  fit = ids.filter(id => {
    Rumor { about, sway, knowers, .. } = @rumors[id]
    is_willing = if sway < 0 {
      @of(teller, about) < 30 and temperament is not :discreet
    } else {
      @of(teller, about) > -30
    }

    is_willing
      and not @rumors[id].is_exposed
      and about != teller
      and about != listener
      and knowers.has(teller)
      and not knowers.has(listener)
  })

  ranked = fit.sorted_by(
    id => (confidence == Confidence { story: id, guest: teller }, @rumors[id].sway.abs(), id)
  )
  ranked.last_items(if temperament is :talkative { 2 } else { 1 }).reversed()
}

fn Model.hear(edit self, id: Size, teller: Text, listener: Text) -> Bool {
  Rumor { about, sway, knowers, .. } = copy @rumors[id]
  if knowers.has(listener) { return false }

  @rumors[id].knowers.push(listener)
  @ways[(id, listener)] = [teller] + @way(id, teller)
  felt = match @temperaments.get(listener) {
    none => 0
    some(:credulous) => sway * 3 / 2
    some(:skeptical) => sway / 2
    else => sway
  }

  before = @of(listener, about)
  @add(listener, about, felt)
  @falls[(id, listener)] = before - @of(listener, about)
  true
}

const hosts: List<Text> = ["Duke", "Earl", "Count"]
const people: List<Text> = names + hosts

// These lie at the ends of the scale, and on each side of friendship and enmity.
const feelings: List<Int> = [-100, -30, -29, 0, 0, 0, 29, 30, 100]

fn any_town(edit rng: Rng) -> (Town, Model) {
  var town = town_with([]), model = Model {}
  for guest in names {
    temperament = any_of(Temperament.all, edit rng)
    set_temperament(edit town, guest, temperament)
    model.temperaments[guest] = temperament
    for subject in people.filter(other => other != guest) {
      points = any_of(feelings, edit rng)
      town.shift_opinion(guest, subject, points)
      model.add(guest, subject, points)
    }
  }

  for witness in people + people {
    (about, sway) = (any_of(people, edit rng), 5 * rng.below(17) - 40)
    _ = add_story(edit town, about, sway, witness)
    model.rumors.push(Rumor { about, sway, knowers: [witness] })
  }

  (town, model)
}

// There are so few that hosts often hit on the same one.
const lies: List<Text> = ["Snores.", "SNORES.", "Bites."]

fn any_dinner(model: Model, host: Text, edit rng: Rng) -> Dinner {
  size = 1 + rng.below(names.size)
  seats = rng.sample(names, size)
  guest = any_of(seats, edit rng)
  heard = List
    .filled_by(model.rumors.size, id => id)
    .filter(id => model.rumors[id].knowers.has(host) and not model.rumors[id].is_exposed)

  var dinner = Dinner { host, seats }
  if rng.below(2) == 0 {
    about = any_of(people.filter(person => person != guest and person != host), edit rng)
    dinner.invention = Invention { about, text: any_of(lies, edit rng), guest }
  } else {
    usable = heard.filter(id => model.rumors[id].about != guest)
    dinner.confidence = rng.choice(usable).map(story => Confidence { story, guest })
  }

  // A host is shrewd enough to suspect a lie, but not always the liar.
  suspects = heard.filter(id => model.rumors[id].lie is not none or rng.below(8) == 0)
  rival = any_of(hosts.filter(other => other != host), edit rng)
  dinner.denunciation = rng.choice(suspects).map(story => Denunciation { story, host: rival })
  dinner
}

test "night after night, the town agrees with the plain model" (seed: Int) {
  var rng = random.new(seed)
  var (town, model) = any_town(edit rng)
  for _ in 0..8 {
    offered = hosts.map(host => any_dinner(model, host, edit rng))
    night = evening.pass_night(edit town, offered)
    expect night.parties.map(party => party.guests) == model.pass_night(offered)
    expect night.verdicts.map(verdict => verdict.is_upheld)
      == offered.filter_map(dinner => dinner.denunciation).map(charge => model.is_upheld(charge))
    expect town.stories.map(story => story.is_exposed)
      == model.rumors.map(rumor => rumor.is_exposed)
    expect town.stories.map(story => (story.tale.about, Int(story.tale.sway), story.is_invented))
      == model.rumors.map(rumor => (rumor.about, rumor.sway, rumor.lie is not none))

    for person in people {
      for subject in people {
        expect town.opinions.of(person, subject) == model.of(person, subject)
      }

      for id, rumor in model.rumors {
        expect town.stories[id].is_known_to(person) == rumor.knowers.has(person)
        expect town.stories[id].way_to(person) == model.way(id, person)
      }
    }
  }
}
