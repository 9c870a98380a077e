import random
import ./dinners { Confidence, Denunciation }
import ./gossip { Sway }
import ./opinions { Opinion }
import ./samples {
  add_slander, add_story, any_dinner, begun, names, noon, set_temperament, six_hosts, town_with,
}

fn dinner_for(seats: Str, confidence: Confidence? = none) -> Dinner {
  Dinner { host: "Duke", seats: seats.words().map(name => copy name), confidence }
}

fn who_knows(town: Town, id: Size) -> Text {
  (names + ["Duke"]).filter(name => town.stories[id].is_known_to(name)).join(" ")
}

test "a story moves one seat each way in a night" {
  var town = town_with([])
  id = add_story(edit town, about: "Flo", sway: -20, witness: "Cy")
  _ = pass_night(edit town, [dinner_for("Ann Bo Cy Di Ed")])
  expect who_knows(town, id) == "Bo Cy Di"
  expect town.opinions.of("Bo", "Flo") == -20 and town.opinions.of("Ann", "Flo") == 0
}

test "the table closes up around an empty chair, and the host hears from either end" {
  var town = town_with([("Bo", "Duke", -50)])
  id = add_story(edit town, about: "Flo", sway: -20, witness: "Ann")
  _ = pass_night(edit town, [dinner_for(each("Ann Bo Cy Di", "Di Cy Bo Ann"))])
  expect who_knows(town, id) == "Ann Cy Duke"
}

test "a story that comes from both sides at once sways once" {
  var town = town_with([])
  id = add_story(edit town, about: "Flo", sway: -20, witness: "Ann")
  expect town.tell(id, "Ann", "Cy")
  for _ in 0..2 { _ = pass_night(edit town, [dinner_for("Ann Bo Cy")]) }
  expect town.opinions.of("Bo", "Flo") == -20
}

test "a confidence flatters its guest, who passes it on before anything else" {
  var town = town_with([])
  juicier = add_story(edit town, about: "Ed", sway: -40, witness: "Bo")
  story = add_story(edit town, about: "Flo", sway: 10, witness: "Duke")
  dinner = dinner_for("Ann Bo Cy Di", Confidence { story, guest: "Bo" })
  expect pass_night(edit town, [dinner]).parties[0].confidence_was_news
  expect who_knows(town, story) == "Ann Bo Cy Duke" and who_knows(town, juicier) == "Bo"
  expect town.opinions.of("Bo", "Duke") == 8 and town.opinions.of("Ann", "Duke") == 3

  // Confiding it again neither sways nor flatters.
  expect not pass_night(edit town, [dinner]).parties[0].confidence_was_news
  expect town.opinions.of("Bo", "Duke") == 11 and town.opinions.of("Bo", "Flo") == 10
}

test "nothing is confided to a guest who stays away" {
  var town = town_with([("Bo", "Duke", -50)])
  story = add_story(edit town, about: "Flo", sway: 10, witness: "Duke")
  _ = pass_night(edit town, [dinner_for("Ann Bo", Confidence { story, guest: "Bo" })])
  expect who_knows(town, story) == "Duke"
}

test "a guest doesn't harm a friend, praise an enemy, or talk about either of the two of them" {
  (about, sway) = each(("Cy", -20), ("Di", 20), ("Ann", 20), ("Bo", 20))
  var town = town_with([("Ann", "Cy", 30), ("Ann", "Di", -30)])
  id = add_story(edit town, about, sway, witness: "Ann")
  _ = pass_night(edit town, [dinner_for("Ann Bo")])
  expect not town.stories[id].is_known_to("Bo")
}

test "a discreet guest repeats only what's kind" {
  var town = town_with([])
  set_temperament(edit town, "Ann", :discreet)
  scandal = add_story(edit town, about: "Flo", sway: -40, witness: "Ann")
  kindness = add_story(edit town, about: "Flo", sway: 5, witness: "Ann")
  _ = pass_night(edit town, [dinner_for("Ann Bo")])
  expect who_knows(town, scandal) == "Ann" and who_knows(town, kindness) == "Ann Bo Duke"
}

test "a guest tells their most striking story, and a talkative one tells two" {
  var town = town_with([])
  is_talkative = each(false, true)
  if is_talkative { set_temperament(edit town, "Ann", :talkative) }
  for sway in [4, -16, 1] { _ = add_story(edit town, about: "Flo", sway, witness: "Ann") }
  _ = pass_night(edit town, [dinner_for("Ann Bo")])
  expect town.opinions.of("Bo", "Flo") == if is_talkative { -12 } else { -16 }
}

test "a guest passes over an exposed story, and tells their next best" {
  var town = town_with([])
  slander = add_slander(edit town, about: "Flo", inventor: "Earl")
  trifle = add_story(edit town, about: "Flo", sway: 1, witness: "Ann")
  expect town.tell(slander, "Earl", "Ann") and town.expose(slander)
  _ = pass_night(edit town, [dinner_for("Ann Bo")])
  expect who_knows(town, slander) == "Ann" and who_knows(town, trifle) == "Ann Bo Duke"
}

test "neighbors warm to each other, and those further off don't" {
  var town = town_with([])
  _ = pass_night(edit town, [dinner_for("Ann Bo Cy")])
  expect town.opinions.of("Ann", "Bo") == 8 and town.opinions.of("Bo", "Ann") == 8
  expect town.opinions.of("Ann", "Cy") == 0
}

test "enemies side by side quarrel, and the host overhears" {
  var town = town_with([("Bo", "Ann", -40), ("Bo", "Duke", 20)])
  _ = pass_night(edit town, [dinner_for("Ann Bo")])
  expect town.opinions.of("Bo", "Ann") == -50 and town.opinions.of("Ann", "Bo") == -10
  expect town.opinions.of("Bo", "Duke") == 15
  expect town.stories[0].tale.about == "Bo" and who_knows(town, 0) == "Duke"
}

test "a pair's second quarrel gives its own host a story" {
  var town =
    town_with([("Bo", "Ann", -40), ("Bo", "Duke", 50), ("Bo", "Earl", 50), ("Ann", "Duke", 50)])
  _ = pass_night(edit town, [Dinner { ..dinner_for("Ann Bo"), host: "Earl" }])
  for _ in 0..4 {
    _ = add_story(edit town, about: "Flo", sway: 5, witness: "Ed")
  }

  expect pass_night(edit town, [dinner_for("Ann Bo")]).parties[0].encounters[0].rapport is :quarrel
  expect town.stories.count(story => story.witness == "Duke") == 1
}

type StoryCount = Int where 0 <= it <= 10

test "a feud's first five quarrels are news, whatever else the town talks of" (
  others: [StoryCount; 7],
) {
  var town = town_with([("Bo", "Ann", -40), ("Bo", "Duke", 100), ("Ann", "Duke", 100)])
  for past, count in others {
    for _ in 0..count {
      _ = add_story(edit town, about: "Bo", sway: 5, witness: "Ed")
    }

    expect pass_night(edit town, [dinner_for("Ann Bo")]).parties[0].encounters[0].rapport
      is :quarrel
    expect town.stories.count(story => story.witness == "Duke") == min(past + 1, 5)
  }
}

test "a friend of both keeps the peace" {
  var town = town_with([("Bo", "Ann", -40), ("Bo", "Cy", 40), ("Ann", "Cy", 30)])
  expect pass_night(edit town, [dinner_for("Ann Bo Cy")]).parties[0].encounters[0].rapport
    == :truce("Cy")
  expect town.opinions.of("Bo", "Ann") == -40 + 16 + 1
}

test "friends of enemies grow cooler even on a night with no dinners" {
  var town = town_with([("Ann", "Cy", -30), ("Bo", "Cy", 30)])
  _ = pass_night(edit town, [])
  expect town.opinions.of("Ann", "Bo") == -2
}

// Ann's enmity toward Flo would have cooled her toward Flo's friend Bo.
test "a denunciation is judged before the town sleeps, even if nobody came" {
  var town = town_with([("Ann", "Flo", -10), ("Bo", "Flo", 30), ("Cy", "Duke", -50)])
  story = add_slander(edit town, about: "Flo", inventor: "Earl")
  expect town.tell(story, "Earl", "Ann") and town.tell(story, "Ann", "Duke")
  dinner = Dinner { ..dinner_for("Cy"), denunciation: Denunciation { story, host: "Earl" } }
  night = pass_night(edit town, [dinner])
  expect night.parties[0].guests.is_empty() and night.verdicts[0].is_upheld
  expect town.opinions.of("Ann", "Flo") == -10 and town.opinions.of("Ann", "Bo") == 0
}

type Place = Int where 0 <= it < 6

test "a story goes only to a neighbor of someone who came knowing it" (
  held: [(Place, Place, Opinion)],
  tales: [(Place, Sway, Place)],
  lists: [Set<Place>],
) {
  var town = town_with([]), offered = List<Dinner>()
  for (holder, subject, points) in held {
    town.shift_opinion(names[holder], names[subject], points)
  }

  for (about, sway, witness) in tales {
    _ = add_story(edit town, names[about], sway, names[witness])
  }

  for at, places in lists {
    offered.push(Dinner { host: "Host {at}", seats: places.map(place => names[place]) })
  }

  before = copy town
  parties = pass_night(edit town, offered).parties
  for id, story in before.stories {
    for telling in town.stories[id].tellings {
      expect story.is_known_to(telling.teller)
      party =
        parties.first_where(party => party.guests.has(telling.teller)) else panic("they dined")
      circle = party.guests + [party.dinner.host]
      seat = circle.find(telling.teller) else panic("they had a seat")
      expect [1, -1].any(step => circle[(seat + step).floor_mod(circle.size)] == telling.listener)
    }
  }
}

fn confided(party: Party) -> List<Remark> {
  Confidence { story, guest } = party.dinner.confidence else return []
  if not party.confidence_was_news { return [] }
  [Remark { story, teller: party.dinner.host, listener: guest }]
}

test "in a crowded season, nobody dines twice, and all that's learned was told by one who knew" {
  seed = each(0..40)
  var rng = random.new(seed), game = begun(six_hosts, seed, nights: 7)
  for night in 1..=7 {
    before = copy game.town
    for at in 0..6 {
      game.plan(night, any_dinner(game.town, game.hosts[at].name, edit rng))
    }

    parties = game.pass_night(night, noon).parties
    diners = parties.flat_map(party => party.guests)
    expect Set.of(diners).size == diners.size

    var learned = Set<(Int, Text)>()
    for party in parties {
      for Remark { story, teller, listener } in confided(party) + party.remarks {
        expect before.stories[story].is_known_to(teller) or learned.has((story, teller))
        expect not before.stories[story].is_known_to(listener) and learned.add((story, listener))
      }
    }

    for id, story in before.stories {
      for person in before.guests.keys() + game.hosts.map(host => host.name) {
        should_know = story.is_known_to(person) or learned.has((id, person))
        expect game.town.stories[id].is_known_to(person) == should_know
      }
    }
  }
}
