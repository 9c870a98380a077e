// Whole seasons, played by a simple schemer, to see that the game can be won and has to be played.
import random { Rng }
import ./aims { Goal }
import ./dinners { Confidence, Dinner }
import ./evening { Party, Remark }
import ./letters { Letter }
import ./samples { begun, noon, six_hosts }
import ./season { Host, Season }
import ./town { Town }

fn goal_of(host: Host) -> Goal { host.aim?.goal else panic("the season has begun") }

fn any_dinner(town: Town, host: Str, edit rng: Rng) -> Dinner {
  size = 2 + rng.below(6)
  seats = rng.sample(town.guests.keys(), size)
  guest = seats[rng.below(size)]
  usable = List.filled_by(town.stories.size, id => id).filter(id => {
    town.stories[id].is_known_to(host) and town.stories[id].tale.about != guest
  })

  Dinner { host, seats, confidence: rng.choice(usable).map(story => Confidence { story, guest }) }
}

// The best of some random dinners, supposing that no rival entertains.
fn scheme(town: Town, host: Host, tries: Int, edit rng: Rng) -> Dinner {
  ideas = List.filled_by(tries, _ => any_dinner(town, host.name, edit rng))
  best = ideas.min_by(dinner => {
    var imagined = copy town
    _ = evening.pass_night(edit imagined, [dinner])
    goal_of(host).shortfall(imagined)
  })

  best else panic("there's at least one idea")
}

// Only the first `schemers` hosts give dinners.
fn play(seed: Int, schemers: Size, tries: Int) -> Season {
  var rng = random.new(seed), game = begun(six_hosts, seed, nights: 7)
  for night in 1..=7 {
    for at in 0..schemers {
      game.plan(night, scheme(game.town, game.hosts[at], tries, edit rng))
    }

    _ = game.pass_night(night, noon)
  }

  game
}

test "no aim is won by doing nothing" {
  expect play(seed: each(0..8), schemers: 0, tries: 1).winners()?.size == 0
}

test "each aim can be won in seven nights by a host with no rivals" {
  set_time_limit(5m)
  var won = List<Goal>()
  for seed in 0..100 {
    goal = goal_of(begun(six_hosts, seed).hosts[0])
    if not won.has(goal) and play(seed, schemers: 1, tries: 200).winners()?.has("A") == true {
      won.push(goal)
    }
  }

  expect won.size == 8
}

test "in a crowded season, nobody dines twice, and all that's learned was told by one who knew" {
  seed = each(0..40)
  var rng = random.new(seed), game = begun(six_hosts, seed, nights: 7)
  for night in 1..=7 {
    before = copy game.town
    for at in 0..6 {
      game.plan(night, any_dinner(game.town, game.hosts[at].name, edit rng))
    }

    parties = game.pass_night(night, noon).parties
    diners = parties.flat_map(party => party.guests)
    expect Set.of(diners).size == diners.size

    var learned = Set<(Int, Text)>()
    for party in parties {
      for Remark { story, teller, listener } in confided(party) + party.remarks {
        expect before.stories[story].is_known_to(teller) or learned.has((story, teller))
        expect not before.stories[story].is_known_to(listener) and learned.add((story, listener))
      }
    }

    for id, story in before.stories {
      for person in before.guests.keys() + game.hosts.map(host => host.name) {
        should_know = story.is_known_to(person) or learned.has((id, person))
        expect game.town.stories[id].is_known_to(person) == should_know
      }
    }
  }
}

fn confided(party: Party) -> List<Remark> {
  Confidence { story, guest } = party.dinner.confidence else return []
  if not party.confidence_was_news { return [] }
  [Remark { story, teller: party.dinner.host, listener: guest }]
}

test "in a crowded season, every postscript is true" (seed: Int) {
  var rng = random.new(seed), game = begun(six_hosts, seed, nights: 7), postscripts = 0
  for night in 1..=7 {
    before = copy game.town.opinions
    dinners = game.hosts.map(host => any_dinner(game.town, host.name, edit rng))
    for dinner in dinners { game.plan(night, dinner) }
    for Letter { host, guest, text, .. } in game.pass_night(night, noon).letters {
      postscript = text.cut_text(" P.S. ").1 else continue
      after = game.town.opinions
      postscripts += 1
      if between(postscript, "Do ask my friend ", " another time.") is some(friend) {
        expect after.of(guest, friend) >= 30
        expect not dinners.any(dinner => dinner.host == host and dinner.seats.has(friend))
        continue
      }

      other = between(postscript, "cooling toward ", ",") else panic("there are two kinds")
      called = between(postscript, "so thick with ", ".") else panic("it gives a reason")
      enemy = if called == "you" { host } else { copy called }
      expect after.of(guest, other) < before.of(guest, other)
      expect after.of(guest, enemy) <= -30 and after.of(other, enemy) >= 30
    }
  }

  expect postscripts > 0
}

fn between(text: Str, opening: Str, closing: Str) -> Str? {
  (try text.cut_text(opening).1).cut_text(closing).0
}
