import ./dinners { Dinner }
import ./samples { begun, gathered, noon, six_hosts }
import ./season { NewStory, Newcomer }
import ./town { Temperament }

test "each host is dealt an aim of their own, and is told a story that helps it" (seed: Int) {
  season = begun(six_hosts, seed)
  for host in season.hosts {
    aim = host.aim else panic("aims are dealt")
    expect season.hosts.count(other => other.aim == aim) == 1
    heard = season.town.stories.filter(story => story.is_known_to(host.name))
    expect heard.size == 3 and heard.any(story => aim.goal.is_helped_by(story.tale))
    expect heard.all(story => story.source_for(host.name) == story.witness)
  }
}

test "a discreet guest brings no scandal on their opening calls" {
  var rng = random.new(1), season = gathered(six_hosts)
  for about in season.town.guests.keys().filter(guest => guest != "Aunt Lavinia") {
    season.start_story(NewStory { about, text: "Cheats.", sway: -40, witness: "Aunt Lavinia" })
  }

  season.begin(noon, edit rng)
  expect season.town.stories.all(story => story.tale.text != "Cheats." or story.tellings.is_empty())
}

// The plain model holds the talk at dinner to the same manners.
test "whatever the narrator has added, hosts first hear three stories that guests would repeat" (
  seed: Int,
) {
  var rng = random.new(seed), season = gathered(six_hosts, seed)
  for number in 0..60 {
    pair = rng.sample(season.town.guests.keys(), 2)
    sway = rng.below(81) - 40
    season.start_story(NewStory { about: pair[0], text: "Story {number}", sway, witness: pair[1] })
  }

  season.begin(noon, edit rng)
  for host in season.hosts {
    expect season.town.stories.count(story => story.is_known_to(host.name)) == 3
  }

  for story in season.town.stories {
    for telling in story.tellings {
      opinion = season.town.opinions.of(telling.teller, story.tale.about)
      is_discreet = season.town.temperament_of(telling.teller) is :discreet
      expect if story.tale.sway < 0 { opinion < 30 and not is_discreet } else { opinion > -30 }
    }
  }
}

test "one guest starts out knowing a scandal about each host" (seed: Int) {
  season = begun(six_hosts, seed)
  for host in season.hosts {
    scandals = season.town.stories.filter(story => story.tale.about == host.name)
    expect scandals.size == 1 and scandals[0].tale.sway < 0
    expect season.town.guests.has(scandals[0].witness) and scandals[0].tellings.is_empty()
  }
}

// A guest may have three other stories to get through first.
test "whoever is in town, a rival who dines with its witness hears a host's scandal" (
  seed: Int,
  newcomers: List<Temperament>,
) {
  var rng = random.new(seed), season = gathered(["Duke", "Earl"], seed, nights: 4)
  for at, temperament in newcomers.first_items(28) {
    season.introduce(Newcomer { name: "Guest {at}", description: "Nobody much.", temperament })
  }

  season.begin(noon, edit rng)
  id = season.town.stories.find_where(story => story.tale.about == "Duke") else panic("he has one")
  for night in 1..=4 {
    season.plan(night, Dinner { host: "Earl", seats: [season.town.stories[id].witness] })
    _ = season.pass_night(night, noon)
  }

  expect season.town.stories[id].is_known_to("Earl")
}
