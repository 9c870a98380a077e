// Small towns, and seasons, for the tests of other modules.
import error
import random { Rng }
import ./dinners { Confidence, Dinner }
import ./gossip { Sway, Tale }
import ./season { NightCount, Season }
import ./town { Guest, Temperament, Town }

pub const names: List<Text> = ["Ann", "Bo", "Cy", "Di", "Ed", "Flo"]

// Six amiable guests, who hold just these opinions.
pub fn town_with(held: [(Str, Str, Int)]) -> Town {
  var town = Town()
  for name in names { set_temperament(edit town, name, :amiable) }
  for (holder, subject, points) in held { town.shift_opinion(holder, subject, points) }
  town
}

pub fn set_temperament(edit town: Town, name: Str, temperament: Temperament) {
  town.guests[name] = Guest { description: "A neighbor.", temperament }
}

pub fn add_story(edit town: Town, about: Str, sway: Sway, witness: Str) -> Size {
  tale = Tale { about, text: "Story number {town.stories.size}.", sway }
  town.start_story(tale, witness) else panic("the story is new")
}

pub fn add_slander(edit town: Town, about: Str, inventor: Str) -> Size {
  tale = Tale { about, text: "Story number {town.stories.size}.", sway: -25 }
  town.start_story(tale, inventor, is_invented: true) else panic("the story is new")
}

pub const noon = Moment.epoch()
pub const six_hosts: List<Text> = ["A", "B", "C", "D", "E", "F"]

// A season in Little Prattling that these hosts have joined. Its days last an hour.
pub fn gathered(hosts: [Text], seed: Int = 1, nights: NightCount = 2) -> Season {
  var rng = random.new(seed), spring = Season("Spring", nights, day_minutes: 60, edit rng)
  for host in hosts { spring.add_host(host) }
  spring
}

pub fn begun(hosts: [Text], seed: Int = 1, nights: NightCount = 2, at: Moment = noon) -> Season {
  var rng = random.new(seed), spring = gathered(hosts, seed, nights)
  spring.begin(at, edit rng)
  spring
}

pub fn any_of<T: Copy>(choices: [T], edit rng: Rng) -> T { choices[rng.below(choices.size)] }

// A random table, and a confidence if the host has a story for the guest who is drawn.
pub fn any_dinner(town: Town, host: Str, edit rng: Rng) -> Dinner {
  size = 2 + rng.below(6)
  seats = rng.sample(town.guests.keys(), size)
  guest = seats[rng.below(size)]
  usable = List.filled_by(town.stories.size, id => id).filter(id => {
    town.stories[id].is_known_to(host) and town.stories[id].tale.about != guest
  })

  Dinner { host, seats, confidence: rng.choice(usable).map(story => Confidence { story, guest }) }
}

// The code that an action is refused with, if it is.
pub fn refusal_of(action: fn() fails error.Error) -> Text? {
  action() catch e { return e.code }
  none
}
