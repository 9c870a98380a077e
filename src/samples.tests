// Small towns for the tests of other modules.
import random { Rng }
import ./gossip { Sway, Tale }
import ./town { Guest, Temperament, Town }

pub const names: List<Text> = ["Ann", "Bo", "Cy", "Di", "Ed", "Flo"]

// Six amiable guests, who hold just these opinions.
pub fn town_with(held: [(Str, Str, Int)]) -> Town {
  var town = Town()
  for name in names { set_temperament(edit town, name, :amiable) }
  for (holder, subject, points) in held { town.shift_opinion(holder, subject, points) }
  town
}

pub fn set_temperament(edit town: Town, name: Str, temperament: Temperament) {
  town.guests[name] = Guest { description: "A neighbor.", temperament }
}

pub fn add_story(edit town: Town, about: Str, sway: Sway, witness: Str) -> Size {
  tale = Tale { about, text: "Story number {town.stories.size}.", sway }
  town.start_story(tale, witness) else panic("the story is new")
}

pub fn any_of<T: Copy>(choices: [T], edit rng: Rng) -> T { choices[rng.below(choices.size)] }

pub fn add_slander(edit town: Town, about: Str, inventor: Str) -> Size {
  tale = Tale { about, text: "Story number {town.stories.size}.", sway: -25 }
  town.start_story(tale, inventor, is_invented: true) else panic("the story is new")
}
