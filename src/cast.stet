// Little Prattling, as every season finds it: its people, their ties, what's whispered of them, and
// what a host might want of them.
import random { Rng }
import ./aims { Aim }
import ./gossip { Sway, Tale }
import ./town { Guest, Temperament, Town }

const augusta = "Augusta Finch"
const barnaby = "Barnaby Finch"
const lavinia = "Aunt Lavinia"
const blunt = "Colonel Blunt"
const quill = "Doctor Quill"
const orme = "Lady Orme"
const tattersall = "Mrs Tattersall"
const brass = "Mr Brass"
const dove = "Miss Dove"
const wisp = "Mr Wisp"
const plum = "Canon Plum"
const sorrel = "Madame Sorrel"

// The descriptions are all that a host knows at first, so they hint at each tie below.
const people: List<(Text, Temperament, Text)> = [
  (augusta, :amiable, "Lady Orme's ally. Hasn't spoken to cousin Barnaby since the teapot."),
  (barnaby, :amiable, "Fishes with the Doctor, and maintains that the teapot was left to him."),
  (lavinia, :discreet, "Adored by both Finches, each of whom expects the spoons."),
  (blunt, :credulous, "Swears by the Doctor and the Canon, and at Mr Wisp."),
  (quill, :skeptical, "The Colonel's old comrade. Thinks Madame Sorrel a fraud, and says so."),
  (orme, :skeptical, "Has ruled the town for thirty years, and can't abide Mr Brass."),
  (tattersall, :talkative, "Lady Orme's dearest friend. Her curtains are never quite still."),
  (brass, :credulous, "Made a fortune in soap, for which only the Canon has forgiven him."),
  (dove, :discreet, "A governess who reads to Aunt Lavinia, and is often unwell near the Doctor."),
  (wisp, :talkative, "A poet, fed by the Canon and admired by Madame Sorrel."),
  (plum, :credulous, "Thinks the best of everyone, and goes to seances only to disapprove."),
  (sorrel, :talkative, "Hears from the dead, who seem to get their news from Mrs Tattersall."),
]

// What each pair think of each other, give or take a whim.
const ties: List<(Text, Text, Int)> = [
  (augusta, barnaby, -40),
  (blunt, wisp, -36),
  (orme, brass, -45),
  (quill, sorrel, -40),
  (augusta, lavinia, 55),
  (barnaby, lavinia, 55),
  (augusta, orme, 38),
  (barnaby, quill, 38),
  (blunt, quill, 48),
  (blunt, plum, 50),
  (wisp, plum, 50),
  (wisp, sorrel, 40),
  (orme, tattersall, 50),
  (tattersall, sorrel, 38),
  (brass, plum, 38),
  (dove, lavinia, 40),
  (dove, quill, 5),
  (sorrel, plum, 20),
]

const whim = 5

// Each story's subject, its witness, its sway, and the rest of its sentence.
const whispers: List<(Text, Text, Sway, Text)> = [
  (augusta, lavinia, 25, "secretly paid her cousin's tailor, and swore the man to silence"),
  (augusta, tattersall, -20, "won the prize for marmalade with a jar from a shop"),
  (barnaby, quill, 25, "keeps the teapot polished, in case his cousin should call"),
  (barnaby, orme, -20, "buys his trout on the way home from the river"),
  (lavinia, dove, 15, "has lost at cards on purpose for years, to those who need the money"),
  (lavinia, sorrel, -20, "has promised the same spoons to five people"),
  (blunt, plum, 25, "was found weeping over a sonnet, and blamed the mustard"),
  (blunt, wisp, -30, "got his famous wound from a goose"),
  (blunt, tattersall, -25, "pours his tonic into the aspidistra, and sees a herbalist"),
  (quill, barnaby, 20, "has never once sent a bill to a widow"),
  (quill, sorrel, -20, "does an impression of the Colonel, with the limp"),
  (orme, augusta, 15, "sat up three nights with her coachman's measles"),
  (orme, brass, -15, "bought her ancestors at an auction, frames and all"),
  (orme, wisp, -12, "keeps a book in which the whole town is marked out of ten"),
  (tattersall, plum, 15, "once kept a secret for eleven years, though it nearly killed her"),
  (tattersall, barnaby, -35, "writes the Gazette's column of scandal, at a penny a friend"),
  (tattersall, augusta, -25, "steams open Lady Orme's letters, and corrects the spelling"),
  (brass, plum, 20, "is the unknown gentleman who paid for the church roof"),
  (brass, orme, -20, "turns over the plates at dinner to see what they cost"),
  (dove, lavinia, 30, "nursed the whole school through the fever, and told nobody"),
  (dove, tattersall, -20, "is the author of The Wicked Viscount, in three volumes"),
  (wisp, sorrel, 20, "stopped a runaway horse, and has written nothing about it"),
  (wisp, blunt, -20, "has dedicated the same ode to four ladies"),
  (plum, brass, 20, "gave away his winter coat, and says that he finds the cold bracing"),
  (plum, quill, -15, "has been preaching his predecessor's sermons since Easter"),
  (sorrel, wisp, 15, "has the spirits tell mean husbands to raise the housekeeping"),
  (sorrel, quill, -25, "was born Sally Higgs, above a fish shop"),
]

const ambitions: List<Aim> = [
  Aim {
    goal: :reconcile(augusta, barnaby),
    brief: "Reconcile the Finch cousins. It was you who chipped the teapot.",
  },
  Aim {
    goal: :reconcile(blunt, wisp),
    brief: "Reconcile the Colonel and the poet, who mean to duel on your lawn.",
  },
  Aim {
    goal: :betroth(dove, quill),
    brief: "Marry Miss Dove to the Doctor, before she runs out of ailments.",
  },
  Aim {
    goal: :betroth(sorrel, plum),
    brief: "Marry the Canon to the medium. You have ten guineas on it.",
  },
  Aim {
    goal: :estrange(orme, tattersall),
    brief: "Part Lady Orme from Mrs Tattersall. Each knows half of something about you.",
  },
  Aim {
    goal: :estrange(blunt, quill),
    brief: "Part the Colonel from the Doctor. Together they are unbeatable at whist.",
  },
  Aim { goal: :launch(brass), brief: "Bring Mr Brass into society. He holds your mortgage." },
  Aim { goal: :topple(orme), brief: "Dethrone Lady Orme, who once called your house 'snug'." },
]

const host_scandals: List<Text> = [
  "waters the claret",
  "hires the butler by the evening",
  "counts the spoons before the guests have left",
  "served the same pheasant at three dinners",
  "has not paid the cook since Michaelmas",
  "rehearses spontaneous remarks in the mirror",
]

pub fn little_prattling(edit rng: Rng) -> Town {
  var town = Town()
  for (name, temperament, description) in people {
    town.guests[name] = Guest { description, temperament }
    for (other, _, _) in people {
      if other != name {
        town.shift_opinion(name, other, rng.below(2 * whim + 1) - whim)
      }
    }
  }

  for (a, b, opinion) in ties {
    town.shift_opinion(a, b, opinion)
    town.shift_opinion(b, a, opinion)
  }

  for (about, witness, sway, deed) in whispers {
    _ = town.start_story(Tale { about, text: "{about} {deed}.", sway }, witness)
      else panic("the town's stories are all different")
  }

  town
}

// No two hosts get the same aim.
pub fn draw_aims(edit rng: Rng, count: Size) -> List<Aim> { rng.sample(ambitions, count) }

// Each host has something to hide, which a rival may come to hear.
pub fn draw_scandals(edit rng: Rng, hosts: [Text]) -> List<Tale> {
  deeds = rng.sample(host_scandals, hosts.size)
  List.filled_by(hosts.size, at => {
    Tale { about: hosts[at], text: "{hosts[at]} {deeds[at]}.", sway: -15 }
  })
}
