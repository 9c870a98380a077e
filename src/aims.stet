// What a host secretly hopes to bring about, and how near they are to it.
import ./gossip { Tale }
import ./opinions { Opinions, enmity, friendship }
import ./town { Town }

pub type Goal =
  | reconcile(Text, Text)
  | betroth(Text, Text)
  | estrange(Text, Text)
  | launch(Text)
  | topple(Text)

pub data Aim { goal: Goal, brief: Text }

pub const devotion = 60

// How many guests it takes to make or break a reputation.
const quorum = 4

pub type Prospect = met | near | distant

pub fn Goal.prospect(self, town: Town) -> Prospect {
  match @shortfall(town) {
    0 => :met
    1..=25 => :near
    else => :distant
  }
}

// How many points of opinion still have to move.
pub fn Goal.shortfall(self, town: Town) -> Int {
  match self {
    :reconcile(a, b) => gap_between(town.opinions, a, b, opinion => friendship - opinion)
    :betroth(a, b) => gap_between(town.opinions, a, b, opinion => devotion - opinion)
    :estrange(a, b) => gap_between(town.opinions, a, b, opinion => opinion - friendship + 1)
    :launch(subject) => gap_in_town(town, subject, opinion => friendship - opinion)
    :topple(subject) => gap_in_town(town, subject, opinion => opinion - enmity)
  }
}

fn gap_between(opinions: Opinions, a: Str, b: Str, gap: fn(Int) -> Int) -> Int {
  max(gap(opinions.of(a, b)), 0) + max(gap(opinions.of(b, a)), 0)
}

// Counts only the guests who are nearest to being won over.
fn gap_in_town(town: Town, subject: Str, gap: fn(Int) -> Int) -> Int {
  others = town.guests.keys().filter(guest => guest != subject)
  others
    .map(guest => max(gap(town.opinions.of(guest, subject)), 0))
    .sorted()
    .first_items(quorum)
    .sum()
}

// What has to be true after the last night.
pub fn Goal.condition(self) -> Text {
  match self {
    :reconcile(a, b) => "{a} and {b} each count the other a friend."
    :betroth(a, b) => "{a} and {b} are devoted to each other."
    :estrange(a, b) => "Neither {a} nor {b} counts the other a friend."
    :launch(subject) => "At least {quorum} guests count {subject} a friend."
    :topple(subject) => "At least {quorum} guests count {subject} an enemy."
  }
}

pub fn Goal.is_helped_by(self, tale: Tale) -> Bool {
  match self {
    :reconcile(a, b) | :betroth(a, b) => (tale.about == a or tale.about == b) and tale.sway > 0
    :estrange(a, b) => (tale.about == a or tale.about == b) and tale.sway < 0
    :launch(subject) => tale.about == subject and tale.sway > 0
    :topple(subject) => tale.about == subject and tale.sway < 0
  }
}
