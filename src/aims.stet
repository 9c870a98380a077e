// What a host secretly hopes to bring about, and how near they are to it.
import ./gossip { Tale }
import ./opinions { Opinions, enmity, friendship }
import ./town { Town }

pub type Goal =
  | reconcile(Text, Text)
  | betroth(Text, Text)
  | estrange(Text, Text)
  | launch(Text)
  | topple(Text)

pub data Aim { goal: Goal, brief: Text }

pub const devotion = 60

// How many guests it takes to make or break a reputation.
const quorum = 4

pub type Prospect = met | near | distant

// Each aim's `condition`, as its host reads it.
pub spec fn Goal.is_met(self, town: Town) -> Bool {
  (opinions, guests) = (town.opinions, town.guests.keys())
  match self {
    :reconcile(a, b) => opinions.of(a, b) >= 30 and opinions.of(b, a) >= 30
    :betroth(a, b) => opinions.of(a, b) >= 60 and opinions.of(b, a) >= 60
    :estrange(a, b) => opinions.of(a, b) < 30 and opinions.of(b, a) < 30
    :launch(subject) =>
      guests.count(guest => guest != subject and opinions.of(guest, subject) >= 30) >= 4
    :topple(subject) =>
      guests.count(guest => guest != subject and opinions.of(guest, subject) <= -30) >= 4
  }
}

pub fn Goal.prospect(self, town: Town) -> Prospect {
  claim (result is :met) == @is_met(town)

  match @shortfall(town) {
    0 => :met
    1..=25 => :near
    else => :distant
  }
}

// How many points of opinion still have to move.
pub fn Goal.shortfall(self, town: Town) -> Int {
  match self {
    :reconcile(a, b) => gap_between(town.opinions, a, b, opinion => friendship - opinion)
    :betroth(a, b) => gap_between(town.opinions, a, b, opinion => devotion - opinion)
    :estrange(a, b) => gap_between(town.opinions, a, b, opinion => opinion - friendship + 1)
    :launch(subject) => gap_in_town(town, subject, opinion => friendship - opinion)
    :topple(subject) => gap_in_town(town, subject, opinion => opinion - enmity)
  }
}

fn gap_between(opinions: Opinions, a: Str, b: Str, gap: fn(Int) -> Int) -> Int {
  max(gap(opinions.of(a, b)), 0) + max(gap(opinions.of(b, a)), 0)
}

fn gap_in_town(town: Town, subject: Str, gap: fn(Int) -> Int) -> Int {
  others = town.guests.keys().filter(guest => guest != subject)
  gap_to_quorum(others.map(guest => max(gap(town.opinions.of(guest, subject)), 0)))
}

// Counts only the guests who are nearest to being won over. If the town has too few, each that it
// lacks counts as a stranger would.
fn gap_to_quorum(gaps: [Int]) -> Int {
  proved require every gap in gaps { gap >= 0 }
  claim (result == 0) == (gaps.count(gap => gap == 0) >= 4)

  nearest = gaps.sorted()
  prove nearest.count(gap => gap == 0) == gaps.count(gap => gap == 0)
  prove if nearest.size >= 4 {
    nearest.count(gap => gap == 0)
      == nearest[..3].count(gap => gap == 0) + nearest[3..].count(gap => gap == 0)
  }

  prove if nearest.size >= 4 { (nearest[3] == 0) == (nearest.count(gap => gap == 0) >= 4) }
  nearest.first_items(quorum).sum() + friendship * max(quorum - gaps.size, 0)
}

// What has to be true after the last night.
pub fn Goal.condition(self) -> Text {
  match self {
    :reconcile(a, b) => "{a} and {b} each count the other a friend."
    :betroth(a, b) => "{a} and {b} are devoted to each other."
    :estrange(a, b) => "Neither {a} nor {b} counts the other a friend."
    :launch(subject) => "At least {quorum} guests count {subject} a friend."
    :topple(subject) => "At least {quorum} guests count {subject} an enemy."
  }
}

pub fn Goal.is_helped_by(self, tale: Tale) -> Bool {
  match self {
    :reconcile(a, b) | :betroth(a, b) => (tale.about == a or tale.about == b) and tale.sway > 0
    :estrange(a, b) => (tale.about == a or tale.about == b) and tale.sway < 0
    :launch(subject) => tale.about == subject and tale.sway > 0
    :topple(subject) => tale.about == subject and tale.sway < 0
  }
}
