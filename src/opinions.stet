// What each guest thinks of everyone else, and how that shifts overnight. People go by their names.

pub const coldest = -100
pub const warmest = 100
pub const friendship = 30
pub const enmity = -30

pub type Opinion = Int where coldest <= it <= warmest

// For each guest, their opinion of other guests and of hosts. A feeling needn't be mutual.
pub data Opinions { held_by: Map<Text, Map<Text, Opinion>> = Map() }

// A guest is indifferent to someone until they have a reason not to be.
pub fn Opinions.of(self, holder: Str, subject: Str) -> Opinion {
  held = @held_by.get(holder) else return 0
  held.get(subject) else 0
}

pub fn Opinions.likes(self, holder: Str, subject: Str) -> Bool {
  @of(holder, subject) >= friendship
}

pub fn Opinions.detests(self, holder: Str, subject: Str) -> Bool { @of(holder, subject) <= enmity }

pub fn Opinions.enemies_of(self, holder: Str) -> List<Text> {
  held = @held_by.get(holder) else return []
  held.keys().filter(subject => @detests(holder, subject))
}

pub fn Opinions.shift(edit self, holder: Str, subject: Str, points: Int) {
  claim @of(holder, subject) == ((old self).of(holder, subject) + points).clamp(coldest, warmest)
  claim every a: Text, b: Text {
    (a == holder and b == subject) or @of(a, b) == (old self).of(a, b)
  }

  opinion = (@of(holder, subject) + points).clamp(coldest, warmest)
  @held_by.get_or_insert(holder, Map())[subject] = opinion
}

// The enemy may be anyone at all, a host as well as a guest.
pub spec fn Opinions.is_enemys_friend(self, holder: Str, subject: Str) -> Bool {
  holder != subject and any third: Text { @of(holder, third) <= -30 and @of(subject, third) >= 30 }
}

// What `holder` should think of `subject` after a night's sleep, by step 6 in README.md. It has its
// own numbers, so that a slip in the constants doesn't change it too.
pub spec fn Opinions.by_morning(self, guests: [Text], holder: Str, subject: Str) -> Int {
  opinion = Int(@of(holder, subject))
  if holder == subject or not guests.has(holder) or not guests.has(subject) { return opinion }
  (opinion + @due_drift(holder, subject)).clamp(-100, 100)
}

spec fn Opinions.due_drift(self, holder: Str, subject: Str) -> Int {
  held = @held_by.get(holder) else return 0
  match held.count((third, opinion) => opinion <= -30 and @of(subject, third) >= 30) {
    0 => if any third: Text { @of(holder, third) >= 30 and @of(subject, third) >= 30 } {
      1
    } else {
      0
    }
    1 => -2
    2 => -4
    else => -6
  }
}

const chill_per_enemy = 2
const worst_chill = 6

// How far one guest's opinion of another moves in a night, for the friends that the other keeps.
// No number of friends in common makes up for one enemy.
fn Opinions.drift(self, holder: Str, subject: Str) -> Int {
  claim (result < 0) == @is_enemys_friend(holder, subject)
  claim result == if holder == subject { 0 } else { @due_drift(holder, subject) }

  if holder == subject { return 0 }

  held = @held_by.get(holder) else return 0
  enemies = held.count((third, opinion) => opinion <= enmity and @likes(subject, third))
  if enemies > 0 { return -min(enemies * chill_per_enemy, worst_chill) }
  if held.any((third, opinion) => opinion >= friendship and @likes(subject, third)) { 1 } else { 0 }
}

pub spec fn is_cooler_or_coldest(before: Int, after: Int) -> Bool {
  after < before or after == coldest
}

// The town's opinions after a night's sleep. Everyone goes by the evening's friendships, so the
// order of the guests doesn't matter.
pub fn Opinions.slept_on(self, guests: [Text]) -> Opinions {
  proved require every i in 0..guests.size, j in 0..i { guests[i] != guests[j] }
  claim every a: Text, b: Text { result.of(a, b) == @by_morning(guests, a, b) }

  // Friends of enemies grow cooler, and nobody else does.
  claim every a in guests, b in guests {
    if @is_enemys_friend(a, b) { is_cooler_or_coldest(@of(a, b), result.of(a, b)) }
  }

  claim every a: Text, b: Text { @is_enemys_friend(a, b) or result.of(a, b) >= @of(a, b) }

  var morning = copy self
  for row, holder in guests {
    // Earlier guests have their morning's opinions, and the rest still have the evening's.
    invariant every a: Text, b: Text {
      morning.of(a, b) == if guests[..row].has(a) { @by_morning(guests, a, b) } else { @of(a, b) }
    }

    for column, subject in guests {
      invariant every a: Text, b: Text {
        morning.of(a, b)
          == if guests[..row].has(a) or (a == holder and guests[..column].has(b)) {
            @by_morning(guests, a, b)
          } else {
            @of(a, b)
          }
      }

      points = @drift(holder, subject)
      if points != 0 { morning.shift(holder, subject, points) }
    }
  }

  morning
}
