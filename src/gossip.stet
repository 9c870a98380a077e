// A story, and the trail by which it has spread. Only this module can add to a trail.
import server/store

// What a story does to a listener's opinion of its subject. A scandal's sway is below 0.
pub type Sway = Int where -40 <= it <= 40

pub data Tale { about: Text, text: Text, sway: Sway }
pub data Telling { teller: Text, listener: Text }

pub type Story {
  pub readonly tale: Tale,
  pub readonly witness: Text,  // The one person who knows it without being told.
  pub readonly tellings: List<Telling>,
  pub readonly is_invented: Bool = false,  // A slander's witness is the host who invented it.
  pub readonly is_exposed: Bool = false,
  // What a slander really took from each guest's opinion of its subject. That's less than they
  // believed, if the opinion reached the end of the scale.
  taken: Map<Text, Size> = Map(),
}
  // Everyone who told it was its witness, or had been told it earlier.
  // allow(slow-guard): a story has at most one telling for each person in town.
  claim every at, telling in @tellings {
    telling.teller == @witness
      or any earlier in @tellings[..at] { earlier.listener == telling.teller }
  }

pub Story is store.Row

pub fn Story.new(take tale: Tale, witness: Str, is_invented: Bool) -> Story {
  claim every person: Text { result.is_known_to(person) == (person == witness) }

  Story { tale, witness, tellings: [], is_invented }
}

pub fn Story.is_invented_by(self, host: Str) -> Bool { @is_invented and @witness == host }

pub fn Story.is_known_to(self, person: Str) -> Bool {
  person == @witness or @tellings.any(telling => telling.listener == person)
}

// Returns none for the witness, and for someone who hasn't heard it.
pub fn Story.source_for(self, person: Str) -> Text? {
  if person == @witness { return none }
  @tellings.first_where(telling => telling.listener == person)?.teller
}

// How many tellings it had taken for this person to know it.
spec fn Story.turn_of(self, person: Str) -> Int {
  if person == @witness { return 0 }
  1 + (@tellings.find_where(telling => telling.listener == person) else @tellings.size)
}

// Who first told this person, who first told that one, and so on back to the witness.
pub fn Story.way_to(self, person: Str) -> List<Text> {
  claim terminates
  claim result.first() == @source_for(person)
  claim every at, listener in result { result.get(at + 1) == @source_for(listener) }
  claim not result.has(person)

  var way = List<Text>(), listener: Text = person
  while @source_for(listener) is some(teller) {
    decreases @turn_of(listener)
    invariant listener == (way.last() else person)
    invariant way.is_empty() or way.first() == @source_for(person)
    invariant every at in 1..way.size { way[at] == @source_for(way[at - 1]) }
    invariant @turn_of(listener) <= @turn_of(person) and not way.has(person)

    // A teller knew it before their listener did, so the way can't go around in a circle.
    prove @turn_of(teller) < @turn_of(listener)
    way.push(teller)
    listener = teller
  }

  way
}

pub fn Story.taken_from(self, guest: Str) -> Size { @taken.get(guest) else 0 }

pub fn Story.note_taken(edit self, guest: Str, points: Size) { @taken[guest] = points }

pub fn Story.expose(edit self) { @is_exposed = true }

// Returns whether the listener learned something. Nobody repeats an exposed story.
pub fn Story.pass(edit self, teller: Str, listener: Str) -> Bool {
  claim result
    == ((old self).is_known_to(teller)
      and not (old self).is_known_to(listener)
      and not old @is_exposed)
  claim every person: Text {
    @is_known_to(person) == ((old self).is_known_to(person) or (result and person == listener))
  }

  // A person's source is whoever told them first.
  claim every person: Text {
    @source_for(person)
      == if result and person == listener { some(teller) } else { (old self).source_for(person) }
  }

  claim result or identical(self, old self)
  claim @tale == old @tale and @witness == old @witness and @is_invented == old @is_invented
  claim @is_exposed == old @is_exposed and identical(@taken, old @taken)

  if not @is_known_to(teller) or @is_known_to(listener) or @is_exposed { return false }
  @tellings.push(Telling { teller, listener })
  true
}
