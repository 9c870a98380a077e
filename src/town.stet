// The guests, what they think, and what they've heard.
import server/store
import ./gossip { Story, Tale }
import ./opinions { Opinions, coldest, warmest }
import ./wording { comparison_key }

// `chatter` is how many stories a guest tells each neighbor at dinner, and `belief` is the
// percentage of a story's sway that they feel.
pub table Temperament | chatter: Size | belief: u8 | repeats_scandal: Bool {
  amiable             | 1             | 100        | true
  talkative           | 2             | 100        | true
  discreet            | 1             | 100        | false
  credulous           | 1             | 150        | true
  skeptical           | 1             | 50         | true
}

pub data Guest { description: Text, temperament: Temperament }

// A story's id is its position in `stories`.
pub type Town {
  pub guests: Map<Text, Guest> = Map(),
  pub readonly opinions: Opinions = Opinions {},
  pub readonly stories: List<Story> = [],
}
  // Nobody ever forgets a story, so it can't be news to them again.
  claim every method { remembers(old @stories, @stories) }

pub Town is store.Row

pub spec fn remembers(before: [Story], after: [Story]) -> Bool {
  before.size <= after.size and every id, story in before { is_later(story, after[id]) }
}

// Nor does a story's origin change, or who told it to someone, or what it took from them. Once
// exposed, it reaches nobody.
spec fn is_later(was: Story, now: Story) -> Bool {
  now.tale == was.tale
    and (now.witness, now.is_invented) == (was.witness, was.is_invented)
    and (now.is_exposed or not was.is_exposed)
    and every person: Text {
      if was.is_known_to(person) {
        now.is_known_to(person)
          and now.source_for(person) == was.source_for(person)
          and now.taken_from(person) == was.taken_from(person)
      } else {
        not (was.is_exposed and now.is_known_to(person))
      }
    }
}

pub spec fn starts_no_slander(before: Town, after: Town) -> Bool {
  every host: Text { after.slanders_by(host) == before.slanders_by(host) }
}

pub spec fn knows(town: Town, person: Str, id: Int) -> Bool {
  town.stories.get(id) is some(story) and story.is_known_to(person)
}

pub spec fn is_exposed(town: Town, id: Int) -> Bool {
  town.stories.get(id) is some(story) and story.is_exposed
}

pub spec fn is_left_alone(person: Str, before: Town, after: Town) -> Bool {
  (every id: Size { knows(after, person, id) == knows(before, person, id) })
    and every subject: Text {
      after.opinions.of(person, subject) == before.opinions.of(person, subject)
    }
}

// What a story has done to an opinion, if its holder is a guest who knows it.
spec fn effect(guests: Map<Text, Guest>, story: Story, holder: Str, subject: Str) -> Int {
  guest = guests.get(holder) else return 0
  if story.tale.about != subject or not story.is_known_to(holder) { return 0 }
  story.tale.sway * guest.temperament.belief / 100
}

// These two count each story once, however often it has been told.
spec fn Town.praise_heard(self, holder: Str, subject: Str) -> Int {
  @stories.sum(story => max(effect(@guests, story, holder, subject), 0))
}

spec fn Town.scandal_heard(self, holder: Str, subject: Str) -> Int {
  @stories.sum(story => max(-effect(@guests, story, holder, subject), 0))
}

// An opinion has moved no further than the stories that are new to its holder would take it, apart
// from a `loss` and a `gain` that have other causes.
pub spec fn moved_by_news(
  before: Town,
  after: Town,
  holder: Str,
  subject: Str,
  loss: Int,
  gain: Int,
) -> Bool {
  praise = after.praise_heard(holder, subject) - before.praise_heard(holder, subject)
  scandal = after.scandal_heard(holder, subject) - before.scandal_heard(holder, subject)
  change = after.opinions.of(holder, subject) - before.opinions.of(holder, subject)
  change <= praise + gain and -change <= scandal + loss
}

pub spec fn moved_only_by_news(before: Town, after: Town) -> Bool {
  every a: Text, b: Text { moved_by_news(before, after, a, b, loss: 0, gain: 0) }
}

pub fn Town.new() -> Town { Town {} }

pub fn Town.temperament_of(self, guest: Str) -> Temperament {
  @guests.get(guest)?.temperament else panic("only a guest has a temperament")
}

pub fn Town.slanders_by(self, host: Str) -> Size {
  @stories.count(story => story.is_invented_by(host))
}

// Nobody gossips to a person's face.
pub fn Town.would_repeat(self, tale: Tale, teller: Str, listener: Str) -> Bool {
  tale.about != listener and @would_spread(tale, teller)
}

// Nobody gossips about themselves, harms a friend, or praises an enemy.
pub fn Town.would_spread(self, tale: Tale, teller: Str) -> Bool {
  if tale.about == teller { return false }
  if tale.sway >= 0 { return not @opinions.detests(teller, tale.about) }
  @temperament_of(teller).repeats_scandal and not @opinions.likes(teller, tale.about)
}

// Moves an opinion for a reason other than a story, such as a first impression or a quarrel.
pub fn Town.shift_opinion(edit self, holder: Str, subject: Str, points: Int) {
  claim identical(@guests, old @guests) and identical(@stories, old @stories)
  claim every a: Text, b: Text {
    @opinions.of(a, b)
      == ((old @opinions).of(a, b) + if a == holder and b == subject { points } else { 0 }).clamp(
        coldest, warmest,
      )
  }

  @opinions.shift(holder, subject, points)
}

pub fn Town.sleep(edit self) {
  claim has_slept(old self, self)

  @opinions = @opinions.slept_on(@guests.keys())
}

// Every guest in town has slept on it, once, and nothing else has happened.
pub spec fn has_slept(bedtime: Town, morning: Town) -> Bool {
  identical(morning.guests, bedtime.guests)
    and identical(morning.stories, bedtime.stories)
    and every a: Text, b: Text {
      morning.opinions.of(a, b) == bedtime.opinions.by_morning(bedtime.guests.keys(), a, b)
    }
}

// Returns the new story's id, or none if the same text is already said of the same person. A
// second copy would sway those who had heard the first.
pub fn Town.start_story(
  edit self,
  take tale: Tale,
  witness: Str,
  is_invented: Bool = false,
) -> Size? {
  claim (result is none) == any story in old @stories {
    story.tale.about == tale.about and comparison_key(story.tale.text) == comparison_key(tale.text)
  }

  claim if result is none { identical(self, old self) } else { identical(@opinions, old @opinions) }
  claim moved_only_by_news(old self, self)
  claim every person: Text { person == witness or is_left_alone(person, old self, self) }
  claim every host: Text {
    is_spent = is_invented and result is not none and host == witness
    @slanders_by(host) == (old self).slanders_by(host) + if is_spent { 1 } else { 0 }
  }

  new_key = comparison_key(tale.text)
  is_old = @stories.any(story => {
    story.tale.about == tale.about and comparison_key(story.tale.text) == new_key
  })

  if is_old { return none }
  @stories.push(Story(tale, witness, is_invented))
  @stories.size - 1
}

// The only way that a story spreads, or sways anyone. Returns whether it was news.
pub fn Town.tell(edit self, id: Size, teller: Str, listener: Str) -> Bool {
  require id < @stories.size
  spec story = old @stories[id]
  claim result
    == (story.is_known_to(teller) and not story.is_known_to(listener) and not story.is_exposed)
  claim if result { @stories[id].is_known_to(listener) } else { identical(self, old self) }

  // News sways its listener in full, and no further.
  claim moved_only_by_news(old self, self)
  claim if result {
    before = (old @opinions).of(listener, story.tale.about)
    sway = effect(@guests, @stories[id], listener, story.tale.about)
    @opinions.of(listener, story.tale.about) == (before + sway).clamp(-100, 100)
  }

  // What a slander is said to have taken from a guest is how far their opinion really fell.
  claim if result and story.is_invented and @guests.has(listener) {
    @stories[id].taken_from(listener)
      == (old @opinions).of(listener, story.tale.about) - @opinions.of(listener, story.tale.about)
  }

  claim starts_no_slander(old self, self)
  claim every person: Text { person == listener or is_left_alone(person, old self, self) }

  // It changes nothing but what the listener thinks of its subject.
  claim every a: Text, b: Text {
    (a == listener and b == story.tale.about) or @opinions.of(a, b) == (old @opinions).of(a, b)
  }

  if not @stories[id].pass(teller, listener) { return false }

  // Hosts are players, and make up their own minds.
  if @guests.get(listener) is some(guest) {
    tale = @stories[id].tale
    before = @opinions.of(listener, tale.about)
    @opinions.shift(listener, tale.about, tale.sway * guest.temperament.belief / 100)
    if @stories[id].is_invented {
      @stories[id].note_taken(listener, before - @opinions.of(listener, tale.about))
    }
  }

  true
}

// The guests who have heard a story.
pub fn Town.hearers_of(self, id: Size) -> List<Text> {
  require id < @stories.size
  claim every person: Text {
    result.count_of(person) == if is_guest_who_knows(@guests, @stories[id], person) { 1 } else { 0 }
  }

  @guests.keys().filter(guest => @stories[id].is_known_to(guest))
}

pub spec fn is_guest_who_knows(guests: Map<Text, Guest>, story: Story, person: Str) -> Bool {
  guests.has(person) and story.is_known_to(person)
}

// What all the exposed slanders about `subject` had taken from `holder`, counting each once.
pub spec fn Town.repaid(self, holder: Str, subject: Str) -> Int {
  @stories.sum(story => {
    is_due = story.is_exposed
      and story.tale.about == subject
      and is_guest_who_knows(@guests, story, holder)
    if is_due { story.taken_from(holder) } else { 0 }
  })
}

// How many of a host's exposed slanders `holder` had heard.
pub spec fn Town.grievances(self, holder: Str, host: Str) -> Int {
  @stories.count(story => {
    story.is_exposed and story.witness == host and is_guest_who_knows(@guests, story, holder)
  })
}

// The same people know the same stories, though some of those may have been exposed.
pub spec fn has_no_news(before: Town, after: Town) -> Bool {
  identical(after.guests, before.guests)
    and after.stories.size == before.stories.size
    and remembers(before.stories, after.stories)
    and every id, story in before.stories { after.stories[id].tellings == story.tellings }
}

// Gives each guest back what a slander took. Returns false if that has been done already.
pub fn Town.expose(edit self, id: Size) -> Bool {
  require id < @stories.size and @stories[id].is_invented
  spec story = old @stories[id]
  claim result == not story.is_exposed
  claim result or identical(self, old self)
  claim every other: Int {
    is_exposed(self, other) == (other == id or is_exposed(old self, other))
  }

  claim has_no_news(old self, self) and starts_no_slander(old self, self)
  claim every a: Text, b: Text {
    is_duped = result and is_guest_who_knows(@guests, story, a)
    due = if is_duped and b == story.tale.about { story.taken_from(a) } else { 0 }
    @opinions.of(a, b) == min((old @opinions).of(a, b) + due, 100)
      and @repaid(a, b) == (old self).repaid(a, b) + due
      and @grievances(a, b)
        == (old self).grievances(a, b) + if is_duped and b == story.witness { 1 } else { 0 }
  }

  if @stories[id].is_exposed { return false }
  duped = @hearers_of(id)
  for at, guest in duped {
    invariant every a: Text, b: Text {
      due = if duped[..at].has(a) and b == story.tale.about { story.taken_from(a) } else { 0 }
      @opinions.of(a, b) == min((old @opinions).of(a, b) + due, 100)
    }

    prove duped[..at].count_of(guest) + duped[at..].count_of(guest) == duped.count_of(guest)
    prove not duped[..at].has(guest)
    @opinions.shift(guest, @stories[id].tale.about, @stories[id].taken_from(guest))
  }

  @stories[id].expose()
  true
}

// Once someone has heard a story, hearing it again changes nothing, whoever tells it. This is here
// for its proof.
pub fn hearing_twice_is_hearing_once(
  take town: Town,
  id: Size,
  listener: Str,
  first_teller: Str,
  second_teller: Str,
) -> ProofOnly<Bool> {
  require id < town.stories.size and town.stories[id].is_known_to(first_teller)
  claim result

  _ = town.tell(id, first_teller, listener)
  spec after_once = town
  _ = town.tell(id, second_teller, listener)
  proof_only(identical(town, after_once))
}

// Whatever a guest thought before they heard a slander, and however often it's exposed, they end up
// thinking just that again. This is here for its proof.
pub fn exposure_undoes_a_slander(
  take town: Town,
  id: Size,
  teller: Str,
  listener: Str,
) -> ProofOnly<Bool> {
  require id < town.stories.size and town.stories[id].is_invented
  require not town.stories[id].is_known_to(listener)
  claim result

  spec before = town.opinions
  _ = town.tell(id, teller, listener)
  _ = town.expose(id)
  _ = town.expose(id)
  proof_only(every b: Text { town.opinions.of(listener, b) == before.of(listener, b) })
}
