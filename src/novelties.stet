// What the narrator may add to the town between nights: new characters, and new stories.
part of season

pub const max_guests = 40
pub const max_stories = 300

// `thinks` is the newcomer's opinion of others, and `thought_of` is other guests' opinion of them.
pub data Newcomer is Json {
  name: Name,
  description: Prose,
  temperament: Temperament = :amiable,
  thinks: Map<Text, Opinion> = Map(),
  thought_of: Map<Text, Opinion> = Map(),
}

pub data NewStory is Json { about: Text, text: Prose, sway: Sway, witness: Text }

pub fn Season.introduce(edit self, newcomer: Newcomer) {
  // The newcomer really is new, so an arrival can't rewrite someone who is already in town.
  claim if succeeds {
    @town.guests.has(newcomer.name)
      and not (old @town.guests).has(newcomer.name)
      and every host in @hosts { host.name != newcomer.name }
  } else {
    identical(self, old self)
  }

  // An arrival doesn't change what the others think of each other.
  claim every a: Text, b: Text {
    a == newcomer.name
      or b == newcomer.name
      or @town.opinions.of(a, b) == (old @town.opinions).of(a, b)
  }

  Newcomer { name, description, temperament, thinks, thought_of } = newcomer
  @check_not_over()
  @check_name_is_free(name)
  if @town.guests.size >= max_guests { fail error.conflict("The town is full.", code: "full") }
  for subject, _ in thinks { @check_is_talked_of(subject) }
  for holder, _ in thought_of { check_is_guest(@town, holder) }

  @town.guests[name] = Guest { description, temperament }
  for subject, opinion in thinks { @town.shift_opinion(name, subject, opinion) }
  for holder, opinion in thought_of { @town.shift_opinion(holder, name, opinion) }
}

pub fn Season.start_story(edit self, story: NewStory) {
  NewStory { about, text, sway, witness } = story
  @check_not_over()
  @check_is_talked_of(about)
  check_is_guest(@town, witness)
  error.check(witness != about, "Nobody spreads a story about themselves.", code: "own_story")
  if @town.stories.size >= max_stories {
    fail error.conflict("The town has stories enough.", code: "full")
  }

  if @town.start_story(Tale { about, text, sway }, witness) is none {
    fail error.conflict("That story is already going around.", code: "old_story")
  }
}
