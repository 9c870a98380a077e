// Making and canceling a host's plan for the coming night, and why one may be refused.
part of season

pub const max_seats = 8

// Replaces any plan that the host had for that night.
pub fn Season.plan(edit self, night: Int, take dinner: Dinner) {
  // Every proper plan for tonight is accepted, and is kept as it was given. No other is.
  claim succeeds == (old self).takes(night, dinner)
  claim if succeeds { @plan_of(dinner.host) == dinner } else { identical(self, old self) }
  claim keeps_plans(old self, self, except: dinner.host)

  @check_is_tonight(night)
  @check_dinner(dinner)
  @check_is_still_possible(dinner)
  at = @position_of(dinner.host)
  @hosts[at].dinner = dinner
}

pub fn Season.cancel(edit self, night: Int, host: Str) {
  claim succeeds == (old @phase is :playing(_) and night == old @nights_past + 1)
  claim if succeeds { @plan_of(host) is none } else { identical(self, old self) }
  claim keeps_plans(old self, self, except: host)

  @check_is_tonight(night)
  at = @position_of(host)
  @hosts[at].dinner = none
}

fn Season.check_dinner(self, dinner: Dinner) {
  proved require @phase is not :gathering
  claim succeeds == @is_proper(dinner)

  seats = dinner.seats
  error.check(1 <= seats.size <= max_seats, "A table seats 1 to 8 guests.", code: "table_size")
  for guest in seats { check_is_guest(@town, guest) }
  error.check(Set.of(seats).size == seats.size, "A guest takes one chair.", code: "seated_twice")
  error.check(
    dinner.confidence is none or dinner.invention is none,
    "Confide a story or invent one, but not both.",
    code: "one_confidence",
  )

  if dinner.confidence is some(Confidence { story, guest }) {
    check_is_invited(seats, guest)
    check_has_heard(@town, dinner.host, story)
    check_is_behind_their_back(@town.stories[story].tale.about, guest)
  }

  // Whether the town has that story isn't asked until the night, so that a host can't fish for it.
  if dinner.invention is some(Invention { about, guest, .. }) {
    check_is_invited(seats, guest)
    @check_is_talked_of(about)
    check_is_behind_their_back(about, guest)
    error.check(about != dinner.host, "One doesn't slander oneself.", code: "own_story")
  }

  if dinner.denunciation is some(Denunciation { story, host }) {
    check_has_heard(@town, dinner.host, story)
    is_rival = host != dinner.host and @hosts.any(rival => rival.name == host)
    error.check(is_rival, "Denounce a rival host.", code: "not_a_rival")
  }
}

fn check_is_invited(seats: [Text], guest: Str) {
  error.check(seats.has(guest), "Confide in someone you've invited.", code: "not_invited")
}

// The answer is the same for a story that doesn't exist, so that a host can't fish for them.
fn check_has_heard(town: Town, host: Str, id: Size) {
  is_known = town.stories.get(id) is some(story) and story.is_known_to(host)
  error.check(is_known, "You haven't heard that story.", code: "unknown_story")
}

fn check_is_behind_their_back(subject: Str, listener: Str) {
  error.check(subject != listener, "One doesn't say it to their face.", code: "own_story")
}

// Earlier nights may have ruled out a plan that's otherwise proper.
fn Season.check_is_still_possible(self, dinner: Dinner) {
  proved require @is_proper(dinner)
  claim succeeds == @is_still_possible(dinner)

  if dinner.invention is not none and @slanders_left(dinner.host) <= 0 {
    fail error.conflict("You have no slanders left.", code: "no_slanders")
  }

  if dinner.confidence is some(confidence) { check_not_exposed(@town, confidence.story) }
  if dinner.denunciation is some(Denunciation { story, .. }) {
    check_not_exposed(@town, story)
    if @host(dinner.host).tried.has(story) {
      fail error.conflict("You've had your judgment on that story.", code: "tried_already")
    }
  }
}

fn check_not_exposed(town: Town, id: Size) {
  if town.stories[id].is_exposed {
    fail error.conflict("That story has been exposed.", code: "exposed")
  }
}

pub spec fn Season.plan_of(self, name: Str) -> Dinner? {
  at = try @hosts.find_where(host => host.name == name)
  @hosts[at].dinner
}

pub spec fn keeps_plans(before: Season, after: Season, except: Str) -> Bool {
  every name: Text {
    name == except or after.plan_of(name) == before.plan_of(name)
  }
}

// The claims' own account of which plans are accepted, kept apart from the checks above.
pub spec fn Season.takes(self, night: Int, dinner: Dinner) -> Bool {
  @phase is :playing(_)
    and night == @nights_past + 1
    and @is_proper(dinner)
    and @is_still_possible(dinner)
}

spec fn Season.is_proper(self, dinner: Dinner) -> Bool {
  seats = dinner.seats
  can_be_laid = 1 <= seats.size <= 8
    and every at, guest in seats { @town.guests.has(guest) and not seats[..at].has(guest) }

  can_confide = if dinner.confidence is some(Confidence { story, guest }) {
    seats.has(guest)
      and knows(@town, dinner.host, story)
      and @town.stories[story].tale.about != guest
  }

  can_invent = if dinner.invention is some(Invention { about, guest, .. }) {
    dinner.confidence is none
      and seats.has(guest)
      and (@town.guests.has(about) or any host in @hosts { host.name == about })
      and about != guest
      and about != dinner.host
  }

  can_denounce = if dinner.denunciation is some(Denunciation { story, host }) {
    knows(@town, dinner.host, story)
      and host != dinner.host
      and any rival in @hosts { rival.name == host }
  }

  can_be_laid and can_confide and can_invent and can_denounce
}

spec fn Season.is_still_possible(self, dinner: Dinner) -> Bool {
  can_invent = if dinner.invention is not none {
    @town.slanders_by(dinner.host) < slander_allowance(@nights)
  }

  can_confide = if dinner.confidence is some(Confidence { story, .. }) {
    not is_exposed(@town, story)
  }

  can_denounce = if dinner.denunciation is some(Denunciation { story, .. }) {
    not is_exposed(@town, story) and not @has_tried(dinner.host, story)
  }

  can_invent and can_confide and can_denounce
}

pub spec fn Season.has_tried(self, name: Str, story: Size) -> Bool {
  @hosts.find_where(host => host.name == name) is some(at) and @hosts[at].tried.has(story)
}
