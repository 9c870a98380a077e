// Proves rule 6: what a host is sent doesn't depend on a rival's secrets. Each function
// makes one request in two worlds that differ only in those, and compares the replies or refusals.
// Nothing calls them. Add one for each new thing that a host can ask.
import ./access { player }
import ./dinners { Dinner }
import ./season { Night, Season }
import ./state { State }
import ./town { Town, knows }
import ./views { HeardStory, Plan, lists_all_heard, open_teller }

// The member is a host of this season, and the worlds agree on all that they may learn of it.
// Anything that isn't listed below is a secret, including any field that's added later.
spec fn look_alike(here: State, there: State, member: Str, id: Str) -> Bool {
  some(:host(name)) = here.roles.row((member, id)) else return false
  there.roles.row((member, id)) == here.roles.row((member, id))
    and here.season(id) is some(ours)
    and there.season(id) is some(theirs)
    and seasons_look_alike(ours, theirs, name)
    and every night: Int {
      match (here.night((id, night)), there.night((id, night))) {
        (some(one), some(other)) => nights_look_alike(one, other, name)
        (one, other) => one is none and other is none
      }
    }
}

// Until the season is over, rivals may have any aims and plans.
spec fn seasons_look_alike(here: Season, there: Season, name: Str) -> Bool {
  if here.phase is :over { return identical(here, there) }
  (here.title, here.nights) == (there.title, there.nights)
    and (here.phase, here.nights_past) == (there.phase, there.nights_past)
    and towns_look_alike(here.town, there.town, name)
    and here.hosts.size == there.hosts.size
    and every at, host in here.hosts {
      there.hosts[at].name == host.name and if host.name == name { there.hosts[at] == host }
    }
}

// Others may have told each other anything, and a story that the host hasn't heard may say
// anything. Any story may be a rival's slander, even one that the host has heard. Opinions have to
// agree, since the host's own prospect is meant to hint at them.
spec fn towns_look_alike(here: Town, there: Town, name: Str) -> Bool {
  identical(here.guests, there.guests)
    and identical(here.opinions, there.opinions)
    and here.slanders_by(name) == there.slanders_by(name)
    and here.stories.size == there.stories.size
    and every id, story in here.stories {
      other = there.stories[id]
      other.is_known_to(name) == story.is_known_to(name)
        and if story.is_known_to(name) {
          other.tale == story.tale
            and other.source_for(name) == story.source_for(name)
            and other.is_exposed == story.is_exposed
        }
    }
}

// A desk also shows the guests through whom each story came. The farthest of those may have
// witnessed it, or had it from any rival who hasn't been exposed as its inventor.
spec fn ways_look_alike(here: Season, there: Season, name: Str) -> Bool {
  every id, story in here.town.stories {
    there.town.stories.get(id) is some(other) and every steps: Size {
      open_teller(there, other, name, steps) == open_teller(here, story, name, steps)
    }
  }
}

// Rivals may have had any letters, asked anyone who didn't come, and confided or invented
// anything. Verdicts are public.
spec fn nights_look_alike(here: Night, there: Night, name: Str) -> Bool {
  here.parties.map(party => (party.dinner.host, party.guests))
      == there.parties.map(party => (party.dinner.host, party.guests))
    and here.verdicts == there.verdicts
    and here.letters.filter(letter => letter.host == name)
      == there.letters.filter(letter => letter.host == name)
}

type Outcome<T, E> = replied(T) | refused(E)

fn outcome<T, E>(ask: fn() -> T fails E) -> Outcome<T, E> {
  :replied(ask() catch refusal { return :refused(refusal) })
}

pub fn overview_keeps_secrets(here: State, there: State, member: Str, id: Str) -> ProofOnly<Bool>
    fails nothing {
  claim result

  ours = outcome(() => player(here, member, id).overview(here))
  theirs = outcome(() => player(there, member, id).overview(there))
  proof_only(if look_alike(here, there, member, id) { identical(ours, theirs) })
}

pub fn desk_keeps_secrets(here: State, there: State, member: Str, id: Str) -> ProofOnly<Bool>
    fails nothing {
  claim result

  ours = outcome(() => player(here, member, id).desk(here))
  theirs = outcome(() => player(there, member, id).desk(there))
  spec are_alike = look_alike(here, there, member, id)
    and here.roles.row((member, id)) is some(:host(name))
    and here.season(id) is some(first)
    and there.season(id) is some(second)
    and ways_look_alike(first, second, name)
  proof {
    if are_alike
        and ours is :replied(our)
        and theirs is :replied(their)
        and here.season(id) is some(one)
        and there.season(id) is some(other) {
      same_host(one, other, our.host)
      same_stories(one, other, our.host, our.stories, their.stories)
      prove our.aim == their.aim
      prove our.dinner == their.dinner
    }
  }

  proof_only(if are_alike { identical(ours, theirs) })
}

pub fn morning_keeps_secrets(
  here: State,
  there: State,
  member: Str,
  id: Str,
  night: Int,
) -> ProofOnly<Bool> fails nothing {
  claim result

  ours = outcome(() => player(here, member, id).morning(here, night))
  theirs = outcome(() => player(there, member, id).morning(there, night))
  proof_only(if look_alike(here, there, member, id) { identical(ours, theirs) })
}

pub fn chronicle_keeps_secrets(here: State, there: State, member: Str, id: Str) -> ProofOnly<Bool>
    fails nothing {
  claim result

  ours = outcome(() => player(here, member, id).chronicle(here))
  theirs = outcome(() => player(there, member, id).chronicle(there))
  proof_only(if look_alike(here, there, member, id) { identical(ours, theirs) })
}

// Whether a plan is accepted tells nothing.
pub fn planning_keeps_secrets(
  edit here: State,
  edit there: State,
  member: Str,
  id: Str,
  night: Int,
  plan: Plan,
) -> ProofOnly<Bool> fails nothing {
  claim result

  spec are_alike = look_alike(here, there, member, id)
  ours = outcome(() => player(here, member, id).plan_dinner(edit here, night, plan))
  theirs = outcome(() => player(there, member, id).plan_dinner(edit there, night, plan))
  proof_only(if are_alike { (ours is :replied(_)) == (theirs is :replied(_)) })
}

// Nor does the season's reason for refusing one, so a host can't fish for stories.
pub fn refused_plan_keeps_secrets(
  edit here: Season,
  edit there: Season,
  night: Int,
  dinner: Dinner,
) -> ProofOnly<Bool> fails nothing {
  claim result

  spec are_alike = seasons_look_alike(here, there, dinner.host)
  ours = outcome(() => here.plan(night, dinner))
  theirs = outcome(() => there.plan(night, dinner))
  proof_only(if are_alike { identical(ours, theirs) })
}

proof fn same_host(here: Season, there: Season, name: Str) {
  require seasons_look_alike(here, there, name)
  claim towns_look_alike(here.town, there.town, name)
  claim here.hosts.find_where(host => host.name == name)
    == there.hosts.find_where(host => host.name == name)
}

proof fn same_stories(
  here: Season,
  there: Season,
  name: Str,
  ours: [HeardStory],
  theirs: [HeardStory],
) {
  require towns_look_alike(here.town, there.town, name), ways_look_alike(here, there, name)
  require lists_all_heard(ours, here, name), lists_all_heard(theirs, there, name)
  claim ours == theirs

  prove every id in 0..here.town.stories.size {
    knows(here.town, name, id) == knows(there.town, name, id)
  }

  prove ours.map(shown => shown.id) == theirs.map(shown => shown.id)
  prove every at, shown in ours { shown.passed_through.size == theirs[at].passed_through.size }
}
