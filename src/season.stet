// One game, from its announcement to its last night.
part allowance, novelties, planning

import error
import json { Json }
import random { Rng }
import server/store
import ./aims { Aim }
import ./cast
import ./deal
import ./dinners { Confidence, Denunciation, Dinner, Invention }
import ./evening { Evening, Party }
import ./gossip { Sway, Tale }
import ./letters { Letter }
import ./opinions { Opinion }
import ./town {
  Guest, Temperament, Town, has_slept, is_exposed, knows, moved_only_by_news, remembers,
  starts_no_slander,
}
import ./verdicts { Verdict, answers_each_charge, has_taken_effect }
import ./wording { Prose, comparison_key, is_one_line }

pub const max_hosts = 6

pub type Title = Text
  where it.size <= 200 and is_one_line(it),
    "must be one line of 1 to 200 bytes, with no space at either end"

pub type Name = Text
  where it.size <= 60 and is_one_line(it) and not comparison_key(it).is_empty(),
    "must be one line of 1 to 60 bytes, with a word in it and no space at either end"

pub type NightCount = Int where 1 <= it <= 30
pub type DayMinutes = Int where 1 <= it <= 10_080

// A host has no aim until the season begins. `dinner` is their plan for the coming night, and
// `tried` is the stories on which they've had their one judgment.
pub data Host { name: Text, aim: Aim? = none, dinner: Dinner? = none, tried: List<Size> = [] }

pub type Phase = gathering | playing(nightfall: Moment) | over

// What happened on a night, and the letters that came of it.
pub data Night { parties: List<Party>, letters: List<Letter>, verdicts: List<Verdict> = [] }

pub type Season {
  pub readonly title: Title,
  pub readonly nights: NightCount,
  pub readonly day_minutes: DayMinutes,
  pub readonly town: Town,
  pub readonly hosts: List<Host> = [],
  pub readonly phase: Phase = :gathering,
  pub readonly nights_past: Int = 0,
}
  // Nothing that happens in a season makes anyone forget a story.
  claim every method { remembers(old @town.stories, @town.stories) }
  // Apart from a night or a newcomer, only news moves an opinion.
  claim every method except [pass_night, introduce] { moved_only_by_news(old @town, @town) }
  // No host starts more slanders than their allowance, even if tonight's plan starts another.
  claim every host in @hosts {
    planned = if host.dinner?.invention is none { 0 } else { 1 }
    @town.slanders_by(host.name) + planned <= slander_allowance(@nights)
  }

  // A slander is charged to the host who plans it.
  // allow(slow-guard): a season has at most six hosts.
  claim every at, host in @hosts {
    if host.dinner?.invention is not none {
      host.dinner?.host == host.name and every earlier in @hosts[..at] { earlier.name != host.name }
    }
  }

  // A host who joins has started none.
  claim if @phase is :gathering {
    every story in @town.stories { not story.is_invented }
  }

pub Season is store.Row

pub fn Season.new(
  take title: Title,
  nights: NightCount,
  day_minutes: DayMinutes,
  edit rng: Rng,
) -> Season {
  Season { title, nights, day_minutes, town: cast.little_prattling(edit rng) }
}

pub fn Season.nightfall(self) -> Moment? {
  if @phase is :playing(nightfall) { nightfall } else { none }
}

pub fn Season.is_night_due(self, now: Moment) -> Bool { @nightfall() is some(due) and due <= now }

fn Season.position_of(self, host: Str) -> Size {
  @hosts.find_where(each => each.name == host) else panic("a player's host is in their season")
}

pub fn Season.host(self, name: Str) -> read Host { @hosts[@position_of(name)] }

// The hosts whose aims were met after the last night, or none until then.
pub fn Season.winners(self) -> List<Text>? {
  claim (result is not none) == (@phase is :over)
  claim if result is some(names) {
    names == @hosts
      .filter(host => host.aim is some(aim) and aim.goal.is_met(@town))
      .map(host => host.name)
  }

  if @phase is not :over { return none }
  @hosts.filter(host => host.aim?.goal.prospect(@town) == :met).map(host => host.name)
}

// Guests and hosts share one set of names, since a story or an opinion may be about either.
fn Season.check_name_is_free(self, name: Str) {
  names = @town.guests.keys() + @hosts.map(host => host.name)
  if names.any(taken => comparison_key(taken) == comparison_key(name)) {
    fail error.conflict("Someone in town already has that name.", code: "name_taken")
  }
}

fn check_is_guest(town: Town, name: Str) {
  error.check(town.guests.has(name), "No guest has that name.", code: "unknown_guest")
}

// Hosts aren't settled until the season begins, so until then the town has no view of them.
fn Season.check_is_talked_of(self, person: Str) {
  is_host = @phase is not :gathering and @hosts.any(host => host.name == person)
  is_known = is_host or @town.guests.has(person)
  error.check(is_known, "The town knows nobody of that name.", code: "unknown_person")
}

fn Season.check_gathering(self) {
  if @phase is not :gathering { fail error.conflict("The season has begun.", code: "begun") }
}

fn Season.check_not_over(self) {
  if @phase is :over { fail error.conflict("The season is over.", code: "over") }
}

// A request names the night that it means, so one that comes late or twice can't act on the next.
fn Season.check_is_tonight(self, night: Int) {
  @check_not_over()
  if @phase is :gathering {
    fail error.conflict("The season hasn't begun.", code: "not_begun")
  }

  if night != @nights_past + 1 {
    fail error.conflict("That isn't the coming night.", code: "not_tonight")
  }
}

pub fn Season.add_host(edit self, take name: Name) {
  @check_gathering()
  @check_name_is_free(name)
  if @hosts.size >= max_hosts {
    fail error.conflict("The town has hosts enough.", code: "full")
  }

  @hosts.push(Host { name })
}

// Once the season has begun, stories and opinions name the host, so they stay in the town's memory.
pub fn Season.withdraw(edit self, host: Str) {
  claim keeps_plans(old self, self, except: host)
  claim every other in @hosts { other.name == host or (old @hosts).has(other) }
  claim every other in old @hosts { other.name == host or @hosts.has(other) }
  claim @phase is :gathering or @plan_of(host) is none

  at = @position_of(host)
  if @phase is :gathering { _ = @hosts.remove(at) } else { @hosts[at].dinner = none }
}

// Deals each host an aim, a scandal of their own and some gossip, and starts the clock.
pub fn Season.begin(edit self, now: Moment, edit rng: Rng) {
  // No host is safe by luck.
  claim if succeeds {
    every host in @hosts {
      any story in @town.stories { deal.is_threat(@town, story, host.name) }
    }
  }

  @check_gathering()
  if @hosts.is_empty() {
    fail error.conflict("A season needs a host.", code: "no_hosts")
  }

  for at, aim in cast.draw_aims(edit rng, @hosts.size) {
    deal.pay_opening_calls(edit @town, @hosts[at].name, aim, edit rng)
    @hosts[at].aim = aim
  }

  deal.start_scandals(edit @town, @hosts.map(host => host.name), edit rng)
  @phase = :playing(now + 1m * @day_minutes)
}

spec fn Season.plans(self) -> [Dinner] { @hosts.filter_map(host => host.dinner) }

// Each plan that the season had as night fell was held once, and the guests chose among them by the
// opinions that they had then.
pub spec fn Night.follows_from(self, season: Season) -> Bool {
  is_permutation(@parties.map(party => party.dinner), season.plans())
    and evening.follow_guests_choices(@parties, season.town.opinions, season.plans())
}

// The next day is counted from now, so that hosts get a whole one even after an outage.
pub fn Season.pass_night(edit self, night: Int, now: Moment) -> Night {
  // Each night happens once, and in its turn.
  claim succeeds == (old @phase is :playing(_) and night == old @nights_past + 1)
  claim if succeeds { @nights_past == night } else { identical(self, old self) }
  claim if succeeds { (@phase is :over) == (night >= @nights) }

  // It holds the dinners that were planned, and uses the plans up.
  claim if succeeds {
    result.follows_from(old self) and every host in @hosts { host.dinner is none }
  }

  claim if succeeds {
    letters.answers_each_invitation(result.letters, result.parties)
  }

  // Each denunciation uses up its host's judgment on that story.
  claim if succeeds {
    @hosts.size == (old @hosts).size and every at, was in old @hosts {
      @hosts[at].name == was.name
        and @hosts[at].tried == match was.dinner?.denunciation {
          some(denunciation) => was.tried + [denunciation.story]
          none => was.tried
        }
    }
  }

  // Opinions move by news and by the dinners, and then by the verdicts. Then the whole town sleeps
  // on it, newcomers included.
  claim if succeeds {
    dined = evening.after_dinners(old @town, (old self).dinners_by_precedence())
    bedtime = evening.at_bedtime(old @town, (old self).dinners_by_precedence())
    evening.accounts_for(result.parties, old @town, dined)
      and answers_each_charge(result.verdicts, (old self).dinners_by_precedence(), dined)
      and has_taken_effect(result.verdicts, dined, bedtime)
      and has_slept(bedtime, @town)
  }

  @check_is_tonight(night)
  last_evening = copy @town.opinions
  offered = @dinners_by_precedence()
  prove every host in @hosts {
    @town.slanders_by(host.name) + evening.inventions_by(offered, host.name)
      <= slander_allowance(@nights)
  } by {
    plans_fit_allowance(self, offered, host.name)
  }

  Evening { parties, verdicts } = evening.pass_night(edit @town, offered)
  for edit host in @hosts {
    if host.dinner?.denunciation is some(denunciation) { host.tried.push(denunciation.story) }
    host.dinner = none
  }

  @nights_past = night
  @phase = if night >= @nights { :over } else { :playing(now + 1m * @day_minutes) }
  Night {
    letters: letters.morning_post(@town, last_evening, parties, verdicts, night),
    parties,
    verdicts,
  }
}

// A guest who is torn takes the first invitation, so the hosts take turns to be first.
fn Season.dinners_by_precedence(self) -> List<Dinner> {
  claim is_permutation(result, @plans())

  if @hosts.is_empty() { return [] }
  first = @nights_past.floor_mod(@hosts.size)
  @hosts[first..].filter_map(host => host.dinner) + @hosts[..first].filter_map(host => host.dinner)
}
