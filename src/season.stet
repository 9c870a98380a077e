// One game, from its announcement to its last night.
part novelties

import error
import json { Json }
import random { Rng }
import unicode
import server/store
import ./aims { Aim }
import ./cast
import ./dinners { Confidence, Denunciation, Dinner, Invention }
import ./evening { Evening, Party }
import ./gossip { Story, Sway, Tale }
import ./letters { Letter }
import ./opinions { Opinion }
import ./town {
  Guest, Temperament, Town, has_slept, is_exposed, knows, moved_only_by_news, remembers,
  starts_no_slander,
}
import ./verdicts { Verdict, answers_each_charge, has_taken_effect }
import ./wording { Prose, comparison_key, is_one_line }

pub const max_hosts = 6
pub const max_seats = 8
const opening_stories = 3
const nights_per_slander = 3

pub type Title = Text
  where it.size <= 200 and is_one_line(it),
    "must be one line of 1 to 200 bytes, with no space at either end"

pub type Name = Text
  where it.size <= 60 and is_one_line(it) and not comparison_key(it).is_empty(),
    "must be one line of 1 to 60 bytes, with a word in it and no space at either end"

pub type NightCount = Int where 1 <= it <= 30
pub type DayMinutes = Int where 1 <= it <= 10_080

// A host has no aim until the season begins. `dinner` is their plan for the coming night, and
// `tried` is the stories on which they've had their one judgment.
pub data Host { name: Text, aim: Aim? = none, dinner: Dinner? = none, tried: List<Size> = [] }

pub type Phase = gathering | playing(nightfall: Moment) | over

// What happened on a night, and the letters that came of it.
pub data Night { parties: List<Party>, letters: List<Letter>, verdicts: List<Verdict> = [] }

pub type Season {
  pub readonly title: Title,
  pub readonly nights: NightCount,
  pub readonly day_minutes: DayMinutes,
  pub readonly town: Town,
  pub readonly hosts: List<Host> = [],
  pub readonly phase: Phase = :gathering,
  pub readonly nights_past: Int = 0,
}
  // Nothing that happens in a season makes anyone forget a story.
  claim every method { remembers(old @town.stories, @town.stories) }
  // Apart from a night or a newcomer, only news moves an opinion.
  claim every method except [pass_night, introduce] { moved_only_by_news(old @town, @town) }
  // No host starts more slanders than their allowance, even if tonight's plan starts another.
  claim every host in @hosts {
    planned = if host.dinner?.invention is none { 0 } else { 1 }
    @town.slanders_by(host.name) + planned <= (@nights + 2) / 3
  }

  // A slander is charged to the host who plans it.
  // allow(slow-guard): a season has at most six hosts.
  claim every at, host in @hosts {
    if host.dinner?.invention is not none {
      host.dinner?.host == host.name and every earlier in @hosts[..at] { earlier.name != host.name }
    }
  }

  // A host who joins has started none.
  claim if @phase is :gathering {
    every story in @town.stories { not story.is_invented }
  }

pub Season is store.Row

pub fn Season.new(
  take title: Title,
  nights: NightCount,
  day_minutes: DayMinutes,
  edit rng: Rng,
) -> Season {
  Season { title, nights, day_minutes, town: cast.little_prattling(edit rng) }
}

pub fn Season.nightfall(self) -> Moment? {
  if @phase is :playing(nightfall) { nightfall } else { none }
}

pub fn Season.is_night_due(self, now: Moment) -> Bool { @nightfall() is some(due) and due <= now }

fn Season.position_of(self, host: Str) -> Size {
  @hosts.find_where(each => each.name == host) else panic("a player's host is in their season")
}

pub fn Season.host(self, name: Str) -> read Host { @hosts[@position_of(name)] }

// A slander is spent by becoming a story, so a plan that comes to nothing spends nothing.
pub fn Season.slanders_left(self, host: Str) -> Int {
  Int(@nights).ceil_div(nights_per_slander) - @town.slanders_by(host)
}

pub spec fn Season.plan_of(self, name: Str) -> Dinner? {
  at = try @hosts.find_where(host => host.name == name)
  @hosts[at].dinner
}

pub spec fn keeps_plans(before: Season, after: Season, except: Str) -> Bool {
  every name: Text {
    name == except or after.plan_of(name) == before.plan_of(name)
  }
}

// The hosts whose aims were met after the last night, or none until then.
pub fn Season.winners(self) -> List<Text>? {
  claim (result is not none) == (@phase is :over)
  claim if result is some(names) {
    names == @hosts
      .filter(host => host.aim is some(aim) and aim.goal.is_met(@town))
      .map(host => host.name)
  }

  if @phase is not :over { return none }
  @hosts.filter(host => host.aim?.goal.prospect(@town) == :met).map(host => host.name)
}

// Guests and hosts share one set of names, since a story or an opinion may be about either.
fn Season.check_name_is_free(self, name: Str) {
  names = @town.guests.keys() + @hosts.map(host => host.name)
  if names.any(taken => comparison_key(taken) == comparison_key(name)) {
    fail error.conflict("Someone in town already has that name.", code: "name_taken")
  }
}

fn Season.check_gathering(self) {
  if @phase is not :gathering { fail error.conflict("The season has begun.", code: "begun") }
}

fn Season.check_not_over(self) {
  if @phase is :over { fail error.conflict("The season is over.", code: "over") }
}

// A request names the night that it means, so one that comes late or twice can't act on the next.
fn Season.check_is_tonight(self, night: Int) {
  @check_not_over()
  if @phase is :gathering {
    fail error.conflict("The season hasn't begun.", code: "not_begun")
  }

  if night != @nights_past + 1 {
    fail error.conflict("That isn't the coming night.", code: "not_tonight")
  }
}

pub fn Season.add_host(edit self, take name: Name) {
  @check_gathering()
  @check_name_is_free(name)
  if @hosts.size >= max_hosts {
    fail error.conflict("The town has hosts enough.", code: "full")
  }

  @hosts.push(Host { name })
}

// Once the season has begun, stories and opinions name the host, so they stay in the town's memory.
pub fn Season.withdraw(edit self, host: Str) {
  claim keeps_plans(old self, self, except: host)
  claim every other in @hosts { other.name == host or (old @hosts).has(other) }
  claim every other in old @hosts { other.name == host or @hosts.has(other) }
  claim @phase is :gathering or @plan_of(host) is none

  at = @position_of(host)
  if @phase is :gathering { _ = @hosts.remove(at) } else { @hosts[at].dinner = none }
}

// Deals each host an aim, a scandal of their own and some gossip, and starts the clock.
pub fn Season.begin(edit self, now: Moment, edit rng: Rng) {
  // No host is safe by luck.
  claim if succeeds {
    every host in @hosts {
      any story in @town.stories { is_threat(@town, story, host.name) }
    }
  }

  @check_gathering()
  if @hosts.is_empty() {
    fail error.conflict("A season needs a host.", code: "no_hosts")
  }

  for at, aim in cast.draw_aims(edit rng, @hosts.size) {
    pay_opening_calls(edit @town, @hosts[at].name, aim, edit rng)
    @hosts[at].aim = aim
  }

  start_scandals(edit @town, @hosts.map(host => host.name), edit rng)
  @phase = :playing(now + 1m * @day_minutes)
}

// Each host's scandal goes to any one of the guests who would spread it.
fn start_scandals(edit town: Town, hosts: [Text], edit rng: Rng) {
  claim remembers(old town.stories, town.stories) and moved_only_by_news(old town, town)
  claim starts_no_slander(old town, town)
  spec first = old town.stories.size
  claim town.stories.size == first + hosts.size
  claim every at, host in hosts { is_threat(town, town.stories[first + at], host) }

  for done, scandal in cast.draw_scandals(edit rng, hosts) {
    invariant town.stories.size == first + done
    invariant every at in 0..done { is_threat(town, town.stories[first + at], hosts[at]) }

    gossips = town.guests.keys().filter(guest => town.would_spread(scandal, guest))
    witness = rng.choice(gossips) else panic("the town has gossips, and no host has friends yet")
    _ = town.start_story(scandal, witness) else panic("nothing is said of a host yet")
  }
}

// A scandal about the host, whose witness is a guest who is neither discreet nor the host's friend.
spec fn is_threat(town: Town, story: Story, host: Str) -> Bool {
  story.tale.about == host
    and story.tale.sway < 0
    and story.witness != host
    and town.guests.get(story.witness) is some(guest)
    and guest.temperament is not :discreet
    and town.opinions.of(story.witness, host) < 30
}

// Even a host's first stories are told to them, by their witnesses. Those that help the aim come
// first, so that luck doesn't leave anyone without a way to win.
fn pay_opening_calls(edit town: Town, host: Str, aim: Aim, edit rng: Rng) {
  var ids = List.filled_by(town.stories.size, id => id)
  ids.retain(id => town.would_repeat(town.stories[id].tale, town.stories[id].witness, host))
  rng.shuffle(edit ids)
  ids.sort_by(id => not aim.goal.is_helped_by(town.stories[id].tale))
  for id in ids.first_items(opening_stories) { _ = town.tell(id, town.stories[id].witness, host) }
}

// Replaces any plan that the host had for that night.
pub fn Season.plan(edit self, night: Int, take dinner: Dinner) {
  // Every proper plan for tonight is accepted, and is kept as it was given. No other is.
  claim succeeds == (old self).takes(night, dinner)
  claim if succeeds { @plan_of(dinner.host) == dinner } else { identical(self, old self) }
  claim keeps_plans(old self, self, except: dinner.host)

  @check_is_tonight(night)
  @check_dinner(dinner)
  @check_is_still_possible(dinner)
  at = @position_of(dinner.host)
  @hosts[at].dinner = dinner
}

pub spec fn Season.takes(self, night: Int, dinner: Dinner) -> Bool {
  @phase is :playing(_)
    and night == @nights_past + 1
    and @is_proper(dinner)
    and @is_still_possible(dinner)
}

spec fn Season.is_proper(self, dinner: Dinner) -> Bool {
  seats = dinner.seats
  can_be_laid = 1 <= seats.size <= 8
    and every at, guest in seats { @town.guests.has(guest) and not seats[..at].has(guest) }

  can_confide = if dinner.confidence is some(Confidence { story, guest }) {
    seats.has(guest)
      and knows(@town, dinner.host, story)
      and @town.stories[story].tale.about != guest
  }

  can_invent = if dinner.invention is some(Invention { about, guest, .. }) {
    dinner.confidence is none
      and seats.has(guest)
      and (@town.guests.has(about) or any host in @hosts { host.name == about })
      and about != guest
      and about != dinner.host
  }

  can_denounce = if dinner.denunciation is some(Denunciation { story, host }) {
    knows(@town, dinner.host, story)
      and host != dinner.host
      and any rival in @hosts { rival.name == host }
  }

  can_be_laid and can_confide and can_invent and can_denounce
}

spec fn Season.is_still_possible(self, dinner: Dinner) -> Bool {
  // One slander for every three nights, rounded up, in the claims' own numbers.
  can_invent = dinner.invention is none or 3 * @town.slanders_by(dinner.host) < @nights
  can_confide = if dinner.confidence is some(Confidence { story, .. }) {
    not is_exposed(@town, story)
  }

  can_denounce = if dinner.denunciation is some(Denunciation { story, .. }) {
    not is_exposed(@town, story) and not @has_tried(dinner.host, story)
  }

  can_invent and can_confide and can_denounce
}

pub spec fn Season.has_tried(self, name: Str, story: Size) -> Bool {
  @hosts.find_where(host => host.name == name) is some(at) and @hosts[at].tried.has(story)
}

fn check_is_guest(town: Town, name: Str) {
  error.check(town.guests.has(name), "No guest has that name.", code: "unknown_guest")
}

fn Season.check_dinner(self, dinner: Dinner) {
  proved require @phase is not :gathering
  claim succeeds == @is_proper(dinner)

  seats = dinner.seats
  error.check(1 <= seats.size <= max_seats, "A table seats 1 to 8 guests.", code: "table_size")
  for guest in seats { check_is_guest(@town, guest) }
  error.check(Set.of(seats).size == seats.size, "A guest takes one chair.", code: "seated_twice")
  error.check(
    dinner.confidence is none or dinner.invention is none,
    "Confide a story or invent one, but not both.",
    code: "one_confidence",
  )

  if dinner.confidence is some(Confidence { story, guest }) {
    check_is_invited(seats, guest)
    check_has_heard(@town, dinner.host, story)
    check_is_behind_their_back(@town.stories[story].tale.about, guest)
  }

  // Whether the town has that story isn't asked until the night, so that a host can't fish for it.
  if dinner.invention is some(Invention { about, guest, .. }) {
    check_is_invited(seats, guest)
    @check_is_talked_of(about)
    check_is_behind_their_back(about, guest)
    error.check(about != dinner.host, "One doesn't slander oneself.", code: "own_story")
  }

  if dinner.denunciation is some(Denunciation { story, host }) {
    check_has_heard(@town, dinner.host, story)
    is_rival = host != dinner.host and @hosts.any(rival => rival.name == host)
    error.check(is_rival, "Denounce a rival host.", code: "not_a_rival")
  }
}

fn check_is_invited(seats: [Text], guest: Str) {
  error.check(seats.has(guest), "Confide in someone you've invited.", code: "not_invited")
}

// The answer is the same for a story that doesn't exist, so that a host can't fish for them.
fn check_has_heard(town: Town, host: Str, id: Size) {
  is_known = town.stories.get(id) is some(story) and story.is_known_to(host)
  error.check(is_known, "You haven't heard that story.", code: "unknown_story")
}

fn check_is_behind_their_back(subject: Str, listener: Str) {
  error.check(subject != listener, "One doesn't say it to their face.", code: "own_story")
}

// Earlier nights may have ruled out a plan that's otherwise proper.
fn Season.check_is_still_possible(self, dinner: Dinner) {
  proved require @is_proper(dinner)
  claim succeeds == @is_still_possible(dinner)

  if dinner.invention is not none and @slanders_left(dinner.host) <= 0 {
    fail error.conflict("You have no slanders left.", code: "no_slanders")
  }

  if dinner.confidence is some(confidence) { check_not_exposed(@town, confidence.story) }
  if dinner.denunciation is some(Denunciation { story, .. }) {
    check_not_exposed(@town, story)
    if @host(dinner.host).tried.has(story) {
      fail error.conflict("You've had your judgment on that story.", code: "tried_already")
    }
  }
}

fn check_not_exposed(town: Town, id: Size) {
  if town.stories[id].is_exposed {
    fail error.conflict("That story has been exposed.", code: "exposed")
  }
}

pub fn Season.cancel(edit self, night: Int, host: Str) {
  claim succeeds == (old @phase is :playing(_) and night == old @nights_past + 1)
  claim if succeeds { @plan_of(host) is none } else { identical(self, old self) }
  claim keeps_plans(old self, self, except: host)

  @check_is_tonight(night)
  at = @position_of(host)
  @hosts[at].dinner = none
}

spec fn Season.plans(self) -> [Dinner] { @hosts.filter_map(host => host.dinner) }

// Rules 1 and 2, in terms of the plans and opinions that the season had as night fell.
pub spec fn Night.follows_from(self, season: Season) -> Bool {
  (plans, opinions) = (season.plans(), season.town.opinions)
  each_plan_is_held_once = is_permutation(@parties.map(party => party.dinner), plans)
  nobody_dines_twice = every here in 0..@parties.size, there in 0..@parties.size {
    here == there or every guest in @parties[here].guests { not @parties[there].guests.has(guest) }
  }

  each_chose_best = every party in @parties {
    every guest in party.guests { dinners.is_best(opinions, guest, party.dinner, plans) }
  }

  nobody_tempted_stays_home = every plan in plans {
    every guest in plan.seats {
      if dinners.is_tempting(opinions, guest, plan) {
        any party in @parties { party.guests.has(guest) }
      }
    }
  }

  each_plan_is_held_once and nobody_dines_twice and each_chose_best and nobody_tempted_stays_home
}

// The next day is counted from now, so that hosts get a whole one even after an outage.
pub fn Season.pass_night(edit self, night: Int, now: Moment) -> Night {
  // Each night happens once, and in its turn.
  claim succeeds == (old @phase is :playing(_) and night == old @nights_past + 1)
  claim if succeeds { @nights_past == night } else { identical(self, old self) }
  claim if succeeds { (@phase is :over) == (night >= @nights) }

  // It holds the dinners that were planned, and uses the plans up.
  claim if succeeds {
    result.follows_from(old self) and every host in @hosts { host.dinner is none }
  }

  claim if succeeds {
    letters.answers_each_invitation(result.letters, result.parties)
  }

  // Each denunciation uses up its host's judgment on that story.
  claim if succeeds {
    @hosts.size == (old @hosts).size and every at, was in old @hosts {
      @hosts[at].name == was.name
        and @hosts[at].tried == match was.dinner?.denunciation {
          some(denunciation) => was.tried + [denunciation.story]
          none => was.tried
        }
    }
  }

  // Opinions move by news and by the dinners, and then by the verdicts. Then the whole town sleeps
  // on it, newcomers included.
  claim if succeeds {
    dined = evening.after_dinners(old @town, (old self).dinners_by_precedence())
    bedtime = evening.at_bedtime(old @town, (old self).dinners_by_precedence())
    evening.accounts_for(result.parties, old @town, dined)
      and answers_each_charge(result.verdicts, (old self).dinners_by_precedence(), dined)
      and has_taken_effect(result.verdicts, dined, bedtime)
      and has_slept(bedtime, @town)
  }

  @check_is_tonight(night)
  last_evening = copy @town.opinions
  offered = @dinners_by_precedence()
  prove every host in @hosts {
    @town.slanders_by(host.name) + evening.inventions_by(offered, host.name) <= (@nights + 2) / 3
  } by {
    plans_fit_allowance(self, offered, host.name)
  }

  Evening { parties, verdicts } = evening.pass_night(edit @town, offered)
  for edit host in @hosts {
    if host.dinner?.denunciation is some(denunciation) { host.tried.push(denunciation.story) }
    host.dinner = none
  }

  @nights_past = night
  @phase = if night >= @nights { :over } else { :playing(now + 1m * @day_minutes) }
  Night {
    letters: letters.morning_post(@town, last_evening, parties, verdicts, night),
    parties,
    verdicts,
  }
}

// A guest who is torn takes the first invitation, so the hosts take turns to be first.
fn Season.dinners_by_precedence(self) -> List<Dinner> {
  claim is_permutation(result, @plans())

  if @hosts.is_empty() { return [] }
  first = @nights_past.floor_mod(@hosts.size)
  @hosts[first..].filter_map(host => host.dinner) + @hosts[..first].filter_map(host => host.dinner)
}

// Only the first host of a name can have planned a slander in it, so that's one at the most.
proof fn plans_fit_allowance(season: Season, offered: [Dinner], name: Str) {
  require is_permutation(offered, season.plans())
  require any host in season.hosts { host.name == name }
  claim season.town.slanders_by(name) + evening.inventions_by(offered, name)
    <= (season.nights + 2) / 3

  hosts = season.hosts
  prove evening.inventions_by(offered, name) == evening.inventions_by(season.plans(), name)
  inventions_are_hosts(hosts, name)
  if hosts.find_where(host => host.name == name) is some(at) {
    prove hosts[..at].count(host => invents_as(host, name)) == 0
    prove every later in at + 1..hosts.size { not invents_as(hosts[later], name) }
    prove hosts[at + 1..].count(host => invents_as(host, name)) == 0
    prove hosts.count(host => invents_as(host, name))
      == if invents_as(hosts[at], name) { 1 } else { 0 }
  }
}

proof fn inventions_are_hosts(hosts: [Host], name: Str) {
  claim evening.inventions_by(hosts.filter_map(host => host.dinner), name)
    == hosts.count(host => invents_as(host, name))

  if hosts.size > 0 { inventions_are_hosts(hosts[..hosts.size - 1], name) }
}

spec fn invents_as(host: Host, name: Str) -> Bool {
  host.dinner is some(dinner) and dinner.host == name and dinner.invention is not none
}
