// How many slanders a host may start, and the proof that a night's plans stay within that.
part of season

const nights_per_slander = 3

// A slander is spent by becoming a story, so a plan that comes to nothing spends nothing.
pub fn Season.slanders_left(self, host: Str) -> Int {
  Int(@nights).ceil_div(nights_per_slander) - @town.slanders_by(host)
}

// One slander for every three nights, rounded up. The claims have their own numbers, so that a slip
// in the code above doesn't change them too.
pub spec fn slander_allowance(nights: Int) -> Int { (nights + 2) / 3 }

// Only the first host of a name can have planned a slander in it, so that's one at the most.
proof fn plans_fit_allowance(season: Season, offered: [Dinner], name: Str) {
  require is_permutation(offered, season.plans())
  require any host in season.hosts { host.name == name }
  claim season.town.slanders_by(name) + evening.inventions_by(offered, name)
    <= slander_allowance(season.nights)

  hosts = season.hosts
  prove evening.inventions_by(offered, name) == evening.inventions_by(season.plans(), name)
  inventions_are_hosts(hosts, name)
  if hosts.find_where(host => host.name == name) is some(at) {
    prove hosts[..at].count(host => invents_as(host, name)) == 0
    prove every later in at + 1..hosts.size { not invents_as(hosts[later], name) }
    prove hosts[at + 1..].count(host => invents_as(host, name)) == 0
    prove hosts.count(host => invents_as(host, name))
      == if invents_as(hosts[at], name) { 1 } else { 0 }
  }
}

proof fn inventions_are_hosts(hosts: [Host], name: Str) {
  claim evening.inventions_by(hosts.filter_map(host => host.dinner), name)
    == hosts.count(host => invents_as(host, name))

  if hosts.size > 0 { inventions_are_hosts(hosts[..hosts.size - 1], name) }
}

spec fn invents_as(host: Host, name: Str) -> Bool {
  host.dinner is some(dinner) and dinner.host == name and dinner.invention is not none
}
