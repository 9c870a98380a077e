import ./aims { Goal }
import ./samples { begun, gathered, noon, six_hosts, town_with }

test "a host needs a name of their own, and room, before the season begins" {
  var season = gathered(["Duke"])
  var full = gathered(six_hosts)
  var late = begun(["Duke"])
  expect season.add_host(each("DUKE", "miss dove")) fails error.Error { code: "name_taken", .. }
  expect full.add_host("G") fails error.Error { code: "full", .. }
  expect late.add_host("Earl") fails error.Error { code: "begun", .. }
  expect begun([]) fails error.Error { code: "no_hosts", .. }
}

test "regrets go by how the guest felt as they chose, and not by the morning" {
  var season = begun(["Duke"])
  season.town = town_with([("Ann", "Bo", -9), ("Ann", "Cy", -30), ("Bo", "Cy", 30)])
  season.plan(1, Dinner { host: "Duke", seats: ["Ann", "Bo"] })
  letter = season.pass_night(1, noon).letters[0]
  expect season.town.opinions.of("Ann", "Bo") == -11
  expect letter.kind is :regrets and not letter.text.contains("Bo")
}

test "each night happens once, and a plan is for one night" {
  var season = begun(["Duke"])
  dinner = Dinner { host: "Duke", seats: ["Mr Wisp"] }
  season.plan(1, dinner)
  expect season.pass_night(1, noon + 5h).parties.size == 1 and season.nightfall() == noon + 6h
  expect season.pass_night(each(1, 3), noon) fails error.Error { code: "not_tonight", .. }
  expect season.plan(1, dinner) fails error.Error { code: "not_tonight", .. }
  expect season.pass_night(2, noon).parties.is_empty() and season.phase is :over
  expect season.pass_night(3, noon) fails error.Error { code: "over", .. }
}

test "the hosts take turns to win a tie" {
  (night, winner) = each((1, "Duke"), (2, "Earl"))
  var season = begun(["Duke", "Earl"])
  if night == 2 { _ = season.pass_night(1, noon) }
  for host in ["Duke", "Earl"] { season.plan(night, Dinner { host, seats: ["Mr Wisp"] }) }
  attended = season.pass_night(night, noon).parties.filter(party => not party.guests.is_empty())
  expect attended.size == 1 and attended[0].dinner.host == winner
}

test "precedence goes around the hosts and starts again, past any who give no dinner" {
  var season = begun(["A", "B", "C", "D"], nights: 5)
  for at, order in ["A C D", "C D A", "C D A", "D A C", "A C D"] {
    for host in ["D", "C", "A"] { season.plan(at + 1, Dinner { host, seats: ["Mr Wisp"] }) }
    expect season.pass_night(at + 1, noon).parties.map(party => party.dinner.host).join(" ")
      == order
  }
}

test "every host whose aim is met wins, and one who is a point short doesn't" {
  var season = begun(["Duke", "Earl", "Count", "Baron"])
  season.town =
    town_with([("Ann", "Bo", 30), ("Bo", "Ann", 30), ("Cy", "Di", 30), ("Di", "Cy", 29)])
  goals = [
    Goal.reconcile("Ann", "Bo"),
    :reconcile("Cy", "Di"),
    :launch("Ed"),
    :estrange("Ed", "Flo"),
  ]
  for at, goal in goals { season.hosts[at].aim = Aim { goal, brief: "A whim." } }
  _ = season.pass_night(1, noon)
  expect season.winners() is none
  _ = season.pass_night(2, noon)
  expect season.winners()?.join(" ") == "Duke Baron"
}

test "a guest cools toward the friend of a host who is their enemy" {
  var season = begun(["Duke"])
  for (name, opinion) in [("Mr Sour", -50), ("Miss Sweet", 50)] {
    thinks: Map<Text, Opinion> = Map.of_pairs([("Duke", opinion)])
    season.introduce(Newcomer { name, description: "Knew the Duke at school.", thinks })
  }

  _ = season.pass_night(1, noon)
  expect season.town.opinions.of("Mr Sour", "Miss Sweet") == -2
}

test "a saved season goes on with names and stories that would now be refused" {
  var rng = random.new(1), season = gathered([], nights: 7)
  hosts: List<Text> = ["Ann", "Ann\u{2800}", "\u{2800}"]
  season.hosts = hosts.map(name => Host { name })
  season.begin(noon, edit rng)
  for name in ["Mr Ash", "Mr Fenn"] { season.introduce(Newcomer { name, description: "New." }) }
  for night, text in ["He can't cook.", "He cant cook."] {
    tale = Tale { about: "Mr Fenn", text, sway: -25 }
    id = town.add_saved_slander(edit season.town, tale, inventor: "Ann")
    expect season.town.tell(id, "Ann", "Mr Ash")
    _ = season.pass_night(night + 1, noon)
  }

  for host in hosts { season.plan(3, Dinner { host, seats: ["Mr Ash"] }) }
  expect season.pass_night(3, noon).parties.map(party => party.dinner.host).sorted() == hosts
  expect season.town.stories.count(story => story.tale.about == "Mr Fenn") == 2
  expect season.town.opinions.of("Mr Ash", "Mr Fenn") == -50
}
