// Whole seasons, played by a simple schemer, to see that the game can be won and has to be played.
import random { Rng }
import ./aims { Goal }
import ./dinners { Dinner }
import ./evening
import ./samples { any_dinner, begun, noon, six_hosts }
import ./season { Host, Season }
import ./town { Town }

fn goal_of(host: Host) -> Goal { host.aim?.goal else panic("the season has begun") }

// The best of some random dinners, supposing that no rival entertains.
fn scheme(town: Town, host: Host, tries: Int, edit rng: Rng) -> Dinner {
  ideas = List.filled_by(tries, _ => any_dinner(town, host.name, edit rng))
  best = ideas.min_by(dinner => {
    var imagined = copy town
    _ = evening.pass_night(edit imagined, [dinner])
    goal_of(host).shortfall(imagined)
  })

  best else panic("there's at least one idea")
}

// Only the first `schemers` hosts give dinners.
fn play(seed: Int, schemers: Size, tries: Int) -> Season {
  var rng = random.new(seed), game = begun(six_hosts, seed, nights: 7)
  for night in 1..=7 {
    for at in 0..schemers {
      game.plan(night, scheme(game.town, game.hosts[at], tries, edit rng))
    }

    _ = game.pass_night(night, noon)
  }

  game
}

test "no aim is won by doing nothing" {
  expect play(seed: each(0..8), schemers: 0, tries: 1).winners()?.size == 0
}

test "each aim can be won in seven nights by a host with no rivals" {
  set_time_limit(5m)
  var won = List<Goal>()
  for seed in 0..100 {
    goal = goal_of(begun(six_hosts, seed).hosts[0])
    if not won.has(goal) and play(seed, schemers: 1, tries: 200).winners()?.has("A") == true {
      won.push(goal)
    }
  }

  expect won.size == 8
}
