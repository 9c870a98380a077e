// These tests break each rule in `State.rules` on purpose. The routes never do, so nothing else
// would notice if a rule were weakened or removed.
import random

fn is_allowed(before: State = State {}, make_edit: fn(edit State)) -> Bool {
  var after = copy before, tx = saved_state.fake_tx("nell", Moment.epoch())
  make_edit(edit after)
  saved_state.run_rules(before, after, edit tx)
  tx.broken_rule is none
}

test "a season's rows belong to it" {
  var rng = random.new(1)
  spring = Season("Spring", nights: 2, day_minutes: 60, edit rng)
  expect is_allowed(state => state.seasons.put("spring", Private("spring", spring)))
  expect not is_allowed(state => state.seasons.put("spring", Private("autumn", spring)))
}

test "until its night is due, only its players change a season" {
  (is_player, began_ago) = (each(false, true), each(59m, 60m))
  var rng = random.new(1), spring = Season("Spring", nights: 2, day_minutes: 60, edit rng)
  spring.add_host("Duke")
  spring.begin(Moment.epoch() - began_ago, edit rng)

  var before = State {}
  before.seasons.put("spring", Private("spring", spring))
  if is_player { before.roles.put(("nell", "spring"), :narrator) }
  _ = spring.pass_night(1, Moment.epoch())
  expect is_allowed(before, state => state.seasons.put("spring", Private("spring", spring)))
    == (is_player or began_ago == 60m)
}

test "a member takes only their own role" {
  expect is_allowed(state => state.roles.put(("nell", "spring"), :narrator))
  expect not is_allowed(state => state.roles.put(("ann", "spring"), :narrator))
}

test "a narrator can't turn host" {
  var before = State {}
  before.roles.put(("nell", "spring"), :narrator)
  expect not is_allowed(before, state => state.roles.put(("nell", "spring"), :host("Duke")))
}

test "a night that has passed is never changed" {
  var before = State {}
  before.nights.put(("spring", 1), Private("spring", Night { parties: [], letters: [] }))
  expect not is_allowed(before, state => state.nights.remove(("spring", 1)))
}

test "a member plays in at most 50 seasons" {
  count = each(50, 51)
  expect is_allowed(state => for i in 0..count { state.roles.put(("nell", "{i}"), :narrator) })
    == (count == 50)
}
