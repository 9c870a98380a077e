// These tests break each rule in `State.rules` on purpose. The routes never do, so nothing else
// would notice if a rule were weakened or removed.
import ./dinners { Dinner }
import ./samples { begun, gathered, noon }

fn is_allowed(before: State = State {}, make_edit: fn(edit State)) -> Bool {
  var after = copy before, tx = saved_state.fake_tx("nell", noon)
  make_edit(edit after)
  saved_state.run_rules(before, after, edit tx)
  tx.broken_rule is none
}

fn with_seasons(ids: [Text]) -> State {
  var state = State {}
  spring = gathered([])
  for id in ids { state.seasons.put(id, Private(id, spring)) }
  state
}

fn State.save(edit self, spring: Season) { @seasons.put("spring", Private("spring", spring)) }

fn State.record(edit self, number: Int, night: Night) {
  @nights.put(("spring", number), Private("spring", night))
}

// A season that has just begun, and a state that holds it. Nell is the Duke, and Ann is the Earl.
fn in_play() -> (Season, State) {
  spring = begun(["Duke", "Earl"])
  var state = State {}
  state.roles.put(("nell", "spring"), :host("Duke"))
  state.roles.put(("ann", "spring"), :host("Earl"))
  state.save(spring)
  (spring, state)
}

test "a season's rows belong to it" {
  spring = gathered([])
  expect is_allowed(state => state.seasons.put("spring", Private("spring", spring)))
  expect not is_allowed(state => state.seasons.put("spring", Private("autumn", spring)))
}

test "until its night is due, only its players change a season" {
  (is_player, began_ago) = (each(false, true), each(59m, 60m))
  var spring = begun(["Duke"], at: noon - began_ago), before = State {}
  before.seasons.put("spring", Private("spring", spring))
  if is_player { before.roles.put(("nell", "spring"), :narrator) }
  night = spring.pass_night(1, noon)
  expect is_allowed(before, state => {
    state.save(spring)
    state.record(1, night)
  }) == (is_player or began_ago == 60m)
}

test "a season moves on by one night, and only together with its record" {
  (passed, recorded) = (each(0..3), each("", "1", "2", "1 2"))
  var (spring, before) = in_play()
  for night in 1..=passed { _ = spring.pass_night(night, noon) }
  expect is_allowed(before, state => {
    state.save(spring)
    for night in 1..=2 {
      if recorded.contains("{night}") { state.record(night, Night { parties: [], letters: [] }) }
    }
  }) == ((passed, recorded) is (0, "") | (1, "1"))
}

test "until night falls, only its host changes or cancels a plan" {
  (host, cancels) = (each("Duke", "Earl"), each(false, true))
  var (spring, before) = in_play()
  spring.plan(1, Dinner { host, seats: ["Mr Wisp"] })
  before.save(spring)

  if cancels {
    spring.cancel(1, host)
  } else {
    spring.plan(1, Dinner { host, seats: ["Miss Dove"] })
  }

  expect is_allowed(before, state => state.save(spring)) == (host == "Duke")
}

test "nobody makes a plan for another host who has none" {
  host = each("Duke", "Earl")
  var (spring, before) = in_play()
  spring.plan(1, Dinner { host, seats: ["Mr Wisp"] })
  expect is_allowed(before, state => state.save(spring)) == (host == "Duke")
}

test "a member takes only their own role, and only in a season that exists" {
  before = with_seasons(["spring"])
  expect is_allowed(before, state => state.roles.put(("nell", "spring"), :narrator))
  expect not is_allowed(before, state => state.roles.put(("ann", "spring"), :narrator))
  expect not is_allowed(before, state => state.roles.put(("nell", "autumn"), :narrator))
}

test "a narrator can't turn host" {
  var before = with_seasons(["spring"])
  before.roles.put(("nell", "spring"), :narrator)
  expect not is_allowed(before, state => state.roles.put(("nell", "spring"), :host("Duke")))
}

test "a past night and another's role go only with their season, which leaves nothing behind" {
  var before = with_seasons(["spring"])
  before.codes.put("spring", Private("spring", "sesame"))
  before.nights.put(("spring", 1), Private("spring", Night { parties: [], letters: [] }))
  before.roles.put(("nell", "spring"), :narrator)
  before.roles.put(("ann", "spring"), :host("Duke"))
  expect not is_allowed(before, state => state.nights.remove(("spring", 1)))
  expect not is_allowed(before, state => state.roles.remove(("ann", "spring")))
  expect is_allowed(before, state => state.remove_season("spring"))

  before.remove_season("spring")
  expect before.seasons.size() + before.codes.size() + before.nights.size() + before.roles.size()
    == 0
}

test "a member plays in at most 50 seasons" {
  ids = List.filled_by(each(50, 51), number => "{number}")
  expect is_allowed(
    with_seasons(ids),
    state => for id in ids { state.roles.put(("nell", id), :narrator) },
  ) == (ids.size == 50)
}
