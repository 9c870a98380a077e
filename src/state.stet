// The stored data, and the rules that every change to it has to pass.
import server/private_rows { Private }
import server/saved_state { Tx }
import server/store
import ./letters
import ./season { Night, Season }

// A member's part in one season. A host's holds the name that they play under.
pub type Role = narrator | host(Text)

pub data RoleIndexes { season: store.Index<Text> }

pub RoleIndexes is store.Indexes<(Text, Text), Role> {
  fn add_keys(edit self, key: (Text, Text), _role: Role) { @season.add(key.1) }
}

pub data SeasonIndexes { nightfall: store.Due }

pub SeasonIndexes is store.Indexes<Text, Private<Season>> {
  fn add_keys(edit self, _id: Text, stored: Private<Season>) {
    @nightfall.add(stored.read_for_index(@nightfall).nightfall())
  }
}

// A season's rows are owned by its id, and not by a member, since all of its players share them.
// A night's key is its season and its number, and a role's is its member and its season.
pub type State {
  pub seasons: store.Table<Text, Private<Season>, store.InMemory, SeasonIndexes> = store.Table(),
  pub codes: store.Table<Text, Private<Text>> = store.Table(),  // what a host needs to join each
  pub nights: store.Table<(Text, Int), Private<Night>> = store.Table(),
  pub roles: store.Table<(Text, Text), Role, store.InMemory, RoleIndexes> = store.Table(),
}

pub State is store.Tables

pub const database = saved_state.Database<State>.new()

const max_seasons_each = 50

pub fn State.remove_season(edit self, id: Str) {
  State { seasons: _, codes: _, nights: _, roles: _ } = self  // A new table has to be listed.
  @seasons.remove(id)
  @codes.remove(id)
  _ = @nights.remove_range(:under(id))
  for key in @roles.all_with_key(it => it.season, id).keys() { @roles.remove(key) }
}

fn opened<T>(stored: Private<T>) -> read T {
  stored.read(private_rows.read_as(stored.owner)) else panic("a row's owner can read it")
}

// This runs on every change, and `get` would copy the whole season.
fn State.nights_past(self, id: Str) -> Int {
  @seasons.read(id, stored => opened(stored).nights_past) else 0
}

fn passes_night(before: State, after: State, id: Str, night: Int) -> Bool {
  before.nights_past(id) + 1 == night
    and after.nights_past(id) == night
    and after.nights.has((id, night))
}

// Nobody else's plan has been lost, changed or made for them.
pub fn spares_others_plans(role: Role?, was: Season, now: Season) -> Bool {
  has_others_plans(role, was, now) and has_others_plans(role, now, was)
}

fn has_others_plans(role: Role?, source: Season, target: Season) -> Bool {
  source.hosts.all(host => {
    host.dinner is none
      or (role is some(:host(name)) and name == host.name)
      or target.hosts.any(same => same.name == host.name and same.dinner == host.dinner)
  })
}

pub spec fn State.season(self, id: Str) -> Season? { opened(try @seasons.row(id)) }
pub spec fn State.night(self, key: (Text, Int)) -> Night? { opened(try @nights.row(key)) }

spec fn new_nights_follow_plans(before: State, after: State) -> Bool {
  every key: (Text, Int) {
    if after.night(key) is some(night) and before.night(key) is none {
      before.season(key.0) is some(season)
        and night.follows_from(season)
        and letters.answers_each_invitation(night.letters, night.parties)
    }
  }
}

// The season hasn't begun or passed a night, and its town has no new guest, story or opinion.
pub spec fn stands_still(was: Season, now: Season) -> Bool {
  identical(now.town, was.town) and now.phase == was.phase and now.nights_past == was.nights_past
}

spec fn only_narrator_narrates(before: State, after: State, member: Str, time: Moment) -> Bool {
  every id: Text {
    if before.season(id) is some(was) and after.season(id) is some(now) {
      before.roles.row((member, id)) is some(:narrator)
        or was.is_night_due(time)
        or stands_still(was, now)
    }
  }
}

spec fn changes_one_season_at_most(before: State, after: State) -> Bool {
  every one: Text, other: Text {
    one == other
      or identical(after.seasons.row(one), before.seasons.row(one))
      or identical(after.seasons.row(other), before.seasons.row(other))
  }
}

pub State is saved_state.Stored {
  keeps_members = true

  fn rules(before: State, after: State, edit tx: Tx) {
    State { seasons, codes, nights, roles } = after  // A new table has to be listed.

    own_rows = seasons.all_changes(before.seasons, (id, _, row) => row is none or row?.owner == id)
      and codes.all_changes(before.codes, (id, _, row) => row is none or row?.owner == id)
      and nights.all_changes(before.nights, ((id, _), _, row) => row is none or row?.owner == id)
    kept_own_rows = tx.keeps_rule("a season's rows belong to it", own_rows)
    proved require kept_own_rows

    own_roles = roles.all_changes(before.roles, ((member, id), old_role, new_role) => {
      if not seasons.has(id) { return new_role is none }
      member == tx.user_id and (old_role is none or new_role is none)
    })

    kept_own_roles =
      tx.keeps_rule("a member takes or gives up only their own role, and never swaps it", own_roles)
    proved require kept_own_roles

    only_players = seasons.all_changes(before.seasons, (id, old_row, _) => {
      stored = old_row else return true
      before.roles.has((tx.user_id, id))
        or roles.has((tx.user_id, id))
        or opened(stored).is_night_due(tx.now)
    })

    kept_only_players =
      tx.keeps_rule("until its night is due, only its players change a season", only_players)
    proved require kept_only_players

    is_history_kept = nights.all_changes(
      before.nights,
      ((id, _), old_night, _) => old_night is none or not seasons.has(id),
    )
    kept_history =
      tx.keeps_rule("a night that has passed is kept as long as its season", is_history_kept)
    proved require kept_history

    // A season moves on only by recording its next night, and a night is recorded only that way.
    in_step = seasons.all_changes(before.seasons, (id, _, row) => {
      past = before.nights_past(id)
      row is none or after.nights_past(id) == past or passes_night(before, after, id, past + 1)
    })
      and nights.all_changes(before.nights, ((id, night), _, row) => {
        row is none or passes_night(before, after, id, night)
      })

    kept_in_step = tx.keeps_rule("each night passes once, in its turn, and is recorded", in_step)
    proved require kept_in_step

    // A night is recorded only if it keeps rules 1 and 2, and answers each invitation. This one is
    // only proved, and never runs.
    proved require tx.skips_proof or new_nights_follow_plans(before, after)

    // Until its night is due, only its narrator moves a season on. This never runs either.
    proved require tx.skips_proof or only_narrator_narrates(before, after, tx.user_id, tx.now)

    // A change holds a copy of each season that it edits, so one that edited many could run out of
    // memory on a server that has room for play. This too is only proved.
    proved require tx.skips_proof or changes_one_season_at_most(before, after)

    plans_stand = seasons.all_changes(before.seasons, (id, old_row, new_row) => {
      was = opened(old_row else return true)
      now = opened(new_row else return true)
      role = before.roles.get((tx.user_id, id))
      now.nights_past != was.nights_past or spares_others_plans(role, was, now)
    })

    kept_plans = tx.keeps_rule("until night falls, only its host changes a plan", plans_stand)
    proved require kept_plans

    within_quota = roles.count_under(tx.user_id) <= max_seasons_each
    tx.guard_rule(
      "a member plays in at most 50 seasons",
      within_quota,
      message: "You're in too many seasons. Leave one first.",
    )
  }
}
