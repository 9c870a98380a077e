// Who may see and do what. Handlers reach a season only through these functions.
import error
import settings
import sha256
import server/private_rows { Private, Reader }
import server/saved_state { Tx }
import ./season { Name, Night, Season }
import ./state { Role, State, spares_others_plans, stands_still }
import ./views { Chronicle, Desk, Morning, Overview, Plan }

// Who may have an account: anyone, or only those who bring the operator's code.
pub type SignUp = open | by_code(settings.Secret)

pub fn SignUp.admits(self, sent: Str?) -> Bool {
  :by_code(code) = self else return true
  sent is some(text) and sha256.constant_time_eq(text, code.expose())
}

// A player in one season. The fields are private, so that handlers can't read its rows themselves.
pub check Player { reader: Reader, role: Role }

// Someone else's season gets 404, as if it didn't exist.
pub fn player(state: State, member: Str, id: Str) -> Player {
  claim if succeeds {
    state.roles.get((member, result.reader.owner)) == result.role
  }

  Player { role: error.found(state.roles.get((member, id))), reader: private_rows.read_as(id) }
}

fn load(state: State, reader: Reader) -> Season {
  stored = state.seasons.get(reader.owner) else panic("a season outlasts its roles and its code")
  stored.read(reader) else panic("a season's rows belong to it")
}

fn change<R: Owned>(
  edit state: State,
  reader: Reader,
  action: fn(edit Season) -> R fails error.Error,
) -> R {
  var season = load(state, reader)
  outcome = action(edit season)
  state.seasons.put(reader.owner, Private(reader.owner, season))
  outcome
}

pub fn Player.overview(self, state: State) -> Overview {
  views.overview(@reader.owner, load(state, @reader))
}

// Returns none for the narrator.
pub fn Player.host_name(self) -> Text? {
  if @role is :host(name) { name } else { none }
}

// Only the narrator is shown the code, since it's theirs to hand out.
pub fn Player.code(self, state: State) -> Text? {
  claim result is none or @role is :narrator

  if @role is not :narrator { return none }
  stored = state.codes.get(@reader.owner) else panic("a season has a code")
  stored.read(@reader)
}

// A wrong code gets the same 404 as a wrong id.
pub fn join_as_host(edit state: State, tx: Tx, id: Str, code: Str, name: Name) {
  reader = private_rows.read_as(id)
  stored = error.found(state.codes.get(id))
  expected = stored.read(reader) else panic("a season's rows belong to it")
  if not sha256.constant_time_eq(code, expected) { fail error.not_found() }

  // The narrator knows every secret, and a host with two houses would know a rival's.
  if state.roles.has((tx.user_id, id)) {
    fail error.conflict("You already have a part in this season.", code: "already_playing")
  }

  change(edit state, reader, season => season.add_host(name))
  state.roles.insert((tx.user_id, id), :host(name))
}

// A season that has begun goes on by the clock for whoever is left. One that hasn't needs its
// narrator, and is called off without them.
pub fn leave(edit state: State, tx: Tx, id: Str) {
  claim has_only_left(tx.user_id, old state, state)
  claim if succeeds { not state.roles.has((tx.user_id, id)) }

  // Only a narrator who hasn't begun a season takes it away from its other players.
  claim every other: Text {
    if other != tx.user_id
        and (old state).roles.has((other, id))
        and (old state).season(id) is some(season) {
      state.seasons.has(id)
        or (season.phase is :gathering
          and (old state).roles.row((tx.user_id, id)) is some(:narrator))
    }
  }

  leaver = player(state, tx.user_id, id)
  state.roles.remove((tx.user_id, id))
  is_called_off = leaver.role is :narrator and load(state, leaver.reader).phase is :gathering
  if is_called_off or state.roles.count_by(it => it.season, id) == 0 {
    state.remove_season(id)
  } else if leaver.role is :host(name) {
    change(edit state, leaver.reader, season => season.withdraw(name))
  }
}

// The library calls this as a member who has closed their account, in one change after another,
// until it returns false.
pub fn leave_next_season(edit state: State, edit tx: Tx, _member: Str) -> Bool {
  claim has_only_left(tx.user_id, old state, state)

  // It stops only when they have no part left, and until then each call ends one.
  claim succeeds
    and if result {
      any id: Text {
        (old state).roles.has((tx.user_id, id)) and not state.roles.has((tx.user_id, id))
      }
    } else {
      every id: Text { not state.roles.has((tx.user_id, id)) }
    }

  (_, id) = state.roles.all().under(tx.user_id).keys().first() else return false
  leave(edit state, tx, id)
  true
}

// All that a member's leaving may do.
pub spec fn has_only_left(leaver: Str, before: State, after: State) -> Bool {
  only_their_seasons = every id: Text {
    before.roles.has((leaver, id)) or identical(after.seasons.row(id), before.seasons.row(id))
  }

  only_their_roles = every key: (Text, Text) {
    identical(after.roles.row(key), before.roles.row(key))
      or (after.roles.row(key) is none and (key.0 == leaver or not after.seasons.has(key.1)))
  }

  play_goes_on = every id: Text {
    if after.season(id) is some(now) {
      before.season(id) is some(was)
        and stands_still(was, now)
        and spares_others_plans(before.roles.row((leaver, id)), was, now)
    }
  }

  only_their_seasons and only_their_roles and play_goes_on
}

fn Player.as_host(self) -> Text {
  @host_name() else fail error.forbidden("Only a host may do that.", code: "hosts_only")
}

pub fn Player.desk(self, state: State) -> Desk {
  claim if succeeds { @role == :host(result.host) }

  // A host always gets their desk, as the season now stands.
  claim if @role is :host(name) {
    succeeds
      and state.season(@reader.owner) is some(season)
      and result == views.desk(season, season.host(name))
  }

  name = @as_host()
  season = load(state, @reader)
  views.desk(season, season.host(name))
}

pub fn Player.plan_dinner(self, edit state: State, night: Int, plan: Plan) {
  claim succeeds
    == (@role is :host(name)
      and (old state).season(@reader.owner) is some(season)
      and season.takes(night, plan.dinner_of(name)))

  // What's saved is the plan that was sent, as the sender's.
  claim if succeeds {
    @role is :host(name)
      and state.season(@reader.owner) is some(season)
      and season.plan_of(name) == plan.dinner_of(name)
  }

  dinner = plan.dinner_of(@as_host())
  change(edit state, @reader, season => season.plan(night, dinner))
}

pub fn Player.cancel_dinner(self, edit state: State, night: Int) {
  name = @as_host()
  change(edit state, @reader, season => season.cancel(night, name))
}

pub fn Player.morning(self, state: State, night: Int) -> Morning {
  // Each recorded night is shown, with its tables and verdicts. A host reads all of their own
  // letters, and nobody else's.
  spec recorded = state.night((@reader.owner, night))
  claim succeeds == (recorded is not none)
  claim if succeeds and recorded is some(Night { parties, letters, verdicts }) {
    result.dinners.map(shown => (shown.host, shown.guests))
        == parties.map(party => (party.dinner.host, party.guests))
      and result.denunciations.map(
        shown => (shown.by, shown.host, shown.story, shown.about, shown.upheld)
      ) == verdicts.map(each => (each.by, each.host, Int(each.story), each.about, each.is_upheld))
      and result.letters == match @role {
        :narrator => letters
        :host(name) => letters.filter(letter => letter.host == name)
      }
  }

  stored = error.found(state.nights.get((@reader.owner, night)))
  record = stored.read(@reader) else panic("a season's rows belong to it")
  letters = record.letters.filter(letter => @role is :narrator or @role == :host(letter.host))
  views.morning(night, record, letters)
}

pub fn Player.chronicle(self, state: State) -> Chronicle {
  // A host is shown nothing of it until the season is over.
  claim if succeeds { @role is :narrator or load(state, @reader).phase is :over }

  season = load(state, @reader)
  if season.phase is not :over { @check_narrator() }
  views.chronicle(season)
}

fn Player.check_narrator(self) {
  if @role is not :narrator {
    fail error.forbidden("Only the narrator may do that.", code: "narrator_only")
  }
}

pub fn Player.narrate(self, edit state: State, action: fn(edit Season) fails error.Error) {
  @check_narrator()
  change(edit state, @reader, action)
}

pub fn Player.bring_on_night(self, edit state: State, night: Int, now: Moment) {
  @check_narrator()
  pass_night(edit state, @reader, night, now)
}

fn pass_night(edit state: State, reader: Reader, night: Int, now: Moment) {
  record = change(edit state, reader, season => season.pass_night(night, now))
  state.nights.insert((reader.owner, night), Private(reader.owner, record))
}

// The clock's way in. It acts only on a season whose night is due, and shows nothing to anyone.
pub fn let_night_fall(edit state: State, edit tx: Tx, id: Str) {
  reader = private_rows.read_as(id)
  season = load(state, reader)
  if not season.is_night_due(tx.now) { fail error.other("night isn't due yet") }
  pass_night(edit state, reader, season.nights_past + 1, tx.now)
}
