// Who may see and do what. Handlers reach a season only through these functions.
import error
import sha256
import server/private_rows { Private, Reader }
import server/saved_state { Tx }
import ./season { Name, Season }
import ./state { Role, State }
import ./views { Overview }

// A player in one season. The fields are private, so that handlers can't read its rows themselves.
pub check Player { reader: Reader, role: Role }

// Someone else's season gets 404, as if it didn't exist.
pub fn player(state: State, member: Str, id: Str) -> Player {
  claim if succeeds {
    state.roles.get((member, result.reader.owner)) == result.role
  }

  Player { role: error.found(state.roles.get((member, id))), reader: private_rows.read_as(id) }
}

fn load(state: State, reader: Reader) -> Season {
  stored = state.seasons.get(reader.owner) else panic("a season outlasts its roles and its code")
  stored.read(reader) else panic("a season's rows belong to it")
}

fn save(edit state: State, reader: Reader, take season: Season) {
  state.seasons.put(reader.owner, Private(reader.owner, season))
}

pub fn Player.overview(self, state: State) -> Overview {
  views.overview(@reader.owner, load(state, @reader))
}

// Returns none for the narrator.
pub fn Player.host_name(self) -> Text? {
  if @role is :host(name) { name } else { none }
}

// Only the narrator is shown the code, since it's theirs to hand out.
pub fn Player.code(self, state: State) -> Text? {
  if @role is not :narrator { return none }
  stored = state.codes.get(@reader.owner) else panic("a season has a code")
  stored.read(@reader)
}

// A wrong code gets the same 404 as a wrong id.
pub fn join_as_host(edit state: State, tx: Tx, id: Str, code: Str, name: Name) {
  reader = private_rows.read_as(id)
  stored = error.found(state.codes.get(id))
  expected = stored.read(reader) else panic("a season's rows belong to it")
  if not sha256.constant_time_eq(code, expected) { fail error.not_found() }

  // The narrator knows every secret, and a host with two houses would know a rival's.
  if state.roles.has((tx.user_id, id)) {
    fail error.conflict("You already have a part in this season.", code: "already_playing")
  }

  var season = load(state, reader)
  season.add_host(name)
  save(edit state, reader, season)
  state.roles.insert((tx.user_id, id), :host(name))
}
