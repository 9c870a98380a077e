// The routes that gather players into a season.
import codec
import json { Json }
import random
import server/http { Created, Reply, Request, Response, SignedIn }
import server/private_rows { Private }
import server/verbs { Verbs }
import ./access
import ./season { DayMinutes, Name, NightCount, Season, Title }
import ./state { State, database }
import ./views { Overview, Stage }

pub fn add_routes(edit router: http.Router<Text>) {
  router.write("POST /seasons", announce)
  router.read("GET /seasons", list)
  router.read("GET /seasons/:id", show)
  router.write("POST /seasons/:id/hosts", join)
  router.write("DELETE /seasons/:id/me", leave)
}

// The caller's part in a season. A narrator's has `code`, and a host's has `host`.
data Part is Json { id: Text, title: Text, stage: Stage, code: Text?, host: Text? }
data Parts is Json { seasons: List<Part> }

fn part_in(state: State, member: Str, id: Str) -> Part {
  player = access.player(state, member, id)
  Overview { title, stage, .. } = player.overview(state)
  Part { id, title, stage, code: player.code(state), host: player.host_name() }
}

data NewSeason is Json { title: Title, nights: NightCount = 7, day_minutes: DayMinutes = 1_440 }

fn announce(caller: SignedIn<Text>, request: Request, new: NewSeason) -> Response {
  database.write(request, caller, (state, tx) => {
    id = tx.new_id()
    var rng = random.new(Random.below(Int.max_value()))
    announced = Season(new.title, new.nights, new.day_minutes, edit rng)
    state.seasons.insert(id, Private(id, announced))
    state.codes.insert(id, Private(id, codec.hex(Random.bytes(12))))
    state.roles.insert((tx.user_id, id), :narrator)
    Created(part_in(state, tx.user_id, id)).respond()
  })
}

fn list(caller: SignedIn<Text>, request: Request) -> Parts {
  database.read(request, state => {
    keys = state.roles.all().under(caller.id).keys()
    Parts { seasons: keys.map(((_, id)) => part_in(state, caller.id, id)) }
  })
}

fn show(caller: SignedIn<Text>, request: Request, id: Str) -> Overview {
  database.read(request, state => access.player(state, caller.id, id).overview(state))
}

data NewHost is Json { code: Text, name: Name }

fn join(caller: SignedIn<Text>, request: Request, id: Str, new: NewHost) -> Response {
  database.write(request, caller, (state, tx) => {
    access.join_as_host(edit state, tx, id, new.code, new.name)
    Created(part_in(state, tx.user_id, id)).respond()
  })
}

fn leave(caller: SignedIn<Text>, request: Request, id: Str) -> Response {
  database.write(request, caller, (state, tx) => {
    access.leave(edit state, tx, id)
    http.empty(204)
  })
}
