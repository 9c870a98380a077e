// The narrator's routes.
import random
import server/http { Created, Reply, Request, Response, SignedIn }
import server/verbs { Verbs }
import ./access
import ./season { NewStory, Newcomer }
import ./state { database }
import ./views { Chronicle }

pub fn add_routes(edit router: http.Router<Text>) {
  router.write("POST /seasons/:id/begin", begin)
  router.write("POST /seasons/:id/nights/:night", bring_on_night)
  router.write("POST /seasons/:id/guests", introduce)
  router.write("POST /seasons/:id/stories", start_story)
  router.read("GET /seasons/:id/chronicle", show_chronicle)
}

fn begin(caller: SignedIn<Text>, request: Request, id: Str) -> Response {
  database.write(request, caller, (state, tx) => {
    player = access.player(state, tx.user_id, id)
    var rng = random.new(Random.below(Int.max_value()))
    player.narrate(edit state, season => season.begin(tx.now, edit rng))
    http.json_of(200, player.overview(state))
  })
}

fn bring_on_night(caller: SignedIn<Text>, request: Request, id: Str, night: Int) -> Response {
  database.write(request, caller, (state, tx) => {
    player = access.player(state, tx.user_id, id)
    player.bring_on_night(edit state, night, tx.now)
    Created(player.morning(state, night)).respond()
  })
}

fn introduce(caller: SignedIn<Text>, request: Request, id: Str, newcomer: Newcomer) -> Response {
  database.write(request, caller, (state, tx) => {
    player = access.player(state, tx.user_id, id)
    player.narrate(edit state, season => season.introduce(newcomer))
    Created(player.overview(state)).respond()
  })
}

fn start_story(caller: SignedIn<Text>, request: Request, id: Str, story: NewStory) -> Response {
  database.write(request, caller, (state, tx) => {
    access.player(state, tx.user_id, id).narrate(edit state, season => season.start_story(story))
    Created(story).respond()
  })
}

fn show_chronicle(caller: SignedIn<Text>, request: Request, id: Str) -> Chronicle {
  database.read(request, state => access.player(state, caller.id, id).chronicle(state))
}
