// The routes of a host's day: reading the post, and planning the next dinner.
import server/http { Request, Response, SignedIn }
import server/verbs { Verbs }
import ./access
import ./state { database }
import ./views { Desk, Morning, Plan }

pub fn add_routes(edit router: http.Router<Text>) {
  router.read("GET /seasons/:id/desk", show_desk)
  router.write("PUT /seasons/:id/nights/:night/dinner", plan_dinner)
  router.write("DELETE /seasons/:id/nights/:night/dinner", cancel_dinner)
  router.read("GET /seasons/:id/nights/:night", show_morning)
}

fn show_desk(caller: SignedIn<Text>, request: Request, id: Str) -> Desk {
  database.read(request, state => access.player(state, caller.id, id).desk(state))
}

fn plan_dinner(
  caller: SignedIn<Text>,
  request: Request,
  id: Str,
  night: Int,
  plan: Plan,
) -> Response {
  database.write(request, caller, (state, tx) => {
    access.player(state, tx.user_id, id).plan_dinner(edit state, night, plan)
    http.json_of(200, plan)
  })
}

fn cancel_dinner(caller: SignedIn<Text>, request: Request, id: Str, night: Int) -> Response {
  database.write(request, caller, (state, tx) => {
    access.player(state, tx.user_id, id).cancel_dinner(edit state, night)
    http.empty(204)
  })
}

fn show_morning(caller: SignedIn<Text>, request: Request, id: Str, night: Int) -> Morning {
  database.read(request, state => access.player(state, caller.id, id).morning(state, night))
}
