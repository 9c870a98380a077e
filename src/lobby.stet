// The routes that gather players into a season.
import json { Json }
import server/http { Created, Reply, Request, Response, SignedIn }
import server/private_rows { Private }
import server/verbs { Verbs }
import ./season { Season, Title }
import ./state { database }

pub fn add_routes(edit router: http.Router<Text>) { router.write("POST /seasons", announce) }

data NewSeason is Json { title: Title }
data Announced is Json { id: Text, title: Text }

fn announce(caller: SignedIn<Text>, request: Request, new: NewSeason) -> Response {
  database.write(request, caller, (state, tx) => {
    id = tx.new_id()
    state.seasons.insert(id, Private(id, Season { title: new.title }))
    Created(Announced { id, title: new.title }).respond()
  })
}
