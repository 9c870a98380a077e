// The routes that gather players into a season.
import json { Json }
import random
import server/http { Created, Reply, Request, Response, SignedIn }
import server/private_rows { Private }
import server/verbs { Verbs }
import ./season { DayMinutes, NightCount, Season, Title }
import ./state { database }

pub fn add_routes(edit router: http.Router<Text>) { router.write("POST /seasons", announce) }

data NewSeason is Json { title: Title, nights: NightCount = 7, day_minutes: DayMinutes = 1_440 }
data Announced is Json { id: Text, title: Text }

fn announce(caller: SignedIn<Text>, request: Request, new: NewSeason) -> Response {
  database.write(request, caller, (state, tx) => {
    id = tx.new_id()
    var rng = random.new(Random.below(Int.max_value()))
    state.seasons.insert(id, Private(id, Season(new.title, new.nights, new.day_minutes, edit rng)))
    Created(Announced { id, title: new.title }).respond()
  })
}
