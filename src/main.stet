// A Season of Invitations: a comedy of manners, played over HTTP.

import cores
import settings
import system
import server/auth
import server/config
import server/http
import server/jobs
import server/members
import server/private_rows
import server/saved_state
import ./access
import ./accounts
import ./hosting
import ./lobby
import ./narrating
import ./privacy
import ./state { database }

// A season's rows are opened only for its players, for someone who brings its code, for the clock,
// and to check the rules.
claim never uses private_rows.read_as except [
  access.player,
  access.join_as_host,
  access.let_night_fall,
  state.State.rules,
]

// No other route makes an account. package.stet rules out the library's other ways to make one.
claim never uses members.sign_up_by_name except [accounts.join]

// That route goes by the operator's setting, and by nothing else.
claim before settings.give<access.SignUp>(given) {
  last accounts.read_sign_up returned setting and identical(given, setting)
}

fn add_routes(edit router: http.Router<Text>) {
  accounts.add_routes(edit router)
  lobby.add_routes(edit router)
  hosting.add_routes(edit router)
  narrating.add_routes(edit router)
  router.health("/healthz", () => true)
  router.background(() => {
    jobs.when_due(database, saved => saved.seasons.times(it => it.nightfall), access.let_night_fall)
  })
}

fn sign_in(request: http.SignInRequest) -> auth.SignIn<Text> {
  members.identify_caller(request, database.members())
}

// HOSTS lists the names that the server answers to, DATA is the folder for its data, and
// SIGN_UP_CODE, if it's set, is what a newcomer needs to get an account.
fn main() {
  system.private_file_modes()  // so that this machine's other users can't read what it saves
  host = settings.host("HOST") else "127.0.0.1"
  port = settings.port("PORT") else 8080

  http_config = http.Config {
    max_body: 65_536,
    logged_params: ["id"],  // The log shows each write's :id, so it mustn't be a secret.
  }

  // Check the settings first, since opening the data may upgrade it, and that can't be undone.
  http_config.validate(host)
  sign_up = accounts.read_sign_up()
  with settings.Given = settings.give(sign_up), saved_state.Store = database.open() {
    // Up to four cores serve requests. They share what's provided above, and each has its own
    // copy of anything that's created inside this call.
    cores.each(config.core_count(port), _ => {
      http.serve(
        host,
        port,
        http_config,
        sign_in,
        http.coded_errors,
        add_routes,
        store: database.upkeep(),
      )
    })
  }
}
