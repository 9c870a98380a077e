// Signing up, logging in and leaving.
import error
import settings
import server/account
import server/http { Anyone, NoLimit, Request, Response, SignedIn }
import server/members
import server/verbs { Verbs }
import ./access { SignUp }
import ./state { database }

pub fn add_routes(edit router: http.Router<Text>) {
  router.write("POST /logout", log_out)

  // These hash a password, so they get a longer time limit.
  router.with(members.slow, group => {
    group.write("POST /join", join)
    group.write("POST /login", log_in)
    group.write("DELETE /me", leave)
  })

  database.background(edit router, operator => {
    members.clean_up_removed(operator, database, access.leave_next_season)
  })
}

const shortest_code = 12

// `settings.secret` would take an empty code for no code, and so let everyone in.
pub fn read_sign_up() -> SignUp {
  claim last Env.get(name) returned setting and name == "SIGN_UP_CODE" and match setting {
    none => succeeds and result is :open
    some(given) => if given.char_count() < 12 {
      fails
    } else {
      succeeds and result is :by_code(code) and code.expose() == given
    }
  }

  code = Env.get("SIGN_UP_CODE") else return :open
  if code.char_count() < shortest_code {
    fail settings.invalid("SIGN_UP_CODE", "has to be at least {shortest_code} characters")
  }

  :by_code(settings.Secret.of(code))
}

// server/members limits these two itself, though it never sees a try with the wrong code.
fn join(_: Anyone<NoLimit>, request: Request) -> Response {
  // While a code is set, a request gets as far as signing up only if it has exactly that text.
  claim before members.sign_up_by_name(joining, _) {
    any settings.Given<SignUp>.get() returned sign_up {
      if sign_up is :by_code(code) {
        any account.text_if_sent(asked, field) returned sent {
          identical(asked, joining)
            and field == "sign_up_code"
            and sent is some(text)
            and text == code.expose()
        }
      }
    }
  }

  // This comes first, so that a stranger can't learn which names are taken. A code that can't be
  // read as text is as good as none.
  code = account.text_if_sent(request, "sign_up_code") catch error.Error { status: 400, .. } {
    none
  }

  if not settings.Given<SignUp>.get().admits(code) {
    fail error.forbidden("You need this server's code to sign up.", code: "bad_sign_up_code")
  }

  members.sign_up_by_name(request, database)
}

fn log_in(_: Anyone<NoLimit>, request: Request) -> Response {
  members.log_in_by_name(request, database)
}

fn log_out(caller: SignedIn<Text>, request: Request) -> Response {
  members.log_out(request, caller, database)
}

// Ten minutes after logging in, a member has to send their password to do this.
fn leave(caller: SignedIn<Text>, request: Request) -> Response {
  password = account.password_if_sent(request)
  members.delete_account(request, caller, password, database, password_grace: 600s)
}
