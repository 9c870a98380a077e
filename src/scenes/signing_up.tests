// Signing up, with and without the operator's code.
import tasks
import server/scenarios {
  Reply, anonymous, as_user, checkpoint, count_files_containing, count_writes_containing,
  run_command, send_sigterm, start,
}
import ../main { with_server, with_server_stopped, with_sign_up_code }
import ./helpers { Game, announce, can_log_in, credentials, log_in, refusal, sign_up }

const sign_up_code = "turbot-and-trifle"

fn try_sign_up(name: Str, code: Str?) -> Reply {
  body = if code is some(text) {
    credentials(name).put("sign_up_code", text)
  } else {
    credentials(name)
  }

  anonymous().post("/join", body.finish())
}

fn is_welcomed(reply: Reply) -> Bool { reply.status() == 200 and reply.text_at("token") != "" }

fn is_turned_away(reply: Reply) -> Bool { refusal(reply) == "403 bad_sign_up_code" }

test "with no sign-up code set, anyone signs up, whatever they send for one" with scenarios {
  with_server(() => {
    expect is_welcomed(try_sign_up("ann", none)) and is_welcomed(try_sign_up("bea", "anything"))
    expect is_welcomed(
      anonymous().post("/join", credentials("cat").put("sign_up_code", 7).finish())
    )
  })
}

test "once a sign-up code is set, members play on and strangers are turned away" with scenarios {
  with_server(() => {
    game = announce(sign_up("ann"))
    start(["SIGN_UP_CODE={sign_up_code}"])
    for ann in [game.narrator, log_in("ann")] {
      expect ann.get("/seasons").text_at("seasons.0.title") == "ann's season"
    }

    first = try_sign_up("cat", none)
    expect is_turned_away(first)
    for code in [none, some(""), "Turbot-and-trifle", "turbot-and-trifle ", game.code] {
      for name in ["cat", "ann"] {
        reply = try_sign_up(name, code)
        expect reply.status() == 403 and reply.body == first.body
      }
    }

    expect not can_log_in("cat")
  })
}

test "any number sign up with the code, which opens no season and is kept nowhere" with scenarios {
  with_server(() => {
    (since, game) = (checkpoint(), announce(sign_up("ann")))
    start(["SIGN_UP_CODE={sign_up_code}"])
    (cat, dot) = (try_sign_up("cat", sign_up_code), try_sign_up("dot", sign_up_code))
    expect is_welcomed(cat) and is_welcomed(dot)
    ann = try_sign_up("ann", sign_up_code)
    expect refusal(ann) == "409 taken"
    near_miss = try_sign_up("eve", "{sign_up_code}!")
    expect is_turned_away(near_miss)

    member = as_user("cat").with_login(cat)
    wrong_door = Game { ..game, code: sign_up_code }.join(member, "Lady Cat")
    expect wrong_door.status() == 404 and game.join(member, "Lady Cat").status() == 201

    send_sigterm()
    expect not [cat, dot, ann, near_miss, wrong_door].any(reply => reply.contains(sign_up_code))
    expect since.was_logged("POST /join") and since.places_reached(sign_up_code).is_empty()
    expect count_writes_containing("Lady Cat") > 0 and count_writes_containing(sign_up_code) == 0
  })
}

test "only the very text is the code, in JSON or in a form" with scenarios {
  with_sign_up_code(" 123456789012 é ", () => {
    for sent in [
      `"123456789012 é"`,
      `" 123456789012 e\u0301 "`,
      `" 123456789012 é \u0000"`,
      `[" 123456789012 é "]`,
      "123456789012",
      "true",
      "null",
    ] {
      body = `{"name":"cat","password":"cat password","sign_up_code":` + sent + "}"
      expect is_turned_away(anonymous().post("/join", body))
    }

    for body in ["", "\{"] { expect is_turned_away(anonymous().post("/join", body)) }
    expect not can_log_in("cat") and is_welcomed(try_sign_up("cat", " 123456789012 é "))

    form = "name=dot&password=dot+password&sign_up_code=+123456789012+%C3%A9"
    expect is_turned_away(anonymous().post("/join", form, :form))
    expect is_welcomed(anonymous().post("/join", form + "+", :form))
  })
}

test "when several ask for one name at once, it goes to one who has the code" with scenarios {
  with_sign_up_code(sign_up_code, () => {
    codes: List<Text> = ["a lucky guess", sign_up_code, sign_up_code]
    statuses = simulate(only: [], () => tasks.map(codes, code => try_sign_up("cat", code).status()))
    expect statuses[0] == 403 and statuses[1..].sorted() == [200, 409]
  })
}

test "a new sign-up code replaces the old one, and members stay" with scenarios {
  with_sign_up_code(sign_up_code, () => {
    expect is_welcomed(try_sign_up("cat", sign_up_code))
    start(["SIGN_UP_CODE=twelve-chars"])
    expect is_turned_away(try_sign_up("eve", sign_up_code))
    expect is_welcomed(try_sign_up("eve", "twelve-chars")) and can_log_in("cat")
  })
}

// The last has 11 characters in 14 bytes.
test "a sign-up code that's too short stops the server before it opens its data" with scenarios {
  code = each("eleven-char", "", "pâté-truffé")
  with_server_stopped(() => {
    ended = run_command("PORT=8090 DATA=data SIGN_UP_CODE={code}")
    expect ended.exit_code == 2 and ended.stdout == ""
    expect ended.stderr.contains("SIGN_UP_CODE") and (code == "" or not ended.stderr.contains(code))
    expect count_files_containing("") == 0
  })
}
