// Which names a host may play under.
import tasks
import server/scenarios
import ../main { with_server }
import ./helpers { announce, gather, refusal, sign_up }

test "a host can't take a name that looks just like a rival's, or like none" with scenarios {
  with_server(() => {
    (game, bea) = (gather(sign_up("nell"), [sign_up("ann")]), sign_up("bea"))
    expect game.join(bea, "Ann\u{200b}").status() == 409
    expect game.join(bea, "\u{200b}").status() == 400
  })
}

test "a name has to differ in more than spaces and punctuation, and be more than those"
    with scenarios {
  with_server(() => {
    (game, cat) = (announce(sign_up("nell")), sign_up("cat"))
    expect game.join(sign_up("ann"), "Ann").status() == 201
    expect game.join(sign_up("bea"), "Mr O'Hara").status() == 201
    for name in ["Ann\u{2800}", "Mr OHara", "MrWisp"] {
      expect refusal(game.join(cat, name)) == "409 name_taken"
    }

    expect game.join(cat, "\u{2800}").status() == 400
  })
}

test "when two members ask for one name at once, one gets it" with scenarios {
  with_server(() => {
    (game, hopefuls) = (announce(sign_up("nell")), [sign_up("ann"), sign_up("bea")])
    statuses =
      simulate(only: [], () => tasks.map(hopefuls, member => game.join(member, "Duke").status()))
    expect statuses.sorted() == [201, 409]
  })
}
