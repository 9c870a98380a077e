// What each host is dealt: an aim to win by, and a scandal to hide.
import json
import server/scenarios
import ../main { with_server }
import ../samples { begun }
import ./helpers { Game, gather, host_name, sign_up }

test "a host sees their prospect improve, and wins only if it's met" with scenarios {
  (fourth, prospect) = each((30, "met"), (29, "near"))
  var seed = 0
  while begun(["Ann", "Bea"], seed).hosts[0].aim?.goal is not some(:launch(_)) { seed += 1 }

  with_server(() => {
    (ann, bea) = (sign_up("ann"), sign_up("bea"))
    game = gather(sign_up("nell"), [ann, bea], nights: 1)
    expect game.begin_with_seed(seed).status() == 200
    expect game.desk(ann).text_at("aim.prospect") == "distant"

    // Mr Brass needs four friends, and starts with only the Canon.
    for at, opinion in [30, 30, fourth] {
      game.introduce("Admirer {at}", thinks: [("Mr Brass", opinion)])
    }

    expect game.desk(ann).text_at("aim.prospect") == prospect
    expect game.bring_on(1).status() == 201
    expect bea.get(game.path).json_at("winners") == if prospect == "met" { `["Ann"]` } else { "[]" }
  })
}

// The witness of each host's scandal, in 100 seasons of six hosts. `before` and `after` are what
// the narrator does on either side of beginning each.
fn witnesses_of_scandals(before: fn(Game), after: fn(Game)) -> List<Text> {
  nell = sign_up("nell")
  members = List.filled_by(6, at => sign_up("host{at}"))
  var witnesses = List<Text>()
  for _ in 0..100 {
    game = gather(nell, members)
    before(game)
    game.begin()

    chronicle = json.parse(game.chronicle().body)
    for member in members {
      scandals = chronicle.at("stories")
        .items()
        .filter(story => story.at("about").text() == host_name(member))
      expect scandals.size == 1
      witnesses.push(scandals[0].at("witness").text())
    }

    after(game)
    for member in members + [nell] { game.leave(member) }
  }

  witnesses
}

test "a host's scandal may go to any guest but the two discreet ones" with scenarios {
  set_time_limit(5m)
  with_server(() => {
    witnesses = Set.of(witnesses_of_scandals(_ => {}, _ => {}))
    expect not witnesses.has("Aunt Lavinia") and not witnesses.has("Miss Dove")
    expect witnesses.size == 10
  })
}

test "a host's scandal passes over discreet newcomers, though the narrator's needn't"
    with scenarios {
  set_time_limit(5m)
  with_server(() => {
    witnesses = witnesses_of_scandals(
      before: game => {
        for number in 1..=27 { game.introduce("Discreet {number}", temperament: :discreet) }
        game.introduce("Miss Prism", temperament: :talkative)
      },
      after: game => {
        reply = game.start_story(about: "Host0", "She snores.", sway: -20, witness: "Miss Dove")
        expect reply.status() == 201
      },
    )

    expect not witnesses.any(
      name => name is "Aunt Lavinia" | "Miss Dove" or name.starts_with("Discreet")
    )
    expect witnesses.has("Miss Prism")
  })
}
