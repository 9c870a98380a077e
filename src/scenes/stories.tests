// How stories are started, confided and told, and that each sways a guest only once.
import server/scenarios
import ../main { with_server }
import ./helpers {
  ash, birch, captain, cole, confiding, elm, fenn, inventing, refusal, rivals, seating, wig,
}

test "the narrator's newcomer brings a story to one host's table" with scenarios {
  with_server(() => {
    (game, ann, bea) = rivals()
    for (route, body) in [("guests", captain), ("stories", wig)] {
      expect ann.post("{game.path}/{route}", body).status() == 403
      expect game.narrator.post("{game.path}/{route}", body).status() == 201
    }

    expect not game.desk(ann).contains("curls")
    _ = game.play(1, [(ann, seating(["Captain Rook"]))])
    desk = game.desk(ann)
    expect desk.text_at("stories.3.text") == "The curls come off."
    expect desk.text_at("stories.3.heard_from") == "Captain Rook"
    expect not game.desk(bea).contains("curls")
  })
}

test "a confidence reaches its guest, and sways them on the first night only" with scenarios {
  with_server(() => {
    (game, ann, _) = rivals()
    desk = game.desk(ann)
    (id, subject) = (desk.int_at("stories.0.id"), desk.text_at("stories.0.about"))

    // The optional fields are left out, so she has to be amiable and have no opinions.
    stranger = `{"name":"Miss Prism","description":"Knows nobody."}`
    expect game.narrator.post("{game.path}/guests", stranger).status() == 201

    plan = confiding(["Miss Prism"], guest: "Miss Prism", story: Size(id))
    for night in 1..=2 {
      _ = game.play(night, [(ann, plan)])
      chronicle = game.chronicle()
      expect chronicle.int_at("stories.{id}.tellings.size") == 2
      expect chronicle.json_at("stories.{id}.tellings.1")
        == `{"teller":"Ann","listener":"Miss Prism"}`
      expect chronicle.int_at("opinions.Miss Prism.{subject}") == desk.int_at("stories.0.sway")
      expect chronicle.int_at("opinions.Miss Prism.Ann") == 5 + 3 * night
    }
  })
}

test "a guest leads with a confidence that they already knew, but isn't flattered" with scenarios {
  (confides, opinion) = each((true, 10), (false, -40))
  with_server(() => {
    (game, ann, _) = rivals()
    for name in [elm, ash, birch, cole] { game.introduce(name) }
    expect game.start_story(about: elm, "She is kind.", sway: 10, witness: ash).status() == 201
    _ = game.play(1, [(ann, seating([ash]))])
    expect game.start_story(about: elm, "She drinks.", sway: -40, witness: ash).status() == 201

    plan = if confides {
      confiding([birch, ash, cole], guest: ash, story: game.story_on_desk(ann, 3))
    } else {
      seating([birch, ash, cole])
    }

    letter = game.play(2, [(ann, plan)]).text_at("letters.1.text")
    expect game.opinions_of(elm, [birch, cole]) == [opinion, opinion]
    expect game.opinions_of("Ann", [ash]) == [6]
    line = "I already knew that about Miss Elm, and have told nobody but Mr Birch and Mr Cole."
    expect letter.contains(line) == confides
  })
}

test "a story that the narrator types again without its period doesn't sway twice" with scenarios {
  with_server(() => {
    (game, ann, _) = rivals()
    game.introduce("Miss Prism")
    statuses = ["He snores.", "He snores"].map(text => {
      game.start_story(about: "Mr Brass", text, sway: -40, witness: "Mr Wisp").status()
    })

    _ = game.play(1, [(ann, seating(["Mr Wisp", "Miss Prism"]))])
    expect game.opinions_of("Mr Brass", ["Miss Prism"]) == [-40]
    expect statuses == [201, 409]
  })
}

test "the narrator's second story has to differ in more than spaces and punctuation"
    with scenarios {
  with_server(() => {
    (game, _, _) = rivals()
    for name in [ash, fenn] { game.introduce(name) }
    for (first, second) in [
      ("He is an M.P.", "He is an MP"),
      ("He owes 1,000.", "He owes 1000."),
      ("他很好，很富。", "他很好很富。"),
      ("He knows nothing.", "He knowsnothing."),
      ("He snores.", "He snores.\u{2800}"),
    ] {
      expect game.start_story(about: fenn, first, sway: -20, witness: ash).status() == 201
      expect refusal(game.start_story(about: fenn, second, sway: -20, witness: ash))
        == "409 old_story"
    }

    for text in ["He owes 10.", "He owes 100."] {
      expect game.start_story(about: fenn, text, sway: -20, witness: ash).status() == 201
    }
  })
}

test "a slander that's typed again without its apostrophe isn't told" with scenarios {
  with_server(() => {
    (game, ann, _) = rivals()
    for name in [ash, fenn] { game.introduce(name) }
    for (night, text) in [(1, "He can't cook."), (2, "He cant cook.")] {
      _ = game.play(night, [(ann, inventing([ash], guest: ash, about: fenn, text))])
    }

    expect game.opinions_of(fenn, [ash]) == [-25] and game.opinions_of("Ann", [ash]) == [11]
    expect game.desk(ann).int_at("slanders_left") == 2
  })
}
