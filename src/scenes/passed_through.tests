// The way that a story came to a host, as their desk lists it in `passed_through`.
import server/scenarios { TestClient, kill, start }
import ../main { with_server }
import ./helpers {
  Game, Salon, ash, bees, birch, cole, confiding, dale, denouncing, elm, fenn, first_slander, gorse,
  inventing, rivals, salon, seating, whist,
}

// A season of two hosts, with newcomers who know nobody. The first of them knows about the bees.
fn with_bees(
  nights: Int = 7,
  newcomers: [Text] = [ash, birch, cole, dale, fenn],
) -> (Game, TestClient, TestClient) {
  (game, ann, bea) = rivals(nights)
  game.introduce(elm)
  for name in newcomers { game.introduce(name) }
  expect game.start_story(about: elm, bees, sway: 20, witness: newcomers[0]).status() == 201
  (game, ann, bea)
}

test "an opening story has passed through its witness alone" with scenarios {
  with_server(() => {
    (game, ann, _) = with_bees()
    expect game.heard_by(ann).size == 3
    for story in game.heard_by(ann) {
      witness = game.chronicle().text_at("stories.{story.id}.witness")
      expect story.passed_through == [witness] and story.heard_from == witness
    }
  })
}

test "each host sees the way that a story first came to them, and it stays so" with scenarios {
  with_server(() => {
    (game, ann, bea) = with_bees()
    _ = game.play(1, [(ann, seating([cole, birch, ash, dale]))])
    _ = game.play(2, [(ann, seating([cole, birch, fenn]))])
    expect not game.desk(ann).contains(bees)
    _ = game.play(3, [(ann, seating([cole])), (bea, seating([dale]))])
    expect game.way_of(bees, ann) == [cole, birch, ash] and game.way_of(bees, bea) == [dale, ash]

    _ = game.play(4, [(ann, seating([ash]))])
    kill()
    start([])
    expect game.way_of(bees, ann) == [cole, birch, ash]
    for night in 5..=7 { _ = game.play(night, []) }
    expect ann.get(game.path).text_at("stage") == "over"
    expect game.way_of(bees, ann) == [cole, birch, ash]
  })
}

test "if both neighbors tell a story, its way goes through the first" with scenarios {
  (first, second) = each((dale, birch), (birch, dale))
  with_server(() => {
    (game, ann, _) = with_bees()
    _ = game.play(1, [(ann, seating([cole, birch, ash, dale]))])
    _ = game.play(2, [(ann, seating([first, second]))])
    expect game.way_of(bees, ann) == [first, ash]
  })
}

test "an overheard quarrel has passed through nobody" with scenarios {
  with_server(() => {
    (game, ann, _) = with_bees()
    game.introduce(gorse, thinks: [(fenn, -50), ("Ann", 40)])
    _ = game.play(1, [(ann, seating([gorse, fenn]))])

    desk = game.desk(ann)
    expect desk.text_at("stories.3.about") == "Mr Gorse"
    expect not desk.json_at("stories.3").contains("heard_from")
    expect desk.json_at("stories.3.passed_through") == "[]"
  })
}

test "a long way is listed whole" with scenarios {
  with_server(() => {
    guests = List.filled_by(27, at => "Guest {at + 1}")
    (game, ann, _) = with_bees(nights: 30, newcomers: guests)
    for night in 1..=26 {
      _ = game.play(night, [(ann, seating([elm, guests[night - 1], guests[night]]))])
    }

    _ = game.play(27, [(ann, seating(["Guest 27"]))])
    expect game.way_of(bees, ann) == guests.reversed()
  })
}

test "a way stops short of a rival who confided or invented, until the season is over"
    with scenarios {
  invents = each(false, true)
  with_server(() => {
    (game, ann, bea) = with_bees(nights: 4)
    _ = game.play(1, [(ann, seating([ash]))])
    (text, plan) = if invents {
      (whist, inventing([birch, cole], guest: birch))
    } else {
      (bees, confiding([birch, cole], guest: birch, story: game.story_on_desk(ann, 3)))
    }

    _ = game.play(2, [(ann, plan)])
    _ = game.play(3, [(bea, seating([cole]))])
    expect game.way_of(text, bea) == [cole, birch]
    _ = game.play(4, [])
    whole: List<Text> = if invents { [cole, birch, "Ann"] } else { [cole, birch, "Ann", ash] }
    expect game.way_of(text, bea) == whole
  })
}

test "exposure names a slander's inventor, but not a rival who passed it on" with scenarios {
  with_server(() => {
    Salon { game, ann, bea, cat } = salon(nights: 6)
    _ = game.play(1, [(ann, inventing([ash], guest: ash))])
    _ = game.play(2, [(bea, seating([ash]))])
    _ = game.play(3, [(bea, confiding([fenn], guest: fenn, story: first_slander))])
    _ = game.play(4, [(cat, seating([fenn]))])
    _ = game.play(5, [(cat, denouncing([fenn], host: "Ann"))])
    expect game.way_of(whist, bea) == [ash, "Ann"] and game.way_of(whist, cat) == [fenn]
    _ = game.play(6, [])
    expect game.way_of(whist, cat) == [fenn, "Bea", ash, "Ann"]
    expect game.way_of(whist, ann).is_empty()
  })
}
