// How neighbors get on at dinner, and what they write of their feelings.
import server/scenarios { TestClient }
import ../main { with_server }
import ./helpers { Game, ash, birch, cole, confiding, elm, fenn, gorse, inventing, rivals, seating }

// What Gorse thinks of Fenn, and Fenn of Gorse.
fn Game.feud(self) -> List<Int> { @opinions_of(fenn, [gorse]) + @opinions_of(gorse, [fenn]) }

test "an enemy who is won over by the gossip doesn't quarrel" with scenarios {
  with_server(() => {
    (game, ann, _) = rivals()
    for name in [ash, fenn] { game.introduce(name) }
    game.introduce(gorse, thinks: [(fenn, -30), ("Ann", 40)])
    expect game.start_story(about: fenn, "He is kind.", sway: 40, witness: ash).status() == 201

    stories = game.chronicle().int_at("stories.size")
    _ = game.play(1, [(ann, seating([ash, gorse, fenn]))])
    expect game.feud() == [18, 8] and game.opinions_of("Ann", [gorse, fenn]) == [43, 3]
    expect game.chronicle().int_at("stories.size") == stories
  })
}

test "a slander that makes enemies of two neighbors brings a quarrel that night" with scenarios {
  with_server(() => {
    (game, ann, _) = rivals()
    game.introduce(fenn)
    game.introduce(gorse, thinks: [(fenn, -20), ("Ann", 40)])
    _ = game.play(1, [(ann, inventing([gorse, fenn], guest: gorse, about: fenn, "He snores."))])
    expect game.feud() == [-55, -10] and game.opinions_of("Ann", [gorse, fenn]) == [40, -5]
    expect game.heard_by(ann)[3..].map(story => story.about) == [fenn, gorse]
  })
}

// On the first night, Gorse quarrels with Fenn, and Cole with Birch.
fn Game.play_two_quarrels(self, ann: TestClient) {
  @introduce(birch)
  @introduce(fenn, thinks: [("Ann", 10)])
  @introduce(gorse, thinks: [(fenn, -50), ("Ann", 60)])
  @introduce(cole, thinks: [(birch, -40), ("Ann", 60)])
  _ = @play(1, [(ann, seating([gorse, fenn, cole, birch]))])
}

test "two quarrels at one table make one story, which is of the first" with scenarios {
  with_server(() => {
    (game, ann, _) = rivals()
    stories = game.chronicle().int_at("stories.size")
    game.play_two_quarrels(ann)
    expect game.feud() == [-60, -10]
    expect game.opinions_of(birch, [cole]) == [-50]
    expect game.opinions_of(cole, [birch, fenn]) == [-10, 8]
    expect game.chronicle().int_at("stories.size") == stories + 1
    expect game.chronicle().text_at("stories.{stories}.about") == gorse
  })
}

test "a quarrel's story is news to its victim" with scenarios {
  with_server(() => {
    (game, ann, _) = rivals()
    game.play_two_quarrels(ann)
    _ = game.play(2, [(ann, confiding([fenn], guest: fenn, story: game.story_on_desk(ann, 3)))])
    expect game.opinions_of(gorse, [fenn]) == [-25] and game.opinions_of("Ann", [fenn]) == [13]
  })
}

test "a truce needs a friend of both after the gossip, and before any warming" with scenarios {
  (fenns_liking, plan, feud) = each(
    (40, seating([gorse, fenn, elm]), [-33, 17]),
    (40, inventing([gorse, fenn, elm], guest: gorse, about: elm, "She snores."), [-60, -10]),
    (25, seating([elm, fenn, gorse]), [-59, -9]),
  )

  with_server(() => {
    (game, ann, _) = rivals()
    game.introduce(elm)
    game.introduce(fenn, thinks: [(elm, fenns_liking)])
    game.introduce(gorse, thinks: [(fenn, -50), (elm, 40), ("Ann", 40)])
    _ = game.play(1, [(ann, plan)])
    expect game.feud() == feud
  })
}

test "both sides of a truce write of it, and the friend who kept the peace doesn't" with scenarios {
  with_server(() => {
    (game, ann, _) = rivals()
    game.introduce(elm)
    game.introduce(fenn, thinks: [(elm, 40)])
    game.introduce(gorse, thinks: [(fenn, -50), (elm, 40), ("Ann", 40)])
    morning = game.play(1, [(ann, seating([gorse, fenn, elm]))])
    line = "We were civil for the sake of Miss Elm, and it did us good."
    expect [0, 1, 2].map(at => morning.text_at("letters.{at}.text").contains(line))
      == [true, true, false]
  })
}

test "a guest writes of cooling only on a night when they did" with scenarios {
  with_server(() => {
    (game, ann, _) = rivals()
    game.introduce(elm)
    game.introduce(cole, thinks: [(elm, 40)])
    game.introduce(ash, thinks: [(elm, 40), (cole, -40)])
    game.introduce(birch, thinks: [(elm, 40), (cole, 29)])
    for (night, neighbor, opinion) in [(1, elm, 1), (2, elm, -1), (3, birch, 5)] {
      letter = game.play(night, [(ann, seating([ash, neighbor]))]).text_at("letters.0.text")
      expect game.opinions_of(birch, [ash]) == [opinion]
      expect if night == 2 {
        letter.ends_with(
          "P.S. I find myself cooling toward Mr Birch, who is so thick with Mr Cole."
        )
      } else {
        not letter.contains("cooling")
      }
    }
  })
}
