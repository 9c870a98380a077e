test "whatever the whims, friends start as friends and enemies as enemies" (seed: Int) {
  var rng = random.new(seed)
  opinions = little_prattling(edit rng).opinions
  for (a, b, opinion) in ties {
    expect opinions.likes(a, b) == (opinion > 30) and opinions.likes(b, a) == (opinion > 30)
    expect opinions.detests(a, b) == (opinion < 0) and opinions.detests(b, a) == (opinion < 0)
  }
}

test "each aim starts far off, and has a story that would help it" (seed: Int) {
  var rng = random.new(seed)
  town = little_prattling(edit rng)
  for aim in ambitions {
    expect aim.goal.prospect(town) == :distant
    expect town.stories.any(story => aim.goal.is_helped_by(story.tale))
  }
}
