import random { Rng }
import ./samples { any_of, gathered, refusal_of }
import ./season { Name, NewStory, Newcomer }

expect not is_one_line(each("", " ", "Duke ", "Du\nke", "Du\u{1b}ke"))

// Some of these differ only by an accent, a Cyrillic o or a symbol, or by where a word ends.
const vocabulary: List<Text> = [
  "no",
  "n\u{43e}",
  "where",
  "nowhere",
  "café",
  "cafe",
  "1",
  "11",
  "$1",
  "🦢",
  "🦆",
  "\u{2801}",
]

const gaps: List<Text> = [
  "",
  " ",
  "  ",
  "\u{a0}",
  "\u{3000}",
  ", ",
  "，",
  "-",
  " — ",
  "'",
  "’",
  ". ",
]

const flourishes: List<Text> = ["", "", ".", "!", "…", "\"", "\u{200b}", "\u{2800}"]

const invisibles: List<Text> = [
  "",
  "",
  "",
  "",
  "",
  "\u{ad}",
  "\u{200d}",
  "\u{3164}",
  "\u{2800}",
  "\u{fff9}",
  "\u{1d159}",
]

fn any_words(edit rng: Rng) -> List<Text> {
  count = 1 + rng.below(2)
  List.filled_by(count, _ => any_of(vocabulary, edit rng))
}

// One of the ways that someone might type or paste these words.
fn typed(words: [Text], edit rng: Rng) -> Text {
  var text = any_of(flourishes, edit rng)
  for at, word in words {
    if at > 0 { text.add(any_of(gaps, edit rng)) }
    spelling = any_of([word, unicode.upper(word), unicode.nfd(word)], edit rng)
    split = 1 + rng.below(7)
    for place, character in spelling.char_list() {
      if place == split { text.add(any_of(gaps, edit rng)) }
      text.push_char(character)
      if place % 3 == 0 { text.add(any_of(invisibles, edit rng)) }
    }
  }

  text + any_of(flourishes, edit rng)
}

test "two stories, or two names, are the same if and only if they spell the same" (seed: Int) {
  var rng = random.new(seed), season = gathered([])
  words = any_words(edit rng)
  others = each(words, any_words(edit rng), [words.join("")])
  (first, second) = (typed(words, edit rng), typed(others, edit rng))
  are_same = words.join("") == others.join("")

  story = NewStory { about: "Mr Brass", text: first, sway: -40, witness: "Mr Wisp" }
  season.start_story(story)
  expect refusal_of(() => season.start_story(NewStory { ..story, text: second }))
    == if are_same { "old_story" } else { none }

  season.add_host(first)
  is_host = each(false, true)
  expect refusal_of(() => {
    if is_host {
      season.add_host(second)
    } else {
      season.introduce(Newcomer { name: second, description: "New." })
    }
  }) == if are_same { "name_taken" } else { none }
}

test "a name can't be made of spaces, punctuation and invisible characters" {
  name = each(flourishes) + each(gaps) + each(invisibles)
  expect Name.of(name) is none and Name.of("A{name}A") is not none
}
