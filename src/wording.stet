// When two things that people have typed, such as stories or names, count as the same.
import unicode

// Two texts have the same words if they differ only in case, spacing, punctuation or characters
// that can't be seen.
pub fn words_of(text: Str) -> List<Text> {
  var visible = ""
  for letter in text.chars {
    if not unicode.is_default_ignorable(letter) { visible.push_char(letter) }
  }

  key = unicode.name_key(visible)
  unicode.split_where(key, is_between_words)
    .filter(word => not word.is_empty())
    .map(word => copy word)
}

fn is_between_words(letter: Char) -> Bool {
  is_punctuation = unicode.category(letter).label.starts_with("P")
  is_punctuation or letter.is_space()
}

expect words_of("“He  SNORES!”") == ["he", "snores"]
