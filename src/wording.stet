// What people may type, and when two things, such as stories or names, count as the same.
import unicode

// Two texts have the same words if they differ only in case, spacing, punctuation or characters
// that can't be seen.
pub fn words_of(text: Str) -> List<Text> {
  var visible = ""
  for letter in text.chars {
    if not unicode.is_default_ignorable(letter) { visible.push_char(letter) }
  }

  key = unicode.name_key(visible)
  unicode.split_where(key, is_between_words)
    .filter(word => not word.is_empty())
    .map(word => copy word)
}

fn is_between_words(letter: Char) -> Bool {
  is_punctuation = unicode.category(letter).label.starts_with("P")
  is_punctuation or letter.is_space()
}

expect words_of("“He  SNORES!”") == ["he", "snores"]

pub fn is_one_line(text: Str) -> Bool {
  not text.is_empty()
    and unicode.trim(text) == text
    and not text.chars.any(letter => letter.is_unsafe_to_print() or letter is '\n' | '\t')
}

pub type Prose = Text
  where it.size <= 500 and is_one_line(it),
    "must be one line of 1 to 500 bytes, with no space at either end"
