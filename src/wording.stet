// What people may type, and when two things, such as stories or names, count as the same.
import unicode

// What's left of a text without its case, spaces, punctuation and invisible characters. Two texts
// are the same if this is.
pub fn comparison_key(text: Str) -> Text {
  var kept = ""
  for character in text.chars {
    is_punctuation = unicode.category(character).label.starts_with("P")
    if not (character.is_space() or is_punctuation or is_invisible(character)) {
      kept.push_char(character)
    }
  }

  unicode.name_key(kept)
}

// Unicode's own list leaves out a few that show nothing.
fn is_invisible(character: Char) -> Bool {
  unicode.is_default_ignorable(character)
    or character is '\u{2800}' | '\u{1d159}' | '\u{16fe4}'  // Braille, musical and Khitan blanks
    or character is '\u{fff9}'..='\u{fffb}'                 // marks around an annotation
    or character is '\u{13430}'..='\u{13442}'               // hieroglyphs' joiners and blanks
}

expect comparison_key("“He  SNORES!”") == "hesnores"

pub fn is_one_line(text: Str) -> Bool {
  not text.is_empty()
    and unicode.trim(text) == text
    and not text.chars.any(character => character.is_unsafe_to_print() or character is '\n' | '\t')
}

pub type Prose = Text
  where it.size <= 500 and is_one_line(it),
    "must be one line of 1 to 500 bytes, with no space at either end"
