// How a word reads, however it was typed.
import unicode
import ./characters

// A word without joiners, and with й and ё as one character each.
pub fn as_typed(word: Str) -> Text {
  var visible = ""
  for char in word.chars {
    if not characters.is_joiner(char) { visible.push_char(char) }
  }

  unicode.nfc(visible)
}

// A word as a reader sees it.
pub fn as_read(word: Str) -> Text {
  typed = as_typed(word)
  if typed.chars.any(characters.is_cyrillic) { with_cyrillic_i(typed) } else { typed }
}

// Many documents have the Latin i and I for the Cyrillic letters that look the same, but beside any
// other Latin letter they may be meant.
pub fn with_cyrillic_i(text: Str) -> Text {
  if not (text.has('i') or text.has('I')) or text.chars.any(characters.is_other_latin) {
    return text
  }

  text.replace("i", "\u{456}").replace("I", "\u{406}")
}

// Whether the word has a Latin i that's taken for і.
pub fn has_latin_i(word: Str) -> Bool { as_read(word) != as_typed(word) }

// The form in which Cyrillic text is compared. Don't fold a stem again, since it may have an i that
// was İ.
pub fn fold(text: Str) -> Text { unicode.lower_simple(as_read(text)) }

expect fold("АИ\u{306}") == "ай"
