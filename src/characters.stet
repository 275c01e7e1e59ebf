// What kind a character is, whatever the rules say of it.
import unicode

pub fn is_cyrillic(letter: Char) -> Bool {
  unicode.is_letter(letter) and unicode.script(letter) is :cyrillic
}

// Whether the text is all small Cyrillic letters, as the linguists' tables are written.
pub fn is_small_cyrillic(text: Str) -> Bool {
  text.char_list().all(letter => is_cyrillic(letter) and not unicode.is_upper(letter))
}

// Besides letters and accents, an alphabet may use apostrophes, and a name a hyphen or a space.
pub fn is_latin(text: Str) -> Bool {
  text.char_list().all(char => {
    is_accent(char)
      or (unicode.is_letter(char) and not is_cyrillic(char))
      or char is '\'' | '’' | '-' | ' '
  })
}

// An i or an I may stand for the Cyrillic letter, and no other Latin letter does.
pub fn is_other_latin(char: Char) -> Bool {
  unicode.is_letter(char) and unicode.script(char) is :latin and char is not 'i' | 'I'
}

pub fn is_accent(char: Char) -> Bool { unicode.category(char) is :nonspacing_mark }

// A soft hyphen, or another invisible character that typesetting leaves inside a word.
pub fn is_joiner(char: Char) -> Bool {
  char is '\u{AD}' | '\u{200C}' | '\u{200D}' | '\u{2060}' | '\u{FEFF}'
}

pub fn is_word_char(char: Char) -> Bool {
  unicode.is_letter(char) or is_accent(char) or is_joiner(char)
}

// Whether a word goes on with `char`. A soft hyphen at the end of a line shows, so it's left
// outside.
pub fn continues_word(char: Char, next: Char?) -> Bool {
  if is_joiner(char) { next is some(after) and is_word_char(after) } else { is_word_char(char) }
}

// Looks past any accents and joiners.
pub fn ends_with_letter(chars: [Char]) -> Bool {
  chars.last_where(char => unicode.is_letter(char) or not is_word_char(char)) is some(last)
    and unicode.is_letter(last)
}

// These look the same. A dash isn't one.
pub fn is_hyphen(char: Char) -> Bool { char is '-' | '\u{2010}' | '\u{2011}' }

// Word processors end a paragraph with \r alone, and break a line or a page with \u{B} or \u{C}.
pub fn is_line_end(char: Char) -> Bool {
  char is '\n' | '\r' | '\u{B}' | '\u{C}' | '\u{85}' | '\u{2028}' | '\u{2029}'
}

pub fn is_letter_at(chars: [Char], at: Int) -> Bool {
  chars.get(at) is some(char) and unicode.is_letter(char)
}

pub fn is_digit_at(chars: [Char], at: Int) -> Bool {
  chars.get(at) is some(char) and char.is_digit()
}

pub fn text_of(chars: [Char]) -> Text {
  claim result.char_list() == chars

  var text = ""
  for char in chars { text.push_char(char) }
  text
}
