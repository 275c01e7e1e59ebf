// Where sentences begin and end, for spotting names and for showing a word in its context.
import unicode
import ./characters
import ./document { Document }
import ./words { Word }

const longest_context = 300  // characters on each side of the word

// Quotation marks, dashes and a list's numbers may come before a sentence's first word.
pub fn starts_sentence(source: Document, word: Word) -> Bool {
  for at in reverse 0..word.start {
    if ends_sentence(source, at) { return true }
    if unicode.is_letter(source.chars[at]) { return false }
  }

  true
}

// A full stop ends nothing inside a number, or after a single letter, as in "А. Ермеков" or "т.б."
fn ends_sentence(source: Document, at: Size) -> Bool {
  chars = source.chars
  match chars[at] {
    '!' | '?' | '…' => true
    '.' => {
      follows_one_letter = characters.is_letter_at(chars, at - 1)
        and (not characters.ends_with_letter(chars[..at - 1])
          or (source.splits_numerals and words.is_alone_after_numeral(chars, at - 1)))
      not follows_one_letter and not characters.is_digit_at(chars, at + 1)
    }
    else => characters.is_line_end(chars[at])
  }
}

pub data Sentence { start: Size, text: Text }

// The sentence that a word is in, or the part near the word if it's very long.
pub fn around(source: Document, word: Word) -> Sentence {
  chars = source.chars
  var start = word.start, end = word.end
  while start > max(word.start - longest_context, 0) and not ends_sentence(source, start - 1) {
    start -= 1
  }

  while end < min(word.end + longest_context, chars.size) and not ends_sentence(source, end - 1) {
    end += 1
  }

  while chars[start].is_space() { start += 1 }
  while chars[end - 1].is_space() { end -= 1 }
  Sentence { start, text: characters.text_of(chars[start..end]) }
}
