// Cutting a text into the words that are converted. All positions here count characters.
import unicode
import ./characters
import ./numbers
import ./typing

// One occurrence of a word. It's known by where it starts.
pub data Word { start: Size, end: Size } where start < end

pub spec fn is_free_letters(chars: [Char], is_protected: [Bool], word: Word) -> Bool {
  word.end <= chars.size and word.end <= is_protected.size and every at in word.start..word.end {
    characters.is_word_char(chars[at]) and not is_protected[at]
  }
}

// Whether there's a Cyrillic letter at this position that can't be part of a number.
pub spec fn is_plain_letter(chars: [Char], at: Int) -> Bool {
  char = chars.get(at) else return false
  characters.is_cyrillic(char)
    and char is not 'х' | 'Х' | 'І' | 'Ү'
    and (char != 'С' or chars.get(at - 1) != '°')
}

pub spec fn has_cyrillic(chars: [Char], word: Word) -> Bool {
  word.end <= chars.size and chars[word.start..word.end].any(characters.is_cyrillic)
}

pub spec fn is_in_word(words: [Word], at: Int) -> Bool {
  any word in words { word.start <= at < word.end }
}

// A word is a run of letters with a Cyrillic one among them, unless it's part of a number. Unless
// this `splits_numerals`, ХІХғ is one word.
pub fn find_words(
  chars: [Char],
  is_protected: [Bool],
  from: Size,
  to: Size,
  splits_numerals: Bool,
) -> List<Word> {
  require is_protected.size == chars.size and from <= to <= chars.size
  claim every word in result { from <= word.start and word.end <= to }
  claim every word in result { is_free_letters(chars, is_protected, word) }
  claim every word in result { has_cyrillic(chars, word) }
  claim every index in 1..result.size { result[index - 1].end <= result[index].start }
  claim every at in from..to {
    if is_plain_letter(chars, at) { is_protected[at] or is_in_word(result, at) }
  }

  var words = List<Word>(), start: Int = from
  for end in from..to + 1 {
    invariant from <= start <= end
    invariant every word in words { from <= word.start and word.end <= to }
    invariant every at in start..min(end, to) {
      characters.is_word_char(chars[at]) and not is_protected[at]
    }

    invariant every word in words {
      word.end <= start and is_free_letters(chars, is_protected, word) and has_cyrillic(chars, word)
    }

    invariant every at in from..min(start, to) {
      if is_plain_letter(chars, at) { is_protected[at] or is_in_word(words, at) }
    }

    if end < to and characters.is_word_char(chars[end]) and not is_protected[end] {
      // A mark belongs to what it follows, such as a bullet or a digit, so it can't begin a word.
      if unicode.is_letter(chars[end]) { continue }
      if start < end and characters.continues_word(chars[end], chars[..to].get(end + 1)) {
        continue
      }
    }

    if start < end {
      var run = Word { start, end }
      if splits_numerals and split_numeral(chars, run) is some((numeral, rest)) {
        if is_convertible(chars, numeral) { words.push(numeral) }
        run = rest
      }

      if is_convertible(chars, run) { words.push(run) }
    }

    start = end + 1
  }

  words
}

// Parts a numeral of two capitals or more from the small letters that follow it, as in ХІХғ. Any
// joiners between them are in neither.
fn split_numeral(chars: [Char], run: Word) -> (Word, Word)? {
  claim if result is some((numeral, rest)) {
    numeral.start == run.start
      and numeral.end <= rest.start
      and rest.end == run.end
      and every at in numeral.end..rest.start { not unicode.is_letter(chars[at]) }
  }

  word = chars[run.start..run.end]
  small = try word.find_where(char => unicode.is_letter(char) and not unicode.is_upper(char))
  if word[..small].count(unicode.is_letter) < 2 { return none }

  last =
    try word[..small].find_last_where(char => unicode.is_letter(char) or characters.is_accent(char))
  numeral = Word { start: run.start, end: run.start + last + 1 }
  if not numbers.stays_or_is_asked_as_numeral(chars[numeral.start..numeral.end]) { return none }
  if typing.as_typed(characters.text_of(word)).chars.any(characters.is_other_latin) { return none }
  (numeral, Word { start: run.start + small, end: run.end })
}

// Whether the letter at this position is the only one after a numeral, as the ғ of ХІХғ is.
pub fn is_alone_after_numeral(chars: [Char], at: Size) -> Bool {
  from = (chars[..at].find_last_where(char => not characters.is_word_char(char)) else -1) + 1
  start = from + (chars[from..at].find_where(unicode.is_letter) else return false)
  split_numeral(chars, Word { start, end: at + 1 }) is some((_, rest)) and rest.start == at
}

fn is_convertible(chars: [Char], run: Word) -> Bool {
  claim every at in run.start..run.end {
    if is_plain_letter(chars, at) { result }
  }

  letters = chars[run.start..run.end]
  letters.any(characters.is_cyrillic)
    and not numbers.stays(chars.get(run.start - 1), letters, chars[run.end..])
}
