// What the rules said when a decision was made, and whether a change to them affects it.
import json { Json }
import unicode
import ./casing
import ./rulebook { Rulebook }

// How the rules alone spell a word. In `by_letters`, a letter that has several spellings shows them
// all, as in "(s|ts)irk".
pub type Official = by_exception(Text) | by_letters(Text)
pub Official is Json

pub fn Official.spelling(self) -> Str {
  match self {
    :by_exception(spelling) | :by_letters(spelling) => spelling
  }
}

// The spelling of a word's ending, after a stem of this many letters.
pub data Ending { stem_size: Int, latin: Text }

// `letters` are those of the editor's spelling that were in the Latin alphabet. `endings` is empty
// just for an answer about a stem, since a word always has the empty ending.
pub data Grounds {
  official: Official,
  endings: List<Ending>,
  letters: List<Char>,
  takes_latin_i: Bool = false,  // false if it was saved before a Latin i was taken for і
}

// A letter such as ü may be typed as one character, or as u and an accent.
pub spec fn uses_letter(latin: Str, letter: Char) -> Bool {
  unicode.nfc(latin).char_list().has(letter)
}

// An answer about a stem spells no endings, so it doesn't rest on how the tables spell them.
pub fn for_stem(book: Rulebook, stem: Str, latin: Str) -> Grounds {
  claim result.official == official(book, stem) and result.endings.is_empty()
  claim every letter: Char {
    result.letters.has(letter) == (book.alphabet.has(letter) and uses_letter(latin, letter))
  }

  used = Set.of(unicode.nfc(latin).char_list())
  letters = used.keys().filter(letter => book.alphabet.has(letter))
  Grounds { official: official(book, stem), endings: [], letters, takes_latin_i: true }
}

pub fn for_word(book: Rulebook, word: Str, latin: Str) -> Grounds {
  claim not result.endings.is_empty()

  Grounds { ..for_stem(book, word, latin), endings: endings_of(book, word) }
}

pub fn official(book: Rulebook, word: Str) -> Official {
  // No exception counts but those for the word's own stems.
  claim if book.readings(word).first_where(it => book.exception(it.stem) is not none)
      is some(reading) {
    book.exception(reading.stem) is some(latin)
      and result == :by_exception(book.inflect(word, latin, reading))
  } else {
    result == :by_letters(book.alphabet.pattern(word))
  }

  for reading in book.readings(word) {
    if book.exception(reading.stem) is some(latin) {
      return :by_exception(book.inflect(word, latin, reading))
    }
  }

  :by_letters(book.alphabet.pattern(word))
}

fn endings_of(book: Rulebook, word: Str) -> List<Ending> {
  book.readings(word).map(it => Ending { stem_size: it.stem.char_count(), latin: it.ending })
}

spec fn is_respelled(before: [Ending], after: [Ending]) -> Bool {
  any was in before {
    any now in after { now.stem_size == was.stem_size and now.latin != was.latin }
  }
}

// How an answer spells its own stem. A name gets a capital, whether or not one was typed.
pub fn as_answered(book: Rulebook, stem: Str, latin: Str) -> Text {
  book.alphabet.capitals.apply(casing.casing_of(stem), unicode.nfc(latin))
}

// Whether the rules spell the stem or the word just as the decision does.
fn rules_agree(book: Rulebook, word: Str, latin: Str, grounds: Grounds) -> Bool {
  decided = if grounds.endings.is_empty() {
    as_answered(book, word, latin)
  } else {
    unicode.nfc(latin)
  }

  official(book, word).spelling() == decided
}

// Whether the decision to spell `word`, a stem or an occurrence, as `latin` has to be made again.
pub fn is_affected(book: Rulebook, word: Str, latin: Str, grounds: Grounds) -> Bool {
  // A decision that the rules now agree with stands, and so does one to leave a word as written.
  // Any other is affected just if something that it rests on has changed.
  claim result
    == (not rules_agree(book, word, latin, grounds)
      and word != latin
      and (official(book, word) != grounds.official
        or grounds.letters.any(letter => not book.alphabet.has(letter))
        or is_respelled(grounds.endings, endings_of(book, word))))

  if rules_agree(book, word, latin, grounds) or word == latin { return false }

  endings = endings_of(book, word)
  official(book, word) != grounds.official
    or grounds.letters.any(letter => not book.alphabet.has(letter))
    or grounds.endings.any(was => {
      endings.any(ending => ending.stem_size == was.stem_size and ending.latin != was.latin)
    })
}
