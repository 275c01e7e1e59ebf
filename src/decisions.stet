// What an editor has decided in one session.
import ./grounds { Grounds }
import ./rulebook { Rulebook }

pub data Decision { latin: Text, grounds: Grounds }

pub fn Decision.for_stem(book: Rulebook, stem: Str, latin: Str) -> Decision {
  Decision { latin, grounds: grounds.for_stem(book, stem, latin) }
}

pub fn Decision.for_word(book: Rulebook, word: Str, latin: Str) -> Decision {
  Decision { latin, grounds: grounds.for_word(book, word, latin) }
}

// `subject` is the stem or the word that the decision is about.
pub fn Decision.is_reopened(self, book: Rulebook, subject: Str) -> Bool {
  grounds.is_affected(book, subject, @latin, @grounds)
}

// `not_a_stem` says that the words only look as if they ended in suffixes. It spells nothing.
pub type Answer = spelled(Decision) | not_a_stem

// A choice is for one occurrence, and is found by where that starts.
pub data Decisions { stems: Map<Text, Answer> = Map(), choices: Map<Int, Decision> = Map() }

pub fn Decisions.spelling_of(self, stem: Str) -> read Decision? {
  if @stems.get(stem) is some(:spelled(decision)) { decision } else { none }
}
