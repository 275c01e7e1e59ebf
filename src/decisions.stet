// What an editor has decided in one session.
import unicode
import ./grounds { Grounds }
import ./rulebook { Rulebook }
import ./typing

pub data Decision { latin: Text, grounds: Grounds }

pub fn Decision.for_stem(book: Rulebook, stem: Str, latin: Str) -> Decision {
  Decision { latin, grounds: grounds.for_stem(book, stem, latin) }
}

pub fn Decision.for_word(book: Rulebook, word: Str, latin: Str) -> Decision {
  Decision { latin, grounds: grounds.for_word(book, word, latin) }
}

// How many letters a choice was made for. Every version has saved its whole word as its first stem.
pub fn Decision.letter_count(self) -> Int { @grounds.endings[0].stem_size }

// `subject` is the stem or the word that the decision is about.
pub fn Decision.is_reopened(self, book: Rulebook, subject: Str) -> Bool {
  grounds.is_affected(book, subject, @latin, @grounds)
}

// `not_a_stem` says that the words only look as if they ended in suffixes. It spells nothing.
pub type Answer = spelled(Decision) | not_a_stem

// A session's decisions as the store has them. Each choice is under the position that it was made
// at.
pub data SavedDecisions { stems: Map<Text, Answer>, choices: Map<Int, Decision> }

// The decisions as they apply to the document today. Each choice is under the start of its word.
//
// `typings` has the ways in which a stem was typed in answers from before a Latin i was taken for
// і. A stem has none while it has a newer spelling, and has them again if that's withdrawn.
pub data Decisions {
  stems: Map<Text, Answer> = Map(),
  choices: Map<Int, Decision> = Map(),
  typings: Map<Text, List<Text>> = Map(),
}

pub fn Decisions.spelling_of(self, stem: Str) -> read Decision? {
  if @stems.get(stem) is some(:spelled(decision)) { decision } else { none }
}

// The key in `stems` of the answer about this word's stem. Older answers about one stem may differ,
// so each keeps the words that are typed as it was.
pub fn Decisions.key_for(self, word: Str, stem: Str) -> Text {
  // It's the stem itself or one of its typings, and whether it has a spelling never depends on the
  // word.
  claim result == stem or (@typings.get(stem) is some(older) and older.has(result))
  claim (@spelling_of(result) is not none)
    == (@spelling_of(stem) is not none
      or (@typings.get(stem) is some(older) and older.any(it => @spelling_of(it) is not none)))

  typings = @typings.get(stem) else return stem
  small = unicode.lower_simple(typing.as_typed(word))
  spelled = typings.filter(typed => @spelling_of(typed) is not none)
  if spelled.first_where(it => small.starts_with(unicode.lower_simple(it))) is some(typed) {
    return typed
  }

  if @spelling_of(stem) is not none { stem } else { spelled.first() else stem }
}

pub fn Decisions.spelling_for(self, word: Str, stem: Str) -> read Decision? {
  claim if not @typings.has(stem) { result == @spelling_of(stem) }

  @spelling_of(@key_for(word, stem))
}

pub fn Decisions.rules_out(self, stem: Str) -> Bool {
  claim if not @typings.has(stem) { result == (@stems.get(stem) is some(:not_a_stem)) }

  if @stems.get(stem) is some(answer) { return answer is :not_a_stem }
  @typings.get(stem) is some(typings) and typings.all(typed => @spelling_of(typed) is none)
}
