// Decisions that earlier versions saved. They stay in the store as they were made, and are carried
// over each time that their session is loaded.
import unicode
import ./casing { Casing }
import ./choices { SavedChoice }
import ./decisions { Decision, Decisions, SavedDecisions }
import ./document { Document }
import ./grounds { Official }
import ./letters { Alphabet }
import ./rulebook { Rulebook }
import ./typing

// Returns the decisions as they apply today, and the list of every saved choice. `book_at_start`
// gives the rules that the session started under.
pub fn carry_over(
  take saved: SavedDecisions,
  edit document: Document,
  latest: Rulebook,
  book_at_start: fn() -> Rulebook,
) -> (Decisions, List<SavedChoice>) {
  // This comes first, since the other steps find each choice by its word.
  placed = choices.place(saved.choices, edit document)
  var decisions = Decisions { stems: saved.stems, choices: placed.by_word }

  // This knows an older decision's rules by the very pattern that was saved, which the last step
  // may rewrite.
  carry_latin_i(edit decisions, document, () => [book_at_start(), latest])
  carry_capitals(edit decisions, document, latest)
  (decisions, placed.listed)
}

// For decisions from before a Latin i was taken for і. `books` gives the rules that they may have
// been made under, the likeliest first.
fn carry_latin_i(edit decisions: Decisions, document: Document, books: fn() -> List<Rulebook>) {
  words = document.words.filter(word => {
    decisions.choices.get(word.start) is some(choice)
      and not choice.grounds.takes_latin_i
      and typing.has_latin_i(document.written(word))
  })

  stems = decisions.stems.keys().filter(stem => {
    typing.with_cyrillic_i(stem) != stem and not is_new(decisions, stem)
  })

  if words.is_empty() and stems.is_empty() { return }

  candidates = books()
  for word in words {
    written = document.written(word)
    reground(edit decisions.choices[word.start], written, written, candidates)
  }

  for typed in stems {
    stem = typing.with_cyrillic_i(typed)
    if edit decisions.stems[typed] is :spelled(answer) {
      reground(edit answer, typed, stem, candidates)
    }

    if not is_new(decisions, stem) { decisions.typings.get_or_insert(stem, []).push(typed) }
  }
}

fn is_new(decisions: Decisions, stem: Str) -> Bool {
  decisions.spelling_of(stem) is some(answer) and answer.grounds.takes_latin_i
}

// The rules haven't changed just because they now read the word another way. So this records what
// the rules that it was made under say of it with і, and only a real change reopens it.
fn reground(edit decision: Decision, typed: Str, subject: Str, books: [Rulebook]) {
  said = decision.grounds.official
  book = books.first_where(it => Official.by_letters(pattern_as_typed(it.alphabet, typed)) == said)
    else return

  decision.grounds.official = grounds.official(book, subject)
}

// For choices from before capitals in a row were spelled wholly in capitals. One for ЮНЕСКОның may
// rest on the rules' saying İuNESKOnyñ. If that's what the latest rules would have said then, they
// haven't changed for it. No stem has capitals in a row.
fn carry_capitals(edit decisions: Decisions, document: Document, book: Rulebook) {
  for word in document.words {
    edit choice = decisions.choices.get(word.start) else continue
    written = document.written(word)
    if casing.of_each_letter(written).has(:all_capitals)
        and choice.grounds.official
          == :by_letters(pattern_by_older_capitals(book.alphabet, written)) {
      choice.grounds.official = :by_letters(book.alphabet.pattern(written))
    }
  }
}

// The pattern that the word had before capitals in a row were spelled wholly in capitals.
fn pattern_by_older_capitals(alphabet: Alphabet, word: Str) -> Text {
  alphabet.write(alphabet.segments(word), older_casings(word))
}

// The pattern that the word had before that, and before a Latin i was taken for і.
fn pattern_as_typed(alphabet: Alphabet, word: Str) -> Text {
  typed = unicode.lower_simple(typing.as_typed(word)).char_list()
  alphabet.write(alphabet.cut(typed, :word_start), older_casings(word))
}

fn older_casings(word: Str) -> List<Casing> {
  is_all_capitals = casing.casing_of(word) is :all_capitals
  casing.of_each_letter(word).map<Casing>(it => {
    if is_all_capitals { :all_capitals } else if it is :small { :small } else { :capitalized }
  })
}
