// Decisions that were saved before a Latin i was taken for і, or before capitals in a row were
// spelled so. They stay in the store as they were made, and are carried over each time that their
// session is loaded.
import ./casing
import ./decisions { Decision, Decisions }
import ./document { Document }
import ./grounds { Official }
import ./rulebook { Rulebook }

// `books` gives the rules that the decisions may have been made under, the likeliest first.
pub fn carry_over(edit decisions: Decisions, document: Document, books: fn() -> List<Rulebook>) {
  words = document.words.filter(word => {
    decisions.choices.get(word.start) is some(choice)
      and not choice.grounds.takes_latin_i
      and casing.has_latin_i(document.written(word))
  })

  stems = decisions.stems.keys().filter(stem => {
    casing.with_cyrillic_i(stem) != stem and not is_new(decisions, stem)
  })

  if words.is_empty() and stems.is_empty() { return }

  candidates = books()
  for word in words {
    written = document.written(word)
    reground(edit decisions.choices[word.start], written, written, candidates)
  }

  for typed in stems {
    stem = casing.with_cyrillic_i(typed)
    if edit decisions.stems[typed] is :spelled(answer) {
      reground(edit answer, typed, stem, candidates)
    }

    if not is_new(decisions, stem) { decisions.typings.get_or_insert(stem, []).push(typed) }
  }
}

fn is_new(decisions: Decisions, stem: Str) -> Bool {
  decisions.spelling_of(stem) is some(answer) and answer.grounds.takes_latin_i
}

// The rules haven't changed just because they now read the word another way. So this records what
// the rules that it was made under say of it with і, and only a real change reopens it.
fn reground(edit decision: Decision, typed: Str, subject: Str, books: [Rulebook]) {
  said = decision.grounds.official
  book = books.first_where(it => Official.by_letters(it.alphabet.pattern_as_typed(typed)) == said)
    else return

  decision.grounds.official = grounds.official(book, subject)
}

// A choice for ЮНЕСКОның may rest on the rules' saying İuNESKOnyñ. If that's what the latest rules
// would have said then, they haven't changed for it. No stem has capitals in a row.
pub fn carry_capitals(edit decisions: Decisions, document: Document, book: Rulebook) {
  for word in document.words {
    edit choice = decisions.choices.get(word.start) else continue
    written = document.written(word)
    if casing.of_each_letter(written).has(:all_capitals)
        and choice.grounds.official
          == :by_letters(book.alphabet.pattern_by_older_capitals(written)) {
      choice.grounds.official = :by_letters(book.alphabet.pattern(written))
    }
  }
}
