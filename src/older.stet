// Decisions that were saved before a Latin i was taken for і. They stay in the store as they were
// made, and are carried over each time that their session is loaded.
import ./casing
import ./decisions { Decision, Decisions }
import ./document { Document }
import ./grounds { Official }
import ./rulebook { Rulebook }

// `books` gives the rules that the decisions may have been made under, the likeliest first.
pub fn carry_over(edit decisions: Decisions, document: Document, books: fn() -> List<Rulebook>) {
  words = document.words.filter(word => {
    decisions.choices.get(word.start) is some(choice)
      and not choice.grounds.takes_latin_i
      and casing.has_latin_i(document.written(word))
  })

  if words.is_empty() { return }

  candidates = books()
  for word in words {
    reground(edit decisions.choices[word.start], document.written(word), candidates)
  }
}

// The rules haven't changed just because they now read the word another way. So this records what
// the rules that it was made under say of it with і, and only a real change reopens it.
fn reground(edit decision: Decision, subject: Str, books: [Rulebook]) {
  said = decision.grounds.official
  book = books.first_where(it => Official.by_letters(it.alphabet.pattern_as_typed(subject)) == said)
    else return

  decision.grounds.official = grounds.official(book, subject)
}
