import ./samples { document_of }
import ./typing

table Typed | text: Str {
  small     | "и"
  numeral   | "ХУ"
  accent    | "\u{306}"
  dot_below | "\u{323}"
  expanding | "\u{344}"
  hangul    | "\u{1100}\u{1161}"
  joiner    | "\u{AD}"
  space     | " "
  quotation | "«а»"
}

// Or else a choice that's made today would move its own word's edges.
test "each word is found again from its position and how many letters it has" (typed: List<Typed>) {
  document = document_of(typed.map(it => it.text).join(""))
  for word in document.words {
    count = typing.fold(document.written(word)).char_count()
    expect letters_from(document, word.start, count) == word
  }
}
