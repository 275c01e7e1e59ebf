import ./characters
import ./rewriting
import ./samples { document_of }

// The text with each of its words replaced by a star.
fn starred(text: Str) -> Text {
  document = document_of(text)
  characters.text_of(rewriting.rewrite(document, document.words.map<List<Char>>(_ => ['*'])))
}

test "quotations, numbers, punctuation and other alphabets aren't words" {
  expect starred("Ол — «Абай жолы»,\r\n№ 1,5-ші… (UNESCO)!")
    == "* — «Абай жолы»,\r\n№ 1,5-*… (UNESCO)!"
  expect starred("Нью-Йорк «Абай»дың") == "*-* «Абай»*"
}

test "Cyrillic letters that are used in numbers aren't words" {
  expect starred("ХҮІІІ, XХ. және І тарау, 3х4") == "ХҮІІІ, XХ. * І *, 3х4"
  expect starred("І. Жансүгіров ІС 3х") == "*. * * 3*"
}

test "an accent or a stray Latin letter is part of its word" {
  expect starred("аи\u{306}т бiр") == "* *"
}

test "a mark that follows a symbol or a digit belongs to that, and not to the next word" {
  sign = each("▪\u{FE0F}", "‼\u{FE0F}", "=\u{338}", "3\u{305}")
  expect starred("{sign}жоба {sign}") == "{sign}* {sign}"
}

expect starred("\u{FEFF}сөз\u{AD}\n\u{AD}сөз\u{200B}сөз") == "\u{FEFF}*\u{AD}\n\u{AD}*\u{200B}*"

test "putting each word back gives the same text" (parts: List<Text>) {
  text = parts.join("сөз")
  document = document_of(text)
  spellings = document.words.map(word => document.written(word).char_list())
  expect characters.text_of(rewriting.rewrite(document, spellings)) == text
}
