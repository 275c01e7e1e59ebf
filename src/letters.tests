const alphabet = Alphabet(
  [
    LetterRule { cyrillic: "а", latin: ["a"] },
    LetterRule { cyrillic: "е", latin: ["e"] },
    LetterRule { cyrillic: "е", latin: ["ye"], at_start: true },
    LetterRule { cyrillic: "и", latin: ["i"] },
    LetterRule { cyrillic: "ия", latin: ["ia"] },
    LetterRule { cyrillic: "й", latin: ["y"] },
    LetterRule { cyrillic: "л", latin: ["l"] },
    LetterRule { cyrillic: "ф", latin: ["f"], is_doubtful: true },
    LetterRule { cyrillic: "ц", latin: ["s", "ts"] },
    LetterRule { cyrillic: "ш", latin: ["sh"] },
    LetterRule { cyrillic: "ь", latin: [""] },
    LetterRule { cyrillic: "я", latin: ["ya"] },
  ],
  Capitals { special: Map.of_pairs([('i', 'İ')]) },
)

test "the longest rule wins, and one for a word's start applies only there" {
  expect alphabet.convert("алия") == "alia"
  expect alphabet.convert("аля") == "alya"
  expect alphabet.convert("еле") == "yele"
  expect alphabet.convert("еле", :inside_word) == "ele"
  expect alphabet.convert("аль") == "al"
}

test "capitals stay where they were" {
  expect alphabet.convert("Шаш") == "Shash"
  expect alphabet.convert("ШАШ") == "SHASH"
  expect alphabet.convert("АлШа") == "AlSha"
  expect alphabet.convert("Ил") == "İl"
}

expect alphabet.convert("аи\u{306}") == "ay"

test "a marked letter, one with several spellings and one with no rule are in doubt" {
  expect alphabet.convert(each("фа", "ца", "жа", "аl", "а\u{301}л")) is none
}

expect alphabet.pattern("Цафж") == "(S|Ts)afж"

test "suggestions are few, distinct and all Latin" {
  expect alphabet.suggestions("Цац") == ["Sas", "Sats", "Tsas", "Tsats"]
  expect alphabet.suggestions("ц".repeat(60)).size == 8
  expect alphabet.suggestions(each("жа", "ь")).is_empty()
}

test "any text can be converted or is in doubt" (word: Text) {
  expect (alphabet.convert(word) is none) == alphabet.segments(word).any(it => it.is_doubtful)
}
