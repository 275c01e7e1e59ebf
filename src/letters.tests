const alphabet = Alphabet(
  [
    LetterRule { cyrillic: "а", latin: ["a"] },
    LetterRule { cyrillic: "е", latin: ["e"] },
    LetterRule { cyrillic: "е", latin: ["ye"], at_start: true },
    LetterRule { cyrillic: "и", latin: ["i"] },
    LetterRule { cyrillic: "ия", latin: ["ia"] },
    LetterRule { cyrillic: "й", latin: ["y"] },
    LetterRule { cyrillic: "л", latin: ["l"] },
    LetterRule { cyrillic: "ф", latin: ["f"], is_doubtful: true },
    LetterRule { cyrillic: "ц", latin: ["s", "ts"] },
    LetterRule { cyrillic: "ш", latin: ["sh"] },
    LetterRule { cyrillic: "ь", latin: [""] },
    LetterRule { cyrillic: "я", latin: ["ya"] },
  ],
  Capitals { special: Map.of_pairs([('i', 'İ')]) },
)

test "the longest rule wins, and one for a word's start applies only there" {
  expect alphabet.convert("алия") == "alia"
  expect alphabet.convert("аля") == "alya"
  expect alphabet.convert("еле") == "yele"
  expect alphabet.convert("еле", :inside_word) == "ele"
  expect alphabet.convert("аль") == "al"
}

test "capitals stay where they were" {
  expect alphabet.convert("Шаш") == "Shash"
  expect alphabet.convert("ШАШ") == "SHASH"
  expect alphabet.convert("АлШа") == "AlSha"
  expect alphabet.convert("Ил") == "İl"
}

// The two letters of ия have one rule, and a joiner doesn't part two capitals.
table Sound | cyrillic: List<Text> | latin: List<Text> {
  a         | ["а"]                | ["a"]
  sh        | ["ш"]                | ["sh"]
  joined_sh | ["ш\u{AD}"]          | ["sh"]
  short_i   | ["и\u{306}"]         | ["y"]
  soft_sign | ["ь"]                | [""]
  ya        | ["л", "я"]           | ["l", "ya"]
  ia        | ["и", "я"]           | ["i", "a"]
}

data Letter { cyrillic: Text, latin: Text, is_capital: Bool }

test "a letter is spelled in capitals if it's a capital beside another" (
  drawn: List<(Sound, [Bool; 2])>,
) {
  var word = List<Letter>()
  for (sound, capitals) in drawn {
    for index, cyrillic in sound.cyrillic {
      word.push(Letter { cyrillic, latin: sound.latin[index], is_capital: capitals[index] })
    }
  }

  var typed = "", expected = ""
  for at, letter in word {
    typed.add(if letter.is_capital { unicode.upper(letter.cyrillic) } else { letter.cyrillic })
    is_in_row = [at - 1, at + 1].any(it => word.get(it)?.is_capital == true)
    is_inside_rule = word.get(at - 1)?.cyrillic == "и"
    raised = if not letter.is_capital {
      0
    } else if is_in_row {
      letter.latin.size
    } else if is_inside_rule {
      0
    } else {
      min(1, letter.latin.size)
    }

    expected.add(letter.latin[..raised].upper_ascii().replace("I", "İ") + letter.latin[raised..])
  }

  expect alphabet.convert(typed) == expected
  expect alphabet.pattern(typed) == expected
}

test "capitals in a row stay so in each spelling that's suggested" {
  expect alphabet.suggestions("ЦАШа") == ["SASHa", "TSASHa"]
  expect alphabet.pattern("ЦАШа") == "(S|TS)ASHa"
}

expect alphabet.convert("аи\u{306}") == "ay"

test "a marked letter, one with several spellings and one with no rule are in doubt" {
  expect alphabet.convert(each("фа", "ца", "жа", "аl", "а\u{301}л")) is none
}

expect alphabet.pattern("Цафж") == "(S|Ts)afж"

test "suggestions are few, distinct and all Latin" {
  expect alphabet.suggestions("Цац") == ["Sas", "Sats", "Tsas", "Tsats"]
  expect alphabet.suggestions("ц".repeat(60)).size == 8
  expect alphabet.suggestions(each("жа", "ь")).is_empty()
}

test "any text can be converted or is in doubt" (word: Text) {
  expect (alphabet.convert(word) is none) == alphabet.segments(word).any(it => it.is_doubtful)
}
