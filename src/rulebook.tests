import unicode
import ./characters
import ./samples { sample_rules }

fn readings_of(word: Str) -> List<Text> {
  Rulebook(sample_rules()).readings(word).map(reading => "{reading.stem}+{reading.ending}")
}

test "readings go from the longest stem, and only a word with a capital can be a name" {
  expect readings_of("цирктерге") == ["цирктерге+", "цирктер+ge", "цирк+terge"]
  expect readings_of("ЦИРККЕ") == ["Циркке+", "циркке+", "Цирк+ke", "цирк+ke"]
}

test "a single letter is a stem only of itself" {
  expect readings_of("аға") == ["аға+"]
  expect readings_of("а") == ["а+"]
}

test "an inflected word takes its own capitals" {
  book = Rulebook(sample_rules())
  reading = Reading { stem: "цирк", ending: "tı" }
  expect book.inflect("Циркті", "sirk", reading) == "Sirktı"
  expect book.inflect("ЦИРКТІ", "sirk", reading) == "SİRKTI"
}

test "a stem's spelling gives a word the capitals that the letter rules would" {
  book = Rulebook(sample_rules())
  (stem, latin) = each(("ел", "el"), ("шикізат", "şikızat"), ("ай", "ai"))
  ending = each("", "ы", "ымызда")
  word = each(
    stem + ending,
    as_name(stem) + ending,
    unicode.upper(stem) + ending,
    unicode.upper(stem + ending),
  )

  reading = book.readings(word).first_where(it => it.stem == stem) else panic("it has no such stem")
  expect book.inflect(word, latin, reading) == book.alphabet.convert(word)
}

test "a repeated letter or exception is refused" {
  var rules = sample_rules()
  rules.exceptions.push(Exception { cyrillic: "ҚАЗАҚСТАН", latin: "Kazakhstan" })
  expect Rulebook(rules) fails BadRules { field: "exceptions[2]", fault: :repeated }

  rules.letters.insert(0, LetterRule { cyrillic: "а", latin: ["o"] })
  expect Rulebook(rules) fails BadRules { field: "letters[1]", fault: :repeated }
}

// Otherwise a ruling could publish two exceptions for one stem, and no session could be opened.
test "a word's stems are written as the rules find their exceptions" {
  book = Rulebook(sample_rules())
  for code in 0..0x20000 {
    letter = Char.of(u32(code)) else continue
    if not characters.is_cyrillic(letter) { continue }
    for word in ["{letter}", "{letter}{letter}", "Ц{letter}ке"] {
      expect book.readings(word).all(reading => as_stem(reading.stem) == reading.stem)
    }
  }
}

test "a suffix with a doubtful letter needs a spelling of its own" {
  var rules = sample_rules()
  rules.suffix_tables = [SuffixTable { name: "surname", suffixes: [SuffixRule { cyrillic: "ов" }] }]
  expect Rulebook(rules) fails BadRules { fault: :doubtful_suffix, .. }

  rules.suffix_tables[0].suffixes[0].latin = "ov"
  expect Rulebook(rules).readings("асанов").has(Reading { stem: "асан", ending: "ov" })
}
