import json
import ./decisions { Decision, Decisions }
import ./rulebook { Exception, Rulebook }
import ./samples { answered, converted, sample_rules, with_exception, with_letter }

const text = "фото цирк циркке циркке Абайға компьютер"

fn answers() -> Decisions {
  answered([("фото", "foto"), ("цирк", "sirk"), ("Абай", "Abay"), ("компьютер", "kompiuter")])
}

test "each answer is listed with its forms, the most used first" {
  entries = propose(converted(text, answers()))
  expect entries.map(entry => entry.latin) == ["sirk", "foto", "Abay"]
  expect entries[0].forms[1] == Usage { cyrillic: "циркке", latin: "sirkke", occurrences: 2 }
  expect entries[0].occurrences == 3
}

test "a reopened answer is left out, and so is one that choices have overridden" {
  rules = with_letter("к", ["c"])
  var decisions = answers()
  decisions.choices[0] = Decision.for_word(Rulebook(rules), "фото", "photo")
  expect propose(converted(text, decisions, rules)).map(entry => entry.latin) == ["Abay"]
}

test "a glossary that's adopted as exceptions gives the same text, and reopens no answer" {
  session = converted(text, answers())
  var adopted = sample_rules()
  for entry in propose(session) {
    adopted.exceptions.push(Exception { cyrillic: entry.cyrillic, latin: entry.latin })
  }

  later = converted(text, each(Decisions {}, answers()), adopted)
  expect later.text() == session.text() and later.open_count() == 0
}

test "an answer that only repeats an exception is left out, however it was typed" {
  rules = with_exception("Абай", each("Äbay", "äbay", "A\u{308}bay"))
  decisions = answered([("Абай", each("Äbay", "äbay", "A\u{308}bay"))], rules)
  expect propose(converted(text, decisions, rules)).is_empty()
}

table Letter | typed: Str | is_cyrillic: Bool {
  small      | "ц"        | true
  capital    | "Ц"        | true
  composed   | "и\u{306}" | true
  hyphenated | "т\u{AD}"  | true
  stressed   | "а\u{301}" | false
  latin_i    | "i"        | true
  latin      | "a"        | false
  greek      | "α"        | false
  apostrophe | "ʼ"        | false
}

type Letters = List<Letter> where it.size <= 3

test "the glossary has just the answers that the rules accept as exceptions" (
  words: List<Letters>,
) {
  var typed = "", spelled = List<(Text, Text)>(), expected = Set<Text>()
  for letters in words {
    word = letters.map(letter => letter.typed).join("") + "ц"
    stem = rulebook.as_stem(word)
    typed.add("{word} ")
    spelled.push((stem, "q"))
    if letters.all(letter => letter.is_cyrillic) { expected.add(stem) }
  }

  // A linguist copies them from one reply to another request, where they're checked as they're
  // read.
  entries = propose(converted(typed, answered(spelled)))
  var adopted = sample_rules()
  adopted.exceptions = json.decode<List<Exception>>(json.encode(entries))
  _ = Rulebook(adopted)
  expect Set.of(entries.map<Text>(entry => entry.cyrillic)) == expected
}
