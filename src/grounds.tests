import json
import unicode
import ./rulebook { Exception, Rules, SuffixRule }
import ./samples { sample_rules, with_exception, with_letter }

fn reopens_stem(stem: Str, latin: Str, after: Rules, before: Rules = sample_rules()) -> Bool {
  is_affected(Rulebook(after), stem, latin, for_stem(Rulebook(before), stem, latin))
}

fn reopens_word(word: Str, latin: Str, after: Rules) -> Bool {
  is_affected(Rulebook(after), word, latin, for_word(Rulebook(sample_rules()), word, latin))
}

test "a changed letter reopens just the stems that have it" {
  changed = with_letter("к", ["c"])
  expect reopens_stem("цирк", "sirk", changed) and not reopens_stem("цех", "seh", changed)
}

test "the order of a letter's spellings, and whether it's marked, change nothing" {
  expect not reopens_stem("цирк", "sirk", with_letter("ц", ["ts", "s"]))
  expect not reopens_stem("фото", "photo", with_letter("ф", ["f"]))
}

test "a decision that the new rules agree with stands" {
  for rules in [with_letter("ц", ["ts"]), with_exception("цирк", "tsirk")] {
    expect reopens_stem("цирк", "sirk", rules) and not reopens_stem("цирк", "tsirk", rules)
  }
}

test "an answer stands when it's adopted, even if it was typed another way" {
  expect not reopens_stem("Абай", "abay", with_exception("Абай", "abay"))
  expect not reopens_stem("цирк", "su\u{308}rk", with_exception("цирк", "sürk"))
}

test "a spelling is reopened when it loses a letter that the rules had as a base and an accent" {
  before = with_letter("ү", ["u\u{308}"])
  expect reopens_stem("цирк", "sürk", with_letter("ү", ["u"]), before)
}

test "an exception reopens the decisions that it covers, when it comes and when it goes" {
  listed = with_exception("Абай", "Abai")
  expect reopens_stem("Абай", "Abay", listed) and reopens_word("Абайға", "Abayğa", listed)
  expect reopens_stem("Абай", "Abay", sample_rules(), before: listed)
  expect not reopens_stem("абай", "abay", listed) and not reopens_stem("Абайша", "Abayşa", listed)
}

expect not reopens_stem("компьютер", "computer", with_letter("ю", ["yu"]))

test "a spelling is reopened if one of its letters leaves the alphabet" {
  expect reopens_stem("цирк", "sürk", with_letter("ү", ["u"]))
  expect reopens_stem("цирк", "su\u{308}rk", with_letter("ү", ["u"]))
  expect reopens_stem("Ыбыр", "İbyr", Rules { ..sample_rules(), capitals: [] })
}

expect not reopens_word("Цирк", "Цирк", with_letter("к", ["c"]))

test "a respelled suffix reopens a choice for a word that ends in it, and no stem" {
  var rules = sample_rules()
  for edit suffix in rules.suffix_tables[2].suffixes {
    if suffix.cyrillic == "ке" { suffix.latin = "'ke" }
  }

  expect reopens_word("циркке", "sirkke", rules) and not reopens_word("циркте", "sirkte", rules)
  expect not reopens_stem("цирк", "sirk", rules)
}

test "a change of tables reopens an answer about a form of an exception" {
  var rules = sample_rules()
  _ = rules.suffix_tables.remove(0)
  expect reopens_stem("компьютерлер", "computers", rules)
  expect not reopens_stem("цирктер", "sirkter", rules)
}

test "the same rules reopen nothing" (text: Text, latin: Text) {
  expect not reopens_word(text + "циркке", latin, sample_rules())
}

// Each is a change to the sample rules.
type Change = nothing | drops_u_umlaut | drops_u | lists_name | lists_other_spelling

fn changed(change: Change, is_decomposed: Bool) -> Rulebook {
  var rules = match change {
    :nothing => sample_rules()
    :drops_u_umlaut => with_letter("ү", ["y"])
    :drops_u => with_letter("у", ["w"])
    :lists_name => with_exception("Цөк", "sük")
    :lists_other_spelling => with_exception("Цөк", "Tsök")
  }

  rules.letters.retain(rule => rule.cyrillic != "ю")  // so that only у is spelled with a u
  rules.suffix_tables[2].suffixes.push(SuffixRule { cyrillic: "ү", latin: "ü" })

  var text = json.encode(rules)
  for letter in ["ö", "ü", "ū"] { text = text.replace(letter, typed(letter, is_decomposed)) }
  Rulebook(json.decode_strict<Rules>(text))
}

fn typed(latin: Str, is_decomposed: Bool) -> Text {
  if is_decomposed { unicode.nfd(latin) } else { latin }
}

test "how accents are typed, or an answer's first letter for a name, never matters" {
  set_time_limit(120s)
  (from, to) = (each(Change.all), each(Change.all))
  (plain_before, plain_after) = (changed(from, false), changed(to, false))
  answer = is_affected(plain_after, "Цөк", "Sük", for_stem(plain_before, "Цөк", "Sük"))
  choice = is_affected(plain_after, "Цөкү", "Sükü", for_word(plain_before, "Цөкү", "Sükü"))

  (before, after) = (changed(from, each(false, true)), changed(to, each(false, true)))
  for is_decomposed in [false, true] {
    for latin in [typed("Sük", is_decomposed), typed("sük", is_decomposed)] {
      expect is_affected(after, "Цөк", latin, for_stem(before, "Цөк", latin)) == answer
    }

    chosen = typed("Sükü", is_decomposed)
    expect is_affected(after, "Цөкү", chosen, for_word(before, "Цөкү", chosen)) == choice
  }
}

// A choice is written just as it was typed, so a small letter there isn't what the rules say.
expect reopens_word("Абай", "abay", with_exception("Абай", "Abay"))
