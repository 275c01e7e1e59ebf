import ./samples { numbered_stem, sample_rules, with_exception }

fn pair(cyrillic: Str, latin: Str) -> Exception { Exception { cyrillic, latin } }

test "an adopted pair replaces its stem's exception, however that was typed" {
  rules = with_exception(each("Абай", "АБАЙ", "АбаЙ"), "Abai")
  expect with_adopted(rules, [pair("Абай", "Abay")]) == with_exception("Абай", "Abay")

  small = pair("абай", "abay")
  expect with_adopted(rules, [small])?.exceptions == rules.exceptions + [small]
}

test "a ruling may fill the exceptions and still correct one, but not add another" {
  var rules = sample_rules()
  rules.exceptions = List.filled(19_999, pair("цех", "seh"))
  full = with_adopted(rules, [pair("цирк", "sirk")]) else panic("20,000 were refused")
  expect with_adopted(full, [pair("цирк", "tsirk")])?.exceptions.size == 20_000
  expect with_adopted(full, [pair("фото", "foto")]) is none
}

test "a ruling's two lists hold at most 1,000 pairs together" {
  adopt = List.filled_by(999, number => pair(numbered_stem(number), "q"))
  decline = ["a", "b"].map(latin => Decline { cyrillic: "цех", latin, reason: "No." })
  Ruling { edition: 1, adopt, decline: decline[..1] }.check()
  expect Ruling { edition: 1, adopt, decline }.check() fails error.Error { status: 400, .. }
}
