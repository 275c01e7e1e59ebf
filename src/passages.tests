import ./protection { PassageNotFound, protected, protected_spans }

test "a passage is protected wherever it stands as whole words" {
  expect protected("ел «ат» ел", ["ел"], protects_quotations: false) == ["ел", "ел"]
  expect protected("ел «ат» ел", ["ат» ел"]) == ["«ат» ел"]
  expect protected("қатар ат атқа", ["ат"]) == ["ат"]
  expect protected("а а а", ["а а"]) == ["а а а"]
  expect protected("ел", ["ел", "ат"]) fails PassageNotFound { index: 1 }
}

test "a passage may follow a symbol's mark, but not a letter's accent" {
  expect protected("ат ▪\u{FE0F}ат", ["ат"]) == ["ат", "ат"]
  expect protected("ат а\u{301}ат ат\u{301}", ["ат"]) == ["ат"]
}

test "a passage isn't part of a word that has a soft hyphen" {
  expect protected("ат\u{AD}а қа\u{AD}ат \u{AD}ат ат\u{AD}\n", ["ат"]) == ["ат", "ат"]
}

expect protected("ат \u{AD} ат", ["\u{AD}"]) fails PassageNotFound { index: 0 }

// No match begins or ends between two signs of the same run.
type Run = letters | digits

// What a reader sees, and the ways of typing it.
table Sign | run: Run? | ways: List<Text> {
  space    | none      | [" ", "\u{A0}", "\t", "\n", "\r\n", "  ", "\u{202F}", " \u{AD}\u{2028}"]
  i        | :letters  | ["и"]
  short_i  | :letters  | ["й", "и\u{306}", "и\u{AD}\u{306}"]
  capital  | :letters  | ["Й", "И\u{306}"]
  dotted   | :letters  | ["й\u{323}", "и\u{323}\u{306}", "и\u{306}\u{323}"]
  latin    | :letters  | ["ü", "u\u{308}"]
  digit    | :digits   | ["5"]
  arabic   | :digits   | ["\u{661}"]
  unequal  | none      | ["≠", "=\u{338}"]
  stop     | none      | ["."]
  hyphen   | none      | ["-", "\u{2010}", "\u{2011}"]
  dash     | none      | ["\u{2013}"]
  minus    | none      | ["\u{2212}"]
}

const invisibles: List<Text> = [
  "",
  "",
  "\u{AD}",
  "\u{200C}",
  "\u{200D}",
  "\u{2060}",
  "\u{FEFF}\u{AD}",
]

data Typing { way: u8, before: u8, after: u8 }
data Typed { sign: Sign, in_text: Typing, in_passage: Typing }

fn pick(ways: [Text], way: u8) -> Text { ways[Int(way) % ways.size] }

fn Typing.of(self, sign: Sign) -> Text {
  pick(invisibles, @before) + pick(sign.ways, @way) + pick(invisibles, @after)
}

// Checks `protected_spans` against a search of what a reader sees, which knows nothing of typing.
fn expect_places(document: [Typed], passage: [Typed]) {
  (seen, wanted) = (one_space_at_a_time(document), one_space_at_a_time(passage))
  signs = seen.map(it => it.sign)
  var expected = List.filled(seen.size, false)
  for end in wanted.size..=seen.size {
    start = end - wanted.size
    splits_run = [start, end].any(at => {
      0 < at < signs.size and signs[at].run is not none and signs[at - 1].run == signs[at].run
    })

    if signs[start..end] == wanted.map(it => it.sign) and not splits_run {
      for at in start..end { expected[at] = true }
    }
  }

  text = seen.map(it => it.in_text.of(it.sign)).join("")
  passages: List<Text> = [wanted.map(it => it.in_passage.of(it.sign)).join("")]
  if not expected.has(true) {
    expect protected_spans(text, false, passages) fails PassageNotFound { index: 0 }
    return
  }

  spans = protected_spans(text, false, passages)
  var done = 0
  for index, typed in seen {
    start = done + pick(invisibles, typed.in_text.before).size
    for byte in start..start + pick(typed.sign.ways, typed.in_text.way).size {
      expect spans.any(span => span.start <= byte < span.end) == expected[index]
    }

    done += typed.in_text.of(typed.sign).size
  }
}

fn one_space_at_a_time(typed: [Typed]) -> List<Typed> {
  typed.chunks_by(it => it.sign).flat_map(run => {
    copy if run[0].sign is :space { run[..1] } else { run }
  })
}

type Passage = List<Typed> where 1 <= it.size <= 5

test "a passage matches just where it reads the same" (
  passage: Passage,
  between: List<List<Typed>>,
) {
  expect_places(between.join(passage), passage)
}

test "one sign matches another only if a reader sees the same" {
  typing = Typing { way: u8(each(0..3)), before: 0, after: 0 }
  (in_text, in_passage) = (typing, Typing { ..typing, way: u8(each(0..3)) })
  expect_places(
    [Typed { sign: each(Sign.all), in_text, in_passage }],
    [Typed { sign: each(Sign.all), in_text, in_passage }],
  )
}
