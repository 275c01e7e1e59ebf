import ./protection { PassageNotFound, protected_spans }

fn protected(text: Str, passages: [Text] = [], protects_quotations: Bool = true) -> List<Text> {
  protected_spans(text, protects_quotations, passages).map(span => text[span.start..span.end])
}

test "each style of quotation is protected, with its marks" {
  quotation = each("«бір»", "“бір”", "„бір“", "„бір”", `"бір"`, `" бір "`, `"бір!"`, "«бір\n\nекі»")
  expect protected("ол {quotation} деді, {quotation}-деді") == [quotation, quotation]
}

test "a quotation inside another doesn't end it" {
  quotation = each("«а «б» в»", "«а “б” в»", "“а „б“ в”", "„а „б“ в“", `"а "б" в"`, `""б" в"`)
  expect protected("ол {quotation} деді") == [quotation]
}

expect protected("ол „а “б” в” деді") == ["„а “б” в”"]

test "a name with one opening mark and two closing ones doesn't protect what follows" {
  text = `"Темір жолы" компаниясы" қоғамы құрылсын.` + "\n" + `"Самұрық" қоры" қоғамына берілсін.`
  expect protected(text) == [`"Темір жолы"`, `"Самұрық"`]
}

test "an inner quotation needn't begin with a letter or follow a space, and may take a suffix" {
  quotation = each(`"бұл "№ 5 мектеп" туралы"`, `"ол айтты:"кел" деді"`, `"а "б""`)
  expect protected("ол {quotation}ның үйі") == [quotation]
}

test "an unclosed quotation ends at the next closing mark of its kind, or with its line" {
  expect protected("ол «а «б» в\nекі «үш» төрт") == ["«а «б»", "«үш»"]
  expect protected("ол “а “б” в") == ["“а “б”"]
  expect protected("ол «а “б” в\nекі «үш» төрт") == ["«а “б” в", "«үш»"]
  expect protected("ол „а “б” в „г“ д") == ["„а “б” в „г“"]
  expect protected("ол \"а\nекі \"үш\" төрт") == ["\"а", "\"үш\""]
}

expect protected("ол «бір\rекі\rүш") == ["«бір"]

expect protected(`ол" Абай жолы" деді`) == [`" Абай жолы"`]

expect protected(`5" құбыр» және 7" құбыр”`).is_empty()

test "a passage is protected wherever it stands as whole words" {
  expect protected("ел «ат» ел", ["ел"], protects_quotations: false) == ["ел", "ел"]
  expect protected("ел «ат» ел", ["ат» ел"]) == ["«ат» ел"]
  expect protected("қатар ат атқа", ["ат"]) == ["ат"]
  expect protected("а а а", ["а а"]) == ["а а а"]
  expect protected("ел", ["ел", "ат"]) fails PassageNotFound { index: 1 }
}

test "a passage may follow a symbol's mark, but not a letter's accent" {
  expect protected("ат ▪\u{FE0F}ат", ["ат"]) == ["ат", "ат"]
  expect protected("ат а\u{301}ат ат\u{301}", ["ат"]) == ["ат"]
}

test "a passage isn't part of a word that has a soft hyphen" {
  expect protected("ат\u{AD}а қа\u{AD}ат \u{AD}ат ат\u{AD}\n", ["ат"]) == ["ат", "ат"]
}

expect protected("ат \u{AD} ат", ["\u{AD}"]) fails PassageNotFound { index: 0 }

test "spans are in order, apart, and inside any text" (text: Text) {
  var done = -1
  for span in protected_spans(text, true, []) {
    expect span.start > done and text.slice(span.start, span.end) is not none
    done = span.end
  }
}

table Style    | opening: Str | closing: Str {
  angled       | "«"          | "»"
  curly        | "“"          | "”"
  low          | "„"          | "“"
  low_and_high | "„"          | "”"
  straight     | `"`          | `"`
}

table Plain | text: Str {
  word      | "сөз"
  number    | "1,5"
  dash      | "—"
  sentence  | "Иә!"
  paragraph | "сөз.\n\nСөз"
}

// What comes before a quotation's opening mark, what it begins with, and what follows its end.
table Lead | text: Str {
  space    | " "
  colon    | " сөз:"
  bracket  | " ("
}

table Start   | text: Str {
  word        | "сөз"
  digit       | "5 сөз"
  number_sign | "№ 5 сөз"
  dots        | "...сөз"
  ellipsis    | "…сөз"
  bracket     | "(сөз)"
  dash        | "— сөз"
  straight    | `"сөз"`
  curly       | "“сөз”"
}

table Tail | text: Str {
  bare     | ""
  suffix   | "ның"
  hyphen   | "-ның"
  stop     | "."
}

data Quoted { lead: Lead, style: Style, start: Start, inside: List<Piece>, tail: Tail }
type Piece = plain(Plain) | quoted(Quoted)

fn Quoted.with_marks(self) -> Text {
  "{@style.opening}{@start.text}{@inside.map(piece => piece.text()).join("")}{@style.closing}"
}

fn Piece.text(self) -> Text {
  match self {
    :plain(plain) => " {plain.text}"
    :quoted(quoted) => "{quoted.lead.text}{quoted.with_marks()}{quoted.tail.text}"
  }
}

test "just the quotations are protected, however they're nested" (pieces: List<Piece>) {
  expect protected(pieces.map(piece => piece.text()).join(""))
    == pieces.filter_map(piece => if piece is :quoted(quoted) { quoted.with_marks() } else { none })
}

data Company { name: Quoted, after: Plain, spare_marks: SpareMarks }
type SpareMarks = Int where 0 <= it <= 2

test "a closing mark that has nothing to close protects nothing" (companies: List<Company>) {
  (between, end) = (each("", " қоры"), each("", ",", "-ның"))
  var text = "", has_spare_low = false
  for company in companies {
    spare = (between + company.name.style.closing).repeat(company.spare_marks)

    // On one line, a spare “ and a spare ” would pair off.
    if has_spare_low and spare.contains("”") { text.add("\n") }
    if spare.contains("“") { has_spare_low = true }
    text.add(" {company.name.with_marks()}{spare}{end} {company.after.text}")
  }

  expect protected(text) == companies.map(company => company.name.with_marks())
}

table Neighbor | text: Str {
  space        | " "
  word         | "сөз"
  digit        | "5"
  comma        | ","
  hyphen       | "-"
  bracket      | ")"
  byte_order   | "\u{FEFF}"
  straight     | `"`
  opening      | "«"
  closing      | "»"
  low          | "„сөз“"
  low_and_high | "„сөз”"
}

type Curly = neighbor(Neighbor) | quoted(List<Curly>)

fn Curly.text(self) -> Text {
  match self {
    :neighbor(neighbor) => neighbor.text
    :quoted(inside) => "“{inside.map(it => it.text()).join("")}”"
  }
}

test "curly marks that pair off on a line protect all that's between them" (line: List<Curly>) {
  earlier = each("", "“сөз\n", "сөз“,\n", "\"сөз\n", "„а “б в“,\nг” д“\n")
  spans = protected_spans(earlier + line.map(it => it.text()).join(""), true, [])
  var start = earlier.size
  for part in line {
    end = start + part.text().size
    if part is :quoted(_) {
      expect spans.any(span => span.start <= start and end <= span.end)
    }

    start = end
  }
}

test "a ” pairs with no “ from an earlier line, and with none that's outside another" {
  expect protected("ол,“- бір\nекі” үш").is_empty()
  expect protected("ол,“- бір “екі” үш „төрт” бес") == ["“екі”", "„төрт”"]
}

table Measure | text: Str {
  inches      | `5"`
  suffixed    | `5"тен`
  seconds     | `43°15'30"с.е.`
  bracketed   | `(5)",`
}

table LastLetter | text: Str {
  cyrillic       | "з"
  latin          | "z"
  accented       | "и\u{306}"
  soft_hyphen    | "з\u{AD}"
}

// A straight quotation that follows a number, begins with anything and ends in a letter.
data Numbered { has_bracket: Bool, start: Neighbor, last: LastLetter }

test "a \" after a number opens just the quotations" (parts: List<(Measure?, Numbered)>) {
  var text = "", expected = List<Text>()
  for (measure, numbered) in parts {
    // Here a second " would end the quotation, and an unclosed « would run past it.
    start = if numbered.start is :straight | :opening { "" } else { numbered.start.text }
    quotation = "\"{start}сө{numbered.last.text}\""
    text.add("{measure?.text else ""} №1{if numbered.has_bracket { ")" } else { "" }}{quotation}, ")
    expected.push(quotation)
  }

  expect protected(text) == expected
}

test "a \" after a digit opens nothing unless the next on its line ends a word" {
  rest = each("\nекі\" үш", " екі\"ні", " екі\"\u{AD}ні", " екі.\" үш", "")
  expect not protected("5\" бір{rest}").any(it => it.contains("бір"))
}

// Each of these is one word. Marks face it, so there's no doubt about which way they go.
type Token = opening(Kind) | closing(Kind) | bare | line_start
type Kind = angled | straight | raised

fn Token.text(self, raised: Style) -> Text {
  match self {
    :opening(kind) => " {kind.style(raised).opening}сөз"
    :closing(kind) => " сөз{kind.style(raised).closing}"
    :bare => " сөз"
    :line_start => "\nсөз"
  }
}

fn Kind.style(self, raised: Style) -> Style {
  match self {
    :angled => :angled
    :straight => :straight
    :raised => raised
  }
}

fn depth(tokens: [Token], kind: Kind) -> Int {
  tokens.count(it => it == :opening(kind)) - tokens.count(it => it == :closing(kind))
}

// The last word of the quotation that opens at `first`.
fn last_quoted(tokens: [Token], first: Int, kind: Kind) -> Int {
  for last in first..tokens.size {
    if depth(tokens[first..last + 1], kind) == 0 { return last }
  }

  for last in first + 1..tokens.size {
    if tokens[last] == :closing(kind) { return last }
    if tokens[last] is :line_start { return last - 1 }
  }

  tokens.size - 1
}

type Tokens = List<Token> where 12 <= it.size <= 40

test "just the quoted words are protected, whichever closing marks are missing" (drawn: Tokens) {
  raised: Style = each(:curly, :low, :low_and_high)
  var tokens = List<Token>()
  for token in drawn {
    // Spare closing marks have their own test, so here one opens a quotation instead.
    tokens.push(
      if token is :closing(kind) and depth(tokens, kind) == 0 { :opening(kind) } else { token }
    )
  }

  var expected = List.filled(tokens.size, false)
  for first, token in tokens {
    :opening(kind) = token else continue
    for at in first..=last_quoted(tokens, first, kind) { expected[at] = true }
  }

  text = tokens.map(token => token.text(raised)).join("")
  spans = protected_spans(text, true, [])
  words = unicode.char_indices(text).filter(it => it.1 == 'ө')
  expect words.map(word => spans.any(span => span.start <= word.0 < span.end)) == expected
}

// However these are strung together, they make no sign of an address, and put no hyphen after a
// Latin letter and before a Cyrillic one.
table Part | text: Str {
  name     | "Нұр-Сұлтан"
  domain   | "пошта.қаз"
  latin    | "e-gov.kz"
  mixed    | "қаз-gov"
  number   | "5-ші"
  path     | "/а?б=1"
  bracket  | "(а)"
  almost   | "аww.а:/аwwwа"
}

table AddressSign | text: Str {
  scheme          | "://"
  web             | "www."
  capitalized_web | "Www."
  capital_web     | "WWW."
  mixed_web       | "wWw."
  mail            | "@"
}

// An address's last letter, and the suffix after it.
table Suffixed | last: Str  | suffix: Str {
  plain        | "z"        | "-те"
  capitals     | "Z"        | "-ТЕ"
  accented     | "é"        | "-ге"
  accent_apart | "e\u{301}" | "-ге"
  soft_hyphens | "z\u{AD}"  | "-\u{AD}те"
  unbreakable  | "z"        | "\u{2011}те"
  twice        | "z"        | "-те,kz-те"
}

table Gap  | text: Str {
  space    | " "
  no_break | "\u{A0}"
  tab      | "\t"
  line_end | "\r\n"
}

// What's before an address's first sign may have a hyphen of any kind.
data Address { lead: Suffixed?, signs: Signs, suffixed: Suffixed? }
type Signs = List<(AddressSign, List<Part>)> where 1 <= it.size <= 3
data Stretch { parts: List<Part>, address: Address?, gap: Gap }

fn text_of(parts: [Part]) -> Text { parts.map(part => part.text).join("") }

test "just the addresses are protected, up to their suffixes" (stretches: List<Stretch>) {
  var text = "", expected = List<Text>()
  for stretch in stretches {
    start = text.size
    text.add(text_of(stretch.parts))
    if stretch.address is some(address) {
      if address.lead is some(lead) { text.add(lead.last + lead.suffix) }
      for (sign, parts) in address.signs { text.add(sign.text + text_of(parts)) }
      text.add(address.suffixed?.last else "")
      expected.push(text[start..])
      text.add(address.suffixed?.suffix else "")
    }

    text.add(stretch.gap.text)
  }

  expect protected(each(text, text.trim()), protects_quotations: each(true, false)) == expected
}

test "a suffix ends an address just if its Latin i is taken for і" {
  (lead, end) = (each("", "\u{AD}"), each("", ".", "-gov", " info"))
  suffix = each("iне", "IНЕ", "iiш", "i\u{AD}ң", "iнi")
  expect protected("a@b.kz-{lead}{suffix}{end}") == ["a@b.kz"]

  // The e and the n are Latin too.
  address = "a@b.kz-{lead}{each("i", "info", "iнe", "inе", "i\u{301}не", "i.қаз", "i5ш")}"
  expect protected(address) == [address]
}

// No match begins or ends between two signs of the same run.
type Run = letters | digits

// What a reader sees, and the ways of typing it.
table Sign | run: Run? | ways: List<Text> {
  space    | none      | [" ", "\u{A0}", "\t", "\n", "\r\n", "  ", "\u{202F}", " \u{AD}\u{2028}"]
  i        | :letters  | ["и"]
  short_i  | :letters  | ["й", "и\u{306}", "и\u{AD}\u{306}"]
  capital  | :letters  | ["Й", "И\u{306}"]
  dotted   | :letters  | ["й\u{323}", "и\u{323}\u{306}", "и\u{306}\u{323}"]
  latin    | :letters  | ["ü", "u\u{308}"]
  digit    | :digits   | ["5"]
  arabic   | :digits   | ["\u{661}"]
  unequal  | none      | ["≠", "=\u{338}"]
  stop     | none      | ["."]
  hyphen   | none      | ["-", "\u{2010}", "\u{2011}"]
  dash     | none      | ["\u{2013}"]
  minus    | none      | ["\u{2212}"]
}

const invisibles: List<Text> = [
  "",
  "",
  "\u{AD}",
  "\u{200C}",
  "\u{200D}",
  "\u{2060}",
  "\u{FEFF}\u{AD}",
]

data Typing { way: u8, before: u8, after: u8 }
data Typed { sign: Sign, in_text: Typing, in_passage: Typing }

fn pick(ways: [Text], way: u8) -> Text { ways[Int(way) % ways.size] }

fn Typing.of(self, sign: Sign) -> Text {
  pick(invisibles, @before) + pick(sign.ways, @way) + pick(invisibles, @after)
}

// Checks `protected_spans` against a search of what a reader sees, which knows nothing of typing.
fn expect_places(document: [Typed], passage: [Typed]) {
  (seen, wanted) = (one_space_at_a_time(document), one_space_at_a_time(passage))
  signs = seen.map(it => it.sign)
  var expected = List.filled(seen.size, false)
  for end in wanted.size..=seen.size {
    start = end - wanted.size
    splits_run = [start, end].any(at => {
      0 < at < signs.size and signs[at].run is not none and signs[at - 1].run == signs[at].run
    })

    if signs[start..end] == wanted.map(it => it.sign) and not splits_run {
      for at in start..end { expected[at] = true }
    }
  }

  text = seen.map(it => it.in_text.of(it.sign)).join("")
  passages: List<Text> = [wanted.map(it => it.in_passage.of(it.sign)).join("")]
  if not expected.has(true) {
    expect protected_spans(text, false, passages) fails PassageNotFound { index: 0 }
    return
  }

  spans = protected_spans(text, false, passages)
  var done = 0
  for index, typed in seen {
    start = done + pick(invisibles, typed.in_text.before).size
    for byte in start..start + pick(typed.sign.ways, typed.in_text.way).size {
      expect spans.any(span => span.start <= byte < span.end) == expected[index]
    }

    done += typed.in_text.of(typed.sign).size
  }
}

fn one_space_at_a_time(typed: [Typed]) -> List<Typed> {
  typed.chunks_by(it => it.sign).flat_map(run => {
    copy if run[0].sign is :space { run[..1] } else { run }
  })
}

type Passage = List<Typed> where 1 <= it.size <= 5

test "a passage matches just where it reads the same" (
  passage: Passage,
  between: List<List<Typed>>,
) {
  expect_places(between.join(passage), passage)
}

test "one sign matches another only if a reader sees the same" {
  typing = Typing { way: u8(each(0..3)), before: 0, after: 0 }
  (in_text, in_passage) = (typing, Typing { ..typing, way: u8(each(0..3)) })
  expect_places(
    [Typed { sign: each(Sign.all), in_text, in_passage }],
    [Typed { sign: each(Sign.all), in_text, in_passage }],
  )
}
