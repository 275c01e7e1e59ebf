import ./protection { protected, protected_spans }

test "each style of quotation is protected, with its marks" {
  quotation = each("«бір»", "“бір”", "„бір“", "„бір”", `"бір"`, `" бір "`, `"бір!"`, "«бір\n\nекі»")
  expect protected("ол {quotation} деді, {quotation}-деді") == [quotation, quotation]
}

test "a quotation inside another doesn't end it" {
  quotation = each("«а «б» в»", "«а “б” в»", "“а „б“ в”", "„а „б“ в“", `"а "б" в"`, `""б" в"`)
  expect protected("ол {quotation} деді") == [quotation]
}

expect protected("ол „а “б” в” деді") == ["„а “б” в”"]

test "a name with one opening mark and two closing ones doesn't protect what follows" {
  text = `"Темір жолы" компаниясы" қоғамы құрылсын.` + "\n" + `"Самұрық" қоры" қоғамына берілсін.`
  expect protected(text) == [`"Темір жолы"`, `"Самұрық"`]
}

test "an inner quotation needn't begin with a letter or follow a space, and may take a suffix" {
  quotation = each(`"бұл "№ 5 мектеп" туралы"`, `"ол айтты:"кел" деді"`, `"а "б""`)
  expect protected("ол {quotation}ның үйі") == [quotation]
}

test "an unclosed quotation ends at the next closing mark of its kind, or with its line" {
  expect protected("ол «а «б» в\nекі «үш» төрт") == ["«а «б»", "«үш»"]
  expect protected("ол “а “б” в") == ["“а “б”"]
  expect protected("ол «а “б” в\nекі «үш» төрт") == ["«а “б” в", "«үш»"]
  expect protected("ол „а “б” в „г“ д") == ["„а “б” в „г“"]
  expect protected("ол \"а\nекі \"үш\" төрт") == ["\"а", "\"үш\""]
}

expect protected("ол «бір\rекі\rүш") == ["«бір"]

expect protected(`ол" Абай жолы" деді`) == [`" Абай жолы"`]

expect protected(`5" құбыр» және 7" құбыр”`).is_empty()

table Style    | opening: Str | closing: Str {
  angled       | "«"          | "»"
  curly        | "“"          | "”"
  low          | "„"          | "“"
  low_and_high | "„"          | "”"
  straight     | `"`          | `"`
}

table Plain | text: Str {
  word      | "сөз"
  number    | "1,5"
  dash      | "—"
  sentence  | "Иә!"
  paragraph | "сөз.\n\nСөз"
}

// What comes before a quotation's opening mark, what it begins with, and what follows its end.
table Lead | text: Str {
  space    | " "
  colon    | " сөз:"
  bracket  | " ("
}

table Start   | text: Str {
  word        | "сөз"
  digit       | "5 сөз"
  number_sign | "№ 5 сөз"
  dots        | "...сөз"
  ellipsis    | "…сөз"
  bracket     | "(сөз)"
  dash        | "— сөз"
  straight    | `"сөз"`
  curly       | "“сөз”"
}

table Tail | text: Str {
  bare     | ""
  suffix   | "ның"
  hyphen   | "-ның"
  stop     | "."
}

data Quoted { lead: Lead, style: Style, start: Start, inside: List<Piece>, tail: Tail }
type Piece = plain(Plain) | quoted(Quoted)

fn Quoted.with_marks(self) -> Text {
  "{@style.opening}{@start.text}{@inside.map(piece => piece.text()).join("")}{@style.closing}"
}

fn Piece.text(self) -> Text {
  match self {
    :plain(plain) => " {plain.text}"
    :quoted(quoted) => "{quoted.lead.text}{quoted.with_marks()}{quoted.tail.text}"
  }
}

test "just the quotations are protected, however they're nested" (pieces: List<Piece>) {
  expect protected(pieces.map(piece => piece.text()).join(""))
    == pieces.filter_map(piece => if piece is :quoted(quoted) { quoted.with_marks() } else { none })
}

data Company { name: Quoted, after: Plain, spare_marks: SpareMarks }
type SpareMarks = Int where 0 <= it <= 2

test "a closing mark that has nothing to close protects nothing" (companies: List<Company>) {
  (between, end) = (each("", " қоры"), each("", ",", "-ның"))
  var text = "", has_spare_low = false
  for company in companies {
    spare = (between + company.name.style.closing).repeat(company.spare_marks)

    // On one line, a spare “ and a spare ” would pair off.
    if has_spare_low and spare.contains("”") { text.add("\n") }
    if spare.contains("“") { has_spare_low = true }
    text.add(" {company.name.with_marks()}{spare}{end} {company.after.text}")
  }

  expect protected(text) == companies.map(company => company.name.with_marks())
}

table Neighbor | text: Str {
  space        | " "
  word         | "сөз"
  digit        | "5"
  comma        | ","
  hyphen       | "-"
  bracket      | ")"
  byte_order   | "\u{FEFF}"
  straight     | `"`
  opening      | "«"
  closing      | "»"
  low          | "„сөз“"
  low_and_high | "„сөз”"
}

type Curly = neighbor(Neighbor) | quoted(List<Curly>)

fn Curly.text(self) -> Text {
  match self {
    :neighbor(neighbor) => neighbor.text
    :quoted(inside) => "“{inside.map(it => it.text()).join("")}”"
  }
}

test "curly marks that pair off on a line protect all that's between them" (line: List<Curly>) {
  earlier = each("", "“сөз\n", "сөз“,\n", "\"сөз\n", "„а “б в“,\nг” д“\n")
  spans = protected_spans(earlier + line.map(it => it.text()).join(""), true, [])
  var start = earlier.size
  for part in line {
    end = start + part.text().size
    if part is :quoted(_) {
      expect spans.any(span => span.start <= start and end <= span.end)
    }

    start = end
  }
}

test "a ” pairs with no “ from an earlier line, and with none that's outside another" {
  expect protected("ол,“- бір\nекі” үш").is_empty()
  expect protected("ол,“- бір “екі” үш „төрт” бес") == ["“екі”", "„төрт”"]
}

table Measure | text: Str {
  inches      | `5"`
  suffixed    | `5"тен`
  seconds     | `43°15'30"с.е.`
  bracketed   | `(5)",`
}

table LastLetter | text: Str {
  cyrillic       | "з"
  latin          | "z"
  accented       | "и\u{306}"
  soft_hyphen    | "з\u{AD}"
}

// A straight quotation that follows a number, begins with anything and ends in a letter.
data Numbered { has_bracket: Bool, start: Neighbor, last: LastLetter }

test "a \" after a number opens just the quotations" (parts: List<(Measure?, Numbered)>) {
  var text = "", expected = List<Text>()
  for (measure, numbered) in parts {
    // Here a second " would end the quotation, and an unclosed « would run past it.
    start = if numbered.start is :straight | :opening { "" } else { numbered.start.text }
    quotation = "\"{start}сө{numbered.last.text}\""
    text.add("{measure?.text else ""} №1{if numbered.has_bracket { ")" } else { "" }}{quotation}, ")
    expected.push(quotation)
  }

  expect protected(text) == expected
}

test "a \" after a digit opens nothing unless the next on its line ends a word" {
  rest = each("\nекі\" үш", " екі\"ні", " екі\"\u{AD}ні", " екі.\" үш", "")
  expect not protected("5\" бір{rest}").any(it => it.contains("бір"))
}

// Each of these is one word. Marks face it, so there's no doubt about which way they go.
type Token = opening(Kind) | closing(Kind) | bare | line_start
type Kind = angled | straight | raised

fn Token.text(self, raised: Style) -> Text {
  match self {
    :opening(kind) => " {kind.style(raised).opening}сөз"
    :closing(kind) => " сөз{kind.style(raised).closing}"
    :bare => " сөз"
    :line_start => "\nсөз"
  }
}

fn Kind.style(self, raised: Style) -> Style {
  match self {
    :angled => :angled
    :straight => :straight
    :raised => raised
  }
}

fn depth(tokens: [Token], kind: Kind) -> Int {
  tokens.count(it => it == :opening(kind)) - tokens.count(it => it == :closing(kind))
}

// The last word of the quotation that opens at `first`.
fn last_quoted(tokens: [Token], first: Int, kind: Kind) -> Int {
  for last in first..tokens.size {
    if depth(tokens[first..last + 1], kind) == 0 { return last }
  }

  for last in first + 1..tokens.size {
    if tokens[last] == :closing(kind) { return last }
    if tokens[last] is :line_start { return last - 1 }
  }

  tokens.size - 1
}

type Tokens = List<Token> where 12 <= it.size <= 40

test "just the quoted words are protected, whichever closing marks are missing" (drawn: Tokens) {
  raised: Style = each(:curly, :low, :low_and_high)
  var tokens = List<Token>()
  for token in drawn {
    // Spare closing marks have their own test, so here one opens a quotation instead.
    tokens.push(
      if token is :closing(kind) and depth(tokens, kind) == 0 { :opening(kind) } else { token }
    )
  }

  var expected = List.filled(tokens.size, false)
  for first, token in tokens {
    :opening(kind) = token else continue
    for at in first..=last_quoted(tokens, first, kind) { expected[at] = true }
  }

  text = tokens.map(token => token.text(raised)).join("")
  spans = protected_spans(text, true, [])
  words = unicode.char_indices(text).filter(it => it.1 == 'ө')
  expect words.map(word => spans.any(span => span.start <= word.0 < span.end)) == expected
}
