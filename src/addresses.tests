import ./protection { protected }

// However these are strung together, they make no sign of an address, and put no hyphen after a
// Latin letter and before a Cyrillic one.
table Part | text: Str {
  name     | "Нұр-Сұлтан"
  domain   | "пошта.қаз"
  latin    | "e-gov.kz"
  mixed    | "қаз-gov"
  number   | "5-ші"
  path     | "/а?б=1"
  bracket  | "(а)"
  almost   | "аww.а:/аwwwа"
}

table AddressSign | text: Str {
  scheme          | "://"
  web             | "www."
  capitalized_web | "Www."
  capital_web     | "WWW."
  mixed_web       | "wWw."
  mail            | "@"
}

// An address's last letter, and the suffix after it.
table Suffixed | last: Str  | suffix: Str {
  plain        | "z"        | "-те"
  capitals     | "Z"        | "-ТЕ"
  accented     | "é"        | "-ге"
  accent_apart | "e\u{301}" | "-ге"
  soft_hyphens | "z\u{AD}"  | "-\u{AD}те"
  unbreakable  | "z"        | "\u{2011}те"
  twice        | "z"        | "-те,kz-те"
}

table Gap  | text: Str {
  space    | " "
  no_break | "\u{A0}"
  tab      | "\t"
  line_end | "\r\n"
}

// What's before an address's first sign may have a hyphen of any kind.
data Address { lead: Suffixed?, signs: Signs, suffixed: Suffixed? }
type Signs = List<(AddressSign, List<Part>)> where 1 <= it.size <= 3
data Stretch { parts: List<Part>, address: Address?, gap: Gap }

fn text_of(parts: [Part]) -> Text { parts.map(part => part.text).join("") }

test "just the addresses are protected, up to their suffixes" (stretches: List<Stretch>) {
  var text = "", expected = List<Text>()
  for stretch in stretches {
    start = text.size
    text.add(text_of(stretch.parts))
    if stretch.address is some(address) {
      if address.lead is some(lead) { text.add(lead.last + lead.suffix) }
      for (sign, parts) in address.signs { text.add(sign.text + text_of(parts)) }
      text.add(address.suffixed?.last else "")
      expected.push(text[start..])
      text.add(address.suffixed?.suffix else "")
    }

    text.add(stretch.gap.text)
  }

  expect protected(each(text, text.trim()), protects_quotations: each(true, false)) == expected
}

test "a suffix ends an address just if its Latin i is taken for і" {
  (lead, end) = (each("", "\u{AD}"), each("", ".", "-gov", " info"))
  suffix = each("iне", "IНЕ", "iiш", "i\u{AD}ң", "iнi")
  expect protected("a@b.kz-{lead}{suffix}{end}") == ["a@b.kz"]

  // The e and the n are Latin too.
  address = "a@b.kz-{lead}{each("i", "info", "iнe", "inе", "i\u{301}не", "i.қаз", "i5ш")}"
  expect protected(address) == [address]
}
