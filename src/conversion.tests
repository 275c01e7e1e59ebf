import unicode
import ./characters
import ./samples { answered, converted, latin_i }

fn doubts(text: Str) -> List<Doubt?> { converted(text).occurrences.map(it => it.doubt) }

test "plain words are converted, and doubtful ones wait as written" {
  conversion = converted("Ол циркке, Абайға барды.")
  expect conversion.text() == "Ol циркке, Абайға bardy."
  expect conversion.open_count() == 2
}

test "a capital makes a name only inside a sentence" {
  expect doubts("Ол Абайға барды. Ана ЗАҢ А. цех")
    == [none, :name, none, none, none, none, :letters]
  expect doubts("І. тарау") == [:numeral, none]
}

expect converted("ХУІІІ ғасыр, ІУ тарау, хіх ғасыр").text() == "ХУІІІ ğasyr, ІУ tarau, хіх ğasyr"
expect converted("210 х 297 мм, 10 см х 20 см").text() == "210 х 297 mm, 10 sm х 20 sm"

expect converted("▪\u{FE0F}Жоба").text() == "▪\u{FE0F}Joba"

test "the letter rules never respell a Roman numeral, however it's typed" {
  units = ["", "I", "II", "III", "IV", "V", "VI", "VII", "VIII", "IX"]
  numerals = List.filled_by(39, i => "X".repeat((i + 1) / 10) + units[(i + 1) % 10])
  (ten, five, one) = (each("X", "Х"), each("V", "Ү", "У"), each("I", "І"))
  (three, two) = (each("III", "Ш"), each("II", "П"))
  typed = numerals.map(numeral => {
    joined = numeral.replace("III", three).replace("II", two)
    joined.replace("X", ten).replace("V", five).replace("I", one)
  })

  // A small letter by itself, and үш, are words.
  small = typed.map(it => unicode.lower(it)).filter(it => {
    it.char_count() > 1 and not it.contains("ш") and not it.contains("п")
  })

  text = (typed + small).join(each(", ", ". "))
  expect converted(text).text() == text
}

test "small letters after a numeral are treated as if they followed a hyphen" {
  numeral = each("ХІХ", "ХХ", "ҮІІ", "ХУІІІ", "ІУ", "ХП", "ҮШ", "Х\u{AD}Х", "II", "ХIХ", "IУ")
  small = each("ғ", "ғасырда", "ші", "і", "i", "цех", "хх", "х", "ға\u{AD}сыр", "и\u{306}")
  (before, after) = (each("", "ол "), each("", ". Абай", " 5"))
  between = each("", "\u{AD}")
  answers = answered(each([], [("Хуііі", "XVIII"), ("ғасыр", "q"), ("Ххғасыр", "z")]))

  apart = converted("{before}{numeral}-{between}{small}{after}", answers)
  joined = converted("{before}{numeral}{between}{small}{after}", answers)
  expect joined.text() == apart.text().replace("-", "")
  expect joined.forms == apart.forms
  expect joined.occurrences.map(it => it.doubt) == apart.occurrences.map(it => it.doubt)
}

test "a word stays whole unless it begins with a numeral of two capitals or more" {
  word = each("Іші", "Хат", "І\u{AD}ші", "ІШкі", "ХАТқа", "ХХҒ", "хіхғ", "ғХХғ", "ХІ\u{301}ғ")
  expect converted(word).forms.map(it => it.written) == [word]
}

test "a numeral with small letters is asked about whole if it has another Latin letter" {
  word = each("XIXғ", "ХVғ", "ХХғa", "ХХғi\u{301}")  // The X, V, a and i are Latin.
  expect converted(word).text() == word and converted(word).open_count() == 1
}

test "a times sign stays, however it's spaced" {
  (before, after) = (each("3", "3 ", "3,5\u{A0}", "3 mm "), each("4", " 4", "\u{A0} 4"))
  text = "{before}{each("х", "Х")}{after}"
  expect converted(text).text() == text and converted(text).open_count() == 0
}

test "a temperature stays, whatever is around it and whatever is answered about С" {
  number = each("10", "-4,5 ", "+3\u{A0}", "(", "")
  (after, converted_after) =
    each(("", ""), (".", "."), ("/сағ", "/sağ"), ("-қа", "-qa"), ("\n", "\n"))
  answers = answered(each([], [("С", "Z")], [("с", "z")]))
  conversion = converted("{number}°С{after}", answers)
  expect conversion.text() == "{number}°С{converted_after}" and conversion.open_count() == 0
}

expect converted("С 5° С 5°с 5°СУ 5°С\u{AD}У 5°К").text() == "S 5° S 5°s 5°SU 5°SU 5°K"

expect converted("үш у іш уу ІС СУ 5-і").text() == "üş u ış uu IS SU 5-ı"

test "a name is also in doubt at the start of a sentence and in a heading" {
  expect doubts("АБАЙ\nАбайдың үйі. Ол Абайға абай") == [:name, :name, none, none, :name, none]
}

test "an exception is carried to the forms that fit the tables, and no others" {
  conversion = converted("КОМПЬЮТЕР компьютерлерге компьютерші және Қазақстанның")
  expect conversion.text() == "KOMPİUTER kompiuterlerge компьютерші jäne Qazaqstannyñ"
  expect conversion.open_count() == 1
}

expect converted("").text() == ""

test "an answer is carried to the forms that fit the tables, and no others" {
  conversion =
    converted("Цирк ЦИРККЕ цирктерімізде циркуль цирклар циркітер", answered([("цирк", "sirk")]))
  expect conversion.text() == "Sirk SİRKKE sirkterımızde циркуль цирклар циркітер"
}

test "a stem in capitals keeps them before a suffix in small letters" {
  expect converted("ЕҰФ ЕҰФқа ҚАЗАҚСТАНның", answered([("еұф", "eūf")])).text()
    == "EŪF EŪFqa QAZAQSTANnyñ"
}

test "a soft hyphen neither lets an answer into another word nor keeps it from a form" {
  expect converted("цирк\u{AD}ач цир\u{AD}кке цирк\u{AD}ус", answered([("цирк", "circ")])).text()
    == "цирк\u{AD}ач circke цирк\u{AD}ус"
}

test "an answer about a name leaves words in small letters alone" {
  expect converted("Розаға ал роза", answered([("Роза", "Rosa")])).text() == "Rosağa al roza"
}

test "a longer stem comes first, and an answer before an exception for the same stem" {
  expect converted("цин цинге цинмен", answered([("цин", "qin"), ("цинге", "singe")])).text()
    == "qin singe qinmen"
  expect converted("компьютерге", answered([("компьютер", "computer")])).text() == "computerge"
}

table Line     | text: Str {
  plain        | "Ол келді"
  with_name    | "ол Абайға барды"
  unclosed     | "ол «бір"
  unclosed_too | "ол \"бір"
}

test "each line is converted as it would be alone, however lines end" (lines: List<Line>) {
  line_end = each("\n", "\r\n", "\r", "\u{B}", "\u{C}", "\u{85}", "\u{2028}", "\u{2029}")
  expect converted(lines.map(line => line.text).join(line_end)).text()
    == lines.map(line => converted(line.text).text()).join(line_end)
}

test "an invisible character inside a word changes nothing about it" {
  invisible = each("\u{AD}", "\u{AD}\u{AD}", "\u{200C}", "\u{200D}", "\u{2060}", "\u{FEFF}")
  chars = "Цирк келді. Ол Абайға циркуль, ЦИРКТЕР алия компьютерге ХУІ".char_list()
  at = each(1..chars.size)
  if not chars[at - 1..at + 1].all(unicode.is_letter) { return }

  answers = answered([("цирк", "circ")])
  plain = converted(characters.text_of(chars), answers)
  broken = converted(
    characters.text_of(chars[..at]) + invisible + characters.text_of(chars[at..]),
    answers,
  )
  expect broken.text().replace(invisible, "") == plain.text()
  expect broken.occurrences.map(it => it.doubt) == plain.occurrences.map(it => it.doubt)
  expect broken.forms.map(it => it.readings) == plain.forms.map(it => it.readings)
}

test "it never matters which of a word's і are typed as a Latin i" {
  word = each(
    "білімі",
    "ІС",
    "Ісі",
    "ЦИРКІМІЗДІ",
    "циркіміз",
    "Әлібекті",
    "ӘЛІБЕКті",
    "компьютерлерің",
    "кі\u{AD}тапті",
    "αсі",
    "ба\u{301}сі",
    "ХІІ",
    "ХУІІ",
    "хіх",
    "ІУ",
    "іш",
  )

  latin_bits = each(0..8)  // one for each і
  var typed = "", seen = 0
  for char in word.chars {
    is_latin = char is 'і' | 'І' and (latin_bits >> seen) & 1 == 1
    typed.push_char(if not is_latin { char } else if char == 'і' { 'i' } else { 'I' })
    if char is 'і' | 'І' { seen += 1 }
  }

  answers = answered(each([], [("цирк", "sirk"), ("Әлібек", "Älibek"), ("αсі", "q")]))
  (plain, mixed) = (converted("{word} {word}", answers), converted("{typed} {typed}", answers))
  expect mixed.text() == plain.text().replace(word, typed)
  expect mixed.occurrences == plain.occurrences and mixed.open_count() == plain.open_count()
  expect mixed.forms.map(it => it.readings) == plain.forms.map(it => it.readings)
}

test "a word with no Cyrillic letter comes out as it was typed, whatever is answered" {
  text = each("i", "I", "ii", "II.", "Iii", "5-i", "i\u{AD}i", "αi", "Wi-Fi")
  conversion =
    converted("ел {text} ел-{text}", answered([("і", "q"), ("іі", "q"), ("i", "q"), ("ii", "q")]))
  expect conversion.text() == "el {text} el-{text}" and conversion.open_count() == 0
}

test "no other Latin letter is taken for a Cyrillic one, and beside one an i stays too" {
  other = each("a", "c", "e", "o", "p", "x", "y", "H", "ə", "ı", "İ", "í", "i\u{301}", "ï")
  word = latin_i("б[i]р{other}қ")
  conversion = converted(word, answered([("бір", "q")]))
  expect conversion.text() == word and conversion.open_count() == 1
  expect conversion.forms[0].readings.all(it => it.stem.starts_with(latin_i("б[i]р")))
}
