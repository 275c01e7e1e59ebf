// Numbers that are typed with Cyrillic letters. Some stay as written, and only an editor can tell
// others from words, so those are asked about.
import unicode
import ./characters

// Whether a run of letters is part of a number, and stays as written with no question. It's given
// with the character before it and all the text after it.
pub fn stays(before: Char?, letters: [Char], after: [Char]) -> Bool {
  is_times_sign = letters is ['х' | 'Х'] and starts_number(after)
  is_celsius = letters is ['С'] and before == '°'
  is_times_sign or is_celsius or stays_as_numeral(letters, after)
}

fn starts_number(text: [Char]) -> Bool {
  text.first_where(char => not char.is_space() or characters.is_line_end(char)) is some(next)
    and next.is_digit()
}

fn stays_as_numeral(letters: [Char], after: [Char]) -> Bool {
  is_in_roman_capitals(letters) and not may_be_initial(letters, after)
}

// Whether the letters are taken for a Roman numeral. Any that doesn't stay is asked about, since
// "І." may number a chapter or be someone's initial, and ҮШ may be VIII or the word for three.
pub fn stays_or_is_asked_as_numeral(letters: [Char]) -> Bool {
  is_in_roman_capitals(letters) or is_in_look_alikes(letters)
}

// Kazakh typists often write Roman numerals with the Cyrillic Х, І and Ү, as in ХҮІІІ ғасыр.
fn is_in_roman_capitals(letters: [Char]) -> Bool {
  letters.all(char => char is 'Х' | 'І' | 'Ү' or char is 'I' | 'V' | 'X' | 'L' | 'C' | 'D' | 'M')
}

fn may_be_initial(letters: [Char], after: [Char]) -> Bool {
  letters.size == 1 and after.first() == '.'
}

// Small ш and п are left out, or үш would always be in doubt.
table as_roman(letter: Char) -> Str? {
  'Х' or 'х'               => "X"
  'Ү' or 'ү' or 'У' or 'у' => "V"
  'І' or 'і'               => "I"
  'I' or 'i'               => "I"  // the Latin letters
  'П'                      => "II"
  'Ш'                      => "III"
  else                     => none
}

// Whether the letters look like a well-formed Roman numeral. One small letter is a word or a
// suffix.
fn is_in_look_alikes(letters: [Char]) -> Bool {
  if letters is [only] and not unicode.is_upper(only) { return false }

  var roman = ""
  for letter in letters {
    if not characters.is_joiner(letter) { roman.add(as_roman(letter) else return false) }
  }

  units = roman[roman.bytes.skip(0, "X")..]
  units is "" | "I" | "II" | "III" | "IV" | "V" | "VI" | "VII" | "VIII" | "IX"
}
