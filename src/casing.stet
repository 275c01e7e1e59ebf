// Capital and small letters, in both alphabets.
import unicode
import ./typing

// `capitalized` is any word that begins with a capital and isn't all capitals, such as ҚазМұнайГаз.
// A single capital letter counts as capitalized.
pub type Casing = small | capitalized | all_capitals

pub spec fn has_capital(word: Str) -> Bool {
  word.char_list().first_where(unicode.is_letter) is some(first) and unicode.is_upper(first)
}

pub fn casing_of(word: Str) -> Casing {
  claim (result is not :small) == has_capital(word)

  letters = word.char_list().filter(unicode.is_letter)
  if not (letters.first() is some(first) and unicode.is_upper(first)) { return :small }
  if letters.size > 1 and letters.all(unicode.is_upper) { :all_capitals } else { :capitalized }
}

// The casing of each character of the word as it reads. Two or more capitals in a row are
// `all_capitals`, whatever the rest of the word is.
pub fn of_each_letter(word: Str) -> List<Casing> {
  var casings = List<Casing>(), last_capital: Size? = none
  for at, char in typing.as_read(word).char_list() {
    if not unicode.is_upper(char) {
      casings.push(:small)
      if unicode.is_letter(char) { last_capital = none }
      continue
    }

    casings.push(if last_capital is none { :capitalized } else { :all_capitals })
    if last_capital is some(before) { casings[before] = :all_capitals }
    last_capital = at
  }

  casings
}

// The capital of each small letter for which Unicode's isn't right, as İ is of i in Kazakh.
pub data Capitals { special: Map<Char, Char> = Map() }

pub fn Capitals.of(self, letter: Char) -> Char {
  @special.get(letter) else unicode.upper_char(letter)
}

// Only ever raises letters, so a capital inside a spelling such as McDonald stays.
pub fn Capitals.apply(self, casing: Casing, spelling: Str) -> Text {
  claim result.char_list().size == spelling.char_list().size

  var cased = ""
  for index, letter in spelling.char_list() {
    is_raised = match casing {
      :small => false
      :capitalized => index == 0
      :all_capitals => true
    }

    cased.push_char(if is_raised { @of(letter) } else { letter })
  }

  cased
}

// Gives one rule's spelling the casings of the letters that it spells. If only some of those are
// capitals in a row, it goes letter by letter, or is all raised if it has another number of
// letters.
pub fn Capitals.apply_each(self, casings: [Casing], spelling: Str) -> Text {
  if not casings.has(:all_capitals) { return @apply(casings[0], spelling) }
  if spelling.char_count() != casings.size { return @apply(:all_capitals, spelling) }

  var cased = ""
  for index, letter in spelling.char_list() {
    cased.push_char(if casings[index] is :small { letter } else { @of(letter) })
  }

  cased
}

expect ["ат", "Ат", "АТ", "Я", "АҚШтың"].map(word => casing_of(word))
  == [:small, :capitalized, :all_capitals, :capitalized, :capitalized]

test "a spelling takes its word's capitals" {
  capitals = Capitals { special: Map.of_pairs([('i', 'İ')]) }
  expect capitals.apply(:small, "iPhone") == "iPhone"
  expect capitals.apply(:capitalized, "ilım") == "İlım"
  expect capitals.apply(:all_capitals, "ilım") == "İLIM"
}

test "a rule that spells a capital in a row and a small letter leaves the capital no small one" {
  expect Capitals {}.apply_each([:all_capitals, :small], "ya") == "Ya"
  expect Capitals {}.apply_each([:all_capitals, :small], "shch") == "SHCH"
}
