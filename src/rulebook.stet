// The official rules: as the linguists supply them, and made ready for use.
import json { Json }
import unicode
import ./casing { Capitals }
import ./characters
import ./letters { Alphabet, LatinLetters, LetterRule }
import ./suffixes { Suffix, Table }
import ./typing

pub const longest_word = 100  // in letters

// A single letter, such as an initial, would otherwise be the stem of many unrelated words.
const shortest_stem_with_ending = 2

pub type Label = Text where 1 <= it.char_count() <= 200

pub type Spelling = Text where is_spelling(it), "must be 1 to 400 Latin letters"

pub fn is_spelling(text: Str) -> Bool {
  text.char_count() <= 4 * longest_word
    and characters.is_latin(text)
    and text.char_list().any(characters.is_word_char)
    and text.trim() == text
}

type OneLetter = Text
  where it.char_count() == 1 and characters.is_latin(it), "must be one Latin letter"

type SuffixLetters = Text
  where 1 <= it.char_count() <= 16 and characters.is_small_cyrillic(it),
    "must be 1 to 16 small Cyrillic letters"

type LetterSet = Text
  where it.char_count() <= 100 and characters.is_small_cyrillic(it),
    "must be at most 100 small Cyrillic letters"

pub type CyrillicStem = Text
  where 1 <= it.char_count() <= longest_word and it.char_list().all(characters.is_cyrillic),
    "must be 1 to 100 Cyrillic letters"

pub data CapitalRule is Json { small: OneLetter, capital: OneLetter }

// Without `latin`, the letter rules spell the suffix.
pub data SuffixRule is Json {
  cyrillic: SuffixLetters,
  after: LetterSet = "",
  latin: LatinLetters? = none,
}

type SuffixRules = List<SuffixRule> where it.size <= 200, "must have at most 200 suffixes"
pub data SuffixTable is Json { name: Label, suffixes: SuffixRules }
pub data Exception is Json { cyrillic: CyrillicStem, latin: Spelling }

type LetterRules = List<LetterRule> where 1 <= it.size <= 1000, "must have 1 to 1,000 rules"
type CapitalRules = List<CapitalRule> where it.size <= 100, "must have at most 100 letters"
type SuffixTables = List<SuffixTable> where it.size <= 12, "must have at most 12 tables"
pub type Exceptions = List<Exception> where it.size <= 20_000, "must have at most 20,000 stems"

pub data Rules is Json {
  name: Label,
  letters: LetterRules,
  capitals: CapitalRules = [],
  suffix_tables: SuffixTables = [],
  exceptions: Exceptions = [],
}

// `field` is the path of the rule at fault, such as `letters[3]`.
pub data BadRules { field: Text, fault: Fault }
pub type Fault = repeated | doubtful_suffix

// Its spellings have a letter such as ü as one character, however the linguists typed it.
pub type Rulebook {
  pub readonly alphabet: Alphabet,
  tables: List<Table>,
  exceptions: Map<Text, Text>,
}

// Whether the table has just the suffixes that were supplied, each after the same letters.
spec fn is_table_of(supplied: SuffixTable, table: Table) -> Bool {
  table.suffixes.size == supplied.suffixes.size and every index, suffix in table.suffixes {
    suffix.letters == supplied.suffixes[index].cyrillic.char_list()
      and suffix.after == supplied.suffixes[index].after.char_list()
  }
}

// Stored rules come through here each time they're used, so a new check must pass on those too.
pub fn Rulebook.new(rules: Rules) -> Rulebook {
  claim if succeeds {
    result.tables.size == rules.suffix_tables.size
      and every index, table in result.tables { is_table_of(rules.suffix_tables[index], table) }
  }

  check_distinct("letters", rules.letters.map(rule => "{rule.cyrillic} {rule.at_start}"))
  check_distinct("capitals", rules.capitals.map<Text>(rule => rule.small))
  check_distinct("exceptions", rules.exceptions.map(rule => as_stem(rule.cyrillic)))

  special = Map.of(rules.capitals, it => (it.small.char_list()[0], it.capital.char_list()[0]))
  alphabet = Alphabet(rules.letters, Capitals { special })
  var tables = List<Table>(), exceptions = Map<Text, Text>()
  for index, table in rules.suffix_tables {
    tables.push(spell_table(alphabet, table, "suffix_tables[{index}]"))
  }

  for exception in rules.exceptions {
    exceptions[as_stem(exception.cyrillic)] = unicode.nfc(exception.latin)
  }

  Rulebook { alphabet, tables, exceptions }
}

fn check_distinct(field: Str, keys: [Text]) {
  if first_repeat(keys) is some(index) {
    fail BadRules { field: "{field}[{index}]", fault: :repeated }
  }
}

// The position of the first key that's the same as an earlier one.
pub fn first_repeat(keys: [Text]) -> Size? {
  var seen = Set<Text>()
  for index, key in keys {
    if seen.has(key) { return index }
    seen.add(key)
  }

  none
}

// A suffix can't be in doubt, or an answer about a stem wouldn't settle the words that end in it.
fn spell_table(alphabet: Alphabet, table: SuffixTable, field: Str) -> Table {
  claim if succeeds { is_table_of(table, result) }

  var spelled = List<Suffix>()
  for index, rule in table.suffixes {
    latin: Text? = if rule.latin is some(given) {
      unicode.nfc(given)
    } else {
      alphabet.convert(rule.cyrillic, :inside_word)
    }

    spelled.push(Suffix {
      letters: rule.cyrillic.char_list(),
      after: rule.after.char_list(),
      latin: latin
        else fail BadRules { field: "{field}.suffixes[{index}]", fault: :doubtful_suffix },
    })
  }

  Table { suffixes: spelled }
}

// As in a dictionary, a stem with a capital is a name, and fits only words that begin with one. A
// stem in small letters fits words with any capitals.
pub fn as_stem(text: Str) -> Text {
  if casing.casing_of(text) is :small { typing.fold(text) } else { as_name(typing.fold(text)) }
}

pub fn as_name(stem: Str) -> Text { Capitals {}.apply(:capitalized, stem) }

pub fn is_name(stem: Str) -> Bool { casing.casing_of(stem) is not :small }

// One way to read a word: a stem, and the Latin spelling of what follows it.
pub data Reading { stem: Text, ending: Text }

// Whether the word is this stem and then an ending that the tables allow. A name only fits a word
// with a capital, and a stem of one letter takes no ending.
pub spec fn Rulebook.is_form_of(self, word: Str, stem: Str) -> Bool {
  any size in 0..=typing.fold(word).char_list().size { @splits_at(word, size, stem) }
}

spec fn Rulebook.splits_at(self, word: Str, size: Int, stem: Str) -> Bool {
  folded = typing.fold(word).char_list()
  0 <= size <= folded.size
    and (size >= 2 or size == folded.size)
    and suffixes.is_ending(@tables, 0, folded, size)
    and (stem == characters.text_of(folded[..size])
      or (casing.has_capital(word) and stem == as_name(characters.text_of(folded[..size]))))
}

// Words that read the same, as they do with і and with a Latin i, are forms of the same stems.
pub proof fn typing_changes_no_stem(book: Rulebook, word: Str, retyped: Str, stem: Str) {
  require typing.as_read(word) == typing.as_read(retyped)
  require casing.has_capital(word) == casing.has_capital(retyped)
  claim book.is_form_of(word, stem) == book.is_form_of(retyped, stem)
}

// Stems of the same size have the same ending.
pub spec fn is_longest_first(readings: [Reading]) -> Bool {
  every later in 0..readings.size {
    every earlier in 0..later {
      (a, b) = (readings[earlier], readings[later])
      a.stem.char_count() > b.stem.char_count()
        or (a.stem.char_count() == b.stem.char_count() and a.ending == b.ending)
    }
  }
}

// The word's readings, from the most specific: a longer stem first, and a name before the same stem
// in small letters. So the first is the whole word.
pub fn Rulebook.readings(self, word: Str) -> List<Reading> {
  claim every reading in result { @is_form_of(word, reading.stem) }
  claim every stem: Text {
    if @is_form_of(word, stem) {
      any reading in result { reading.stem == stem }
    }
  }

  claim is_longest_first(result)
  claim not result.is_empty()

  folded = typing.fold(word).char_list()
  may_be_name = casing.casing_of(word) is not :small
  var readings = List<Reading>()
  for size, latin in reverse suffixes.endings(@tables, folded) {
    invariant every reading in readings {
      @is_form_of(word, reading.stem) and reading.stem.char_count() >= size
    }

    invariant every longer in size..=folded.size {
      every stem: Text {
        if @splits_at(word, longer, stem) {
          any reading in readings { reading.stem == stem }
        }
      }
    }

    ending = latin else continue
    if size < min(shortest_stem_with_ending, folded.size) { continue }

    stem = characters.text_of(folded[..size])
    if may_be_name and as_name(stem) != stem {
      readings.push(Reading { stem: as_name(stem), ending })
    }

    readings.push(Reading { stem, ending })
  }

  proof suffixes.ending_may_be_empty(@tables, 0, folded)
  prove @splits_at(word, folded.size, characters.text_of(folded[..folded.size]))
  readings
}

pub fn Rulebook.exception(self, stem: Str) -> read Text? { @exceptions.get(stem) }

// Spells a word by one of its readings, given the stem's spelling. A stem may be in capitals when
// its ending isn't, as in АҚШтың.
pub fn Rulebook.inflect(self, word: Str, stem_spelling: Str, reading: Reading) -> Text {
  written_stem = typing.as_read(word).char_list().first_items(reading.stem.char_count())
  is_in_capitals = casing.casing_of(characters.text_of(written_stem)) is :all_capitals
  stem =
    @alphabet.capitals.apply(if is_in_capitals { :all_capitals } else { :small }, stem_spelling)
  @alphabet.capitals.apply(casing.casing_of(word), stem + reading.ending)
}
