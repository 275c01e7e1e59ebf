// Letter rules, and the mechanical conversion of a word by them.
import json { Json }
import unicode
import ./casing { Capitals, Casing }
import ./characters
import ./typing

const longest_rule = 4  // in Cyrillic letters
const max_suggestions = 8

pub type Letters = Text
  where 1 <= it.char_count() <= longest_rule and characters.is_small_cyrillic(it),
    "must be 1 to 4 small Cyrillic letters"

// This may be empty, as for ъ and ь.
pub type LatinLetters = Text
  where it.char_count() <= 16 and characters.is_latin(it), "must be at most 16 Latin letters"

pub type Spellings = List<LatinLetters> where 1 <= it.size <= 8, "must list 1 to 8 spellings"

// A letter is in doubt if it has several spellings, or if `is_doubtful` marks it as a sign of a
// borrowed word. A rule that's `at_start` only applies at the start of a word, where it comes
// first.
pub data LetterRule is Json {
  cyrillic: Letters,
  latin: Spellings,
  is_doubtful: Bool = false,
  at_start: Bool = false,
}

pub type Position = word_start | inside_word

// The letters that one rule converts, or one letter that has no rule and stays as it is.
pub data Segment { size: Int, spellings: List<Text>, is_doubtful: Bool }

pub type Alphabet {
  start_rules: Map<List<Char>, LetterRule>,
  rules: Map<List<Char>, LetterRule>,
  latin_letters: Set<Char>,
  pub readonly capitals: Capitals,
}

pub fn Alphabet.new(rules: [LetterRule], capitals: Capitals) -> Alphabet {
  small = rules.flat_map(rule => rule.latin.flat_map(latin => unicode.nfc(latin).char_list()))
  Alphabet {
    start_rules: by_letters(rules.filter(rule => rule.at_start)),
    rules: by_letters(rules.filter(rule => not rule.at_start)),
    latin_letters: Set.of(small + small.map(letter => capitals.of(letter))),
    capitals,
  }
}

fn by_letters(rules: [LetterRule]) -> Map<List<Char>, LetterRule> {
  Map.of(rules, rule => (rule.cyrillic.char_list(), rule))
}

// Cuts a word into segments from the left, each time by the longest rule that matches.
pub fn Alphabet.segments(self, word: Str, position: Position = :word_start) -> List<Segment> {
  @cut(typing.fold(word).char_list(), position)
}

// The same, for letters that are already folded.
pub fn Alphabet.cut(self, letters: [Char], position: Position) -> List<Segment> {
  var segments = List<Segment>(), at = 0
  while at < letters.size {
    segment = @first_segment(letters[at..], if at == 0 { position } else { :inside_word })
    at += segment.size
    segments.push(segment)
  }

  segments
}

fn Alphabet.first_segment(self, letters: [Char], position: Position) -> Segment {
  for size in reverse 1..=min(longest_rule, letters.size) {
    rule = @rule_for(letters[..size], position) else continue
    spellings = rule.latin.map(latin => unicode.nfc(latin))
    return Segment { size, spellings, is_doubtful: rule.is_doubtful or spellings.size > 1 }
  }

  Segment { size: 1, spellings: ["{letters[0]}"], is_doubtful: true }
}

fn Alphabet.rule_for(self, letters: [Char], position: Position) -> read LetterRule? {
  if position is :word_start and @start_rules.get(letters) is some(rule) { return rule }
  @rules.get(letters)
}

// Whether the letter rules can produce this Latin letter, small or as a capital.
pub fn Alphabet.has(self, letter: Char) -> Bool { @latin_letters.has(letter) }

// Converts a word by the letter rules alone. Returns none if any of its letters is in doubt.
pub fn Alphabet.convert(self, word: Str, position: Position = :word_start) -> Text? {
  segments = @segments(word, position)
  if segments.any(segment => segment.is_doubtful) { return none }
  @write(segments, casing.of_each_letter(word))
}

// All that the letter rules allow for a word, as in "(s|ts)irk".
pub fn Alphabet.pattern(self, word: Str) -> Text {
  @write(@segments(word), casing.of_each_letter(word))
}

// Keeps each capital where it was. `casings` has one for each letter.
pub fn Alphabet.write(self, segments: [Segment], casings: [Casing]) -> Text {
  var latin = "", at = 0
  for segment in segments {
    own = casings[at..at + segment.size]
    if segment.spellings is [only] {
      latin.add(@capitals.apply_each(own, only))
    } else {
      latin.add("({segment.spellings.map(it => @capitals.apply_each(own, it)).sorted().join("|")})")
    }

    at += segment.size
  }

  latin
}

// Some of the spellings that the letter rules allow, starting with each rule's first. They keep a
// first capital, and capitals in a row.
pub fn Alphabet.suggestions(self, word: Str) -> List<Text> {
  casings =
    casing.of_each_letter(word).map<Casing>(it => if it is :capitalized { :small } else { it })
  var starts: List<Text> = [""], at = 0
  for segment in @segments(word) {
    spellings =
      segment.spellings.map(it => @capitals.apply_each(casings[at..at + segment.size], it))
    starts = starts.flat_map(start => spellings.map(latin => start + latin))
    starts.truncate(max_suggestions)
    at += segment.size
  }

  cased = starts.map(latin => @capitals.apply(casing.casing_of(word), latin))
  Set.of(cased.filter(latin => not latin.is_empty() and characters.is_latin(latin))).keys()
}
