// Letter rules, and the mechanical conversion of a word by them.
import json { Json }
import unicode
import ./casing { Capitals, Casing }

const longest_rule = 4  // in Cyrillic letters
const max_suggestions = 8

pub fn is_cyrillic(letter: Char) -> Bool {
  unicode.is_letter(letter) and unicode.script(letter) is :cyrillic
}

// Whether the text is all small Cyrillic letters, as the linguists' tables are written.
pub fn is_small_cyrillic(text: Str) -> Bool {
  text.char_list().all(letter => is_cyrillic(letter) and not unicode.is_upper(letter))
}

// Besides letters and accents, an alphabet may use apostrophes, and a name a hyphen or a space.
pub fn is_latin(text: Str) -> Bool {
  text.char_list().all(char => {
    is_accent(char)
      or (unicode.is_letter(char) and not is_cyrillic(char))
      or char is '\'' | '’' | '-' | ' '
  })
}

pub fn is_accent(char: Char) -> Bool { unicode.category(char) is :nonspacing_mark }

pub fn is_word_char(char: Char) -> Bool {
  unicode.is_letter(char) or is_accent(char) or casing.is_joiner(char)
}

// Whether a word goes on with `char`. A soft hyphen at the end of a line shows, so it's left
// outside.
pub fn continues_word(char: Char, next: Char?) -> Bool {
  if casing.is_joiner(char) {
    next is some(after) and is_word_char(after)
  } else {
    is_word_char(char)
  }
}

// Looks past any accents and joiners.
pub fn ends_with_letter(chars: [Char]) -> Bool {
  chars.last_where(char => unicode.is_letter(char) or not is_word_char(char)) is some(last)
    and unicode.is_letter(last)
}

// These look the same. A dash isn't one.
pub fn is_hyphen(char: Char) -> Bool { char is '-' | '\u{2010}' | '\u{2011}' }

// Word processors end a paragraph with \r alone, and break a line or a page with \u{B} or \u{C}.
pub fn is_line_end(char: Char) -> Bool {
  char is '\n' | '\r' | '\u{B}' | '\u{C}' | '\u{85}' | '\u{2028}' | '\u{2029}'
}

pub type Letters = Text
  where 1 <= it.char_count() <= longest_rule and is_small_cyrillic(it),
    "must be 1 to 4 small Cyrillic letters"

// This may be empty, as for ъ and ь.
pub type LatinLetters = Text
  where it.char_count() <= 16 and is_latin(it), "must be at most 16 Latin letters"

pub type Spellings = List<LatinLetters> where 1 <= it.size <= 8, "must list 1 to 8 spellings"

// A letter is in doubt if it has several spellings, or if `is_doubtful` marks it as a sign of a
// borrowed word. A rule that's `at_start` only applies at the start of a word, where it comes
// first.
pub data LetterRule is Json {
  cyrillic: Letters,
  latin: Spellings,
  is_doubtful: Bool = false,
  at_start: Bool = false,
}

pub type Position = word_start | inside_word

// The letters that one rule converts, or one letter that has no rule and stays as it is.
pub data Segment { size: Int, spellings: List<Text>, is_doubtful: Bool }

pub type Alphabet {
  start_rules: Map<List<Char>, LetterRule>,
  rules: Map<List<Char>, LetterRule>,
  latin_letters: Set<Char>,
  pub readonly capitals: Capitals,
}

pub fn Alphabet.new(rules: [LetterRule], capitals: Capitals) -> Alphabet {
  small = rules.flat_map(rule => rule.latin.flat_map(latin => unicode.nfc(latin).char_list()))
  Alphabet {
    start_rules: by_letters(rules.filter(rule => rule.at_start)),
    rules: by_letters(rules.filter(rule => not rule.at_start)),
    latin_letters: Set.of(small + small.map(letter => capitals.of(letter))),
    capitals,
  }
}

fn by_letters(rules: [LetterRule]) -> Map<List<Char>, LetterRule> {
  Map.of(rules, rule => (rule.cyrillic.char_list(), rule))
}

// Cuts a word into segments from the left, each time by the longest rule that matches.
pub fn Alphabet.segments(self, word: Str, position: Position = :word_start) -> List<Segment> {
  @cut(casing.fold(word).char_list(), position)
}

// The same, for letters that are already folded.
pub fn Alphabet.cut(self, letters: [Char], position: Position) -> List<Segment> {
  var segments = List<Segment>(), at = 0
  while at < letters.size {
    segment = @first_segment(letters[at..], if at == 0 { position } else { :inside_word })
    at += segment.size
    segments.push(segment)
  }

  segments
}

fn Alphabet.first_segment(self, letters: [Char], position: Position) -> Segment {
  for size in reverse 1..=min(longest_rule, letters.size) {
    rule = @rule_for(letters[..size], position) else continue
    spellings = rule.latin.map(latin => unicode.nfc(latin))
    return Segment { size, spellings, is_doubtful: rule.is_doubtful or spellings.size > 1 }
  }

  Segment { size: 1, spellings: ["{letters[0]}"], is_doubtful: true }
}

fn Alphabet.rule_for(self, letters: [Char], position: Position) -> read LetterRule? {
  if position is :word_start and @start_rules.get(letters) is some(rule) { return rule }
  @rules.get(letters)
}

// Whether the letter rules can produce this Latin letter, small or as a capital.
pub fn Alphabet.has(self, letter: Char) -> Bool { @latin_letters.has(letter) }

// Converts a word by the letter rules alone. Returns none if any of its letters is in doubt.
pub fn Alphabet.convert(self, word: Str, position: Position = :word_start) -> Text? {
  segments = @segments(word, position)
  if segments.any(segment => segment.is_doubtful) { return none }
  @write(segments, casing.of_each_letter(word))
}

// All that the letter rules allow for a word, as in "(s|ts)irk".
pub fn Alphabet.pattern(self, word: Str) -> Text {
  @write(@segments(word), casing.of_each_letter(word))
}

// Keeps each capital where it was. `casings` has one for each letter.
pub fn Alphabet.write(self, segments: [Segment], casings: [Casing]) -> Text {
  var latin = "", at = 0
  for segment in segments {
    own = casings[at..at + segment.size]
    if segment.spellings is [only] {
      latin.add(@capitals.apply_each(own, only))
    } else {
      latin.add("({segment.spellings.map(it => @capitals.apply_each(own, it)).sorted().join("|")})")
    }

    at += segment.size
  }

  latin
}

// Some of the spellings that the letter rules allow, starting with each rule's first. They keep a
// first capital, and capitals in a row.
pub fn Alphabet.suggestions(self, word: Str) -> List<Text> {
  casings =
    casing.of_each_letter(word).map<Casing>(it => if it is :capitalized { :small } else { it })
  var starts: List<Text> = [""], at = 0
  for segment in @segments(word) {
    spellings =
      segment.spellings.map(it => @capitals.apply_each(casings[at..at + segment.size], it))
    starts = starts.flat_map(start => spellings.map(latin => start + latin))
    starts.truncate(max_suggestions)
    at += segment.size
  }

  cased = starts.map(latin => @capitals.apply(casing.casing_of(word), latin))
  Set.of(cased.filter(latin => not latin.is_empty() and is_latin(latin))).keys()
}
