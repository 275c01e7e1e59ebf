// A document's text and its words. All positions here count characters.
import unicode
import ./characters
import ./numbers
import ./rulebook { longest_word }
import ./spans { Span, covers }
import ./typing

// One occurrence of a word. It's known by where it starts.
pub data Word { start: Size, end: Size } where start < end

// Only `words` are ever converted, so the second claim is what keeps everything else as written.
pub type Document {
  pub readonly chars: List<Char>,
  is_protected: List<Bool>,
  splits_numerals: Bool,
  pub readonly words: List<Word>,
}
  claim @is_protected.size == @chars.size
  claim every word in @words { is_free_letters(@chars, @is_protected, word) }
  claim every index in 1..@words.size { @words[index - 1].end <= @words[index].start }
  // So a run of letters with no Cyrillic one among them is never respelled.
  claim every word in @words { has_cyrillic(@chars, word) }
  claim every at in 0..@chars.size {
    if is_plain_letter(@chars, at) { @is_protected[at] or is_in_word(@words, at) }
  }

spec fn is_free_letters(chars: [Char], is_protected: [Bool], word: Word) -> Bool {
  word.end <= chars.size and word.end <= is_protected.size and every at in word.start..word.end {
    characters.is_word_char(chars[at]) and not is_protected[at]
  }
}

// Whether one of the spans, which count bytes, has the character at this position.
spec fn is_in_span(chars: [Char], at: Int, spans: [Span]) -> Bool {
  0 <= at <= chars.size and covers(spans, chars[..at].sum(char => char.utf8_size()))
}

// Whether there's a Cyrillic letter at this position that can't be part of a number.
spec fn is_plain_letter(chars: [Char], at: Int) -> Bool {
  char = chars.get(at) else return false
  characters.is_cyrillic(char)
    and char is not 'х' | 'Х' | 'І' | 'Ү'
    and (char != 'С' or chars.get(at - 1) != '°')
}

spec fn has_cyrillic(chars: [Char], word: Word) -> Bool {
  word.end <= chars.size and chars[word.start..word.end].any(characters.is_cyrillic)
}

spec fn is_in_word(words: [Word], at: Int) -> Bool {
  any word in words { word.start <= at < word.end }
}

// Unless it `splits_numerals`, ХІХғ is one word.
pub fn Document.new(text: Str, protected: [Span], splits_numerals: Bool) -> Document {
  claim result.chars == text.char_list()

  // No word has a protected character, and none of the rest of the Cyrillic text is overlooked.
  claim every word in result.words {
    every at in word.start..word.end { not is_in_span(result.chars, at, protected) }
  }

  claim every at in 0..result.chars.size {
    if is_plain_letter(result.chars, at) {
      is_in_span(result.chars, at, protected) or is_in_word(result.words, at)
    }
  }

  // `keep` goes by this.
  claim every at in 0..result.chars.size {
    result.is_protected[at] == is_in_span(result.chars, at, protected)
  }

  chars = text.char_list()
  is_protected = protected_chars(text, chars, protected)
  words = find_words(chars, is_protected, 0, chars.size, splits_numerals)
  Document { words, chars, is_protected, splits_numerals }
}

// The stretch from `at` that reads as `count` characters, less any marks before its first letter.
// It's none if that couldn't be a word.
pub fn Document.letters_from(self, at: Int, count: Int) -> Word? {
  claim if result is some(word) { at <= word.start and @could_be_word(word) }

  var visible = "", end = at
  for next in at..=@chars.size {
    if next == @chars.size
        or @is_protected[next]
        or not characters.continues_word(@chars[next], @chars.get(next + 1)) {
      end = next
      break
    }

    if characters.is_joiner(@chars[next]) { continue }
    visible.push_char(@chars[next])
    if unicode.is_letter(@chars[next]) and unicode.nfc(visible).char_count() > count { break }
    end = next + 1
  }

  word = Word { start: at + (try @chars[at..end].find_where(unicode.is_letter)), end }
  if @could_be_word(word) { word } else { none }
}

pub fn Document.could_be_word(self, word: Word) -> Bool {
  claim result == (is_free_letters(@chars, @is_protected, word) and has_cyrillic(@chars, word))

  word.end <= @chars.size
    and @chars[word.start..word.end].all(characters.is_word_char)
    and @chars[word.start..word.end].any(characters.is_cyrillic)
    and not @is_protected[word.start..word.end].has(true)
}

// Makes each of these a word, and finds the others between them.
pub fn Document.keep(edit self, kept: [Word]) {
  proved require every word in kept { @could_be_word(word) }
  proved require every index in 1..kept.size { kept[index - 1].end <= kept[index].start }
  claim every word in kept { @words.has(word) }
  claim @chars == old @chars and @is_protected == old @is_protected

  if kept.all(word => @words.get(@words.partition_point(it => it.start < word.start)) == word) {
    return
  }

  var words = List<Word>(), done = 0
  for word in kept {
    invariant every found in words {
      found.end <= done
        and is_free_letters(@chars, @is_protected, found)
        and has_cyrillic(@chars, found)
    }

    invariant every at in 0..done {
      if is_plain_letter(@chars, at) { @is_protected[at] or is_in_word(words, at) }
    }

    words.append(find_words(@chars, @is_protected, done, word.start, @splits_numerals))
    words.push(word)
    done = word.end
  }

  words.append(find_words(@chars, @is_protected, done, @chars.size, @splits_numerals))
  @words = words
}

fn protected_chars(text: Str, chars: [Char], spans: [Span]) -> List<Bool> {
  claim result.size == chars.size
  claim every at in 0..chars.size { result[at] == is_in_span(chars, at, spans) }

  var by_byte = List.filled(text.size, false), by_char = List<Bool>(), byte = 0
  for index, span in spans {
    invariant every other, is_marked in by_byte { is_marked == covers(spans[..index], other) }

    for at in span.start..span.end { by_byte[at] = true }
  }

  for char in chars {
    by_char.push(by_byte[byte])
    byte += char.utf8_size()
  }

  by_char
}

// A word is a run of letters with a Cyrillic one among them, unless it's part of a number.
fn find_words(
  chars: [Char],
  is_protected: [Bool],
  from: Size,
  to: Size,
  splits_numerals: Bool,
) -> List<Word> {
  require is_protected.size == chars.size and from <= to <= chars.size
  claim every word in result { from <= word.start and word.end <= to }
  claim every word in result { is_free_letters(chars, is_protected, word) }
  claim every word in result { has_cyrillic(chars, word) }
  claim every index in 1..result.size { result[index - 1].end <= result[index].start }
  claim every at in from..to {
    if is_plain_letter(chars, at) { is_protected[at] or is_in_word(result, at) }
  }

  var words = List<Word>(), start: Int = from
  for end in from..to + 1 {
    invariant from <= start <= end
    invariant every word in words { from <= word.start and word.end <= to }
    invariant every at in start..min(end, to) {
      characters.is_word_char(chars[at]) and not is_protected[at]
    }

    invariant every word in words {
      word.end <= start and is_free_letters(chars, is_protected, word) and has_cyrillic(chars, word)
    }

    invariant every at in from..min(start, to) {
      if is_plain_letter(chars, at) { is_protected[at] or is_in_word(words, at) }
    }

    if end < to and characters.is_word_char(chars[end]) and not is_protected[end] {
      // A mark belongs to what it follows, such as a bullet or a digit, so it can't begin a word.
      if unicode.is_letter(chars[end]) { continue }
      if start < end and characters.continues_word(chars[end], chars[..to].get(end + 1)) {
        continue
      }
    }

    if start < end {
      var run = Word { start, end }
      if splits_numerals and split_numeral(chars, run) is some((numeral, rest)) {
        if is_convertible(chars, numeral) { words.push(numeral) }
        run = rest
      }

      if is_convertible(chars, run) { words.push(run) }
    }

    start = end + 1
  }

  words
}

// Parts a numeral of two capitals or more from the small letters that follow it, as in ХІХғ. Any
// joiners between them are in neither.
fn split_numeral(chars: [Char], run: Word) -> (Word, Word)? {
  claim if result is some((numeral, rest)) {
    numeral.start == run.start
      and numeral.end <= rest.start
      and rest.end == run.end
      and every at in numeral.end..rest.start { not unicode.is_letter(chars[at]) }
  }

  word = chars[run.start..run.end]
  small = try word.find_where(char => unicode.is_letter(char) and not unicode.is_upper(char))
  if word[..small].count(unicode.is_letter) < 2 { return none }

  last =
    try word[..small].find_last_where(char => unicode.is_letter(char) or characters.is_accent(char))
  numeral = Word { start: run.start, end: run.start + last + 1 }
  if not numbers.is_numeral(chars[numeral.start..numeral.end], chars[numeral.end..]) { return none }
  if typing.as_typed(characters.text_of(word)).chars.any(characters.is_other_latin) { return none }
  (numeral, Word { start: run.start + small, end: run.end })
}

// Whether the letter at this position is the only one after a numeral, as the ғ of ХІХғ is.
pub fn Document.is_alone_after_numeral(self, at: Size) -> Bool {
  from = (@chars[..at].find_last_where(char => not characters.is_word_char(char)) else -1) + 1
  start = from + (@chars[from..at].find_where(unicode.is_letter) else return false)
  @splits_numerals
    and split_numeral(@chars, Word { start, end: at + 1 }) is some((_, rest))
    and rest.start == at
}

fn is_convertible(chars: [Char], run: Word) -> Bool {
  claim every at in run.start..run.end {
    if is_plain_letter(chars, at) { result }
  }

  letters = chars[run.start..run.end]
  letters.any(characters.is_cyrillic)
    and not numbers.stays(chars.get(run.start - 1), letters, chars[run.end..])
}

pub fn Document.written(self, word: Word) -> Text {
  characters.text_of(@chars[word.start..word.end])
}

pub fn Document.has_overlong_word(self) -> Bool {
  @words.any(word => word.end - word.start > longest_word)
}
