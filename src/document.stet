// A document's text and its words. All positions here count characters.
import ./characters
import ./rulebook { longest_word }
import ./spans { Span, covers }
import ./words { Word, find_words, has_cyrillic, is_free_letters, is_in_word, is_plain_letter }

// Only `words` are ever converted, so the second claim is what keeps everything else as written.
pub type Document {
  pub readonly chars: List<Char>,
  pub readonly is_protected: List<Bool>,
  pub readonly splits_numerals: Bool,
  pub readonly words: List<Word>,
}
  claim @is_protected.size == @chars.size
  claim every word in @words { is_free_letters(@chars, @is_protected, word) }
  claim every index in 1..@words.size { @words[index - 1].end <= @words[index].start }
  // So a run of letters with no Cyrillic one among them is never respelled.
  claim every word in @words { has_cyrillic(@chars, word) }
  claim every at in 0..@chars.size {
    if is_plain_letter(@chars, at) { @is_protected[at] or is_in_word(@words, at) }
  }

// Whether one of the spans, which count bytes, has the character at this position.
spec fn is_in_span(chars: [Char], at: Int, spans: [Span]) -> Bool {
  0 <= at <= chars.size and covers(spans, chars[..at].sum(char => char.utf8_size()))
}

pub fn Document.new(text: Str, protected: [Span], splits_numerals: Bool) -> Document {
  claim result.chars == text.char_list()

  // No word has a protected character, and none of the rest of the Cyrillic text is overlooked.
  claim every word in result.words {
    every at in word.start..word.end { not is_in_span(result.chars, at, protected) }
  }

  claim every at in 0..result.chars.size {
    if is_plain_letter(result.chars, at) {
      is_in_span(result.chars, at, protected) or is_in_word(result.words, at)
    }
  }

  // `keep` goes by this.
  claim every at in 0..result.chars.size {
    result.is_protected[at] == is_in_span(result.chars, at, protected)
  }

  chars = text.char_list()
  is_protected = protected_chars(text, chars, protected)
  words = find_words(chars, is_protected, 0, chars.size, splits_numerals)
  Document { words, chars, is_protected, splits_numerals }
}

pub fn Document.could_be_word(self, word: Word) -> Bool {
  claim result == (is_free_letters(@chars, @is_protected, word) and has_cyrillic(@chars, word))

  word.end <= @chars.size
    and @chars[word.start..word.end].all(characters.is_word_char)
    and @chars[word.start..word.end].any(characters.is_cyrillic)
    and not @is_protected[word.start..word.end].has(true)
}

// Makes each of these a word, and finds the others between them.
pub fn Document.keep(edit self, kept: [Word]) {
  proved require every word in kept { @could_be_word(word) }
  proved require every index in 1..kept.size { kept[index - 1].end <= kept[index].start }
  claim every word in kept { @words.has(word) }
  claim @chars == old @chars and @is_protected == old @is_protected

  if kept.all(word => @words.get(@words.partition_point(it => it.start < word.start)) == word) {
    return
  }

  var words = List<Word>(), done = 0
  for word in kept {
    invariant every found in words {
      found.end <= done
        and is_free_letters(@chars, @is_protected, found)
        and has_cyrillic(@chars, found)
    }

    invariant every at in 0..done {
      if is_plain_letter(@chars, at) { @is_protected[at] or is_in_word(words, at) }
    }

    words.append(find_words(@chars, @is_protected, done, word.start, @splits_numerals))
    words.push(word)
    done = word.end
  }

  words.append(find_words(@chars, @is_protected, done, @chars.size, @splits_numerals))
  @words = words
}

fn protected_chars(text: Str, chars: [Char], spans: [Span]) -> List<Bool> {
  claim result.size == chars.size
  claim every at in 0..chars.size { result[at] == is_in_span(chars, at, spans) }

  var by_byte = List.filled(text.size, false), by_char = List<Bool>(), byte = 0
  for index, span in spans {
    invariant every other, is_marked in by_byte { is_marked == covers(spans[..index], other) }

    for at in span.start..span.end { by_byte[at] = true }
  }

  for char in chars {
    by_char.push(by_byte[byte])
    byte += char.utf8_size()
  }

  by_char
}

pub fn Document.written(self, word: Word) -> Text {
  characters.text_of(@chars[word.start..word.end])
}

pub fn Document.has_overlong_word(self) -> Bool {
  @words.any(word => word.end - word.start > longest_word)
}
