// Putting new spellings in the places of a document's words, and the proof that the rest of its
// text comes out as it was.
import ./document { Document }
import ./words { Word }

spec fn end_of_first(words: [Word], count: Int) -> Int {
  if 1 <= count <= words.size { words[count - 1].end } else { 0 }
}

// The text up to the end of its first `count` words, with each of those replaced by its spelling.
spec fn respelled(chars: [Char], words: [Word], spellings: [List<Char>], count: Int) -> [Char] {
  decreases count

  if count < 1 or count > words.size or count > spellings.size { return [] }

  (from, to) = (end_of_first(words, count - 1), words[count - 1].start)
  between = if from <= to <= chars.size { chars[from..to] } else { [] }
  respelled(chars, words, spellings, count - 1) + between + spellings[count - 1]
}

// The document with each word replaced by its spelling, and all that's between them as it was.
pub spec fn respelled_as(document: Document, spellings: [List<Char>]) -> [Char] {
  (chars, words) = (document.chars, document.words)
  respelled(chars, words, spellings, words.size) + chars[end_of_first(words, words.size)..]
}

pub fn rewrite(document: Document, spellings: [List<Char>]) -> List<Char> {
  require spellings.size == document.words.size
  claim result == respelled_as(document, spellings)

  var out = List<Char>(), done = 0
  for index, word in document.words {
    out.extend(document.chars[done..word.start])
    out.extend(spellings[index])
    done = word.end
  }

  out.extend(document.chars[done..])
  out
}

spec fn has_stretch(chars: [Char], stretch: [Char]) -> Bool {
  any at in 0..=chars.size - stretch.size { chars[at..at + stretch.size] == stretch }
}

// However the words are spelled, a stretch that has none, such as a quotation or a number, comes
// out in one piece.
pub proof fn stretch_comes_out(document: Document, spellings: [List<Char>], from: Size, to: Size) {
  require spellings.size == document.words.size and from < to <= document.chars.size
  require every word in document.words { word.end <= from or to <= word.start }
  claim has_stretch(respelled_as(document, spellings), document.chars[from..to])

  (chars, words) = (document.chars, document.words)
  done = end_of_first(words, words.size)
  start = respelled(chars, words, spellings, words.size)
  if done <= from {
    stretch_of_end(start, chars, done, chars.size, from, to)
  } else {
    stretch_before_word(document, spellings, from, to, words.size)
  }
}

proof fn stretch_before_word(
  document: Document,
  spellings: [List<Char>],
  from: Size,
  to: Size,
  count: Int,
) {
  require spellings.size == document.words.size and from < to <= document.chars.size
  require every word in document.words { word.end <= from or to <= word.start }
  require 1 <= count <= document.words.size and to <= document.words[count - 1].start
  claim has_stretch(
    respelled(document.chars, document.words, spellings, count),
    document.chars[from..to],
  )
  decreases count

  (chars, words) = (document.chars, document.words)
  (done, next) = (end_of_first(words, count - 1), words[count - 1].start)
  start = respelled(chars, words, spellings, count - 1)
  if done <= from {
    stretch_of_end(start, chars, done, next, from, to)
  } else {
    stretch_before_word(document, spellings, from, to, count - 1)
  }
}

proof fn stretch_of_end(start: [Char], chars: [Char], low: Int, high: Int, from: Int, to: Int) {
  require 0 <= low <= from <= to <= high <= chars.size
  claim has_stretch(start + chars[low..high], chars[from..to])

  at = start.size + from - low
  prove (start + chars[low..high])[at..at + chars[from..to].size] == chars[from..to]
}
