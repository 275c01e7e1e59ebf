// Finding the letters that each saved choice was made for. Versions of the service have cut words
// in different places, so a choice keeps its own letters as a word, however they'd be cut today.
import unicode
import ./characters
import ./decisions { Decision }
import ./document { Document }
import ./words { Word }

// A choice as it's saved and listed, with the letters that it was made for. It `is_replaced` while
// a later choice spells those.
pub data SavedChoice { at: Int, word: Word, latin: Text, is_replaced: Bool }

// `by_word` has the choices that apply, under the starts of their words, and `listed` has them all.
pub data Placed { by_word: Map<Int, Decision>, listed: List<SavedChoice> }

// Finds each choice's letters from the position that it was made at, and makes them a word of the
// document.
pub fn place(by_position: Map<Int, Decision>, edit document: Document) -> Placed {
  // No choice is dropped.
  claim every at, choice in by_position { is_listed(result.listed, at, choice) }

  // Each has a word that's just its letters, unless another has the word in which they start.
  claim every saved in result.listed { has_word(document.words, result.by_word, saved) }

  // One that's saved at the start of its word is there unaltered.
  claim every saved in result.listed {
    if not saved.is_replaced and saved.at == saved.word.start {
      identical(result.by_word.get(saved.at), by_position.get(saved.at))
    }
  }

  // Of two choices that share letters, the later one is for a whole word where the other is for a
  // piece of it, or else leaves out a mark before the word. So in this order it comes first.
  found = with_letters(by_position, document).sorted_by(it => (it.word.start, -it.at))
  var choices = Map<Int, Decision>(), words = List<Word>(), placed = List<SavedChoice>()
  for index, saved in found {
    invariant placed.size == index
    invariant every done, it in placed { it.at == found[done].at and it.latin == found[done].latin }
    invariant every word in words { document.could_be_word(word) and choices.has(word.start) }
    invariant if words.last() is some(last) {
      every later in found[index..] { last.start <= later.word.start }
    }

    invariant every it in placed { has_word(words, choices, it) }
    invariant every it in placed { words.last() is some(last) and it.word.start < last.end }

    is_replaced = words.last() is some(last) and saved.word.start < last.end
    placed.push(SavedChoice { ..saved, is_replaced })
    if is_replaced { continue }

    words.push(saved.word)
    choices[saved.word.start] = without_marks(by_position[saved.at], document, saved)
  }

  document.keep(words)
  Placed { by_word: choices, listed: placed }
}

spec fn is_listed(list: [SavedChoice], at: Int, choice: Decision) -> Bool {
  any saved in list { saved.at == at and saved.latin == choice.latin }
}

spec fn has_word(words: [Word], choices: Map<Int, Decision>, saved: SavedChoice) -> Bool {
  any word in words {
    choices.has(word.start)
      and word.start <= saved.word.start < word.end
      and (saved.is_replaced or word == saved.word)
  }
}

fn with_letters(choices: Map<Int, Decision>, source: Document) -> List<SavedChoice> {
  claim every at, choice in choices { is_listed(result, at, choice) }
  claim every saved in result { source.could_be_word(saved.word) }

  var found = List<SavedChoice>()
  for at, choice in choices {
    word = letters_from(source, at, choice.letter_count()) else panic("a choice has no letters")
    found.push(SavedChoice { at, word, latin: choice.latin, is_replaced: false })
  }

  found
}

// The stretch from `at` that reads as `count` characters, less any marks before its first letter.
// It's none if that couldn't be a word.
fn letters_from(source: Document, at: Int, count: Int) -> Word? {
  claim if result is some(word) { at <= word.start and source.could_be_word(word) }

  chars = source.chars
  var visible = "", end = at
  for next in at..=chars.size {
    if next == chars.size
        or source.is_protected[next]
        or not characters.continues_word(chars[next], chars.get(next + 1)) {
      end = next
      break
    }

    if characters.is_joiner(chars[next]) { continue }
    visible.push_char(chars[next])
    if unicode.is_letter(chars[next]) and unicode.nfc(visible).char_count() > count { break }
    end = next + 1
  }

  word = Word { start: at + (try chars[at..end].find_where(unicode.is_letter)), end }
  if source.could_be_word(word) { word } else { none }
}

// The mark in ▪️Цирк was once part of the word. It now stays in the text, so it mustn't be in the
// spelling too.
fn without_marks(choice: Decision, source: Document, saved: SavedChoice) -> Decision {
  if saved.at == saved.word.start { return choice }

  marks = characters.text_of(source.chars[saved.at..saved.word.start])
  Decision { ..choice, latin: choice.latin.trim_prefix(marks) }
}
