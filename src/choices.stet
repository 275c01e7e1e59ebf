// Finding the letters that each saved choice was made for. Versions of the service have cut words
// in different places, so a choice keeps its own letters as a word, however they'd be cut today.
import ./decisions { Decision, Decisions, SavedChoice }
import ./document { Document, Word }

// Moves each choice to where its letters start, and makes those a word of the document. Two choices
// share letters only if a later version took them for a whole word again, or left out a mark before
// them. The one that was made then takes the other's place.
pub fn place(edit decisions: Decisions, edit document: Document) {
  // No choice is dropped.
  claim every at, choice in (old decisions).choices {
    any saved in decisions.saved_choices { saved.at == at and saved.latin == choice.latin }
  }

  // It spells a word that's just its letters, unless another spells the word in which they start.
  claim every saved in decisions.saved_choices {
    any word in document.words {
      decisions.choices.has(word.start)
        and word.start <= saved.word.start < word.end
        and (saved.is_replaced or word == saved.word)
    }
  }

  found = decisions.choices.map((at, choice) => {
    word = document.letters_from(at, choice.letter_count()) else panic("a choice has no letters")
    SavedChoice { at, word, latin: choice.latin, is_replaced: false }
  })

  var choices = Map<Int, Decision>(), words = List<Word>(), placed = List<SavedChoice>()
  for saved in found.sorted_by(it => (it.word.start, -it.at)) {
    is_replaced = words.last() is some(last) and saved.word.start < last.end
    placed.push(SavedChoice { ..saved, is_replaced })
    if is_replaced { continue }

    words.push(saved.word)
    choices[saved.word.start] = without_marks(decisions.choices[saved.at], document, saved)
  }

  document.keep(words)
  decisions.choices = choices
  decisions.saved_choices = placed
}

// The mark in ▪️Цирк was once part of the word. It now stays in the text, so it mustn't be in the
// spelling too.
fn without_marks(choice: Decision, source: Document, saved: SavedChoice) -> Decision {
  marks = document.text_of(source.chars[saved.at..saved.word.start])
  Decision { ..choice, latin: choice.latin.trim_prefix(marks) }
}
