// Proves which decisions are reopened, when they were made under the rules `before` and the rules
// are now `after`. Nothing calls this code.
import unicode
import ./casing
import ./decisions { Decision }
import ./grounds { official, uses_letter }
import ./rulebook { Rulebook }

spec fn loses_a_letter(before: Rulebook, after: Rulebook, latin: Str) -> Bool {
  any letter: Char {
    uses_letter(latin, letter) and before.alphabet.has(letter) and not after.alphabet.has(letter)
  }
}

// Whether the word can be split at the same place under both rules, and the ending is spelled
// differently.
spec fn respells_an_ending(before: Rulebook, after: Rulebook, word: Str) -> Bool {
  any was in before.readings(word) {
    any now in after.readings(word) {
      now.stem.char_count() == was.stem.char_count() and now.ending != was.ending
    }
  }
}

// Whether the rules now give the word what the decision has `spelled` it as, or the decision leaves
// it as written.
spec fn needs_no_review(after: Rulebook, word: Str, latin: Str, spelled: Str) -> Bool {
  official(after, word).spelling() == spelled or word == latin
}

pub fn reopens_answer(before: Rulebook, after: Rulebook, stem: Str, latin: Str) -> Bool {
  spec is_changed =
    official(after, stem) != official(before, stem) or loses_a_letter(before, after, latin)
  spec spelled = after.alphabet.capitals.apply(casing.casing_of(stem), unicode.nfc(latin))
  claim result == (is_changed and not needs_no_review(after, stem, latin, spelled))

  // So an editor is never asked again about what they've just decided.
  claim if identical(before, after) { not result }

  Decision.for_stem(before, stem, latin).is_reopened(after, stem)
}

pub fn reopens_choice(before: Rulebook, after: Rulebook, word: Str, latin: Str) -> Bool {
  spec is_changed = official(after, word) != official(before, word)
    or loses_a_letter(before, after, latin)
    or respells_an_ending(before, after, word)
  claim result == (is_changed and not needs_no_review(after, word, latin, unicode.nfc(latin)))
  claim if identical(before, after) { not result }

  Decision.for_word(before, word, latin).is_reopened(after, word)
}
