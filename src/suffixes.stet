// Suffix tables, and the ways in which they split a word into a stem and an ending.
//
// The tables are in the order in which their suffixes follow a stem, such as plural, possessive and
// then case. An ending is at most one suffix from each table, in that order.

// `after` lists the letters that the suffix may follow. If it's empty, any will do.
pub data Suffix { letters: List<Char>, after: List<Char>, latin: Text }
pub data Table { suffixes: List<Suffix> }

// Whether the suffix stands at `at` in the word, after a letter that it may follow.
spec fn stands_at(suffix: Suffix, word: [Char], at: Int) -> Bool {
  1 <= at
    and at + suffix.letters.size <= word.size
    and word[at..at + suffix.letters.size] == suffix.letters
    and (suffix.after.is_empty() or suffix.after.has(word[at - 1]))
}

// Whether the word from `at` on is an ending that's made from the tables from `first` on.
pub spec fn is_ending(tables: [Table], first: Int, word: [Char], at: Int) -> Bool {
  decreases tables.size - first

  if first < 0 or first >= tables.size { return at == word.size }

  is_ending(tables, first + 1, word, at) or any suffix in tables[first].suffixes {
    stands_at(suffix, word, at) and is_ending(tables, first + 1, word, at + suffix.letters.size)
  }
}

pub proof fn ending_may_be_empty(tables: [Table], first: Size, word: [Char]) {
  claim is_ending(tables, first, word, word.size)
  decreases tables.size - first

  if first < tables.size { ending_may_be_empty(tables, first + 1, word) }
}

// For each size of stem, the Latin spelling of the rest of the word, or none if the rest isn't an
// ending. Of several ways to make an ending, the one that starts in the latest table spells it.
pub fn endings(tables: [Table], word: [Char]) -> List<Text?> {
  claim result.size == word.size + 1
  claim every at in 0..=word.size { (result[at] is not none) == is_ending(tables, 0, word, at) }

  var found = List.filled_by<Text?>(word.size + 1, at => if at == word.size { "" } else { none })
  for index in reverse 0..tables.size {
    // `found` has just the endings that can be made from the tables that are done.
    invariant every at in 0..=word.size {
      (found[at] is not none) == is_ending(tables, index, word, at)
    }

    found = List.filled_by(word.size + 1, at => {
      found[at] else ending_from(tables[index], word, at, found)
    })
  }

  found
}

// Spells the word from `at` on as one of this table's suffixes and then one of the later endings.
fn ending_from(table: Table, word: [Char], at: Size, later: [Text?]) -> Text? {
  require later.size == word.size + 1
  claim (result is not none) == any suffix in table.suffixes {
    stands_at(suffix, word, at) and later[at + suffix.letters.size] is not none
  }

  if at == 0 { return none }
  for suffix in table.suffixes {
    end = at + suffix.letters.size
    if end > word.size { continue }

    rest = later[end] else continue
    may_follow = suffix.after.is_empty() or suffix.after.has(word[at - 1])
    if may_follow and word[at..end] == suffix.letters { return suffix.latin + rest }
  }

  none
}
