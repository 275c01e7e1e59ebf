fn suffix(cyrillic: Str, latin: Str, after: Str = "") -> Suffix {
  Suffix { letters: cyrillic.char_list(), after: after.char_list(), latin }
}

const kazakh = [
  Table { suffixes: [suffix("тер", "ter", after: "кт"), suffix("лер", "ler", after: "еі")] },
  Table { suffixes: [suffix("і", "ı")] },
  Table { suffixes: [suffix("ге", "ge", after: "р"), suffix("не", "ne", after: "і")] },
]

fn shown(word: Str) -> List<Text> {
  var splits = List<Text>()
  for stem_size, ending in endings(kazakh, word.char_list()) {
    if ending is some(latin) { splits.push("{stem_size}+{latin}") }
  }

  splits
}

test "an ending is a chain of suffixes, and may skip a table" {
  expect shown("цирктеріне") == ["4+terıne", "7+ıne", "8+ne", "10+"]
  expect shown("цирктерге") == ["4+terge", "7+ge", "9+"]
}

test "a suffix doesn't fit out of order, twice, after the wrong letter or with no stem" {
  expect shown("циркілер") == ["5+ler", "8+"]
  expect shown("циркіі") == ["5+ı", "6+"]
  expect shown("цирклер") == ["7+"]
  expect shown("і") == ["1+"]
}
