import ./samples { document_of }

fn first_words(text: Str) -> List<Text> {
  source = document_of(text)
  source.words.filter(word => starts_sentence(source, word)).map(word => source.written(word))
}

test "a sentence starts after a stop or a line break" {
  expect first_words("Бір екі. — Үш, Төрт! Бес\n1) Алты") == ["Бір", "Үш", "Бес", "Алты"]
  expect first_words("Ақын А. Ермеков 1.5 Гц т.б. Астана") == ["Ақын"]
}

test "a word's context is its sentence" {
  source = document_of("Бір. Ақын А. Ермеков келді! Үш\nТөрт")
  expect around(source, source.words[3]) == Sentence { start: 5, text: "Ақын А. Ермеков келді!" }
  expect around(source, source.words[5]).text == "Үш"
  expect around(source, source.words[6]).text == "Төрт"
}

test "a very long sentence is cut short" {
  source = document_of("ат ".repeat(1000))
  expect around(source, source.words[500]).text.char_count() == 602
}
