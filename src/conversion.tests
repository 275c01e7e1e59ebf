import ./samples { sample_rules }

fn converted(text: Str) -> Conversion { Conversion(Rulebook(sample_rules()), Document(text, [])) }

fn doubts(text: Str) -> List<Doubt?> { converted(text).occurrences.map(it => it.doubt) }

test "plain words are converted, and doubtful ones wait as written" {
  conversion = converted("Ол циркке, Абайға барды.")
  expect conversion.text() == "Ol циркке, Абайға bardy."
  expect conversion.open_count() == 2
}

test "a capital makes a name only inside a sentence" {
  expect doubts("Ол Абайға барды. Ана ЗАҢ А. цех")
    == [none, :name, none, none, none, none, :letters]
  expect doubts("І. тарау") == [:numeral, none]
}

test "a name is also in doubt at the start of a sentence and in a heading" {
  expect doubts("АБАЙ\nАбайдың үйі. Ол Абайға абай") == [:name, :name, none, none, :name, none]
}

test "an exception is carried to the forms that fit the tables, and no others" {
  conversion = converted("КОМПЬЮТЕР компьютерлерге компьютерші және Қазақстанның")
  expect conversion.text() == "KOMPİUTER kompiuterlerge компьютерші jäne Qazaqstannyñ"
  expect conversion.open_count() == 1
}

expect converted("").text() == ""
