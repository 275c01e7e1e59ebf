import ./decisions { Answer, Decision, Decisions }
import ./document { Document }
import ./rulebook { Rulebook }
import ./samples { sample_rules }

fn asked(text: Str, decisions: Decisions = Decisions {}) -> Text? {
  next_stem(Conversion(Rulebook(sample_rules()), Document(text, []), decisions))
}

test "the stem with the most open occurrences comes first, whatever their forms" {
  expect asked("цех цех циркке цирктер циркте") == "цирк"
  expect asked("цех цех цех цех циркке цирктер циркте") == "цех"
  expect asked("ел жер") is none
}

test "occurrences that have a choice don't count" {
  choices = Map.of_pairs([(0, Decision { latin: "seh" }), (4, Decision { latin: "seh" })])
  expect asked("цех цех цех цирк цирк", Decisions { choices }) == "цирк"
}

test "of equals, the shortest stem is asked about, and then the earliest" {
  expect asked("циркке") == "цирк"
  expect asked("цирк фото") == "цирк"
}

test "a stem has a capital only if it's in a name, and in no doubtful word without one" {
  expect asked("Циркке бар") == "цирк"
  expect asked("ол Абайға бар") == "Абай"
  expect asked("ол Циркке, циркке бар") == "цирк"
}

test "what isn't a stem isn't asked about again" {
  expect asked("ол Маратқа, Мараттан") == "Марат"
  expect asked("ол Сәлимге") == "Сәли"
  stems: Map<Text, Answer> = Map.of_pairs([("Сәли", :not_a_stem)])
  expect asked("ол Сәлимге", Decisions { stems }) == "Сәлим"
}
