import ./decisions { Answer, Decision, Decisions }
import ./rulebook { Rulebook }
import ./samples { answered, converted, sample_rules, with_letter }

fn asked(text: Str, decisions: Decisions = Decisions {}) -> Text? {
  match try next(converted(text, decisions)) {
    :stem(stem) => stem
    :choice(occurrence) => "at {occurrence.word.start}"
  }
}

test "the stem with the most open occurrences comes first, whatever their forms" {
  expect asked("цех цех циркке цирктер циркте") == "цирк"
  expect asked("цех цех цех цех циркке цирктер циркте") == "цех"
  expect asked("ел жер") is none
}

test "occurrences that have a choice don't count" {
  choice = Decision.for_word(Rulebook(sample_rules()), "цех", "seh")
  choices = Map.of_pairs([(0, choice), (4, choice)])
  expect asked("цех цех цех цирк цирк", Decisions { choices }) == "цирк"
}

test "of equals, the shortest stem is asked about, and then the earliest" {
  expect asked("циркке") == "цирк"
  expect asked("цирк фото") == "цирк"
}

test "a stem has a capital only if it's in a name, and in no doubtful word without one" {
  expect asked("Циркке бар") == "цирк"
  expect asked("ол Абайға бар") == "Абай"
  expect asked("ол Циркке, циркке бар") == "цирк"
}

test "what isn't a stem isn't asked about again" {
  expect asked("ол Маратқа, Мараттан") == "Марат"
  expect asked("ол Сәлимге") == "Сәли"
  stems: Map<Text, Answer> = Map.of_pairs([("Сәли", :not_a_stem)])
  expect asked("ол Сәлимге", Decisions { stems }) == "Сәлим"
}

test "a reopened stem is asked about before an equal, and a reopened choice by itself" {
  earlier = with_letter("е", ["é"])
  var decisions = answered([("цехтер", "séhtér")], earlier)
  decisions.choices[0] = Decision.for_word(Rulebook(earlier), "цех", "séh")
  expect asked("цех фото цехтерге", decisions) == "цехтер"
  expect asked("цех", decisions) == "at 0"
}
