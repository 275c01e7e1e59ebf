// Choosing what to ask the editor next.
import unicode
import ./conversion { Conversion, Occurrence }
import ./decisions { Decision }
import ./rulebook

// Only a reopened choice is asked about by itself, since no answer about a stem can outrank it.
pub type Question = stem(Text) | choice(Occurrence)

spec fn would_settle(conversion: Conversion, stem: Text, occurrence: Occurrence) -> Bool {
  conversion.awaits_answer(occurrence) and conversion.forms[occurrence.form].is_decided_by(stem)
}

// How many of the document's open occurrences an answer about the stem would settle.
spec fn settles(conversion: Conversion, stem: Text) -> Int {
  conversion.occurrences.count(occurrence => would_settle(conversion, stem, occurrence))
}

// Whether the stem settles something, and as much as any other that the editor hasn't ruled out.
spec fn is_best(conversion: Conversion, stem: Text) -> Bool {
  not is_ruled_out(conversion, stem) and settles(conversion, stem) >= 1 and every other: Text {
    is_ruled_out(conversion, other) or settles(conversion, other) <= settles(conversion, stem)
  }
}

spec fn has_no_useful_stem(conversion: Conversion) -> Bool {
  every stem: Text {
    is_ruled_out(conversion, stem) or settles(conversion, stem) == 0
  }
}

// The question that settles the most open occurrences. It's none once nothing is open.
pub fn next(conversion: Conversion) -> Question? {
  claim if result is none {
    conversion.occurrences.all(it => not conversion.verdict(it).is_open)
  }

  claim if result is some(:stem(stem)) { is_best(conversion, stem) }
  claim if result is some(:choice(occurrence)) {
    conversion.occurrences.has(occurrence)
      and conversion.verdict(occurrence).is_open
      and has_no_useful_stem(conversion)
  }

  if best_stem(conversion) is some(stem) { return :stem(stem) }
  :choice(try conversion.occurrences.first_where(it => conversion.verdict(it).is_open))
}

fn best_stem(conversion: Conversion) -> Text? {
  claim if result is some(stem) {
    is_best(conversion, stem)
  } else {
    has_no_useful_stem(conversion)
  }

  groups = open_groups(conversion)
  prove every stem in most_settling(groups) { settled_by(groups, stem) >= 1 }
  var in_names = Set<Text>()
  for group in groups {
    if group.is_name { in_names.add_all(group.stems) }
  }

  // Of equals, a reopened stem comes first, and then the shortest, which makes the best glossary
  // entry. It's asked about with a capital only if it's in a name.
  most_settling(groups).min_by(stem => {
    is_new = conversion.decisions.spelling_for(stem, stem) is none
    (is_new, stem.char_count(), rulebook.is_name(stem) != in_names.has(stem))
  })
}

// Open occurrences that are written alike, and the stems that would each settle them all.
data Group { open: Size, stems: Set<Text>, is_name: Bool }

fn open_groups(conversion: Conversion) -> List<Group> {
  claim every group in result { group.open >= 1 }
  claim every stem: Text {
    settled_by(result, stem)
      == if is_ruled_out(conversion, stem) { 0 } else { settles(conversion, stem) }
  }

  var groups = Map<Size, Group>()
  for index, occurrence in conversion.occurrences {
    invariant every form, group in groups {
      group.open >= 1 and form < conversion.forms.size and every stem: Text {
        group.stems.has(stem)
          == (conversion.forms[form].is_decided_by(stem) and not is_ruled_out(conversion, stem))
      }
    }

    invariant every stem: Text {
      settled_by(groups.values(), stem)
        == if is_ruled_out(conversion, stem) {
          0
        } else {
          conversion.occurrences[..index].count(done => would_settle(conversion, stem, done))
        }
    }

    verdict = conversion.verdict(occurrence)
    if not verdict.is_open or verdict.source is :choice { continue }

    edit group = groups.get_or_insert_by(occurrence.form, () => {
      stems = conversion.forms[occurrence.form].deciding_stems()
      Group {
        open: 0,
        stems: Set.of(stems.filter(it => not is_ruled_out(conversion, it))),
        is_name: false,
      }
    })

    group.open += 1
    if occurrence.doubt is some(:name) { group.is_name = true }
  }

  groups.values()
}

// An editor who says that something isn't a stem isn't asked again with other capitals.
fn is_ruled_out(conversion: Conversion, stem: Str) -> Bool {
  small = unicode.lower_simple(stem)
  [rulebook.as_name(small), small].any(it => conversion.decisions.rules_out(it))
}

spec fn settled_by(groups: [Group], stem: Text) -> Int {
  groups.sum(group => if group.stems.has(stem) { group.open } else { 0 })
}

// The stems that tie for settling the most, in the order in which the document first has them.
fn most_settling(groups: [Group]) -> List<Text> {
  claim every stem in result {
    every other: Text { settled_by(groups, other) <= settled_by(groups, stem) }
  }

  claim result.is_empty() == groups.all(group => group.stems.is_empty())

  counts = count_by_stem(groups)
  most = counts.values().max() else return []
  counts.keys().filter(stem => counts.get(stem) == most)
}

fn count_by_stem(groups: [Group]) -> Map<Text, Size> {
  claim every stem: Text { (result.get(stem) else 0) == settled_by(groups, stem) }
  claim every stem: Text {
    result.has(stem) == groups.any(group => group.stems.has(stem))
  }

  var counts = Map<Text, Size>()
  for group in groups {
    for stem in group.stems { counts.get_or_insert(stem, 0) += group.open }
  }

  counts
}

// The stem or the word that's asked about.
pub fn Question.subject(self, conversion: Conversion) -> Text {
  match self {
    :stem(stem) => stem
    :choice(occurrence) => conversion.forms[occurrence.form].written
  }
}

// The occurrences whose spelling the answer would set, whether they're open or not.
pub fn Question.reach(self, conversion: Conversion) -> List<Occurrence> {
  match self {
    :stem(stem) => {
      is_reached = conversion.forms.map(form => form.deciding_stems().has(stem))
      conversion.occurrences.filter(occurrence => {
        is_reached[occurrence.form] and not conversion.decisions.choices.has(occurrence.word.start)
      })
    }
    :choice(occurrence) => [occurrence]
  }
}

// The decision that was reopened, unless the question is a new one.
pub fn Question.earlier_decision(self, conversion: Conversion) -> Decision? {
  match self {
    :stem(stem) => conversion.decisions.spelling_for(stem, stem)
    :choice(occurrence) => conversion.decisions.choices.get(occurrence.word.start)
  }
}
