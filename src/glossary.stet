// The glossary that a session proposes: its standing answers about stems, with the evidence for
// each.
import json { Json }
import ./conversion { Conversion }
import ./grounds
import ./rulebook { CyrillicStem, Rulebook, Spelling }

pub data Usage is Json { cyrillic: Text, latin: Text, occurrences: Int }

// `cyrillic` and `latin` have the types of an exception's, so that the entry can be published.
pub data Entry is Json {
  cyrillic: CyrillicStem,
  latin: Spelling,
  occurrences: Int,
  forms: List<Usage>,
}

// The most used stems come first. A choice is about one place in one document, so it's left out, as
// is an answer that's reopened, spells nothing, only repeats an exception or couldn't be one.
pub fn propose(conversion: Conversion) -> List<Entry> {
  var counts = Map<Size, Int>(), entries = Map<Text, Entry>()
  for occurrence in conversion.occurrences {
    verdict = conversion.verdict(occurrence)
    if verdict.source is :answer and not verdict.is_open { counts.increment(occurrence.form) }
  }

  for position, occurrences in counts {
    form = conversion.forms[position]
    carried = form.by_stem else panic("an answer spelled a word that has no stem")
    stem = conversion.decisions.key_for(form.written, form.readings[carried.rank].stem)
    answer = conversion.decisions.spelling_of(stem) else panic("an answer is missing")
    cyrillic = CyrillicStem.of(stem) else continue
    latin = Spelling.of(answer.latin) else continue
    if repeats_exception(conversion.book, stem, latin) { continue }

    edit entry = entries.get_or_insert(stem, Entry { cyrillic, latin, occurrences: 0, forms: [] })
    entry.occurrences += occurrences
    entry.forms.push(Usage { cyrillic: form.written, latin: carried.verdict.spelling, occurrences })
  }

  entries.values().sorted_by(entry => -entry.occurrences)
}

fn repeats_exception(book: Rulebook, stem: Str, latin: Str) -> Bool {
  book.exception(stem) is some(listed)
    and grounds.as_answered(book, stem, listed) == grounds.as_answered(book, stem, latin)
}
