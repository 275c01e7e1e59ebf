// Proves how each occurrence of a document is spelled, in terms of its own word, the rules and the
// editor's decisions. Nothing calls this code.
import ./conversion { Conversion, Form, Verdict, has_spelling }
import ./decisions { Decisions }
import ./rulebook { Rulebook }

// The document's word at `index` is written so, and gets this verdict.
spec fn judges(conversion: Conversion, index: Size, written: Text, verdict: Verdict) -> Bool {
  if index >= conversion.occurrences.size { return false }

  (word, occurrence) = (conversion.document.words[index], conversion.occurrences[index])
  conversion.document.written(word) returns _
    and conversion.document.written(word) == written
    and conversion.verdict(occurrence) returns _
    and conversion.verdict(occurrence) == verdict
}

// An answer or an exception spells an occurrence only if its word is a form of that stem. The
// occurrence is then open just if the answer has been reopened.
pub proof fn spreads_only_to_forms(
  conversion: Conversion,
  index: Size,
  written: Text,
  verdict: Verdict,
) {
  require judges(conversion, index, written, verdict)
  claim if verdict.source is :answer | :exception {
    any reading in conversion.book.readings(written) {
      conversion.book.is_form_of(written, reading.stem)
        and verdict.is_by(conversion.book, conversion.decisions, written, reading)
    }
  }
}

// An answer or an exception reaches every form of its stem, unless the occurrence has a choice, or
// a stem that's at least as long has a spelling too.
pub proof fn spreads_to_every_form(
  conversion: Conversion,
  index: Size,
  written: Text,
  verdict: Verdict,
  stem: Text,
) {
  require judges(conversion, index, written, verdict)
  require not conversion.decisions.choices.has(conversion.document.words[index].start)
  require conversion.book.is_form_of(written, stem)
  require has_spelling(conversion.book, conversion.decisions, written, stem)
  claim any reading in conversion.book.readings(written) {
    reading.stem.char_count() >= stem.char_count()
      and verdict.is_by(conversion.book, conversion.decisions, written, reading)
  }
}

// An occurrence that has a choice is spelled so, and is open just if that choice has been reopened.
pub proof fn choice_outranks_the_rest(
  conversion: Conversion,
  index: Size,
  written: Text,
  verdict: Verdict,
) {
  require judges(conversion, index, written, verdict)
  claim if conversion.decisions.choices.get(conversion.document.words[index].start)
      is some(choice) {
    verdict.spelling == choice.latin
      and verdict.is_open == choice.is_reopened(conversion.book, written)
  }
}

// A word that the letter rules can't spell is open until a decision or an exception spells it.
pub proof fn doubtful_letters_are_asked_about(
  conversion: Conversion,
  index: Size,
  written: Text,
  verdict: Verdict,
) {
  require judges(conversion, index, written, verdict)
  claim if conversion.book.alphabet.convert(written) is none {
    verdict.is_open or verdict.source is :choice | :answer | :exception
  }
}

// A question is chosen by the forms that its stem decides, and those are just the ones that its
// answer goes on to spell.
pub proof fn answer_spells_what_it_decides(
  book: Rulebook,
  before: Decisions,
  after: Decisions,
  stem: Text,
  was: Form,
  now: Form,
) {
  require was.written == now.written and was.follows(book, before) and now.follows(book, after)
  require after.spelling_for(now.written, stem) is not none
  require every other: Text {
    other == stem
      or after.spelling_for(now.written, other) == before.spelling_for(now.written, other)
  }

  claim was.is_decided_by(stem)
    == (now.by_stem is some(carried) and now.readings[carried.rank].stem == stem)
}
