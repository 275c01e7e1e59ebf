// How each occurrence in a document is spelled under the current rules, and which are still open.
import json { Json }
import unicode
import ./casing
import ./characters
import ./decisions { Decisions }
import ./document { Document }
import ./numbers
import ./rewriting
import ./rulebook { Reading, Rulebook }
import ./sentences
import ./typing
import ./words { Word }

// Why the letter rules alone can't be trusted with an occurrence.
pub type Doubt = name | numeral | letters
pub Doubt is Json

// What an occurrence's spelling comes from.
pub type Source = choice | answer | exception | letter_rules | unanswered
pub Source is Json

// An occurrence is open while it waits for the editor. One that's unanswered stays as written, and
// one whose decision was reopened keeps that decision's spelling.
pub data Verdict { spelling: Text, source: Source, is_open: Bool = false }

// A stem's spelling, carried to a word by the reading at `rank` in that word's list.
pub data Carried { rank: Size, verdict: Verdict }

// What all the occurrences that are written alike have in common.
pub data Form {
  written: Text,
  readings: List<Reading>,
  by_letters: Text?,  // none if a letter is in doubt
  by_stem: Carried?,
}

pub spec fn has_spelling(book: Rulebook, decisions: Decisions, written: Str, stem: Str) -> Bool {
  decisions.spelling_for(written, stem) is not none or book.exception(stem) is not none
}

// Whether the verdict spells the word by this reading: by the editor's answer, which is open if
// it's been reopened, or else by an exception.
pub spec fn Verdict.is_by(
  self,
  book: Rulebook,
  decisions: Decisions,
  written: Str,
  reading: Reading,
) -> Bool {
  if decisions.spelling_for(written, reading.stem) is some(decision) {
    @source is :answer
      and @spelling == book.inflect(written, decision.latin, reading)
      and @is_open == decision.is_reopened(book, reading.stem)
  } else {
    book.exception(reading.stem) is some(latin)
      and @source is :exception
      and @spelling == book.inflect(written, latin, reading)
      and not @is_open
  }
}

// Whether `by_stem` comes from the first of the readings that has a spelling.
spec fn is_first_spelling(
  book: Rulebook,
  decisions: Decisions,
  written: Str,
  readings: [Reading],
  by_stem: Carried?,
) -> Bool {
  if by_stem is some(carried) {
    carried.rank < readings.size
      and carried.verdict.is_by(book, decisions, written, readings[carried.rank])
      and every rank in 0..carried.rank {
        not has_spelling(book, decisions, written, readings[rank].stem)
      }
  } else {
    every reading in readings { not has_spelling(book, decisions, written, reading.stem) }
  }
}

pub spec fn Form.follows(self, book: Rulebook, decisions: Decisions) -> Bool {
  book.readings(@written) returns _
    and @readings == book.readings(@written)
    and @by_letters == book.alphabet.convert(@written)
    and is_first_spelling(book, decisions, @written, @readings, @by_stem)
}

fn form_of(book: Rulebook, decisions: Decisions, written: Str) -> Form {
  claim result.written == written and result.follows(book, decisions)

  // An answer spells a word only if the word is a form of the stem that was answered.
  claim if result.by_stem is some(carried) and carried.verdict.source is :answer {
    reading = result.readings[carried.rank]
    book.is_form_of(written, reading.stem)
      and decisions.spelling_for(written, reading.stem) is some(decision)
      and carried.verdict.spelling == book.inflect(written, decision.latin, reading)
  }

  readings = book.readings(written)
  by_stem = carry(book, decisions, written, readings)
  Form { written, readings, by_letters: book.alphabet.convert(written), by_stem }
}

// The most specific reading whose stem has a spelling decides. For the same stem, the editor's
// answer comes before an exception.
fn carry(book: Rulebook, decisions: Decisions, written: Str, readings: [Reading]) -> Carried? {
  claim is_first_spelling(book, decisions, written, readings, result)

  for rank, reading in readings {
    if decisions.spelling_for(written, reading.stem) is some(decision) {
      spelling = book.inflect(written, decision.latin, reading)
      is_open = decision.is_reopened(book, reading.stem)
      return Carried { rank, verdict: Verdict { spelling, source: :answer, is_open } }
    }

    if book.exception(reading.stem) is some(latin) {
      spelling = book.inflect(written, latin, reading)
      return Carried { rank, verdict: Verdict { spelling, source: :exception } }
    }
  }

  none
}

// `form` is a position in the conversion's `forms`.
pub data Occurrence { word: Word, form: Size, doubt: Doubt? }

pub type Conversion {
  pub readonly book: Rulebook,
  pub readonly document: Document,
  pub readonly decisions: Decisions,
  pub readonly forms: List<Form>,
  pub readonly occurrences: List<Occurrence>,
}
  claim @occurrences.size == @document.words.size
  claim every index, occurrence in @occurrences { occurrence.word == @document.words[index] }
  claim every form in @forms { form.follows(@book, @decisions) }
  // Each occurrence has the form of its own word.
  claim every occurrence in @occurrences {
    occurrence.form < @forms.size
      and @forms[occurrence.form].written == @document.written(occurrence.word)
  }

pub fn Conversion.new(
  take book: Rulebook,
  take document: Document,
  take decisions: Decisions,
) -> Conversion {
  claim identical(result.book, old book) and identical(result.decisions, old decisions)
  claim identical(result.document, old document)

  var forms = List<Form>(), positions = Map<Text, Size>(), occurrences = List<Occurrence>()
  for index, word in document.words {
    invariant occurrences.size == index
    invariant every text, form in positions { form < forms.size and forms[form].written == text }

    written = document.written(word)
    form = positions.get_or_insert(written, forms.size)
    if form == forms.size { forms.push(form_of(book, decisions, written)) }
    occurrences.push(Occurrence { word, form, doubt: doubt_of(document, word, forms[form]) })
  }

  spread_names(forms, edit occurrences)
  Conversion { book, document, decisions, forms, occurrences }
}

fn doubt_of(document: Document, word: Word, form: Form) -> Doubt? {
  if numbers.stays_or_is_asked_as_numeral(document.chars[word.start..word.end]) { return :numeral }

  is_name = word.end - word.start > 1
    and casing.casing_of(form.written) is :capitalized
    and not sentences.starts_sentence(document, word)

  if is_name { :name } else if form.by_letters is none { :letters } else { none }
}

// A capital shows nothing at the start of a sentence or in a heading, so there a word is taken for
// a name if it may have the stem of one that's elsewhere in the document.
fn spread_names(forms: [Form], edit occurrences: List<Occurrence>) {
  claim occurrences.size == (old occurrences).size
  claim every index, occurrence in occurrences {
    was = (old occurrences)[index]
    occurrence.word == was.word
      and occurrence.form == was.form
      and (occurrence.doubt == was.doubt or occurrence.doubt is some(:name))
  }

  var names = Set<Text>()
  for form in Set.of(occurrences.filter(it => it.doubt is some(:name)).map(it => it.form)) {
    names.extend(forms[form].readings.map(reading => reading.stem).filter(rulebook.is_name))
  }

  may_be_name = forms.map(form => form.readings.any(reading => names.has(reading.stem)))
  for edit occurrence in occurrences {
    if may_be_name[occurrence.form] { occurrence.doubt = :name }
  }
}

// Whether the occurrence is open and has no choice, so that an answer about a stem could settle it.
pub spec fn Conversion.awaits_answer(self, occurrence: Occurrence) -> Bool {
  form = @forms.get(occurrence.form) else return false
  if @decisions.choices.has(occurrence.word.start) { return false }
  if form.by_stem is some(carried) { return carried.verdict.is_open }
  occurrence.doubt is not none or form.by_letters is none
}

pub fn Conversion.verdict(self, occurrence: Occurrence) -> Verdict {
  claim @awaits_answer(occurrence) == (result.is_open and result.source is not :choice)
  claim if @decisions.choices.get(occurrence.word.start) is some(choice) {
    result.spelling == choice.latin
      and result.source is :choice
      and result.is_open == choice.is_reopened(@book, @forms[occurrence.form].written)
  } else if @forms[occurrence.form].by_stem is some(carried) {
    result == carried.verdict
  } else {
    result.source is :letter_rules | :unanswered
      and result.is_open
        == (occurrence.doubt is not none or @forms[occurrence.form].by_letters is none)
  }

  claim if result.source is :letter_rules { @forms[occurrence.form].by_letters == result.spelling }
  claim if result.source is :unanswered {
    result.spelling == @forms[occurrence.form].written and result.is_open
  }

  form = @forms[occurrence.form]
  if @decisions.choices.get(occurrence.word.start) is some(choice) {
    is_open = choice.is_reopened(@book, form.written)
    return Verdict { spelling: choice.latin, source: :choice, is_open }
  }

  if form.by_stem is some(carried) { return carried.verdict }

  if occurrence.doubt is none and form.by_letters is some(spelling) {
    return Verdict { spelling, source: :letter_rules }
  }

  Verdict { spelling: form.written, source: :unanswered, is_open: true }
}

pub fn Conversion.occurrence_at(self, start: Int) -> Occurrence? {
  @occurrences.first_where(occurrence => occurrence.word.start == start)
}

pub fn Form.has_stem(self, stem: Str) -> Bool { @readings.any(reading => reading.stem == stem) }

// Whether an answer about the stem would spell this form, since no more specific one has a
// spelling.
pub spec fn Form.is_decided_by(self, stem: Text) -> Bool {
  any rank, reading in @readings {
    reading.stem == stem and not (@by_stem is some(carried) and carried.rank < rank)
  }
}

pub fn Form.deciding_stems(self) -> List<Text> {
  claim every stem: Text { result.has(stem) == @is_decided_by(stem) }

  count = if @by_stem is some(carried) { carried.rank + 1 } else { @readings.size }
  @readings[..count].map(reading => reading.stem)
}

pub fn Conversion.has_stem(self, stem: Str) -> Bool { @forms.any(form => form.has_stem(stem)) }

pub fn Conversion.has_word(self, stem: Str) -> Bool {
  small = unicode.lower_simple(stem)
  @forms.any(form => typing.fold(form.written) == small)
}

pub fn Conversion.open_count(self) -> Int {
  claim (result == 0) == @occurrences.all(it => not @verdict(it).is_open)

  @occurrences.count(it => @verdict(it).is_open)
}

pub fn Conversion.text(self) -> Text {
  claim result.char_list() == rewriting.respelled_as(@document, @spellings())

  characters.text_of(rewriting.rewrite(@document, @spellings()))
}

fn Conversion.spellings(self) -> List<List<Char>> {
  claim result.size == @document.words.size
  claim every index, occurrence in @occurrences {
    result[index] == @verdict(occurrence).spelling.char_list()
  }

  claim every index, word in @document.words {
    if @decisions.choices.get(word.start) is some(choice) {
      result[index] == choice.latin.char_list()
    }
  }

  @occurrences.map(occurrence => @verdict(occurrence).spelling.char_list())
}
