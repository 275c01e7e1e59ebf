// The entries of a glossary that an editor has sent to the linguists, and how each of them stands.
import unicode
import ./conversion { Conversion }
import ./decisions { Decision }
import ./glossary { Usage }
import ./grounds { Grounds }
import ./rulebook { Rulebook, Spelling }

// A stem's entry as it was when it was sent. `rank` is its place in the glossary. It has its own
// copy of the answer's `grounds`, so that nothing private is read to tell whether it's reopened.
pub data Sent { latin: Spelling, grounds: Grounds, forms: List<Usage>, rank: Int }

pub fn Sent.decision(self) -> Decision { Decision { latin: @latin, grounds: @grounds } }

pub data NotInGlossary { index: Int }

// The glossary's entries for these stems, or all of them if there's no list.
pub fn select(conversion: Conversion, stems: List<Text>?) -> Map<Text, Sent> {
  claim if succeeds and stems is some(listed) {
    every stem: Text { result.has(stem) == listed.has(stem) }
  }

  var entries = Map<Text, Sent>()
  for rank, entry in glossary.propose(conversion) {
    answer = conversion.decisions.spelling_of(entry.cyrillic) else panic("an answer is missing")
    entries[entry.cyrillic] = Sent {
      latin: entry.latin,
      grounds: answer.grounds,
      forms: entry.forms,
      rank,
    }
  }

  listed = stems else return entries
  var selected = Map<Text, Sent>()
  for index, stem in listed {
    selected[stem] = entries.get(stem) else fail NotInGlossary { index }
  }

  selected
}

// How a spelling reads: with a capital for a name, and accents composed. A capital may combine with
// an accent that its small letter doesn't.
pub fn composed(book: Rulebook, stem: Str, latin: Str) -> Text {
  unicode.nfc(grounds.as_answered(book, stem, latin))
}

// The one form in which linguists see all the spellings that read the same. A few accents compose
// to two, and a spelling that they'd make too long for an exception stays as it is.
pub fn standard(book: Rulebook, stem: Str, latin: Spelling) -> Spelling {
  Spelling.of(composed(book, stem, latin)) else latin
}

pub type Reason = Text where 1 <= it.char_count() <= 500, "must be 1 to 500 characters"

// Why each of one stem's spellings was declined, by the spelling's standard form.
pub type Reasons = Map<Text, Reason>

pub type Status = adopted | declined(Reason) | reopened | waiting

pub fn Sent.status(self, book: Rulebook, stem: Str, reasons: Reasons) -> Status {
  if is_exception(book, stem, @latin) { return :adopted }
  if reasons.get(standard(book, stem, @latin)) is some(reason) { return :declined(reason) }
  if @decision().is_reopened(book, stem) { :reopened } else { :waiting }
}

fn is_exception(book: Rulebook, stem: Str, latin: Str) -> Bool {
  book.exception(stem) is some(listed)
    and composed(book, stem, listed) == composed(book, stem, latin)
}
