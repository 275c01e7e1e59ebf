// What linguists are shown: the waiting entries of all sessions, pooled by stem.
import json { Json }
import unicode
import ./glossary { Usage }
import ./proposals { Sent }
import ./rulebook { Rulebook, Spelling }

// An entry, and the id of the editor who sent it, which is only for counting them.
pub data Offer { editor: Text, sent: Sent }

pub data PooledSpelling is Json {
  latin: Spelling,
  editors: Int,
  occurrences: Int,
  forms: List<Usage>,
}

pub data PooledStem {
  cyrillic: Text,
  exception: Text?,
  occurrences: Int,
  spellings: List<PooledSpelling>,
}

pub PooledStem is Json { writes_null = true }

pub fn occurrences(offers: [Offer]) -> Int {
  offers.sum(offer => offer.sent.forms.sum(form => form.occurrences))
}

// At each level the most occurrences come first, and ties go by code points, as text compares.
pub fn of_stem(book: Rulebook, stem: Str, offers: [Offer]) -> PooledStem {
  var spellings = List<PooledSpelling>()
  for latin, alike in offers.group_by(offer => proposals.standard(book, stem, offer.sent.latin)) {
    spellings.push(PooledSpelling {
      latin,
      editors: Set.of(alike.map(offer => offer.editor)).size,
      occurrences: occurrences(alike),
      forms: forms_of(alike),
    })
  }

  PooledStem {
    cyrillic: stem,
    exception: book.exception(stem).map(latin => proposals.composed(book, stem, latin)),
    occurrences: occurrences(offers),
    spellings: spellings.sorted_by(it => (-it.occurrences, it.latin[..])),
  }
}

fn forms_of(offers: [Offer]) -> List<Usage> {
  var counts = Map<(Text, Text), Int>()
  for offer in offers {
    for form in offer.sent.forms {
      counts.get_or_insert((form.cyrillic, unicode.nfc(form.latin)), 0) += form.occurrences
    }
  }

  forms = counts.map(((cyrillic, latin), count) => Usage { cyrillic, latin, occurrences: count })
  forms.sorted_by(form => (-form.occurrences, form.cyrillic[..], form.latin[..]))
}
