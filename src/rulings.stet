// A linguist's ruling on the pairs of a stem and a spelling that wait, and the rules that it makes.
import error
import json { Json }
import ./proposals { Reason }
import ./rulebook { as_stem, CyrillicStem, Exception, Exceptions, Rulebook, Rules, Spelling }

const max_pairs = 1000

pub data Decline is Json { cyrillic: CyrillicStem, latin: Spelling, reason: Reason }
pub data Ruling is Json { edition: Int, adopt: List<Exception> = [], decline: List<Decline> = [] }

// `field` is where the ruling lists it, such as `adopt[3]`.
pub data Pair { field: Text, cyrillic: Text, latin: Text }

// The same ruling, with each spelling in its standard form.
pub fn Ruling.standard(self, book: Rulebook) -> Ruling {
  var ruling = copy self
  for edit it in ruling.adopt { it.latin = proposals.standard(book, it.cyrillic, it.latin) }
  for edit it in ruling.decline { it.latin = proposals.standard(book, it.cyrillic, it.latin) }
  ruling
}

pub fn Ruling.pairs(self) -> List<Pair> {
  var pairs = List<Pair>()
  for index, it in @adopt {
    pairs.push(Pair { field: "adopt[{index}]", cyrillic: it.cyrillic, latin: it.latin })
  }

  for index, it in @decline {
    pairs.push(Pair { field: "decline[{index}]", cyrillic: it.cyrillic, latin: it.latin })
  }

  pairs
}

// Refuses a ruling that's wrong whatever is waiting.
pub fn Ruling.check(self) {
  count = @adopt.size + @decline.size
  error.check(1 <= count <= max_pairs, "a ruling must have 1 to 1,000 pairs")

  pairs = @pairs()
  if rulebook.first_repeat(pairs.map(it => "{it.cyrillic} {it.latin}")) is some(index) {
    refusal = error.bad_request("repeats an earlier pair", code: "repeated_pair")
    fail error.with_field(refusal, pairs[index].field)
  }

  if rulebook.first_repeat(@adopt.map<Text>(it => it.cyrillic)) is some(index) {
    refusal = error.bad_request("adopts a second spelling for its stem", code: "repeated_stem")
    fail error.with_field(refusal, "adopt[{index}]")
  }
}

// Whether `after` is `before` with an exception for each adopted stem, and no other change.
pub spec fn adopts(before: Rules, adopted: [Exception], after: Rules) -> Bool {
  (was, now) = (before.exceptions, after.exceptions)
  identical(after, Rules { ..before, exceptions: now })
    and now.size >= was.size
    and every index, listed in was {
      if adopted.any(pair => pair.cyrillic == as_stem(listed.cyrillic)) {
        adopted.has(now[index]) and now[index].cyrillic == as_stem(listed.cyrillic)
      } else {
        now[index] == listed
      }
    }
    and every index in was.size..now.size { adopted.has(now[index]) }
    and every pair in adopted { now.any(listed => listed.cyrillic == pair.cyrillic) }
}

// Each adopted pair takes the place of its stem's exception, or else is added at the end. Returns
// none if that makes too many.
pub fn with_adopted(rules: Rules, adopted: [Exception]) -> Rules? {
  claim if result is some(after) { adopts(rules, adopted, after) }
  claim result is not none or rules.exceptions.size + adopted.size > 20_000

  by_stem: Map<Text, Exception> = Map.of(adopted, pair => (pair.cyrillic, pair))
  stems = Set.of(rules.exceptions.map(listed => as_stem(listed.cyrillic)))
  kept = rules.exceptions.map(listed => by_stem.get(as_stem(listed.cyrillic)) else listed)
  added = adopted.filter(pair => not stems.has(pair.cyrillic))
  Rules { ..rules, exceptions: try Exceptions.of(kept + added) }
}
