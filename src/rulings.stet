// A linguist's ruling on the pairs of a stem and a spelling that wait, and the rules that it makes.
import error
import json { Json }
import ./proposals
import ./rulebook { as_stem, Exception, Exceptions, Rulebook, Rules }

const max_pairs = 1000

pub data Ruling is Json { edition: Int, adopt: List<Exception> = [] }

// `field` is where the ruling lists it, such as `adopt[3]`.
pub data Pair { field: Text, cyrillic: Text, latin: Text }

// The same ruling, with each spelling in its standard form.
pub fn Ruling.standard(self, book: Rulebook) -> Ruling {
  adopt = @adopt.map(it => {
    Exception { ..it, latin: proposals.standard(book, it.cyrillic, it.latin) }
  })

  Ruling { ..self, adopt }
}

pub fn Ruling.pairs(self) -> List<Pair> {
  var pairs = List<Pair>()
  for index, it in @adopt {
    pairs.push(Pair { field: "adopt[{index}]", cyrillic: it.cyrillic, latin: it.latin })
  }

  pairs
}

// Refuses a ruling that's wrong whatever is waiting.
pub fn Ruling.check(self) {
  error.check(1 <= @adopt.size <= max_pairs, "a ruling must have 1 to 1,000 pairs")

  var stems = Set<Text>()
  for index, it in @adopt {
    if stems.has(it.cyrillic) {
      refusal = error.bad_request("adopts a stem for the second time", code: "repeated_stem")
      fail error.with_field(refusal, "adopt[{index}]")
    }

    stems.add(it.cyrillic)
  }
}

// Each adopted pair takes the place of its stem's exception, or else is added at the end. Returns
// none if that makes too many.
pub fn with_adopted(rules: Rules, adopted: [Exception]) -> Rules? {
  by_stem: Map<Text, Exception> = Map.of(adopted, pair => (pair.cyrillic, pair))
  stems = Set.of(rules.exceptions.map(listed => as_stem(listed.cyrillic)))
  kept = rules.exceptions.map(listed => by_stem.get(as_stem(listed.cyrillic)) else listed)
  added = adopted.filter(pair => not stems.has(pair.cyrillic))
  Rules { ..rules, exceptions: try Exceptions.of(kept + added) }
}
