// The parts of a document that are protected from conversion.
import ./addresses
import ./passages { AsRead, covers_each_place }
import ./quotations
import ./spans { Span, covers_all, merged }

pub data PassageNotFound { index: Int }

pub spec fn covers_quotations(spans: [Span], text: Str) -> Bool {
  covers_all(spans, quotations.find(text))
}

pub spec fn covers_addresses(spans: [Span], text: Str) -> Bool {
  covers_all(spans, addresses.find(text))
}

// The protected parts of the text, in order and apart from each other: its addresses, its
// quotations if `protects_quotations`, and every place where one of the passages stands.
pub fn protected_spans(text: Str, protects_quotations: Bool, passages: [Text]) -> List<Span> {
  claim if succeeds {
    every passage in passages { covers_each_place(result, text, passage) }
  }

  claim if succeeds and protects_quotations { covers_quotations(result, text) }
  claim if succeeds { covers_addresses(result, text) }

  quoted = if protects_quotations { quotations.find(text) } else { [] }
  merged(addresses.find(text) + quoted + passage_spans(text, passages))
}

fn passage_spans(text: Str, passages: [Text]) -> List<Span> {
  claim if succeeds {
    every passage in passages { covers_each_place(result, text, passage) }
  }

  if passages.is_empty() { return [] }

  document = AsRead(text)
  var spans = List<Span>()
  for index, passage in passages {
    places = document.places_of(AsRead(passage))
    if places.is_empty() { fail PassageNotFound { index } }
    spans = merged(spans + places)
  }

  spans
}
