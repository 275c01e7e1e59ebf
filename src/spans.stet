// Parts of a document's text.
import json { Json }

// A range of bytes in a document's text.
pub data Span is Json { start: Size, end: Size } where start <= end

pub spec fn covers(spans: [Span], byte: Int) -> Bool {
  any span in spans { span.start <= byte < span.end }
}

pub spec fn covers_all(spans: [Span], others: [Span]) -> Bool {
  every byte: Int {
    if covers(others, byte) { covers(spans, byte) }
  }
}

// The same bytes, in spans that are in order and apart from each other.
pub fn merged(spans: [Span]) -> List<Span> {
  claim every byte: Int { covers(result, byte) == covers(spans, byte) }

  var apart = List<Span>()
  sorted = spans.sorted_by(it => it.start)
  for index, span in sorted {
    invariant every byte: Int { covers(apart, byte) == covers(sorted[..index], byte) }
    invariant if apart.last() is some(last) {
      every later in sorted[index..] { last.start <= later.start }
    }

    if apart.last() is some(last) and span.start <= last.end {
      apart[apart.size - 1] = Span { start: last.start, end: max(last.end, span.end) }
    } else {
      apart.push(span)
    }
  }

  apart
}
