// Finding where a listed passage stands in a document, however either of them was typed.
import unicode
import ./characters
import ./spans { Span, covers }
import ./typing

// A piece is a word, a run of digits or of white space, or any other character. Joiners between
// pieces are in none.
type Kind = word | digits | space | other(Char)

fn Kind.goes_on_with(self, char: Char) -> Bool {
  match self {
    :word => characters.is_word_char(char)
    :digits => unicode.is_digit(char)
    :space => char.is_space()
    :other(symbol) => unicode.compose_chars(symbol, char) is not none  // as = and a stroke make ≠
  }
}

fn pieces_of(typed: Str) -> List<Span> {
  var pieces = List<Span>(), kind: Kind? = none
  for (at, char) in unicode.char_indices(typed) {
    if characters.is_joiner(char) { continue }

    end = at + char.utf8_size()
    if kind is some(current) and current.goes_on_with(char) {
      pieces[pieces.size - 1].end = end
    } else {
      pieces.push(Span { start: at, end })
      kind = if unicode.is_letter(char) {
        :word
      } else if unicode.is_digit(char) {
        :digits
      } else if char.is_space() {
        :space
      } else {
        :other(char)
      }
    }
  }

  pieces
}

// How a piece reads. Any run of white space reads as one space, and every hyphen alike.
fn reading(typed: Str, piece: Span) -> Text {
  written = typed[piece.start..piece.end]
  match written.decode_char(0) {
    some((first, _)) if first.is_space() => " "
    some((first, _)) if characters.is_hyphen(first) => "-"
    else => typing.as_read(written)
  }
}

// Whether the document's pieces from `first` on read just as the passage's do.
spec fn stands_at(document: Str, passage: Str, first: Int) -> Bool {
  (pieces, wanted) = (pieces_of(document), pieces_of(passage))
  0 <= first < first + wanted.size <= pieces.size and every index, piece in wanted {
    reading(document, pieces[first + index]) == reading(passage, piece)
  }
}

pub spec fn covers_each_place(spans: [Span], document: Str, passage: Str) -> Bool {
  (pieces, count) = (pieces_of(document), pieces_of(passage).size)
  every first in 0..pieces.size {
    if stands_at(document, passage, first) {
      every byte in pieces[first].start..pieces[first + count - 1].end { covers(spans, byte) }
    }
  }
}

// `text` is all that was typed as it reads, so that a passage can be searched for in one go.
// `starts` says where each piece is in that, and then where it ends.
pub type AsRead { pub readonly typed: Str, pieces: List<Span>, text: Text, starts: List<Size> }
  claim pieces_of(@typed) returns _ and @pieces == pieces_of(@typed)
  claim is_laid_out(@typed, @pieces, @text, @starts)

spec fn is_laid_out(typed: Str, pieces: [Span], text: Str, starts: [Size]) -> Bool {
  starts.size == pieces.size + 1
    and starts[0] == 0
    and starts[pieces.size] == text.size
    and every index, piece in pieces {
      reading(typed, piece) returns _
        and starts[index + 1] == starts[index] + reading(typed, piece).size
        and appears_at(text, reading(typed, piece), starts[index])
    }
}

pub fn AsRead.new(typed: Str) -> AsRead {
  claim result.typed == typed

  pieces = pieces_of(typed)
  var text = "", starts: List<Size> = [0]
  for piece in pieces {
    text.add(reading(typed, piece))
    starts.push(text.size)
  }

  AsRead { typed, pieces, text, starts }
}

// The places are in the text as it was typed. They may overlap, as those of "а а" do in "а а а",
// but none begins or ends inside a word or between two digits.
pub fn AsRead.places_of(self, passage: AsRead) -> List<Span> {
  claim covers_each_place(result, @typed, passage.typed)

  count = passage.pieces.size
  if count == 0 { return [] }

  var places = List<Span>(), found = -1
  for first in 0..@starts.size - count {
    invariant every earlier in 0..first {
      if stands_at(@typed, passage.typed, earlier) {
        any place in places {
          place.start == @pieces[earlier].start and place.end == @pieces[earlier + count - 1].end
        }
      }
    }

    invariant if first < @starts.size {
      every at in @starts[first]..found { not appears_at(@text, passage.text, at) }
    }

    start = @starts[first]
    prove if stands_at(@typed, passage.typed, first) {
      appears_at(@text, passage.text, start) and @starts[first + count] == start + passage.text.size
    } by {
      reads_alike(self, passage, first, count)
    }

    if found < start { found = next_match(@text, passage.text, start) }
    if found == start and @starts[first + count] == start + passage.text.size {
      places.push(Span { start: @pieces[first].start, end: @pieces[first + count - 1].end })
    }
  }

  places
}

// It's past the end of the text if there's none.
fn next_match(text: Str, wanted: Str, from: Size) -> Int {
  claim result >= from and every at in from..result { not appears_at(text, wanted, at) }

  rest = text.bytes[from..]
  from + (rest.find_bytes(wanted) else rest.size + 1)
}

// Where a passage stands, the document's text has that of its first `count` pieces.
proof fn reads_alike(document: AsRead, passage: AsRead, first: Size, count: Size) {
  require count <= passage.pieces.size
  claim if stands_at(document.typed, passage.typed, first) {
    document.starts[first + count] == document.starts[first] + passage.starts[count]
      and every at in 0..passage.starts[count] {
        document.text[document.starts[first] + at] == passage.text[at]
      }
  }

  decreases count

  if count > 0 { reads_alike(document, passage, first, count - 1) }
}
