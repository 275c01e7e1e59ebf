// Finding the web and mail addresses in a document, which would stop working if they were
// converted.
import unicode
import ./characters
import ./spans { Span }
import ./typing

const signs: List<Text> = ["://", "www.", "@"]

// An address is a stretch between white space that has one of the signs, in any capitals, less any
// suffix.
pub fn find(text: Str) -> List<Span> {
  lowered = text.lower_ascii()  // Each character stays at its own position.
  var spans = List<Span>(), rest = lowered[..]
  while not rest.is_empty() {
    start = text.size - rest.size
    (stretch, after) = unicode.split_prefix_where(rest, char => not char.is_space())
    if signs.filter_map(sign => stretch.find_bytes(sign)).min() is some(first_sign) {
      spans.push(Span {
        start,
        end: start + first_sign + size_before_suffix(stretch[first_sign..]),
      })
    }

    rest = unicode.split_prefix_where(after, char => char.is_space()).1
  }

  spans
}

// A suffix begins at a hyphen that has a Latin letter before it and a Cyrillic one after it, as in
// www.egov.kz-те. A Latin i that's taken for і counts as Cyrillic there.
fn size_before_suffix(text: Str) -> Size {
  var follows_latin = false
  for (at, char) in unicode.char_indices(text) {
    if characters.is_accent(char) or characters.is_joiner(char) { continue }

    is_hyphen = characters.is_hyphen(char)
    if follows_latin and is_hyphen and starts_in_cyrillic(text[at + char.utf8_size()..]) {
      return at
    }

    follows_latin = unicode.is_letter(char) and unicode.script(char) is :latin
  }

  text.size
}

fn starts_in_cyrillic(text: Str) -> Bool {
  (word, _) = unicode.split_prefix_where(text, characters.is_word_char)
  typing.as_read(word).decode_char(0) is some((first, _)) and characters.is_cyrillic(first)
}
