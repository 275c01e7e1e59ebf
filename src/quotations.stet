// Finding the quotations in a document.
import unicode
import ./characters
import ./spans { Span }

// The kinds of quotation marks: «angled», “curly”, „low“ or „low”, and "straight".
type Marks = angled | curly | low | straight
type Role = opens(Marks) | closes(Marks) | other

// For each kind of marks, where its quotations that are still open began, outermost first.
type OpenQuotations { starts: [List<Size>; 4] = [[], [], [], []] }

fn OpenQuotations.innermost(self, marks: Marks) -> Size? { @starts[Int(marks)].last() }

// What comes before a mark. It `is_gap` if that's a space, an opening bracket or mark, or a colon.
data Before { char: Char = ' ', is_gap: Bool = true, line_has_quotation: Bool = false }

fn Before.pass(edit self, char: Char, role: Role) {
  @char = char
  @is_gap = char.is_space() or char is '(' | '[' | ':' or role is :opens(_)
  if role is :closes(_) { @line_has_quotation = true }
  if characters.is_line_end(char) { @line_has_quotation = false }
}

// What's known partway through reading a text's marks.
type Scan { open: OpenQuotations = OpenQuotations {}, before: Before = Before {} }

// Reads the text's next character, which is at `at`, and returns the quotation that it closes. It's
// inline because a call for each character slows a long document's start.
inline fn Scan.pass(edit self, text: Str, at: Size, char: Char, is_paired: Bool) -> (Marks, Span)? {
  end = at + char.utf8_size()
  role = role_of(char, @before, text[end..], @open, is_paired)
  @before.pass(char, role)
  match role {
    :opens(marks) => {
      @open.starts[Int(marks)].push(at)
      none
    }
    :closes(marks) => (marks, Span { start: try @open.starts[Int(marks)].pop(), end })
    :other => none
  }
}

// A quotation runs to the mark that closes it, even in a later paragraph. One that's never closed
// shares the first closing mark of its kind on its line, as in «Компания «Темір жолы». If there's
// none it ends with the line, so a slip in typing doesn't protect the rest of the document.
pub fn find(text: Str) -> List<Span> {
  paired = paired_curly_marks(text)
  var spans = List<Span>(), scan = Scan {}
  var ends: [List<Size>; 4] = [[], [], [], []]  // of the closed ones, for each kind of marks
  for (at, char) in unicode.char_indices(text) {
    is_paired = char == '“' and paired.has(at)
    (marks, span) = scan.pass(text, at, char, is_paired) else continue
    spans.push(span)
    ends[Int(marks)].push(span.end)
  }

  for kind, unclosed in scan.open.starts {
    var end = 0
    for start in unclosed {
      if start < end { continue }  // An earlier one ends where this would.
      next_closed = ends[kind].get(ends[kind].partition_point(it => it <= start)) else text.size
      end = start + first_line_size(text[start..next_closed])
      spans.push(Span { start, end })
    }
  }

  spans
}

// Where each “ is that a ” on its line pairs with, as brackets pair. This reads each line by
// itself, as if every “ that doesn't close a „ opened a quotation, and sees which of them are
// closed.
fn paired_curly_marks(text: Str) -> Set<Size> {
  var paired = Set<Size>(), scan = Scan {}
  for (at, char) in unicode.char_indices(text) {
    if scan.pass(text, at, char, is_paired: true) is some((:curly, span)) { paired.add(span.start) }
    if characters.is_line_end(char) { scan.open = OpenQuotations {} }
  }

  paired
}

fn first_line_size(text: Str) -> Size {
  var size = 0
  for char in text.chars {
    if characters.is_line_end(char) { break }
    size += char.utf8_size()
  }

  size
}

// The marks " and “ can stand at either end of a quotation. Unless a “ `is_paired` with a ”, their
// neighbors have to tell.
fn role_of(char: Char, before: Before, rest: Str, open: OpenQuotations, is_paired: Bool) -> Role {
  // The curly marks serve both styles, so they go with whichever was opened last.
  is_in_low = open.innermost(:low) is some(low) and low >= (open.innermost(:curly) else 0)

  match char {
    '«' => :opens(:angled)
    '»' => :closes(:angled)
    '„' => :opens(:low)
    '”' => :closes(if is_in_low { :low } else { :curly })
    '“' if is_in_low => if opens_inner(before, rest) { :opens(:curly) } else { :closes(:low) }
    '“' => if is_paired or not is_spare(before, rest) { :opens(:curly) } else { :other }
    '"' if open.innermost(:straight) is not none => if opens_inner(before, rest) {
      :opens(:straight)
    } else {
      :closes(:straight)
    }
    '"' if before.char is '0'..='9' | ')' and next_mark_ends_word(rest) => :opens(:straight)
    // Otherwise it stands for inches after a digit, as in 5".
    '"' => if before.char.is_digit() or is_spare(before, rest) { :other } else { :opens(:straight) }
    else => :other
  }
}

// Whether the next " on the line has a letter before it and none after it, as in №5"Алау".
fn next_mark_ends_word(rest: Str) -> Bool {
  (inside, from_mark) =
    unicode.split_prefix_where(rest, char => char != '"' and not characters.is_line_end(char))
  after = from_mark.strip_prefix(`"`) else return false
  (_, visible) = unicode.split_prefix_where(after, characters.is_joiner)
  characters.ends_with_letter(inside.char_list())
    and not (visible.decode_char(0) is some((next, _)) and unicode.is_letter(next))
}

// Whether a mark that could close a quotation stands as one that opens another inside it does.
fn opens_inner(before: Before, rest: Str) -> Bool { before.is_gap and can_begin_quotation(rest) }

// Whether a mark that has nothing to close stands as a closing one all the same, as the last does
// in "Темір жолы" компаниясы". If a line has had no quotation, a space after it is taken for a
// slip.
fn is_spare(before: Before, rest: Str) -> Bool {
  if before.is_gap { return false }
  if rest.starts_with(" ") or rest.starts_with(`"`) or rest.starts_with("“") {
    return before.line_has_quotation
  }

  not can_begin_quotation(rest)
}

// What follows a closing mark, such as a space, a comma or a suffix's hyphen, can't begin one.
fn can_begin_quotation(rest: Str) -> Bool {
  (next, _) = rest.decode_char(0) else return false
  follows_closing_mark =
    next.is_space() or next is '.' | ',' | ';' | ':' | '!' | '?' | '-' | ')' | ']' | '»' | '”'
  rest.starts_with("...") or not follows_closing_mark
}
