// The text of each protected part. The tests of addresses, passages and quotations go through this
// too.
pub fn protected(text: Str, passages: [Text] = [], protects_quotations: Bool = true) -> List<Text> {
  protected_spans(text, protects_quotations, passages).map(span => text[span.start..span.end])
}

test "spans are in order, apart, and inside any text" (text: Text) {
  var done = -1
  for span in protected_spans(text, true, []) {
    expect span.start > done and text.slice(span.start, span.end) is not none
    done = span.end
  }
}
