// Ranges of bytes.

// The bytes from `start` up to `end`.
pub data Span { start: Size, end: Size }

// The fewest spans that have just these offsets, which are in order.
pub fn spans_of(offsets: [Size]) -> List<Span> {
  var spans = List<Span>()
  for at in offsets {
    if spans.last()?.end == at {
      spans[spans.size - 1].end = at + 1
    } else {
      spans.push(Span { start: at, end: at + 1 })
    }
  }

  spans
}
