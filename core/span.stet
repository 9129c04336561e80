// Ranges of bytes.

// The bytes from `start` up to `end`.
pub data Span { start: Size, end: Size }

// The fewest spans that have just these offsets, which are in order.
pub fn spans_of(offsets: [Size]) -> List<Span> {
  proved require offsets.size > 0 and are_rising(offsets)
  claim run_between(result, offsets[0], offsets[offsets.size - 1] + 1)
  claim every at: Size { covers(result, at) == offsets.has(at) }

  var spans = List<Span>()
  for done, at in offsets {
    invariant if done == 0 {
      spans.is_empty()
    } else {
      run_between(spans, offsets[0], offsets[done - 1] + 1)
    }

    if spans.last()?.end == at {
      spans[spans.size - 1].end = at + 1
    } else {
      spans.push(Span { start: at, end: at + 1 })
    }
  }

  spans
}

pub spec fn are_rising(offsets: [Size]) -> Bool {
  every i in 0..offsets.size {
    every j in 0..i { offsets[j] < offsets[i] }
  }
}

pub spec fn are_in_order(spans: [Span]) -> Bool {
  every i in 0..spans.size {
    every j in 0..i { spans[j].end <= spans[i].start }
  }
}

pub spec fn covers(spans: [Span], at: Int) -> Bool {
  any it in spans { it.start <= at < it.end }
}

// Whether the spans go from `start` up to `end`, in order, with none empty and no two touching.
pub spec fn run_between(spans: [Span], start: Int, end: Int) -> Bool {
  spans.size > 0
    and spans[0].start == start
    and spans[spans.size - 1].end == end
    and (every it in spans { start <= it.start < it.end <= end })
    and every i in 1..spans.size { spans[i - 1].end < spans[i].start }
}

// The bytes from `start` up to `end` that are in the spans.
pub spec fn text_in(bytes: [u8], spans: [Span], start: Int, end: Int) -> [u8] {
  decreases end

  if not (0 <= start < end <= bytes.size) { return [] }
  text_in(bytes, spans, start, end - 1) + if covers(spans, end - 1) { [bytes[end - 1]] } else { [] }
}
