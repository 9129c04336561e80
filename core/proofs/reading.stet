// A reading's spans hold the text that its sighting was found in.

part of reading

proof fn one_span_holds_all(
  found: Sighting,
  bytes: [u8],
  extent: Span,
  markers: [Marker],
  depth: Int,
) {
  require found.is_in_output(bytes, markers, depth)
  require every run in found.runs { extent.start <= run.first and run.last < extent.end }

  claim every run in found.runs {
    is_in_spans(run, bytes, [extent], found.encodings, markers[found.marker])
  } by {
    text_is_output(bytes, extent, run.first, run.last + 1)
  }
}

proof fn text_is_output(bytes: [u8], extent: Span, start: Int, end: Int) {
  require extent.start <= start <= end <= extent.end, end <= bytes.size

  claim span.text_in(bytes, [extent], start, end) == bytes[start..end]
  decreases end

  if start < end { text_is_output(bytes, extent, start, end - 1) }
}

spec fn are_origins(spans: [Span], start: Int, end: Int, payloads: Joined) -> Bool {
  0 <= start <= end <= payloads.origins.size and every at: Size {
    span.covers(spans, at) == payloads.origins[start..end].has(at)
  }
}

spec fn is_placed(it: Reading, inside: Sighting, payloads: Joined) -> Bool {
  if inside.runs.is_empty() { return false }

  (start, end) = (inside.runs[0].first, inside.runs[inside.runs.size - 1].last + 1)
  it.found.shows_the_same(inside)
    and it.found.encodings == inside.encodings
    and it.is_spanned()
    and are_origins(it.spans, start, end, payloads)
    and every index, run in inside.runs {
      start <= run.first <= run.last < end
        and it.found.runs[index].first == payloads.origins[run.first]
        and it.found.runs[index].last == payloads.origins[run.last]
    }
}

proof fn placed_is_in_output(
  it: Reading,
  inside: Sighting,
  payloads: Joined,
  bytes: [u8],
  markers: [Marker],
  depth: Int,
) {
  require payloads.is_from(bytes), is_placed(it, inside, payloads), it.framings.size > 0
  require inside.is_in_output(payloads.bytes, markers, depth), inside.shows_secret(markers)

  claim count_shown(it.found.runs) == count_shown(inside.runs) and it.found.shows_secret(markers)
  claim it.is_in_output(bytes, markers, depth)

  (start, end) = (inside.runs[0].first, inside.runs[inside.runs.size - 1].last + 1)
  prove every index, run in it.found.runs {
    is_in_spans(run, bytes, it.spans, it.found.encodings, markers[inside.marker])
  } by {
    before = inside.runs[index]
    text_is_payloads(bytes, it.spans, start, end, payloads, before.first, before.last)
  }
}

proof fn text_is_payloads(
  bytes: [u8],
  spans: [Span],
  start: Int,
  end: Int,
  payloads: Joined,
  first: Int,
  last: Int,
) {
  require payloads.is_from(bytes), are_origins(spans, start, end, payloads)
  require start <= first <= last < end

  spec origins = payloads.origins

  claim span.text_in(bytes, spans, origins[first], origins[last] + 1)
    == payloads.bytes[first..last + 1]

  decreases last

  if first < last {
    text_is_payloads(bytes, spans, start, end, payloads, first, last - 1)
    framing_adds_nothing(bytes, spans, origins[first], origins[last - 1] + 1, origins[last])
  }
}

proof fn framing_adds_nothing(bytes: [u8], spans: [Span], start: Int, from: Size, to: Size) {
  require 0 <= start <= from <= to <= bytes.size
  require every at in from..to { not span.covers(spans, at) }

  claim span.text_in(bytes, spans, start, to) == span.text_in(bytes, spans, start, from)
  decreases to

  if from < to { framing_adds_nothing(bytes, spans, start, from, to - 1) }
}

spec fn is_reported(kept: [Reading], it: Reading) -> Bool {
  show_at_least(kept, it.found.marker, count_shown(it.found.runs))
    and (it.framings.size > 0 or it.found.runs.is_empty() or take_in(kept, it.found))
}

spec fn are_of(stretches: [Stretch], readings: [Reading]) -> Bool {
  every it in stretches {
    0 <= it.reading < readings.size and readings[it.reading].found.marker == it.marker
  }
}

spec fn are_earlier(overlaps: [Map<Int, Int>], readings: [Reading]) -> Bool {
  overlaps.size == readings.size and every later, others in overlaps {
    every earlier, _ in others {
      0 <= earlier <= later and readings[earlier].found.marker == readings[later].found.marker
    }
  }
}
