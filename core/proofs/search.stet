// Carries what's known of a sighting from layer to layer.

part of search

proof fn text_is_output(outermost: Layer, bytes: [u8], start: Int, end: Int) {
  require outermost.is_part_of(bytes, start, end)

  claim every first in 1..outermost.nodes.size {
    every last in first..outermost.nodes.size {
      outermost.leads(first, last)
        and outermost.text(first, last) == bytes[start + first - 1..start + last]
    }
  } by {
    range_is_output(outermost, bytes, start, end, first, last)
  }
}

proof fn range_is_output(
  outermost: Layer,
  bytes: [u8],
  start: Int,
  end: Int,
  first: Int,
  last: Int,
) {
  require outermost.is_part_of(bytes, start, end), 1 <= first <= last < outermost.nodes.size

  claim outermost.leads(first, last)
  claim outermost.text(first, last) == bytes[start + first - 1..start + last]
  decreases last - first

  if first < last {
    range_is_output(outermost, bytes, start, end, first + 1, last)
  }
}

spec fn is_lifted(
  found: Sighting,
  before: Sighting,
  inner: Layer,
  outer: Layer,
  encoding: Encoding,
) -> Bool {
  found.shows_the_same(before)
    and found.encodings == [encoding] + before.encodings
    and every index, run in before.runs {
      inner.nodes.get(run.first) is some(first)
        and inner.nodes.get(run.last) is some(last)
        and found.runs[index].first == first.source
        and (last_source(last, outer, encoding) == layer.dead_end
          or found.runs[index].last == last_source(last, outer, encoding))
    }
}

proof fn lifted_is_in(
  found: Sighting,
  before: Sighting,
  inner: Layer,
  outer: Layer,
  encoding: Encoding,
  sieve: Sieve,
  markers: [Marker],
  depth: Int,
) {
  require is_decoding(inner.nodes, outer, encoding, sieve)
  require is_lifted(found, before, inner, outer, encoding), before.is_in(inner, markers, depth - 1)

  claim found.is_in(outer, markers, depth)

  marker = markers[found.marker]
  prove found.encodings[1..] == before.encodings
  prove every index, run in found.runs { run.is_in(outer, found.encodings, marker) } by {
    inside = before.runs[index]
    plain = inner.text(inside.first, inside.last)
    forms.written_is_bounded(plain, before.encodings, marker, run.from, run.to, :reader)
    decode.reading_is_encoded(inner, outer, encoding, sieve, inside.first, inside.last)

    decoded = forms.Decoded { text: plain, phase: inner.nodes[inside.first].phase }
    text = outer.text(run.first, run.last)
    forms.one_goes_on(text, found.encodings, decoded, marker, run.from, run.to, :reader)
  }
}
