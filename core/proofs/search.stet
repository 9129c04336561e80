// Carries what's known of a sighting from layer to layer.

part of search

proof fn text_is_output(outermost: Layer, bytes: [u8], start: Int, end: Int) {
  require outermost.is_part_of(bytes, start, end)

  claim every first in 1..outermost.nodes.size {
    every last in first..outermost.nodes.size {
      outermost.leads(first, last)
        and outermost.text(first, last) == bytes[start + first - 1..start + last]
    }
  }
}

proof fn range_is_output(
  outermost: Layer,
  bytes: [u8],
  start: Int,
  end: Int,
  first: Int,
  last: Int,
) {
  require outermost.is_part_of(bytes, start, end), 1 <= first <= last < outermost.nodes.size

  claim outermost.leads(first, last)
  claim outermost.text(first, last) == bytes[start + first - 1..start + last]
  decreases last - first

  if first < last {
    range_is_output(outermost, bytes, start, end, first + 1, last)
  }
}

spec fn is_lifted(
  found: Sighting,
  before: Sighting,
  inner: Layer,
  outer: Layer,
  encoding: Encoding,
) -> Bool {
  found.shows_the_same(before)
    and found.encodings == [encoding] + before.encodings
    and every index, run in before.runs {
      inner.nodes.get(run.first) is some(first)
        and inner.nodes.get(run.last) is some(last)
        and found.runs[index].first == first.source
        and (last_source(last, outer, encoding) == layer.dead_end
          or found.runs[index].last == last_source(last, outer, encoding))
    }
}

proof fn lifted_is_in(
  found: Sighting,
  before: Sighting,
  inner: Layer,
  outer: Layer,
  encoding: Encoding,
  sieve: Sieve,
  markers: [Marker],
  depth: Int,
) {
  require is_decoding(inner.nodes, outer, encoding, sieve)
  require is_lifted(found, before, inner, outer, encoding), before.is_in(inner, markers, depth - 1)

  claim found.is_in(outer, markers, depth)

  marker = markers[found.marker]
  prove every index, run in found.runs { run.is_in(outer, found.encodings, marker) } by {
    inside = before.runs[index]
    plain = inner.text(inside.first, inside.last)
    forms.written_is_bounded(plain, before.encodings, marker, run.from, run.to, :reader)
    decode.reading_is_encoded(inner, outer, encoding, sieve, inside.first, inside.last)

    decoded = forms.Decoded { text: plain, phase: inner.nodes[inside.first].phase }
    text = outer.text(run.first, run.last)
    forms.one_goes_on(text, found.encodings, decoded, marker, run.from, run.to, :reader)
  }
}

spec fn is_block_end(bytes: [u8], end: Int, sieve: Sieve) -> Bool {
  end == bytes.size or (bytes.get(end - 1) is some(byte) and not sieve.is_useful[byte])
}

// Whether the sightings have each marker that's written whole, from somewhere in a range.
spec fn has_each_whole(
  sightings: [Sighting],
  bytes: [u8],
  start: Int,
  end: Int,
  markers: [Marker],
  depth: Int,
) -> Bool {
  every index, marker in markers {
    every place: Place {
      if forms.is_whole_at(bytes, place, marker, depth) and start <= place.start < end {
        show_at_least(sightings, index, marker.value.size)
      }
    }
  }
}

// Where a whole marker is in a layer.
spec data Spot { first: Int, last: Int, encodings: List<Encoding> }

spec fn is_whole_at(layer: Layer, spot: Spot, marker: Marker, depth: Int) -> Bool {
  layer.leads(spot.first, spot.last)
    and spot.encodings.size <= depth
    and forms.is_whole(layer.text(spot.first, spot.last), spot.encodings, marker)
}

spec fn is_whole_in(layer: Layer, marker: Marker, depth: Int) -> Bool {
  any spot: Spot { is_whole_at(layer, spot, marker, depth) }
}

// Whether there's a whole marker that can't be read until this encoding is taken off.
spec fn is_under(layer: Layer, encoding: Encoding, marker: Marker, depth: Int) -> Bool {
  any spot: Spot { is_under_at(layer, spot, encoding, marker, depth) }
}

spec fn is_under_at(
  layer: Layer,
  spot: Spot,
  encoding: Encoding,
  marker: Marker,
  depth: Int,
) -> Bool {
  is_whole_at(layer, spot, marker, depth)
    and spot.encodings.first() == encoding
    and not forms.is_whole(layer.text(spot.first, spot.last), spot.encodings[1..], marker)
    and (encoding is not :wrapped_backslash
      or not forms.is_whole(layer.text(spot.first, spot.last), continued(spot).encodings, marker))
}

// The same spot, with `backslash` for its outermost encoding.
spec fn continued(spot: Spot) -> Spot {
  if spot.encodings.is_empty() { return spot }
  Spot { ..spot, encodings: [Encoding.backslash] + spot.encodings[1..] }
}

// A marker that starts in a block ends in it, since it has no byte that could end one.
proof fn wholes_are_in_block(
  outermost: Layer,
  bytes: [u8],
  start: Int,
  end: Int,
  markers: [Marker],
  sieve: Sieve,
  depth: Int,
) {
  require outermost.is_part_of(bytes, start, end), is_block_end(bytes, end, sieve)
  require every marker in markers { sieve.lets_through(marker) }

  claim every marker in markers {
    every place: Place {
      if forms.is_whole_at(bytes, place, marker, depth) and start <= place.start < end {
        is_whole_in(outermost, marker, depth)
      }
    }
  } by {
    text = bytes[place.start..place.end]
    forms.written_is_bounded(text, place.encodings, marker, 0, marker.value.size, :encoder)

    // If it reached the block's last byte, that byte would be a useful one.
    prove if end <= place.end { sieve.is_useful[text[end - 1 - place.start]] }

    spot = Spot {
      first: place.start - start + 1,
      last: place.end - start,
      encodings: place.encodings,
    }

    range_is_output(outermost, bytes, start, end, spot.first, spot.last)
  }
}

proof fn whole_is_plain_or_under(layer: Layer, marker: Marker, depth: Int) {
  claim if is_whole_in(layer, marker, depth) { is_plain_or_under(layer, marker, depth) }

  prove every spot: Spot {
    if is_whole_at(layer, spot, marker, depth) { is_plain_or_under(layer, marker, depth) }
  } by {
    idle_encodings_come_off(layer, spot, marker, depth)
  }
}

spec fn is_plain_or_under(layer: Layer, marker: Marker, depth: Int) -> Bool {
  scan.is_plain_in(layer, marker)
    or (depth > 0 and Encoding.all.any(encoding => is_under(layer, encoding, marker, depth)))
}

proof fn idle_encodings_come_off(layer: Layer, spot: Spot, marker: Marker, depth: Int) {
  require is_whole_at(layer, spot, marker, depth)

  claim is_plain_or_under(layer, marker, depth)
  decreases spot.encodings.size * 2 + if spot.encodings is [:wrapped_backslash, ..] { 1 } else { 0 }

  outermost = spot.encodings.first() else return
  inside = Spot { ..spot, encodings: spot.encodings[1..] }
  if is_whole_at(layer, inside, marker, depth) {
    idle_encodings_come_off(layer, inside, marker, depth)
  } else if not is_under_at(layer, spot, outermost, marker, depth) {
    idle_encodings_come_off(layer, continued(spot), marker, depth)
  }
}

proof fn under_is_inside(
  inner: Layer,
  outer: Layer,
  encoding: Encoding,
  sieve: Sieve,
  marker: Marker,
  depth: Int,
) {
  require is_decoding(inner.nodes, outer, encoding, sieve)
  require has_every_start(inner.nodes, outer, encoding, sieve)
  require sieve.lets_through(marker), is_under(outer, encoding, marker, depth)

  claim is_whole_in(inner, marker, depth - 1)

  prove every spot: Spot {
    if is_under_at(outer, spot, encoding, marker, depth) { is_whole_in(inner, marker, depth - 1) }
  } by {
    text = outer.text(spot.first, spot.last)
    rest = spot.encodings[1..]

    // The outermost encoding has some text inside it, which holds the marker under the rest.
    forms.one_comes_off(text, spot.encodings, marker, 0, marker.value.size, :encoder)
    prove every plain: forms.Decoded {
      if forms.encodes(text, encoding, plain.phase, plain.text, :encoder)
          and forms.is_whole(plain.text, rest, marker) {
        is_whole_in(inner, marker, depth - 1)
      }
    } by {
      forms.written_is_bounded(plain.text, rest, marker, 0, marker.value.size, :encoder)
      if forms.encodes(text, :backslash, plain.phase, plain.text, :encoder) {
        forms.one_goes_on(
          text,
          continued(spot).encodings,
          plain,
          marker,
          0,
          marker.value.size,
          :encoder,
        )
      }

      decode.encoded_is_reading(inner, outer, encoding, sieve, spot.first, spot.last, plain)
      prove every first in 1..inner.nodes.size {
        every last in first..inner.nodes.size {
          if inner.leads(first, last) and inner.text(first, last) == plain.text {
            is_whole_in(inner, marker, depth - 1)
          }
        }
      } by {
        prove is_whole_at(inner, Spot { first, last, encodings: rest }, marker, depth - 1)
      }
    }
  }
}
