// A search finds whatever `has_whole` describes. These show that the description isn't too
// narrow: it takes in a value among any other text, and then any encoding of all of that.

part of forms

pub proof fn a_value_is_whole_in_any_text(text: [u8], at: Int, marker: Marker) {
  require appears_at(text, marker.value.bytes, at)

  claim has_whole(text, marker, 0)

  end = at + marker.value.size
  rest_is_plain(marker, 0)
  prove is_whole_at(text, Place { start: at, end, encodings: [] }, marker, 0)
}

proof fn rest_is_plain(marker: Marker, from: Int) {
  require 0 <= from < marker.value.size

  spec text = marker.value.bytes[from..]

  claim is_plain(text, marker, from, marker.value.size)

  decreases marker.value.size - from

  if from + 1 < marker.value.size { rest_is_plain(marker, from + 1) }
}

pub proof fn encoding_keeps_a_value_whole(
  plain: [u8],
  encoding: Encoding,
  before: [u8],
  encoded: [u8],
  after: [u8],
  marker: Marker,
  depth: Int,
) {
  require has_whole(plain, marker, depth), encodes(encoded, encoding, 0, plain, :encoder)

  spec text = before + encoded + after

  claim has_whole(text, marker, depth + 1)

  prove every inner: Place {
    if is_whole_at(plain, inner, marker, depth) { has_whole(text, marker, depth + 1) }
  } by {
    part_is_encoded(encoded, encoding, 0, plain, inner.start, inner.end)
    prove every part: Part {
      if is_part(encoded, encoding, part, plain[inner.start..inner.end]) {
        has_whole(text, marker, depth + 1)
      }
    } by {
      encodings = [encoding] + inner.encodings
      place = Place { start: before.size + part.start, end: before.size + part.end, encodings }
      decoded = Decoded { text: plain[inner.start..inner.end], phase: part.phase }
      one_goes_on(
        text[place.start..place.end],
        encodings,
        decoded,
        marker,
        0,
        marker.value.size,
        :encoder,
      )
    }
  }
}

spec data Part { start: Int, end: Int, phase: Int }

spec fn is_part(text: [u8], encoding: Encoding, part: Part, plain: [u8]) -> Bool {
  0 <= part.start < part.end <= text.size
    and encodes(text[part.start..part.end], encoding, part.phase, plain, :encoder)
}

// Any range of what was encoded is encoded by a range of the text.
proof fn part_is_encoded(
  text: [u8],
  encoding: Encoding,
  phase: Int,
  plain: [u8],
  start: Int,
  end: Int,
) {
  require encodes(text, encoding, phase, plain, :encoder), 0 <= start < end <= plain.size

  claim has_part(text, encoding, phase, plain, start, end)
  decreases plain.size

  if plain.size == 1 {
    prove is_part(text, encoding, Part { start: 0, end: text.size, phase }, plain[start..end])
    return
  }

  has_cut(text, encoding, phase, plain, :encoder)
  prove every cut: Cut {
    if is_cut(text, encoding, phase, plain, :encoder, cut) {
      has_part(text, encoding, phase, plain, start, end)
    }
  } by {
    if end == 1 {
      prove is_part(text, encoding, Part { start: 0, end: cut.last + 1, phase }, plain[start..end])
    } else {
      rest = text[cut.next..]
      part_is_encoded(rest, encoding, cut.next_phase, plain[1..], max(start - 1, 0), end - 1)
      prove every part: Part {
        if is_part(rest, encoding, part, plain[1..][max(start - 1, 0)..end - 1])
            and (start > 1 or (part.start == 0 and part.phase == cut.next_phase)) {
          has_part(text, encoding, phase, plain, start, end)
        }
      } by {
        moved = Part { ..part, start: cut.next + part.start, end: cut.next + part.end }
        longer = Part { start: 0, end: moved.end, phase }

        // It's the part that was found in the rest, with the first byte if that's wanted too.
        prove is_part(text, encoding, if start > 0 { moved } else { longer }, plain[start..end])
      }
    }
  }
}

spec fn has_part(
  text: [u8],
  encoding: Encoding,
  phase: Int,
  plain: [u8],
  start: Int,
  end: Int,
) -> Bool {
  0 <= start < end <= plain.size and any part: Part {
    is_part(text, encoding, part, plain[start..end])
      and (start > 0 or (part.start == 0 and part.phase == phase))
  }
}
