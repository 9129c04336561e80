// Says whether any marker of a set may show some text, without asking each of them.

import ./marker { Marker }

// Text that's longer than this seldom has each of its parts in some fragment by chance.
const part_size = 6

// `parts`, if there are any, has each run of up to `part_size` characters in a fragment that may
// show.
pub type Allowed { pub readonly markers: [Marker], parts: Set<List<u8>>? }
  claim if @parts is some(parts) {
    every marker in @markers { has_fragments(parts, marker) }
  }

spec fn has_fragments(parts: Set<List<u8>>, marker: Marker) -> Bool {
  has_range(parts, marker.value.bytes, 0, marker.secret_start)
    and has_range(parts, marker.value.bytes, marker.secret_end, marker.value.size)
}

spec fn has_range(parts: Set<List<u8>>, value: [u8], from: Int, to: Int) -> Bool {
  0 <= from and to <= value.size and every start in from..to {
    every end in start + 1..min(start + part_size, to) + 1 { parts.has(value[start..end]) }
  }
}

pub fn Allowed.new(markers: [Marker], has_parts: Bool) -> Allowed {
  claim identical(result.markers, markers)

  if not has_parts { return Allowed { markers, parts: none } }

  var parts = Set<List<u8>>()
  for marker in markers {
    add_parts(edit parts, marker.value.bytes, 0, marker.secret_start)
    add_parts(edit parts, marker.value.bytes, marker.secret_end, marker.value.size)
  }

  Allowed { markers, parts }
}

fn add_parts(edit parts: Set<List<u8>>, value: [u8], from: Size, to: Size) {
  proved require to <= value.size
  claim has_range(parts, value, from, to)
  claim every part in old parts { parts.has(part) }

  for start in from..to {
    for end in start + 1..min(start + part_size, to) + 1 { parts.add(value[start..end]) }
  }
}

pub fn Allowed.has(self, text: [u8]) -> Bool {
  require text.size > 0
  claim every marker in @markers {
    if marker.may_show(text) { result }
  }

  if @parts is some(parts) {
    prove every marker in @markers {
      if marker.may_show(text) { has_ends(parts, text) }
    } by {
      ends_are_parts(parts, marker, text)
    }

    if text.size <= part_size { return parts.has(text) }
    if not parts.has(text[..part_size]) or not parts.has(text.last_items(part_size)) {
      return false
    }
  }

  @markers.any(marker => marker.allows(text))
}

spec fn has_ends(parts: Set<List<u8>>, text: [u8]) -> Bool {
  if text.size <= part_size { return parts.has(text) }
  parts.has(text[..part_size]) and parts.has(text[text.size - part_size..])
}

proof fn ends_are_parts(parts: Set<List<u8>>, marker: Marker, text: [u8]) {
  require has_fragments(parts, marker), marker.may_show(text), text.size > 0

  claim has_ends(parts, text)

  (value, size) = (marker.value.bytes, min(text.size, part_size))
  prove every at in 0..value.size - text.size + 1 {
    if value[at..at + text.size] == text and not marker.has_secret_in(at, at + text.size) {
      has_ends(parts, text)
    }
  } by {
    end = at + text.size
    prove text[..size] == value[at..at + size]
      and text[text.size - size..] == value[end - size..end]
  }
}
