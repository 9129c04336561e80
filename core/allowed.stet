// Says whether any marker of a set may show some text, without asking each of them.

import ./marker { Marker }

// Text that's longer than this seldom has each of its parts in some fragment by chance.
const part_size = 6

// `parts`, if there are any, has each run of up to `part_size` characters in a fragment that may
// show.
pub type Allowed { pub readonly markers: [Marker], parts: Set<List<u8>>? }

pub fn Allowed.new(markers: [Marker], has_parts: Bool) -> Allowed {
  claim identical(result.markers, markers)

  if not has_parts { return Allowed { markers, parts: none } }

  var parts = Set<List<u8>>()
  for marker in markers {
    add_parts(edit parts, marker.value.bytes[..marker.secret_start])
    add_parts(edit parts, marker.value.bytes[marker.secret_end..])
  }

  Allowed { markers, parts }
}

fn add_parts(edit parts: Set<List<u8>>, fragment: [u8]) {
  for start in 0..fragment.size {
    for end in start + 1..min(start + part_size, fragment.size) + 1 {
      parts.add(fragment[start..end])
    }
  }
}

pub fn Allowed.has(self, text: [u8]) -> Bool {
  proved require text.size > 0
  claim every marker in @markers {
    if marker.may_show(text) { result }
  }

  if @parts is some(parts) {
    if text.size <= part_size { return parts.has(text) }
    if not parts.has(text[..part_size]) or not parts.has(text.last_items(part_size)) {
      return false
    }
  }

  @markers.any(marker => marker.allows(text))
}
