// What it means for output to hold a marker, in the words of README.md. The claims on a search are
// stated with this, so it shares no code with the search, and mustn't come to.

import ./marker { Marker }

pub spec fn is_line_break(char: u8) -> Bool { char is '\r' | '\n' }
pub spec fn is_blank(char: u8) -> Bool { char is ' ' | '\t' | '\r' | '\n' }

// Whether the text is just a marker's characters from `from` up to `to`.
pub spec fn is_plain(text: [u8], marker: Marker, from: Int, to: Int) -> Bool {
  decreases text.size

  if not (0 <= from < to <= marker.value.size and text.first() == marker.value[from]) {
    return false
  }

  if from + 1 == to { return text.size == 1 }
  any next in 1..text.size {
    can_come_before(text[1..next], marker, from + 1)
      and is_plain(text[next..], marker, from + 1, to)
  }
}

// A line can be wrapped anywhere, and a card number can be in groups of four.
pub spec fn can_come_before(gap: [u8], marker: Marker, index: Int) -> Bool {
  if marker.is_grouped and index % 4 == 0 {
    every char in gap { is_blank(char) or char is '-' | '+' }
  } else {
    gap.is_empty() or (is_line_break(gap[0]) and every char in gap { is_blank(char) })
  }
}
