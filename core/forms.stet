// What it means for output to hold a marker, in the words of README.md. The claims on a search are
// stated with this, so it shares no code with the search, and mustn't come to.

part proofs/forms, proofs/wide_forms

import ./encoding { Encoding }
import ./marker { Marker }

// An encoder always escapes its own % or \, but a reader may also take one as it is.
pub type Rules = encoder | reader

// Whether some range of the output is a whole marker, as up to `depth` encoders would write it.
pub spec fn has_whole(output: [u8], marker: Marker, depth: Int) -> Bool {
  any place: Place { is_whole_at(output, place, marker, depth) }
}

pub spec data Place { start: Int, end: Int, encodings: List<Encoding> }

pub spec fn is_whole_at(output: [u8], place: Place, marker: Marker, depth: Int) -> Bool {
  0 <= place.start < place.end <= output.size
    and place.encodings.size <= depth
    and is_whole(output[place.start..place.end], place.encodings, marker)
}

pub spec fn is_whole(text: [u8], encodings: [Encoding], marker: Marker) -> Bool {
  is_written(text, encodings, marker, 0, marker.value.size, :encoder)
}

// Whether the whole text is a marker's characters from `from` up to `to`, under some encodings, the
// outermost of which comes first.
pub spec fn is_written(
  text: [u8],
  encodings: [Encoding],
  marker: Marker,
  from: Int,
  to: Int,
  rules: Rules,
) -> Bool {
  claim if encodings.is_empty() { result == is_plain(text, marker, from, to) } by {
    nothing = Peeled { texts: [] }
    prove if encodings.is_empty() and is_plain(text, marker, from, to) {
      is_written_through(text, encodings, nothing.texts, marker, from, to, rules)
    }
  }

  any peeled: Peeled {
    is_written_through(text, encodings, peeled.texts, marker, from, to, rules)
  }
}

// The text that's inside each of the encodings.
pub spec data Peeled { texts: List<Decoded> }
pub spec data Decoded { text: List<u8>, phase: Int }

pub spec fn is_written_through(
  text: [u8],
  encodings: [Encoding],
  inside: [Decoded],
  marker: Marker,
  from: Int,
  to: Int,
  rules: Rules,
) -> Bool {
  decreases encodings.size

  outermost = encodings.first() else return is_plain(text, marker, from, to)
  inside.first() is some(inner)
    and encodes(text, outermost, inner.phase, inner.text, rules)
    and is_written_through(inner.text, encodings[1..], inside[1..], marker, from, to, rules)
}

// Whether the text is just a marker's characters from `from` up to `to`.
pub spec fn is_plain(text: [u8], marker: Marker, from: Int, to: Int) -> Bool {
  decreases text.size

  if not (0 <= from < to <= marker.value.size and text.first() == marker.value[from]) {
    return false
  }

  if from + 1 == to { return text.size == 1 }
  any next in 1..text.size {
    can_come_before(text[1..next], marker, from + 1)
      and is_plain(text[next..], marker, from + 1, to)
  }
}

// A line can be wrapped anywhere, and a card number can be in groups of four.
pub spec fn can_come_before(gap: [u8], marker: Marker, index: Int) -> Bool {
  if marker.is_grouped and index % 4 == 0 {
    every char in gap { is_blank(char) or char is '-' | '+' }
  } else {
    gap.is_empty() or (is_line_break(gap[0]) and every char in gap { is_blank(char) })
  }
}

// Whether the whole text is an encoding of `plain`, which may have been cut out of a longer one.
pub spec fn encodes(text: [u8], encoding: Encoding, phase: Int, plain: [u8], rules: Rules) -> Bool {
  decreases plain.size

  byte = plain.first() else return false
  if plain.size == 1 { return is_byte(text, encoding, phase, byte, rules) }

  // The first byte ends at `last`, and the second begins at `next`.
  any last in 0..text.size {
    any next in last..text.size {
      any next_phase in 0..3 {
        is_byte(text[..last + 1], encoding, phase, byte, rules)
          and is_joint(text[last..next + 1], encoding, phase, next_phase)
          and encodes(text[next..], encoding, next_phase, plain[1..], rules)
      }
    }
  }
}

// Whether some characters are one byte in an encoding. In base64, `phase` is the byte's place in
// its group of three, and elsewhere it's 0.
pub spec fn is_byte(chars: [u8], encoding: Encoding, phase: Int, byte: u8, rules: Rules) -> Bool {
  spec bare = unwrapped(chars)

  match encoding {
    :hex => phase == 0 and bare.size == 2 and is_number(bare, 16, byte)
    :base64 => 0 <= phase < 3 and bare is [high, low] and is_base64_byte(high, low, phase, byte)
    :percent => phase == 0
      and (is_unescaped(chars, '%', byte, rules)
        or (bare is ['%', _, _] and is_number(bare[1..], 16, byte)))
    :backslash => phase == 0
      and (is_unescaped(chars, '\\', byte, rules)
        or (chars is ['\\', char] and is_short_escape(char, byte))
        or (chars is ['\\', ..] and is_long_escape(unwrapped(chars[1..]), byte)))

    // Here a line may also be wrapped just after the backslash. So an encoder of this kind doesn't
    // continue lines, though a reader may take a line break in that way.
    :wrapped_backslash => phase == 0
      and (is_unescaped(chars, '\\', byte, rules)
        or (chars is ['\\', char]
          and is_short_escape(char, byte)
          and (rules is :reader or not is_line_break(char)))
        or (bare is ['\\', char] and is_short_escape(char, byte))
        or (bare is ['\\', ..] and is_long_escape(bare[1..], byte)))
  }
}

pub spec fn is_unescaped(chars: [u8], escape: u8, byte: u8, rules: Rules) -> Bool {
  chars == [byte] and (byte != escape or rules is :reader)
}

pub spec fn is_short_escape(char: u8, byte: u8) -> Bool {
  match char {
    'n' => byte == '\n'
    'r' => byte == '\r'
    't' => byte == '\t'
    else =>
      byte == char and (is_blank(char) or char is '!'..='/' | ':'..='@' | '['..='`' | '{'..='~')
  }
}

// What follows the backslash in \x41, \u{41}, \u0041, \U00000041 or \101.
pub spec fn is_long_escape(body: [u8], byte: Int) -> Bool {
  match body {
    ['x', ..] => body.size == 3 and is_number(body[1..], 16, byte)
    ['u', '{', ..] => 4 <= body.size <= 9
      and body[body.size - 1] == '}'
      and is_number(body[2..body.size - 1], 16, byte)
    ['u', ..] => body.size == 5 and is_number(body[1..], 16, byte)
    ['U', ..] => body.size == 9 and is_number(body[1..], 16, byte)
    else => body.size == 3 and is_number(body, 8, byte)
  }
}

pub spec fn is_number(digits: [u8], radix: Int, value: Int) -> Bool {
  (every digit in digits { digit_of(digit) < radix }) and number(digits, radix) == value
}

pub spec fn number(digits: [u8], radix: Int) -> Int {
  last = digits.last() else return 0
  number(digits[..digits.size - 1], radix) * radix + digit_of(last)
}

pub spec fn is_base64_byte(high: u8, low: u8, phase: Int, byte: u8) -> Bool {
  base64_digit(high) is some(a)
    and base64_digit(low) is some(b)
    and byte == match phase {
      0 => a * 4 + b / 16
      1 => a % 16 * 16 + b / 4
      else => a % 4 * 64 + b
    }
}

pub spec fn base64_digit(char: u8) -> Int? {
  match char {
    'A'..='Z' => Int(char) - 'A'
    'a'..='z' => Int(char) - 'a' + 26
    '0'..='9' => Int(char) - '0' + 52
    '+' | '-' => 62
    '/' | '_' => 63
    else => none
  }
}

// Whether text can run from the last character of one byte to the first of the next, with both.
pub spec fn is_joint(joint: [u8], encoding: Encoding, phase: Int, next_phase: Int) -> Bool {
  match encoding {
    :hex => next_phase == 0 and any end in 1..joint.size { is_hex_joint(joint, end) }

    // Two bytes of a group share a character. Or else the group ends, with any padding it needs.
    :base64 if next_phase > 0 => next_phase == phase + 1 and joint.size == 1
    :base64 => unwrapped(joint).size == 4 - phase
      and every index in 1..3 - phase { unwrapped(joint)[index] == '=' }

    :percent | :backslash | :wrapped_backslash => next_phase == 0 and joint.size == 2
  }
}

// There's a gap up to `end`, and then perhaps a 0x.
pub spec fn is_hex_joint(joint: [u8], end: Int) -> Bool {
  1 <= end < joint.size
    and (every char in joint[1..end] { is_blank(char) or char is ':' | '-' | '+' | ',' })
    and (end == joint.size - 1 or unwrapped(joint[end..]) is ['0', 'x' | 'X', _])
}

// The text without its line breaks, or the indentation after them. It's empty if the text begins or
// ends with a blank, since a line is only wrapped between two characters.
pub spec fn unwrapped(text: [u8]) -> [u8] {
  if text.is_empty() or is_blank(text[0]) or is_blank(text[text.size - 1]) { return [] }
  without_wraps(text, false)
}

pub spec fn without_wraps(text: [u8], is_in_wrap: Bool) -> [u8] {
  first = text.first() else return []
  if is_line_break(first) or (is_in_wrap and is_blank(first)) {
    without_wraps(text[1..], true)
  } else {
    [first] + without_wraps(text[1..], false)
  }
}

pub spec fn is_line_break(char: u8) -> Bool { char is '\r' | '\n' }
pub spec fn is_blank(char: u8) -> Bool { char is ' ' | '\t' | '\r' | '\n' }
