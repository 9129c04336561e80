// What follows from the forms alone.

part of forms

// Whether an encoding, a separator or a wrapped line can be made of this character.
pub spec fn is_syntax(char: u8) -> Bool {
  is_blank(char)
    or char is 'A'..='Z' | 'a'..='z' | '0'..='9'
    or char is '+' | '/' | '-' | '_' | '=' | ':' | ',' | '%' | '\\' | '{' | '}'
}

pub spec fn is_made_of(text: [u8], others: [u8]) -> Bool {
  every char in text { is_syntax(char) or others.has(char) }
}

// The last character of one byte, and the first character and the phase of the next.
pub spec data Cut { last: Int, next: Int, next_phase: Int }

pub spec fn is_cut(
  text: [u8],
  encoding: Encoding,
  phase: Int,
  plain: [u8],
  rules: Rules,
  cut: Cut,
) -> Bool {
  claim if result { encodes(text, encoding, phase, plain, rules) }

  plain.size > 1
    and 0 <= cut.last <= cut.next < text.size
    and 0 <= cut.next_phase < 3
    and is_byte(text[..cut.last + 1], encoding, phase, plain[0], rules)
    and is_joint(text[cut.last..cut.next + 1], encoding, phase, cut.next_phase)
    and encodes(text[cut.next..], encoding, cut.next_phase, plain[1..], rules)
}

pub proof fn has_cut(text: [u8], encoding: Encoding, phase: Int, plain: [u8], rules: Rules) {
  require plain.size > 1, encodes(text, encoding, phase, plain, rules)

  claim any cut: Cut { is_cut(text, encoding, phase, plain, rules, cut) }

  prove every last in 0..text.size {
    every next in last..text.size {
      every next_phase in 0..3 {
        if is_byte(text[..last + 1], encoding, phase, plain[0], rules)
            and is_joint(text[last..next + 1], encoding, phase, next_phase)
            and encodes(text[next..], encoding, next_phase, plain[1..], rules) {
          any cut: Cut { is_cut(text, encoding, phase, plain, rules, cut) }
        }
      }
    }
  } by {
    prove is_cut(text, encoding, phase, plain, rules, Cut { last, next, next_phase })
  }
}

pub proof fn one_comes_off(
  text: [u8],
  encodings: [Encoding],
  marker: Marker,
  from: Int,
  to: Int,
  rules: Rules,
) {
  require encodings.size > 0, is_written(text, encodings, marker, from, to, rules)

  claim any inner: Decoded {
    encodes(text, encodings[0], inner.phase, inner.text, rules)
      and is_written(inner.text, encodings[1..], marker, from, to, rules)
  }
}

pub proof fn one_goes_on(
  text: [u8],
  encodings: [Encoding],
  inner: Decoded,
  marker: Marker,
  from: Int,
  to: Int,
  rules: Rules,
) {
  require encodings.size > 0, encodes(text, encodings[0], inner.phase, inner.text, rules)
  require is_written(inner.text, encodings[1..], marker, from, to, rules)

  claim is_written(text, encodings, marker, from, to, rules)

  prove every peeled: Peeled {
    if is_written_through(inner.text, encodings[1..], peeled.texts, marker, from, to, rules) {
      is_written(text, encodings, marker, from, to, rules)
    }
  } by {
    prove ([inner] + peeled.texts)[1..] == peeled.texts
    is_witness(text, encodings, Peeled { texts: [inner] + peeled.texts }, marker, from, to, rules)
  }
}

pub proof fn is_witness(
  text: [u8],
  encodings: [Encoding],
  peeled: Peeled,
  marker: Marker,
  from: Int,
  to: Int,
  rules: Rules,
) {
  require is_written_through(text, encodings, peeled.texts, marker, from, to, rules)

  claim is_written(text, encodings, marker, from, to, rules)
}

// A written marker has only its own characters and syntax, and encoding it never makes it shorter.
pub proof fn written_is_bounded(
  text: [u8],
  encodings: [Encoding],
  marker: Marker,
  from: Int,
  to: Int,
  rules: Rules,
) {
  require is_written(text, encodings, marker, from, to, rules)

  claim is_made_of(text, marker.value.bytes)
  claim 0 <= from < to <= marker.value.size and text.size >= to - from
  decreases encodings.size

  outermost = encodings.first() else {
    plain_is_bounded(text, marker, from, to)
    return
  }

  prove every inner: Decoded {
    if encodes(text, outermost, inner.phase, inner.text, rules)
        and is_written(inner.text, encodings[1..], marker, from, to, rules) {
      is_made_of(text, marker.value.bytes)
        and 0 <= from < to <= marker.value.size
        and text.size >= to - from
    }
  } by {
    written_is_bounded(inner.text, encodings[1..], marker, from, to, rules)
    encoded_is_bounded(text, outermost, inner.phase, inner.text, rules)
  }
}

proof fn plain_is_bounded(text: [u8], marker: Marker, from: Int, to: Int) {
  require is_plain(text, marker, from, to)

  claim is_made_of(text, marker.value.bytes) and text.size >= to - from
  decreases text.size

  prove every next in 1..text.size {
    if can_come_before(text[1..next], marker, from + 1)
        and is_plain(text[next..], marker, from + 1, to) {
      is_made_of(text, marker.value.bytes) and text.size >= to - from
    }
  } by {
    plain_is_bounded(text[next..], marker, from + 1, to)
  }
}

proof fn encoded_is_bounded(text: [u8], encoding: Encoding, phase: Int, plain: [u8], rules: Rules) {
  require encodes(text, encoding, phase, plain, rules)

  claim is_made_of(text, plain) and text.size >= plain.size
  decreases plain.size

  if plain.size == 1 {
    byte_is_bounded(text, encoding, phase, plain[0], rules)
    return
  }

  has_cut(text, encoding, phase, plain, rules)
  prove every cut: Cut {
    if is_cut(text, encoding, phase, plain, rules, cut) {
      is_made_of(text, plain) and text.size >= plain.size
    }
  } by {
    byte_is_bounded(text[..cut.last + 1], encoding, phase, plain[0], rules)
    joint_is_syntax(text[cut.last..cut.next + 1], encoding, phase, cut.next_phase)
    encoded_is_bounded(text[cut.next..], encoding, cut.next_phase, plain[1..], rules)
  }
}

proof fn byte_is_bounded(chars: [u8], encoding: Encoding, phase: Int, byte: u8, rules: Rules) {
  require is_byte(chars, encoding, phase, byte, rules)

  claim every char in chars { is_syntax(char) or char == byte }
  claim chars.size >= if encoding is :base64 { 2 } else { 1 }

  only_blanks_are_lost(chars, false)
}

// The two kinds of backslash escape only differ where a line break follows the backslash.
pub proof fn uncut_is_backslash(chars: [u8], phase: Int, byte: u8) {
  require is_byte(chars, :wrapped_backslash, phase, byte, :encoder)
  require chars is not ['\\', '\r' | '\n', ..]

  claim is_byte(chars, :backslash, phase, byte, :encoder)

  if chars.size > 2 { only_blanks_are_lost(chars[2..], false) }
}

proof fn joint_is_syntax(joint: [u8], encoding: Encoding, phase: Int, next_phase: Int) {
  require is_joint(joint, encoding, phase, next_phase), 0 <= phase < 3

  claim every index in 1..joint.size - 1 { is_syntax(joint[index]) }

  if not joint.is_empty() { only_blanks_are_lost(joint[1..], false) }
}

// The last character is left out of the search, since a joint's belongs to the next byte.
proof fn only_blanks_are_lost(text: [u8], is_in_wrap: Bool) {
  spec bare = without_wraps(text, is_in_wrap)

  claim bare.size <= text.size
  claim if text.last() is some(last) and not is_blank(last) {
    bare.last() == last and every index in 0..text.size - 1 {
      is_blank(text[index]) or bare[..bare.size - 1].has(text[index])
    }
  }

  decreases text.size

  if not text.is_empty() {
    only_blanks_are_lost(text[1..], true)
    only_blanks_are_lost(text[1..], false)
  }
}
