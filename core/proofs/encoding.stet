// The bytes that are read are just those that forms.stet describes.

part of encoding

// Whether a u or a U, and the `size` characters after it, stand for a code point.
spec fn is_code_point(layer: Layer, at: Int, size: Int, code: Int) -> Bool {
  0 <= at < layer.nodes.size and match layer.byte(at) {
    'U' => size == 8 and forms.is_number(layer.hopped(at, 8), 16, code)
    'u' if layer.byte(layer.hop(at)) == '{' => 3 <= size <= 8
      and forms.is_number(layer.hopped(layer.hop(at), size - 2), 16, code)
      and layer.byte(layer.hops(at, size)) == '}'
    'u' => size == 4 and forms.is_number(layer.hopped(at, 4), 16, code)
    else => false
  }
}

proof fn code_point_is_escape(layer: Layer, at: Int, size: Int, code: Int) {
  require 0 <= at < layer.nodes.size, layer.byte(at) is 'u' | 'U', size >= 0

  spec body = [layer.byte(at)] + layer.hopped(at, size)

  claim is_code_point(layer, at, size, code) == forms.is_long_escape(body, code)

  prove body[1..] == layer.hopped(at, size)
  prove if size >= 2 { body[2..size] == layer.hopped(layer.hop(at), size - 2) }
}

proof fn base64_digits_agree(char: u8) {
  claim if base64_digits[char] is some(digit) {
    forms.base64_digit(char) == Int(digit)
  } else {
    forms.base64_digit(char) is none
  }
}

proof fn base64_agrees(layer: Layer, at: Int, phase: Phase, byte: u8) {
  require 0 <= at < layer.nodes.size

  claim (read_token(layer, :base64, at, phase) is some(token) and token.byte == byte)
    == forms.is_base64_byte(layer.byte(at), layer.byte(layer.hop(at)), phase, byte)

  base64_digits_agree(layer.byte(at))

  // Without this, the search only just finds the arithmetic.
  if base64_digits[layer.byte(at)] is some(high)
      and base64_digits[layer.byte(layer.hop(at))] is some(low) {
    bits_agree(high, low, phase)
  }
}

proof fn bits_agree(high: Int, low: Int, phase: Phase) {
  require 0 <= high < 64, 0 <= low < 64

  claim ((high * 64 + low) >> (4 - 2 * phase)) % 256 == match phase {
    0 => high * 4 + low / 16
    1 => high % 16 * 16 + low / 4
    else => high % 4 * 64 + low
  }
}

// A token is a byte in its encoding.
pub proof fn token_is_byte(layer: Layer, encoding: Encoding, at: Int, phase: Phase, token: Token) {
  require dead_end < at < layer.nodes.size, phase < phase_count(encoding)
  require read_token(layer, encoding, at, phase) == token, token.byte < 128

  claim layer.leads(at, token.last)
  claim forms.is_byte(layer.text(at, token.last), encoding, phase, token.byte, :reader)

  match encoding {
    :hex => hops_are_unwrapped(layer, at, 1)
    :base64 => {
      base64_agrees(layer, at, phase, token.byte)
      hops_are_unwrapped(layer, at, 1)
    }
    :percent => if token.last != at { hops_are_unwrapped(layer, at, 2) }
    :backslash => if token.last != at { escape_is_byte(layer, at, phase, token) }
    :wrapped_backslash => if read_backslash(layer, at, layer.hop(at), phase) == token {
      if layer.byte(at) == '\\' { wrapped_is_byte(layer, at, phase, token) }
    }
  }
}

proof fn escape_is_byte(layer: Layer, at: Int, phase: Phase, token: Token) {
  require dead_end < at < layer.nodes.size, layer.byte(at) == '\\'
  require read_backslash(layer, at, layer.next(at), phase) == token, token.byte < 128

  claim layer.leads(at, token.last)
  claim forms.is_byte(layer.text(at, token.last), :backslash, phase, token.byte, :reader)

  letter = layer.next(at)
  if layer.byte(letter) is 'x' | '0'..='9' {
    hops_are_unwrapped(layer, letter, 2)
    prove layer.text(at, token.last)[1..] == layer.text(letter, token.last)
    body = [layer.byte(letter)] + layer.hopped(letter, 2)
    prove body[1..] == layer.hopped(letter, 2) and body == layer.hopped(at, 3)
  } else if read_code_point(layer, letter) is some((code, last)) {
    prove code == token.byte and last == token.last and phase == 0
    prove every size in 1..=8 {
      if is_code_point(layer, letter, size, code) and last == layer.hops(letter, size) {
        layer.leads(letter, last)
          and forms.is_long_escape(forms.unwrapped(layer.text(letter, last)), code)
      }
    } by {
      code_point_is_escape(layer, letter, size, code)
      hops_are_unwrapped(layer, letter, size)
    }

    prove layer.text(at, token.last)[1..] == layer.text(letter, token.last)
  }
}

proof fn wrapped_is_byte(layer: Layer, at: Int, phase: Phase, token: Token) {
  require dead_end < at < layer.nodes.size, layer.byte(at) == '\\'
  require read_backslash(layer, at, layer.hop(at), phase) == token, token.byte < 128

  claim layer.leads(at, token.last)
  claim forms.is_byte(layer.text(at, token.last), :wrapped_backslash, phase, token.byte, :reader)

  letter = layer.hop(at)
  if layer.byte(letter) is 'x' | '0'..='9' {
    hops_are_unwrapped(layer, at, 3)
    prove layer.hopped(at, 3)[1..] == layer.hopped(letter, 2)
    prove forms.unwrapped(layer.text(at, token.last))[1..] == layer.hopped(at, 3)
  } else if read_code_point(layer, letter) is some((code, last)) {
    prove code == token.byte and last == token.last and phase == 0
    prove every size in 1..=8 {
      if is_code_point(layer, letter, size, code) and last == layer.hops(letter, size) {
        layer.leads(at, last)
          and forms.unwrapped(layer.text(at, last)) is ['\\', ..]
          and forms.is_long_escape(forms.unwrapped(layer.text(at, last))[1..], code)
      }
    } by {
      code_point_is_escape(layer, letter, size, code)
      prove layer.hopped(letter, size)[size - 1] == layer.byte(last)
      prove last != dead_end and not forms.is_blank(layer.byte(last))
      body_is_unwrapped(layer, at, size)
    }
  } else if not forms.is_blank(layer.byte(letter)) {
    hops_are_unwrapped(layer, at, 1)
  }
}

proof fn body_is_unwrapped(layer: Layer, at: Int, size: Int) {
  require dead_end < at < layer.nodes.size, layer.byte(at) == '\\', size >= 0

  spec letter = layer.hop(at)
  spec last = layer.hops(letter, size)
  spec bare = forms.unwrapped(layer.text(at, last))

  require last != dead_end, not forms.is_blank(layer.byte(last))

  claim layer.leads(at, last) and bare is ['\\', ..]
  claim bare[1..] == [layer.byte(letter)] + layer.hopped(letter, size)

  hops_are_unwrapped(layer, at, size + 1)
}

// What an encoder wrote for a byte is read as that byte.
pub proof fn byte_is_token(
  layer: Layer,
  encoding: Encoding,
  at: Int,
  last: Int,
  phase: Phase,
  byte: u8,
) {
  require layer.leads(at, last), byte < 128
  require forms.is_byte(layer.text(at, last), encoding, phase, byte, :encoder)

  claim read_token(layer, encoding, at, phase) is some(token)
    and token.byte == byte
    and token.last == last

  hops_unwrap(layer, at, last)
  if encoding is :base64 { base64_agrees(layer, at, phase, byte) }
  if encoding is :backslash and at != last { escape_is_token(layer, at, last, byte) }
  if encoding is :wrapped_backslash and at != last { wrapped_is_token(layer, at, last, byte) }
}

proof fn escape_is_token(layer: Layer, at: Int, last: Int, byte: u8) {
  require layer.leads(at, last), at != last, byte < 128
  require forms.is_byte(layer.text(at, last), :backslash, 0, byte, :encoder)

  claim read_token(layer, :backslash, at, 0) is some(token)
    and token.byte == byte
    and token.last == last

  letter = layer.next(at)
  prove layer.text(at, last)[1..] == layer.text(letter, last)
  body = forms.unwrapped(layer.text(letter, last))
  if letter != last {
    hops_unwrap(layer, letter, last)
    prove forms.is_long_escape(body, byte)
    if layer.byte(letter) is 'u' | 'U' {
      code_point_is_escape(layer, letter, body.size - 1, byte)
      prove is_code_point(layer, letter, body.size - 1, byte)
    } else {
      prove body[1..] == layer.hopped(letter, 2) and body == layer.hopped(at, 3)
    }
  }
}

proof fn wrapped_is_token(layer: Layer, at: Int, last: Int, byte: u8) {
  require layer.leads(at, last), at != last, byte < 128
  require forms.is_byte(layer.text(at, last), :wrapped_backslash, 0, byte, :encoder)

  claim read_token(layer, :wrapped_backslash, at, 0) is some(token)
    and token.byte == byte
    and token.last == last

  letter = layer.hop(at)
  bare = forms.unwrapped(layer.text(at, last))
  hops_unwrap(layer, at, last)
  if bare.size > 2 {
    body = bare[1..]
    prove body == [layer.byte(letter)] + layer.hopped(letter, body.size - 1)
    prove forms.is_long_escape(body, byte)
    if layer.byte(letter) is 'u' | 'U' {
      code_point_is_escape(layer, letter, body.size - 1, byte)
      prove is_code_point(layer, letter, body.size - 1, byte)
    } else {
      prove body[1..] == layer.hopped(letter, 2) and body == layer.hopped(at, 3)
    }
  }
}

// The byte after a token is the one that a joint leads to.
pub proof fn joint_is_crossed(
  layer: Layer,
  encoding: Encoding,
  at: Int,
  phase: Phase,
  token: Token,
  next: Int,
  next_phase: Phase,
) {
  require dead_end < at < layer.nodes.size, dead_end < next < layer.nodes.size
  require read_token(layer, encoding, at, phase) == token, token.byte < 128
  require read_token(layer, encoding, next, next_phase) is not none, layer.leads(at, token.last)

  spec last = token.last

  claim (token.next == next and token.next_phase == next_phase)
    == (layer.leads(last, next)
      and forms.is_joint(layer.text(last, next), encoding, phase, next_phase))

  match encoding {
    :hex => hex_joint_is_crossed(layer, last, next)
    :base64 => {
      base64_digits_agree(layer.byte(last))
      base64_digits_agree(layer.byte(next))
      if layer.leads(last, next) { hops_unwrap(layer, last, next) }
      if layer.hops(last, 3 - phase) == next { hops_are_unwrapped(layer, last, 3 - phase) }
    }
    :percent | :backslash | :wrapped_backslash => {}
  }
}

spec fn next_hex(layer: Layer, last: Int) -> Int {
  if not (0 <= last < layer.nodes.size) { return dead_end }
  zero = layer.skipped(layer.next(last), chars.hex_gaps)
  if layer.byte(zero) == '0' and layer.byte(layer.hop(zero)) is 'x' | 'X' {
    layer.hops(zero, 2)
  } else {
    zero
  }
}

proof fn hex_joint_is_crossed(layer: Layer, last: Int, next: Int) {
  require dead_end < last < layer.nodes.size, dead_end < next < layer.nodes.size
  require digit_of(layer.byte(next)) < 16, digit_of(layer.byte(layer.hop(next))) < 16

  spec joint = layer.text(last, next)

  claim (next_hex(layer, last) == next)
    == (layer.leads(last, next) and any end in 1..joint.size { forms.is_hex_joint(joint, end) })

  if next_hex(layer, last) == next {
    zero = layer.skipped(layer.next(last), chars.hex_gaps)
    if zero != next { hops_are_unwrapped(layer, zero, 2) }
    join(layer, last, zero, next)
    prove layer.text(last, zero)[1..] == layer.text(layer.next(last), zero)
    prove forms.is_hex_joint(joint, layer.text(last, zero).size - 1)
  }

  prove every end in 1..joint.size {
    if layer.leads(last, next) and forms.is_hex_joint(joint, end) { next_hex(layer, last) == next }
  } by {
    zero = layer.node_at(last, next, end)
    join(layer, last, zero, next)
    prove layer.text(last, zero)[1..] == layer.text(layer.next(last), zero)
    hops_unwrap(layer, zero, next)
    skips_to(layer, layer.next(last), zero, chars.hex_gaps)
  }
}
