// Reads one byte of each encoding, from any starting place.

import ./layer { Layer, Phase }

// A byte can start at `phases` different points of a character. In base64, three bytes share four.
pub table Encoding | phases: u8 {
  hex              | 1
  base64           | 3
}

// A decoded byte, the last node that it was read from, and where the byte after it starts.
pub data Token { byte: u8, last: Int, next: Int, next_phase: Phase = 0 }

pub fn read_token(layer: Layer, encoding: Encoding, at: Int, phase: Phase) -> Token? {
  match encoding {
    :hex => read_hex(layer, at)
    :base64 => read_base64(layer, at, phase)
  }
}

// What dumps put between bytes, as in "61 62", "61:62" and "0x61, 0x62". A form's space is a plus.
const hex_gaps = ascii_set(" \t\r\n:,-+")

fn read_hex(layer: Layer, at: Int) -> Token? {
  high = try layer.byte(at).to_digit(16)
  last = layer.skip_wrap(layer.next(at))
  low = try layer.byte(last).to_digit(16)

  var next = layer.skip(layer.next(last), hex_gaps)
  if layer.byte(next) == '0' and layer.byte(layer.next(next)) is 'x' | 'X' {
    next = layer.next(layer.next(next))
  }

  Token { byte: u8(high * 16 + low), last, next }
}

// The standard and the URL-safe alphabets don't conflict, so both are read at once.
fn base64_digit(byte: u8) -> Int? {
  match byte {
    'A'..='Z' => Int(byte) - 'A'
    'a'..='z' => Int(byte) - 'a' + 26
    '0'..='9' => Int(byte) - '0' + 52
    '+' | '-' => 62
    '/' | '_' => 63
    else => none
  }
}

// A byte is always in two characters. It starts at bit 0, 2 or 4 of the first, by its phase.
fn read_base64(layer: Layer, at: Int, phase: Phase) -> Token? {
  high = try base64_digit(layer.byte(at))
  last = layer.skip_wrap(layer.next(at))
  low = try base64_digit(layer.byte(last))
  byte = u8(((high * 64 + low) >> (4 - 2 * phase)) % 256)

  var after = layer.skip_wrap(layer.next(last))
  if phase < 2 and layer.byte(after) != '=' {
    return Token { byte, last, next: last, next_phase: phase + 1 }
  }

  // A stream that encodes each of its chunks by itself goes on after the padding.
  while layer.byte(after) == '=' { after = layer.skip_wrap(layer.next(after)) }
  Token { byte, last, next: after }
}
