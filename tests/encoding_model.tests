// Plain encoders and decoders, which share no code with the package.

import canary { Encoding }
import codec
import random { Rng }

// Text, the range of it that holds a value, and the bytes that mustn't begin a wrapped line.
pub data Carrier { bytes: List<u8>, start: Int, end: Int, unbreakable: List<Int> = [] }

pub type Stack = List<Encoding> where it.size <= 4

// Puts text through some encodings, the outermost of which comes first.
pub fn hide(text: Str, encodings: [Encoding], edit rng: Rng, unbreakable: [Int] = []) -> Carrier {
  var carrier = Carrier { bytes: text.bytes, start: 0, end: text.size, unbreakable }
  for encoding in reverse encodings {
    carrier = encode(disturb(carrier, edit rng), encoding, edit rng)
  }

  disturb(carrier, edit rng)
}

// The same with no junk and no wraps, and with every character escaped or none. So in each layer, a
// character has the neighbors that it had in the text, or else can't be read at all.
pub fn hide_evenly(text: Str, encodings: [Encoding], edit rng: Rng) -> List<u8> {
  var bytes = copy text.bytes
  for encoding in reverse encodings {
    bytes = match encoding {
      :hex | :base64 => encode(Carrier { bytes, start: 0, end: 1 }, encoding, edit rng).bytes
      :percent => bytes.map(byte => "%" + hex_pair(byte, edit rng)).join("").bytes
      :backslash => bytes.map(byte => long_escape(byte, edit rng)).join("").bytes
    }
  }

  bytes
}

fn disturb(carrier: Carrier, edit rng: Rng) -> Carrier {
  surrounded = surround(carrier, some_junk(edit rng), some_junk(edit rng))
  if rng.chance(0.3) { wrap(surrounded, edit rng) } else { surrounded }
}

// Bits of each encoding's syntax, which might put a reader out of step.
const junk = `%|%4|%25|\|\\|\x|\x4|\u00|\u{|\0|0|0x|a|AB|abc|=|+|-| |"|é|*` + "|\n"

fn some_junk(edit rng: Rng) -> Text {
  bits = junk.split('|').list()
  List.filled_by(rng.below(4), _ => bits[rng.below(bits.size)]).join("")
}

fn surround(carrier: Carrier, before: [u8], after: [u8]) -> Carrier {
  Carrier {
    bytes: concat([before, carrier.bytes, after]),
    start: carrier.start + before.size,
    end: carrier.end + before.size,
    unbreakable: carrier.unbreakable.map(at => at + before.size),
  }
}

// Breaks the text into lines of one width, whatever that cuts in two, as a terminal would.
fn wrap(carrier: Carrier, edit rng: Rng) -> Carrier {
  width = 1 + rng.below(if rng.chance(0.5) { 9 } else { 80 })
  line_break = ["\n", "\r\n", "\n    ", "\n\t"][rng.below(4)]

  var wrapped = Carrier { bytes: [], start: 0, end: 0 }
  for at, byte in carrier.bytes {
    if carrier.unbreakable.has(at) {
      wrapped.unbreakable.push(wrapped.bytes.size)
    } else if at % width == width - 1 {
      wrapped.bytes.extend(line_break)
    }

    if at == carrier.start { wrapped.start = wrapped.bytes.size }
    wrapped.bytes.push(byte)
    if at + 1 == carrier.end { wrapped.end = wrapped.bytes.size }
  }

  wrapped
}

// Encodes all of the text, in one of the forms that README.md lists, which is chosen at random.
fn encode(carrier: Carrier, encoding: Encoding, edit rng: Rng) -> Carrier {
  match encoding {
    :hex => to_hex(carrier, edit rng)
    :base64 => to_base64(carrier, edit rng)
    :percent | :backslash => to_escapes(carrier, encoding, edit rng)
  }
}

pub const hex_gaps: List<Text> = ["", " ", "\t", "\n", "\r\n", ":", "-", "+", ",", ", "]

fn to_hex(carrier: Carrier, edit rng: Rng) -> Carrier {
  gap = if rng.chance(0.2) { "" } else { hex_gaps[rng.below(hex_gaps.size)] }
  prefix = ["", "", "0x", "0X"][rng.below(4)]
  pairs = carrier.bytes.map(byte => hex_pair(byte, edit rng))
  width = prefix.size + 2 + gap.size
  Carrier {
    bytes: pairs.map(pair => prefix + pair + gap).join("").bytes,
    start: carrier.start * width + prefix.size,
    end: carrier.end * width - gap.size,
  }
}

fn hex_pair(byte: u8, edit rng: Rng) -> Text {
  if rng.chance(0.5) { codec.hex([byte]) } else { codec.hex([byte]).upper_ascii() }
}

fn to_base64(carrier: Carrier, edit rng: Rng) -> Carrier {
  // Without padding, nothing would say where a chunk ends.
  options = codec.Base64Options { url: rng.chance(0.5), padded: rng.chance(0.5) }
  is_chunked = options.padded and rng.chance(0.5)
  chunk_size = if is_chunked { 1 + rng.below(7) } else { carrier.bytes.size }

  chunks = carrier.bytes.chunks(chunk_size).map(chunk => codec.base64_with(chunk, options))
  (first, last) = (carrier.start, carrier.end - 1)
  Carrier {
    bytes: chunks.join("").bytes,
    start: first / chunk_size * chunks[0].size + first % chunk_size * 8 / 6,
    end: last / chunk_size * chunks[0].size + last % chunk_size * 8 / 6 + 2,
  }
}

fn to_escapes(carrier: Carrier, encoding: Encoding, edit rng: Rng) -> Carrier {
  // An encoder has to escape its own escape character, and may escape any of the rest.
  escape: u8 = if encoding is :percent { '%' } else { '\\' }
  share = [0.0, 0.3, 1.0][rng.below(3)]
  keeps_symbols = rng.chance(0.3)

  // A line break just after a backslash is a wrapped escape or a continued line, but a value that
  // needs both in one layer may be missed.
  continues_lines = rng.chance(0.3)

  var encoded = Carrier { bytes: [], start: 0, end: 0 }
  for at, byte in carrier.bytes {
    if at == carrier.start { encoded.start = encoded.bytes.size }
    if carrier.unbreakable.has(at) { encoded.unbreakable.push(encoded.bytes.size) }

    is_symbol = not byte.is_letter() and not byte.is_digit()
    if byte != escape and (keeps_symbols or not is_symbol) and not rng.chance(share) {
      encoded.bytes.push(byte)
    } else if encoding is :percent {
      encoded.bytes.extend("%" + hex_pair(byte, edit rng))
    } else {
      escaped = backslash_escape(byte, continues_lines, edit rng)

      // An escaped blank that's wrapped there is just what a continued line looks like.
      if continues_lines or escaped[1].is_space() {
        encoded.unbreakable.push(encoded.bytes.size + 1)
      }

      encoded.bytes.extend(escaped)
    }

    if at + 1 == carrier.end { encoded.end = encoded.bytes.size }
  }

  encoded
}

const self_escaping = `!"#$%&'()*+,-./:;<=>?@[\]^_{|}~` + "` \t\r\n"
const named_escapes: List<(u8, Text)> = [('\n', `\n`), ('\r', `\r`), ('\t', `\t`)]

fn backslash_escape(byte: u8, continues_lines: Bool, edit rng: Rng) -> Text {
  if rng.chance(0.6) and named_escapes.first_where(it => it.0 == byte) is some((_, name)) {
    return name
  }

  is_short = self_escaping.bytes.has(byte) and (continues_lines or byte is not '\r' | '\n')
  if rng.chance(0.7) and is_short { return `\` + "{Char(byte)}" }
  long_escape(byte, edit rng)
}

fn long_escape(byte: u8, edit rng: Rng) -> Text {
  hex = hex_pair(byte, edit rng)
  match rng.below(if byte < 128 { 5 } else { 2 }) {
    0 => `\x` + hex
    1 => `\` + Int(byte).to_radix(8, 3)
    2 => `\u00` + hex
    3 => `\U000000` + hex
    else => `\u{` + Int(byte).hex(1 + rng.below(6)) + "}"
  }
}

// Everything that the whole of some text can decode to, with no character left over at either end.
pub fn decodings(text: [u8], encodings: [Encoding]) -> List<List<u8>> {
  if text.trim().size < text.size { return [] }

  [outermost, ..] = encodings else return [unwrap(text)]
  inside: List<List<u8>> = match outermost {
    :hex => [from_hex(unwrap(text))].filter_map(it => it)
    :base64 => [0, 2, 4].filter_map(skipped => from_base64(unwrap(text), skipped))
    :percent => [from_escapes(text, '%', true, from_percent)]
    :backslash => [false, true].map(wraps => from_escapes(text, '\\', wraps, from_backslash))
  }

  inside.flat_map(bytes => decodings(bytes, encodings[1..]))
}

// Takes out each line break, and the indentation after it.
fn unwrap(text: [u8]) -> List<u8> {
  var bytes = List<u8>(), is_in_wrap = false
  for byte in text {
    is_in_wrap = byte is '\r' | '\n' or (is_in_wrap and byte is ' ' | '\t')
    if not is_in_wrap { bytes.push(byte) }
  }

  bytes
}

fn from_hex(text: [u8]) -> List<u8>? {
  gaps = ascii_set(" \t\r\n:-+,")
  spaced = text.replace("0x", " ").replace("0X", " ")
  if spaced.trim_chars(gaps).size < spaced.size { return none }
  codec.from_hex(spaced.filter(byte => not gaps.has(byte)))
}

fn from_base64(text: [u8], skipped_bits: Int) -> List<u8>? {
  if text.starts_with("=") or text.ends_with("=") { return none }

  var bytes = List<u8>()
  for index, chunk in text.split('=').filter(part => not part.is_empty()) {
    bytes.append(try from_base64_chunk(chunk, if index == 0 { skipped_bits } else { 0 }))
  }

  bytes
}

fn from_base64_chunk(text: [u8], skipped_bits: Int) -> List<u8>? {
  alphabet = "ABCDEFGHIJKLMNOPQRSTUVWXYZabcdefghijklmnopqrstuvwxyz0123456789+/"
  var bits = ""
  for byte in text.replace("-", "+").replace("_", "/") {
    bits.add((try alphabet.bytes.find(byte)).to_radix(2, 6))
  }

  if bits.size < 8 + skipped_bits or (bits.size - skipped_bits) % 8 >= 6 { return none }
  whole = bits.bytes[skipped_bits..].chunks(8).filter(chunk => chunk.size == 8)
  whole.map(chunk => u8(chunk.parse_digits(2) else panic("they're bits")))
}

// `decode` is given longer and longer texts that begin with `escape`, until one is a whole escape.
// With `wraps`, a line break just after that is only the escaped character if nothing else is.
fn from_escapes(text: [u8], escape: u8, wraps: Bool, decode: fn([u8]) -> u8?) -> List<u8> {
  var bytes = List<u8>(), at = 0
  while at < text.size {
    var byte = text[at], end = at + 1
    if byte == escape {
      for escape_end in at + 2..=text.size {
        chars = text[at..escape_end]
        bare = if chars.size == 2 { copy chars } else { unwrap(chars) }
        if bare.size > `\u{000041}`.size { break }

        byte = decode(bare) else continue
        end = escape_end
        if not wraps or chars is not [_, '\r' | '\n'] { break }
      }
    }

    bytes.push(byte)
    at = end
  }

  bytes
}

fn from_percent(escape: [u8]) -> u8? {
  if escape.size == 3 { u8.of(try escape[1..].parse_digits(16)) } else { none }
}

fn from_backslash(escape: [u8]) -> u8? {
  if named_escapes.first_where(it => it.1.bytes == escape) is some((byte, _)) { return byte }
  if escape is [_, escaped] and self_escaping.bytes.has(escaped) { return escaped }
  if escape.strip_prefix(`\u{`)?.strip_suffix("}") is some(digits) {
    return u8.of(try digits.parse_digits(16))
  }

  for (prefix, count, radix) in [(`\x`, 2, 16), (`\u`, 4, 16), (`\U`, 8, 16), (`\`, 3, 8)] {
    digits = escape.strip_prefix(prefix) else continue
    return if digits.size == count { u8.of(try digits.parse_digits(radix)) } else { none }
  }

  none
}
