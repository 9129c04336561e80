// Plain encoders and decoders, which share no code with the package.

import canary { Encoding }
import codec
import random { Rng }

// Text, and the range of it that holds a value.
pub data Carrier { bytes: List<u8>, start: Int, end: Int }

// Bits of each encoding's syntax, which might put a reader out of step.
const junk = `%|%4|%25|\|\\|\x|\x4|\u00|\u{|\0|0|0x|a|AB|abc|=|+|-| |"|é|*` + "|\n"

pub fn some_junk(edit rng: Rng) -> Text {
  bits = junk.split('|').list()
  List.filled_by(rng.below(4), _ => bits[rng.below(bits.size)]).join("")
}

pub fn surround(carrier: Carrier, before: [u8], after: [u8]) -> Carrier {
  bytes = concat([before, carrier.bytes, after])
  Carrier { bytes, start: carrier.start + before.size, end: carrier.end + before.size }
}

// Encodes all of the text, in a style that's chosen at random.
pub fn encode(carrier: Carrier, encoding: Encoding, edit rng: Rng) -> Carrier {
  if encoding is :base64 {
    text = if rng.chance(0.5) {
      codec.base64(carrier.bytes)
    } else {
      codec.base64_url(carrier.bytes)
    }

    return Carrier {
      bytes: text.bytes,
      start: carrier.start * 8 / 6,
      end: (carrier.end * 8 + 5) / 6,
    }
  }

  share = [0.0, 0.3, 1.0][rng.below(3)]
  gap = if encoding is :hex { ["", "", " ", ":"][rng.below(4)] } else { "" }
  var encoded = Carrier { bytes: [], start: 0, end: 0 }
  for at, byte in carrier.bytes {
    if at == carrier.start { encoded.start = encoded.bytes.size }
    encoded.bytes.extend(encode_byte(byte, encoding, rng.chance(share), edit rng))
    if at + 1 == carrier.end { encoded.end = encoded.bytes.size }
    encoded.bytes.extend(gap)
  }

  encoded
}

fn encode_byte(byte: u8, encoding: Encoding, is_forced: Bool, edit rng: Rng) -> Text {
  hex = if rng.chance(0.5) { codec.hex([byte]) } else { codec.hex([byte]).upper_ascii() }
  if encoding is :hex { return hex }
  if encoding is :percent {
    return if is_forced { "%{hex}" } else { [byte].percent_encode() }
  }

  if byte == '\n' { return `\n` }
  if byte is '\\' | '"' and not is_forced { return `\` + "{Char(byte)}" }
  if byte < 128 and not is_forced { return "{Char(byte)}" }
  match rng.below(if byte < 128 { 4 } else { 2 }) {
    0 => `\x` + hex
    1 => `\` + Int(byte).to_radix(8, 3)
    2 => `\u00` + hex
    else => `\u{` + hex + "}"
  }
}

// Everything that the whole of some text can decode to, with no character left over at either end.
pub fn decodings(text: [u8], encodings: [Encoding]) -> List<List<u8>> {
  [outermost, ..] = encodings else return [copy text]
  inside: List<List<u8>> = match outermost {
    :hex => [from_hex(text)].filter_map(it => it)
    :base64 => [0, 2, 4].filter_map(skipped => from_base64(text, skipped))
    :percent => [text.percent_decode_lenient()]
    :backslash => [from_backslash(text)]
  }

  inside.flat_map(bytes => decodings(bytes, encodings[1..]))
}

fn from_hex(text: [u8]) -> List<u8>? {
  if text.trim_chars(ascii_set(" :")).size < text.size { return none }
  codec.from_hex(text.filter(byte => byte is not ' ' | ':'))
}

fn from_base64(text: [u8], skipped_bits: Int) -> List<u8>? {
  alphabet = "ABCDEFGHIJKLMNOPQRSTUVWXYZabcdefghijklmnopqrstuvwxyz0123456789+/"
  var bits = ""
  for byte in text.replace("-", "+").replace("_", "/") {
    bits.add((try alphabet.bytes.find(byte)).to_radix(2, 6))
  }

  if bits.size < 8 + skipped_bits or (bits.size - skipped_bits) % 8 >= 6 { return none }
  whole = bits.bytes[skipped_bits..].chunks(8).filter(chunk => chunk.size == 8)
  whole.map(chunk => u8(chunk.parse_digits(2) else panic("they're bits")))
}

fn from_backslash(text: [u8]) -> List<u8> {
  var bytes = List<u8>(), at = 0
  while at < text.size {
    (byte, size) = read_escape(text[at..]) else (text[at], 1)
    bytes.push(byte)
    at += size
  }

  bytes
}

const punctuation = `!"#$%&'()*+,-./:;<=>?@[\]^_{|}~`

fn read_escape(text: [u8]) -> (u8, Int)? {
  if text.starts_with(`\n`) { return ('\n', 2) }
  if text is ['\\', escaped, ..] and punctuation.bytes.has(escaped) { return (escaped, 2) }
  for (prefix, count, radix, suffix) in [
    (`\x`, 2, 16, ""),
    (`\u00`, 2, 16, ""),
    (`\u{`, 2, 16, "}"),
    (`\`, 3, 8, ""),
  ] {
    rest = text.strip_prefix(prefix) else continue
    code = try (try rest.slice(0, count)).parse_digits(radix)
    if rest[count..].starts_with(suffix) {
      return (try u8.of(code), prefix.size + count + suffix.size)
    }
  }

  none
}
