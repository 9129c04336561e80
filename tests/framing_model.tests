// Plain writers and readers of each framing, which share no code with the package.

import canary { Framing, Span }
import codec
import random { Rng }
import ./drawing { cut }

pub const lines: Framing = :records("INFO ", "\n")
pub const events: Framing = :records(`"t":"`, `"`)

// Output, and the framings that it was put through, from the outside in.
pub data Framed { bytes: List<u8>, framings: List<Framing> }

// Whether a span has any of the framings' own letters or digits.
pub fn Framed.has_framing_in(self, span: Span) -> Bool {
  var inside = offsets(0, @bytes.size)
  for framing in @framings {
    inside = payload_offsets(inside.map(at => @bytes[at]), framing).map(at => inside[at])
  }

  any at in span.start..span.end { is_alphanumeric(@bytes, at) and not inside.has(at) }
}

// Puts text through one to three framings, each of which cuts it anywhere.
pub fn frame(text: [u8], edit rng: Rng) -> Framed {
  var framed = Framed { bytes: text, framings: [] }
  if rng.chance(0.3) {
    framed = Framed { bytes: to_dump(text, edit rng), framings: [:dump] }
  }

  while framed.framings.is_empty() or (framed.framings.size < 3 and rng.chance(0.3)) {
    framing: Framing = if rng.chance(0.4) { :chunks } else { records_for(framed.bytes, edit rng) }
    framed.bytes = cut(framed.bytes, edit rng).flat_map(it => to_frame(it, framing, edit rng))
    framed.framings.insert(0, framing)
  }

  framed
}

// Some kind of record that can hold any part of the text.
fn records_for(text: [u8], edit rng: Rng) -> Framing {
  if rng.chance(0.5) and not text.has('\n') { return lines }
  if not text.has('"') and not text.has('\\') { return events }

  unused = ">~^".bytes.first_where(byte => not text.has(byte)) else panic("too many framings")
  :records("<4<", "{Char(unused)}\n")
}

fn to_frame(payload: [u8], framing: Framing, edit rng: Rng) -> List<u8> {
  if framing is :records(opening, closing) { return concat(["; ", opening, payload, closing]) }

  size = payload.size.hex(1 + rng.below(2))
  head = (if rng.chance(0.5) { size.upper_ascii() } else { size }) + ["", ";a=b"][rng.below(2)]
  concat([head, "\r\n", payload, "\r\n"])
}

// The rows have no text column, which could be a leak of its own.
fn to_dump(text: [u8], edit rng: Rng) -> List<u8> {
  before = ["", "\t0x", "DEBUG "][rng.below(3)]
  after = [" ", "  ", ": ", "| "][rng.below(4)]
  (width, group_size) = (4 + rng.below(13), 1 + rng.below(2))

  var rows = "", offset = rng.below(0x8000)
  for row in text.chunks(1 + rng.below(16)) {
    groups = row.chunks(group_size).map(it => codec.hex(it)).join([" ", "  "][rng.below(2)])
    rows.add("{before}{offset.hex(width)}{after}{groups}" + ["\n", "\r\n", "  |;|\n"][rng.below(3)])
    offset += row.size
  }

  rows.bytes
}

// The offset of each byte that's in a payload.
pub fn payload_offsets(text: [u8], framing: Framing) -> List<Int> {
  match framing {
    :records(opening, closing) => in_records(text, opening, closing)
    :chunks => in_chunks(text)
    :dump => in_rows(text)
  }
}

fn offsets(start: Int, end: Int) -> List<Int> { List.filled_by(end - start, at => start + at) }

fn in_records(text: [u8], opening: Str, closing: Str) -> List<Int> {
  var inside = List<Int>(), at = 0, is_open = false, backslashes = 0
  while at < text.size {
    is_escaped = closing.starts_with(`"`) and backslashes % 2 == 1
    wanted = if is_open { closing } else { opening }
    if text[at..].starts_with(wanted) and not is_escaped {
      (at, is_open, backslashes) = (at + wanted.size, not is_open, 0)
      continue
    }

    if is_open { inside.push(at) }
    backslashes = if is_open and text[at] == '\\' { backslashes + 1 } else { 0 }
    at += 1
  }

  inside
}

fn in_chunks(text: [u8]) -> List<Int> {
  var inside = List<Int>(), taken = 0
  for at in 0..text.size {
    if at < taken or (at > 0 and text[at - 1] != '\n') { continue }

    var next = at, size = 0
    while text.get(next)?.to_digit(16) is some(digit) and size <= text.size {
      (next, size) = (next + 1, size * 16 + digit)
    }

    if next == at { continue }
    if text.get(next) == ';' { next += text[next..].find_or_end('\n') - 1 }

    (start, end) = (next + 2, next + 2 + size)
    if text.slice(next, start) == "\r\n".bytes and text.slice(end, end + 2) == "\r\n".bytes {
      inside.append(offsets(start, end))
      taken = end + 2
    }
  }

  inside
}

// Tries each form of offset at each place in a line.
fn in_rows(text: [u8]) -> List<Int> {
  var inside = List<Int>(), line_start = 0
  for line in text.split('\n') {
    var best = List<Int>(), most = 0
    for at in 0..line.size {
      if is_alphanumeric(line, at - 1) { continue }

      digits = at + if line[at..].starts_with("0x") { 2 } else { 0 }
      for size in 4..=16 {
        if not ends_hex_word(line, digits, size) { continue }

        end = digits + size
        groups = groups_from(line, if line.get(end) is some(':' | '|') { end + 1 } else { end })
        count = groups.count(it => line[it] != ' ')
        if count > most { (best, most) = (groups, count) }
      }
    }

    inside.append(best.map(at => line_start + at))
    line_start += line.size + 1
  }

  inside
}

fn groups_from(line: [u8], start: Int) -> List<Int> {
  var end = start, digits = 0
  while [(" ", 2), (" ", 4), ("  ", 2), ("  ", 4)].first_where(((gap, size)) => {
    line[end..].starts_with(gap) and ends_hex_word(line, end + gap.size, size)
  }) is some((gap, size)) and digits + size <= 32 {
    (end, digits) = (end + gap.size + size, digits + size)
  }

  offsets(end - line[start..end].trim().size, end)
}

fn ends_hex_word(line: [u8], at: Int, size: Int) -> Bool {
  line.slice(at, at + size) is some(word)
    and word.all(byte => byte.to_digit(16) is not none)
    and not is_alphanumeric(line, at + size)
}

fn is_alphanumeric(line: [u8], at: Int) -> Bool {
  line.get(at) is some('0'..='9' | 'a'..='z' | 'A'..='Z')
}
