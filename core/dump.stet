// Finds the rows of a hex dump, wherever they are in their lines.

import ./span { Span }

const hex_digits = ascii_set("0123456789abcdefABCDEF")
const word_chars = ascii_set_where(byte => byte.is_letter() or byte.is_digit())
const max_row_size = 16

// A row's groups, and how many bytes they stand for.
data Row { payload: Span, size: Int }

pub fn payloads(bytes: [u8]) -> List<Span> {
  claim span.are_in_order(result)

  var spans = List<Span>(), start = 0
  while start < bytes.size {
    invariant every it in spans { it.end <= start }

    end = start + bytes[start..].find_or_end('\n')
    if longest_row(bytes[..end], start) is some(row) { spans.push(row.payload) }
    start = end + 1
  }

  spans
}

// No letter or digit touches an offset or a group, so each is a whole word.
fn longest_row(text: [u8], line_start: Int) -> Row? {
  claim if result is some(row) {
    line_start <= row.payload.start and row.payload.end <= text.size
  }

  var best: Row? = none, at = line_start
  while at < text.size {
    end = text.skip(at, word_chars)
    if is_offset(text[at..end]) and row_after(text, end) is some(row) {
      if row.size > (best?.size else 0) { best = row }
    }

    at = end + 1
  }

  best
}

fn is_offset(word: [u8]) -> Bool {
  digits = word.strip_prefix("0x") else word
  4 <= digits.size <= 16 and is_hex(digits)
}

fn row_after(text: [u8], offset_end: Int) -> Row? {
  has_mark = text.get(offset_end) is some(':' | '|')
  var payload = try group_after(text, if has_mark { offset_end + 1 } else { offset_end })
  var size = byte_count(payload)
  while group_after(text, payload.end) is some(group) and size + byte_count(group) <= max_row_size {
    payload.end = group.end
    size += byte_count(group)
  }

  Row { payload, size }
}

fn group_after(text: [u8], at: Int) -> Span? {
  if text.get(at) != ' ' { return none }

  start = at + if text.get(at + 1) == ' ' { 2 } else { 1 }
  end = text.skip(start, word_chars)
  if end - start is 2 | 4 and is_hex(text[start..end]) { Span { start, end } } else { none }
}

fn byte_count(group: Span) -> Int { (group.end - group.start) / 2 }
fn is_hex(word: [u8]) -> Bool { word.all(byte => hex_digits.has(byte)) }
