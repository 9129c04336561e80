// Picks out the payloads that a framing has put its own text between.

import ./dump
import ./span { Span }

// Records hold their opening and their closing text. Chunks are as in HTTP, and a dump is in hex.
pub type Framing = records(Text, Text) | chunks | dump

// What a finding's text calls it.
pub table label(framing: Framing) -> Str {
  :records(_, _) => "records"
  :chunks        => "chunks"
  :dump          => "dump"
}

// Why a declaration was refused.
pub data EmptyDelimiter {}

EmptyDelimiter is Shown {
  fn text(self) -> Text { "a record's opening and closing can't be empty" }
}

pub fn has_empty_delimiter(framing: Framing) -> Bool {
  framing is :records(opening, closing) and (opening.is_empty() or closing.is_empty())
}

// Where the payloads are, in order. Some may be empty.
pub fn payloads(bytes: [u8], framing: Framing) -> List<Span> {
  require not has_empty_delimiter(framing)
  claim span.are_in_order(result)

  match framing {
    :records(opening, closing) => record_payloads(bytes, opening, closing)
    :chunks => chunk_payloads(bytes)
    :dump => dump.payloads(bytes)
  }
}

fn record_payloads(bytes: [u8], opening: [u8], closing: [u8]) -> List<Span> {
  claim span.are_in_order(result)

  var spans = List<Span>(), at = 0
  while at < bytes.size and bytes[at..].find_bytes(opening) is some(skipped) {
    invariant every it in spans { it.end <= at }

    start = at + skipped + opening.size
    end = start + record_size(bytes[start..], closing)
    spans.push(Span { start, end })
    at = end + closing.size
  }

  spans
}

// The size of the payload that the text begins with.
fn record_size(text: [u8], closing: [u8]) -> Int {
  var at = 0
  while text[at..].find_bytes(closing) is some(skipped) {
    end = at + skipped
    if closing[0] != '"' or not is_escaped(text, end) { return end }
    at = end + 1
  }

  text.size
}

fn is_escaped(text: [u8], at: Int) -> Bool {
  first_backslash = (text[..at].find_last_where(byte => byte != '\\') else -1) + 1
  (at - first_backslash) % 2 == 1
}

fn chunk_payloads(bytes: [u8]) -> List<Span> {
  claim span.are_in_order(result)

  var spans = List<Span>(), at = 0
  while bytes[at..].find('\n') is some(line_size) {
    invariant every it in spans { it.end <= at }

    line = bytes[at..at + line_size + 1]
    at += line.size
    size = chunk_size(line) else continue
    if size <= bytes.size - at and bytes[at + size..].starts_with("\r\n") {
      spans.push(Span { start: at, end: at + size })
      at += size + 2
    }
  }

  spans
}

// The offsets of the digits of each chunk's size.
pub fn chunk_size_digits(bytes: [u8]) -> List<Size> {
  var offsets = List<Size>()
  for payload in chunk_payloads(bytes) {
    add_digits(edit offsets, bytes, (bytes[..payload.start - 1].find_last('\n') else -1) + 1)

    // The last chunk is passed over if it has trailers, but its 0 is still a size.
    next = payload.end + 2
    rest = bytes[next..]
    if chunk_size(rest.first_items(rest.find_or_end('\n') + 1)) == 0 {
      add_digits(edit offsets, bytes, next)
    }
  }

  offsets
}

fn add_digits(edit offsets: List<Size>, bytes: [u8], line_start: Size) {
  var at = line_start
  while bytes[at] is not ';' | '\r' {
    offsets.push(at)
    at += 1
  }
}

// Reads the line that a chunk begins with.
fn chunk_size(line: [u8]) -> Int? {
  (digits, _) = (try line.strip_suffix("\r\n")).cut(';')
  digits.parse_digits(16)
}
