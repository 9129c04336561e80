// As written, a chunk's size is on a line of its own, and can read as a wrapped part of a value.

import canary { Finding, Framing, Markers, Output, Policy, Span }
import codec
import random { Rng }
import ./framing_model { events, lines }
import ./helpers { only, search_framed, search_log }

fn search(seed: Str, log: Str, declarations: [List<Framing>] = [[:chunks]]) -> List<Finding> {
  var markers = Markers(seed)
  card = markers.card_number("card", Policy { allow_last: 4 })
  expect card == if seed == "seed" { "4108947524824351" } else { "4478268588055937" }
  search_framed(markers, log, declarations)
}

test "a chunk's size doesn't make a leak of an allowed fragment, if chunks are declared" {
  log = "e\r\n\{\"card\":\"****5\r\n5\r\n937\"}\r\n0\r\n\r\n"
  expect search("seed 238", log).is_empty()

  finding = only(search("seed 238", log, []))
  expect (finding.shown, finding.start, finding.end) == (5, 16, 25)
}

test "one digit too many is still found across chunks" {
  finding = only(search("seed 238", "f\r\n\{\"card\":\"****55\r\n5\r\n937\"}\r\n0\r\n\r\n"))
  expect finding.shown == 5 and finding.framings == [:chunks]
  expect finding.spans == [Span { start: 16, end: 18 }, Span { start: 23, end: 26 }]
}

test "a leak in a header is still found, though it runs into the first chunk's size" {
  finding = only(search("seed", "X-Card: 410894752\r\n\r\n4\r\nokay\r\n0\r\n\r\n"))
  expect finding.start == 8 and finding.visible.starts_with("410894752")
}

test "the last chunk's 0 is a size, with or without trailers" {
  log = "8\r\n78268588\r\n0\r\n" + each("\r\n", "Expires: never\r\n\r\n", "")
  expect only(search("seed 238", log, [])).shown == 9
  expect search("seed 238", log).is_empty()
}

test "a size isn't counted in a mask either" {
  log = chunk(codec.hex("4108**")) + chunk(";".repeat(0x2a))
  expect only(search("seed", log, [])).shown == 4
  expect search("seed", log).is_empty()
}

test "a line of digits that begins no chunk is no size" {
  expect only(search("seed", "2\r\nok\r\n" + each("410894752\r\n", "41089475\r\n2\r\n"))).shown == 9
}

test "a part that needs a size doesn't let a limit keep less than the real leak" {
  var markers = Markers("seed"), output = Output()
  card = markers.card_number("card")
  output.declare("log", [:chunks])
  output.declare("log", [lines])
  output.write("log", "INFO {card[..5]}\nINFO {card[5..9]};\n")
  output.write("log", "INFO {card[..5]}\nINFO {card[5..9]};\n")
  output.write("log", chunk(card[..6]) + chunk(card[7..14]) + "WARN {card[..12]};")
  expect markers.search(output, limit: 2).map(it => (it.shown, it.more)) == [(9, 0), (12, 1)]
}

fn chunk(payload: Str) -> Text { "{payload.size.hex(1)}\r\n{payload}\r\n" }

// Two chunks, such that the second one's size is the digits of the text from `start` up to `end`.
fn cut_around(text: Str, start: Int, end: Int) -> Text? {
  size = try text[start..end].parse_digits(16)
  if size < text.size - end { return none }
  chunk(text[..start]) + "{text[start..end]}\r\n{text[end..].pad_end(size, ';')}\r\n"
}

// A log that has the chunks, and declarations that take them in.
fn declared(chunks: Str, edit rng: Rng) -> (Text, List<List<Framing>>) {
  outer: Framing = :records("<", ">")
  match rng.below(4) {
    0 => (chunks, [[:chunks]])
    1 => (chunks, [[events], [:chunks, events]])
    2 => ("<{chunks}>", [[outer], [outer, :chunks]])
    else => (chunk(chunks), [[:chunks], [:chunks, :chunks]])
  }
}

fn has_leak(markers: Markers, log: Str) -> Bool { not search_log(markers, log, 1).is_empty() }

// Any of the digits that show, in plain text or in hex, may be a size and not data.
test "a masked card is a leak in declared chunks just if it is without their sizes" (seed: u64) {
  var rng = random.new(seed), markers = Markers(seed.le_bytes())
  (first, last) = (rng.below(7), rng.below(7))
  card = markers.card_number("card", Policy { allow_first: first, allow_last: last })
  masked = card[..first + rng.below(3)] + "****" + card.last_bytes(last + rng.below(3))
  text = `"t":"` + if rng.chance(0.3) { codec.hex(masked) } else { masked }

  for start in 5..text.size {
    end = min(start + 1 + rng.below(2), text.size)
    (log, declarations) = declared(cut_around(text, start, end) else continue, edit rng)

    // A line break ends a number, so what's found as written can be a leak though the payloads
    // aren't.
    is_leak = has_leak(markers, text[..start] + text[end..])
      or (has_leak(markers, log) and has_leak(markers, "{text[..start]}\r\n{text[end..]}"))
    expect search_framed(markers, log, declarations, 1).is_empty() != is_leak
  }
}

// No framed search sees all of this piece, since its start is in no chunk.
test "a piece that runs from a header into chunks is kept just if it's a leak without the size" (
  seed: u64,
) {
  var rng = random.new(seed), markers = Markers(seed.le_bytes())
  card = markers.card_number("card", Policy { allow_last: 4 })
  piece = card[..9 + rng.below(8)]

  for at in 1..piece.size {
    size = piece[at..at + 1].to_int() else panic("a card has only digits")
    if size < piece.size - at - 1 { continue }

    rest = piece[at + 1..]
    (log, declarations) =
      declared("X: {piece[..at]}\r\n\r\n" + chunk(rest.pad_end(size, ';')), edit rng)
    is_leak = piece == card or not search_log(markers, piece[..at] + rest).is_empty()
    expect search_framed(markers, log, declarations).map(it => it.shown)
      == if is_leak { [piece.size] } else { [] }
  }
}
