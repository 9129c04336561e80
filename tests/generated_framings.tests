// Cuts values up with stacks of framings, and checks the findings with plain decoders.

import canary { Finding, Markers, Output, Policy }
import random
import ./drawing { Count, cut, one_of, plant, some_mask }
import ./encoding_model { Stack, decodings, hide }
import ./framing_model { frame }
import ./helpers { is_written_as, only, search_framed }

// The bytes of a finding's spans that are in some range.
fn spanned(log: [u8], finding: Finding, start: Int, end: Int) -> List<u8> {
  finding.spans.flat_map(it => copy (log.slice(max(it.start, start), min(it.end, end)) else []))
}

test "a whole value is one finding across any framings, wherever frames and writes are cut" (
  stack: Stack,
  seed: u64,
) {
  var rng = random.new(seed), markers = Markers(seed.le_bytes()), output = Output()
  value = plant(edit markers, one_of([:password, :card, :awkward_token], edit rng))
  encodings = stack.first_items(2)
  log = frame(hide(value, encodings, edit rng).bytes, edit rng)
  writes = cut(log.bytes, edit rng)
  for bytes in writes { output.write("log", bytes) }
  output.declare("log", log.framings)

  finding = only(markers.search(output, encodings.size + log.framings.count(it => it is :dump)))
  text = spanned(log.bytes, finding, 0, log.bytes.size)
  expect finding.visible == value
    and decodings(text, finding.encodings).any(it => is_written_as(value, it))
  expect finding.writes.flat_map(it => copy writes[it.write][it.start..it.end]) == text
  expect finding.pieces.map(it => (it.start, it.end)) == [(finding.start, finding.end)]
  expect finding.line == log.bytes[..finding.start].split('\n').count()
}

test "a masked value is one finding across any framings, and its pieces are where it says" (
  first: Count,
  last: Count,
  seed: u64,
) {
  var rng = random.new(seed), markers = Markers(seed.le_bytes())
  value = plant(edit markers, one_of([:password, :card], edit rng))
  (head, tail) = (value[..first + 1], value[value.size - max(last, 3)..])
  log = frame(";{head}{some_mask(value.size - head.size - tail.size, edit rng)}{tail};", edit rng)

  finding = only(search_framed(markers, log.bytes, [log.framings], 1))
  expect finding.pieces.map(piece => copy value[piece.from..piece.to]) == [copy head, copy tail]
  for piece in finding.pieces {
    text = spanned(log.bytes, finding, piece.start, piece.end)
    expect decodings(text, finding.encodings).has(copy value.bytes[piece.from..piece.to])
  }
}

test "an allowed fragment isn't flagged across any framings" (
  first: Count,
  last: Count,
  seed: u64,
) {
  var rng = random.new(seed), markers = Markers(seed.le_bytes())
  value = plant(edit markers, one_of([:password, :card, :awkward_token], edit rng), Policy {
    allow_first: first,
    allow_last: last,
  })

  mask = some_mask(value.size - first - last, edit rng)
  log = frame(";{value[..first]}{mask}{value.last_bytes(last)};", edit rng)
  expect search_framed(markers, log.bytes, [log.framings]).is_empty()
}
