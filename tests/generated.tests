// Runs values through every stack of encodings, with junk around each layer, and checks the
// findings with plain decoders.

import canary { Encoding, Finding, Markers, Output }
import random { Rng }
import ./helpers { only, search_log }
import ./model { Carrier, decodings }

// The values of a password, a card, and a token that's full of characters with other meanings.
fn plant(edit markers: Markers, kind: Int) -> Text {
  match kind {
    0 => markers.password("marker")
    1 => markers.card_number("marker")
    else => markers.token("marker", size: 12, prefix: "x-", alphabet: `%\"/=_{}u0123456789`)
  }
}

// The outermost encoding comes first.
fn hide(text: Str, encodings: [Encoding], edit rng: Rng) -> Carrier {
  var carrier = Carrier { bytes: text.bytes, start: 0, end: text.size }
  for encoding in reverse encodings {
    carrier = model.surround(carrier, model.some_junk(edit rng), model.some_junk(edit rng))
    carrier = model.encode(carrier, encoding, edit rng)
  }

  model.surround(carrier, model.some_junk(edit rng), model.some_junk(edit rng))
}

fn in_random_writes(bytes: [u8], edit rng: Rng) -> List<List<u8>> {
  longest = [1, 3, 40][rng.below(3)]
  var writes = List<List<u8>>(), at = 0
  while at < bytes.size {
    end = min(at + rng.below(longest + 1), bytes.size)
    writes.push(copy bytes[at..end])
    at = end
  }

  writes
}

fn expect_found_whole(encodings: [Encoding], seed: u64) {
  var rng = random.new(seed), markers = Markers(seed.le_bytes()), output = Output()
  value = plant(edit markers, rng.below(3))
  carrier = hide(value, encodings, edit rng)
  writes = in_random_writes(carrier.bytes, edit rng)
  for bytes in writes { output.write("log", bytes) }

  finding = only(markers.search(output, encodings.size))
  expect finding.is_complete() and finding.visible == value

  text = carrier.bytes[finding.start..finding.end]
  expect decodings(text, finding.encodings).has(copy value.bytes)
  expect finding.writes.flat_map(it => copy writes[it.write][it.start..it.end]) == text
  expect finding.start < carrier.end and carrier.start < finding.end

  unsplit = only(search_log(markers, carrier.bytes, encodings.size))
  expect Finding { ..finding, writes: [] } == Finding { ..unsplit, writes: [] }
}

test "a whole value is found under every stack of up to three encodings" {
  stack = [each(Encoding.all), each(Encoding.all), each(Encoding.all)]
  number = Int(stack[0]) * 16 + Int(stack[1]) * 4 + Int(stack[2])
  for round, depth in [0, 1, 2, 2, 3, 3, 3, 3] {
    expect_found_whole(stack[..depth], u64(round * 64 + number))
  }
}

type Stack = List<Encoding> where it.size <= 4

test "a whole value is found in any surroundings and any writes" (stack: Stack, seed: u64) {
  expect_found_whole(stack, seed)
}

// Here \/ gives a second reading, through another stack than the one that was used.
test "a value that two stacks lead to is one finding" {
  expect_found_whole([:backslash, :percent, :backslash], 7)
}
