// As written, a chunk's size is on a line of its own, and can read as a wrapped part of a value.

import canary { Finding, Framing, Markers, Policy, Span }
import ./helpers { only, search_framed }

fn search(seed: Str, log: Str, declarations: [List<Framing>] = [[:chunks]]) -> List<Finding> {
  var markers = Markers(seed)
  card = markers.card_number("card", Policy { allow_last: 4 })
  expect card == if seed == "seed" { "4108947524824351" } else { "4478268588055937" }
  search_framed(markers, log, declarations)
}

test "a chunk's size doesn't make a leak of an allowed fragment, if chunks are declared" {
  log = "e\r\n\{\"card\":\"****5\r\n5\r\n937\"}\r\n0\r\n\r\n"
  expect search("seed 238", log).is_empty()

  finding = only(search("seed 238", log, []))
  expect (finding.shown, finding.start, finding.end) == (5, 16, 25)
}

test "one digit too many is still found across chunks" {
  finding = only(search("seed 238", "f\r\n\{\"card\":\"****55\r\n5\r\n937\"}\r\n0\r\n\r\n"))
  expect finding.shown == 5 and finding.framings == [:chunks]
  expect finding.spans == [Span { start: 16, end: 18 }, Span { start: 23, end: 26 }]
}

test "a leak in a header is still found, though it runs into the first chunk's size" {
  finding = only(search("seed", "X-Card: 410894752\r\n\r\n4\r\nokay\r\n0\r\n\r\n"))
  expect finding.start == 8 and finding.visible.starts_with("410894752")
}
