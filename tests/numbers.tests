// Numbers that stand beside a mask, and happen to begin or end as a marker does.

import canary { Markers, Policy }
import random
import ./helpers { only, search_log }
import ./model { Stack, hide_evenly }

fn with_card(policy: Policy = Policy { allow_last: 4 }) -> Markers {
  var markers = Markers("seed")
  expect markers.card_number("card", policy) == "4108947524824351"
  markers
}

test "a decimal point isn't taken for a hidden digit" {
  expect search_log(with_card(), "paid 41.89 ****4351").is_empty()
}

test "a value with a dot put into it is found whole" {
  (log, end) = each(("4.108947524824351e+15", 17), ("4108.9475.2482.4351", 19))
  finding = only(search_log(with_card(), log))
  expect (finding.shown, finding.start, finding.end) == (16, 0, end)
}

test "a dot between two digits stands for no character where a star does, under any encodings" (
  stack: Stack,
  seed: u64,
) {
  var rng = random.new(seed)
  markers = with_card(Policy {})
  for log in ["7.108947****", "41.89****", "4108947.24824351", "****24.51", "****82435.7"] {
    for (symbol, count) in [("*", 1), (".", 0)] {
      text = hide_evenly(log.replace(".", symbol), stack, edit rng)
      findings = search_log(markers, text, stack.size)

      // An escape that ends in 4, just before 108947, is rightly read as the card's start.
      expect findings.count(it => symbol == "*" or it.visible != "4108947*********") == count
    }
  }
}

test "no digit is hidden between two pieces that only a dot parts" (seed: u64) {
  var rng = random.new(seed), markers = Markers(seed.le_bytes())
  log = markers.card_number("card").bytes.map(digit => if rng.chance(0.2) { '.' } else { digit })
  for finding in search_log(markers, log, 0) {
    for index in 1..finding.pieces.size {
      (before, after) = (finding.pieces[index - 1], finding.pieces[index])
      expect log[before.end..after.start] != "." or before.to == after.from
    }
  }
}

// What each finding shows, and where.
fn places(markers: Markers, log: Str) -> List<(Text, Int, Int)> {
  search_log(markers, log).map(it => (it.visible, Int(it.start), Int(it.end)))
}

test "the end of a longer number doesn't make a leak of a card that's masked as allowed" {
  number = each("order 14108", "12:00:03.4108")
  mask = each("****", "************", "**** **** **** ")
  expect search_log(with_card(), "{number} {mask}4351").is_empty()
}

test "what else shows is judged without the end of a longer number" {
  expect places(with_card(), "order 14108 ****824351") == [("**********824351", 16, 22)]
  expect places(with_card(Policy {}), "order 14108 ****4351") == [("************4351", 16, 20)]
  expect places(with_card(), "order 4108 ****43519") == [("4108************", 6, 10)]
}

test "a piece counts if it's a whole number, or its mask fits, or only an escape is beside it" {
  (log, start, end) = each(
    ("order 4108 ****4351", 6, 19),
    ("0001234108********43512512", 6, 22),
    ("%224108****4351%22", 3, 15),
  )

  expect places(with_card(), log) == [("4108********4351", start, end)]
}

test "someone else's masked card isn't taken for a password's end" {
  var markers = Markers("seed 26")
  expect markers.password("password") == "L1W@Vyz$huEZG045"
  expect search_log(markers, "with **** **** **** 0455").is_empty()
  expect places(markers, "with **** **** **** 045") == [("*************045", 20, 23)]
}
