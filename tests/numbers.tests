// Numbers that stand beside a mask, and happen to begin or end as a marker does.

import canary { Markers, Policy }
import codec
import random
import ./drawing { one_of, plant }
import ./encoding_model { Stack, hide_evenly }
import ./helpers { counts_escape, only, places, search_log }
import ./known { last_four, strict, with_card }

test "a decimal point isn't taken for a hidden digit" {
  expect search_log(with_card(last_four), "paid 41.89 ****4351").is_empty()
}

test "a value with a dot put into it is found whole" {
  (log, end) = each(("4.108947524824351e+15", 17), ("4108.9475.2482.4351", 19))
  finding = only(search_log(with_card(last_four), log))
  expect (finding.shown, finding.start, finding.end) == (16, 0, end)
}

test "a dot between two digits stands for no character where a star does, under any encodings" (
  stack: Stack,
  seed: u64,
) {
  var rng = random.new(seed)
  markers = with_card(strict)
  for log in ["7.108947****", "41.89****", "4108947.24824351", "****24.51", "****82435.7"] {
    starred = log.replace(".", "*")
    visible = only(search_log(markers, starred)).visible
    expect search_log(markers, log).is_empty()

    expect search_log(markers, hide_evenly(starred, stack, edit rng), stack.size).size == 1

    // Deep in escapes, what's left of one can pass for a 4 or a mask, and make some other finding.
    findings = search_log(markers, hide_evenly(log, stack, edit rng), stack.size)
    if log.size == 16 and findings is [found] and counts_escape(markers, found, 8, stack) {
      continue
    }

    expect findings.all(it => stack.size > 2 and it.visible != visible)
  }
}

test "no digit is hidden between two pieces that only a dot parts" (seed: u64) {
  var rng = random.new(seed), markers = Markers(seed.le_bytes())
  log = markers.card_number("card").bytes.map(digit => if rng.chance(0.2) { '.' } else { digit })
  for finding in search_log(markers, log, 0) {
    for index in 1..finding.pieces.size {
      (before, after) = (finding.pieces[index - 1], finding.pieces[index])
      expect log[before.end..after.start] != "." or before.to == after.from
    }
  }
}

test "the end of a longer number doesn't make a leak of a card that's masked as allowed" {
  number = each("order 14108", "12:00:03.4108")
  mask = each("****", "************", "**** **** **** ")
  expect search_log(with_card(last_four), "{number} {mask}4351").is_empty()
}

test "what else shows is judged without the end of a longer number" {
  expect places(with_card(last_four), "order 14108 ****824351") == [("**********824351", 16, 22)]
  expect places(with_card(strict), "order 14108 ****4351") == [("************4351", 16, 20)]
  expect places(with_card(last_four), "order 4108 ****43519") == [("4108************", 6, 10)]
}

test "a piece counts if it's a whole number, or its mask fits, or only an escape is beside it" {
  (log, start, end) = each(
    ("order 4108 ****4351", 6, 19),
    ("0001234108********43512512", 6, 22),
    ("%224108****4351%22", 3, 15),
  )

  expect places(with_card(last_four), log) == [("4108********4351", start, end)]
}

test "someone else's masked card isn't taken for a password's end" {
  var markers = Markers("seed 26")
  expect markers.password("password") == "L1W@Vyz$huEZG045"
  expect search_log(markers, "with **** **** **** 0455").is_empty()
  expect places(markers, "with **** **** **** 045") == [("*************045", 20, 23)]
}

test "a piece counts beside a letter, a blank, a line break or an escape" {
  markers = with_card(strict)
  beside = each("a", " ", "\n", ",", "..", "%22", "%2522", `\x22`, `\042`, `\u0022`, `\\u0022`)
  before = each("", "7")
  expect only(search_log(markers, "{before}{beside}4108****4351{beside}7")).shown == 8
}

test "a wrapped escape's digits aren't part of a number" {
  expect only(search_log(with_card(last_four), "\\\nx224108****4351", 1)).shown == 8
}

test "a piece that's reported without a mask counts, whatever is beside it" {
  (log, shown) = each(
    ("7410894752****4351", 13),
    ("4108****5248243517", 13),
    ("74108.9475.2482.****", 12),
    ("7.4108.9475.2482.4351.7", 16),
  )

  expect only(search_log(with_card(strict), log)).shown == shown
}

test "a piece with a dot put into it is one piece" {
  markers = with_card(strict)
  expect places(markers, "4108.9475 ****4351") == [("41089475****4351", 0, 18)]
  expect places(markers, "4108 ***2482.4351") == [("4108****24824351", 0, 17)]
  expect places(markers, "74108.9475 ***4351") == [("************4351", 14, 18)]
  expect places(markers, "4108 ***2482.43517") == [("4108************", 0, 4)]
}

test "a value with a dot put into it is found whole, even between two digits" (seed: u64) {
  var rng = random.new(seed), markers = Markers(seed.le_bytes())
  value = plant(edit markers, one_of([:card, :password, :hex_token], edit rng))
  for at in 1..16 {
    expect only(search_log(markers, "7{value[..at]}.{value[at..]}7", 0)).is_complete()
  }
}

test "a fixed-width record counts if it shows only one end, whatever digit comes next" {
  markers = with_card(Policy { allow_first: each(0, 1), allow_last: each(0, 1) })
  digit = each(0..10)
  expect places(markers, "0004108************{digit}00") == [("4108************", 3, 7)]
  expect places(markers, "00{digit}************435100") == [("************4351", 15, 19)]
}

test "an escape's digits don't lengthen a mask that fits" {
  // This is hex with 0X before each byte, and that X is escaped. As hex, its 58 would be an X too.
  log = "************435100".bytes.map(byte => "0%58" + codec.hex([byte])).join("")
  expect only(search_log(with_card(strict), log)).shown == 4
}

test "a mask doesn't fit a number's end just because a digit past it is in its place" {
  expect search_log(with_card(last_four), "order 14108 ****2999").is_empty()
}

test "a mask beside an allowed fragment isn't taken to hide that too" {
  expect search_log(with_card(Policy { allow_first: 4 }), "4108************ 43519").is_empty()
  expect search_log(with_card(Policy { allow_last: 2 }), "14108 ************51").is_empty()
}

test "nor is it if the number goes on as the value's middle does" {
  var markers = Markers(u64(14039722935812941825).le_bytes())
  expect markers.card_number("marker", Policy { allow_first: 4 }) == "4227800691460069"
  expect search_log(markers, "4227XXXXXXXXXXXX 00691").is_empty()
}
