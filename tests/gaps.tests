// What README.md lists under "Known gaps". If one of these fails, bring that list up to date.

import canary { Markers, Output, Span }
import codec
import ./helpers { only, places, search_framed, search_log }
import ./known { card, last_four, with_card }

// These are "card_no=" and the card, as hexdump, xxd -g4 and xxd -c 32 would write them.
test "other kinds of dump aren't read, so their rows can hide a card" {
  log = each(
    "0000000 6163 6472 6e5f 3d6f 3134 3830 3439 3537\n0000010 3432 3238 3334 3135\n",
    "00000000: 63617264 5f6e6f3d 34313038 39343735\n00000010: 32343832 34333531\n",
    "00000000:{" 2020".repeat(8)} 6361 7264 5f6e 6f3d 3431 3038 3934 3735\n"
      + "00000020: 3234 3832 3433 3531\n",
  )

  expect search_log(with_card(last_four), log).is_empty()
}

test "a chunk isn't read if it's cut short, or has bare line feeds" {
  (markers, log) = (with_card(last_four), "8\r\n41089475\r\n8\r\n24824351")
  expect search_framed(markers, each(log, "8\n41089475\n8\n24824351\n"), [[:chunks]]).is_empty()

  finding = only(search_framed(markers, log + "\r\n", [[:chunks]]))
  expect finding.visible == card
  expect finding.spans == [Span { start: 3, end: 11 }, Span { start: 16, end: 24 }]
}

test "a card isn't seen in decimal bytes, in pairs or grouped by an underscore" {
  log = each(
    "{card.bytes.map(byte => Int(byte))}",
    "41 08 94 75 24 82 43 51",
    "4108_9475_2482_4351",
  )
  expect search_log(with_card(last_four), log).is_empty()
}

test "a hex token isn't seen if it's written as bytes" {
  var markers = Markers("seed")
  token = markers.token("token", size: 32, alphabet: canary.hex_digits)
  expect search_log(markers, token.bytes.chunks(2).list().join(":")).is_empty()
}

test "a short mask that doesn't fit parts the pieces, and so does a word" {
  markers = with_card(last_four)
  expect search_log(markers, each("41089475..4824351", "41089475[REDACTED]4351")).is_empty()
  expect places(markers, "41089475***4351") == [("41089475****4351", 0, 15)]
}

test "among 1,000 cards, 92 first fours read as some card's allowed last four" {
  var markers = Markers("seed"), output = Output()
  for number in 0..1000 {
    value = markers.card_number("c{number}", last_four)
    output.write("log", "{value[..4]}********{value[12..]}\n")
  }

  expect Set.of(markers.search(output, 0).map(it => it.marker)).size == 1000 - 92
}

test "a limit can keep a smaller part than one that it counts" {
  var output = Output()
  output.write("log", "****24351\n410894752482435\n")
  expect with_card(last_four).search(output, limit: 1).map(it => (it.shown, it.more)) == [(5, 1)]
}

test "escapes in tiny chunks can give one leak twice" {
  log = card.bytes.map(digit => "3\r\n%{codec.hex([digit])}\r\n").join("")
  findings = search_framed(with_card(last_four), log, [[:chunks]])
  expect findings.map(it => (it.shown, it.start, it.end)) == [(16, 0, 126), (16, 3, 126)]
}

// The first 4 is the end of %24.
test "an escape's digit is counted as a value's start, if the masks then fit and enough shows" {
  markers = with_card(last_four)
  expect places(markers, "%24*******24824351") == [("4*******24824351", 2, 18)]
  expect places(markers, "%24******24824351") == [("********24824351", 9, 17)]
}

test "dots count as a mask, so the text beside them can match by chance" {
  expect only(search_log(with_card(last_four), "step 41089... 99 ms")).shown == 5
}
