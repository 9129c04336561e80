import canary { Markers, Policy }
import codec
import random
import ./drawing { one_of, plant }
import ./encoding_model { Stack, hide_evenly }
import ./helpers { counts_escape, only, search_log }
import ./known { last_four, with_card }

test "a piece is reported with how much showed" {
  var markers = Markers("seed")
  password = markers.password("password")
  finding = only(search_log(markers, "got <{password[3..10]}>"))
  expect (finding.shown, finding.size, finding.start, finding.end) == (7, 16, 5, 12)
  expect finding.visible == "***{password[3..10]}******" and not finding.is_complete()
}

test "a value that lacks its last character isn't complete" {
  markers = with_card(last_four)
  finding = only(search_log(markers, "410894752482435"))
  expect (finding.start, finding.end) == (0, 15) and not finding.is_complete()
  expect "{finding}".contains("15 of 16 characters")
}

test "a finding is complete only if no character is hidden, wherever that is" {
  var markers = Markers("seed")
  password = markers.password("password")
  (at, hidden) = (each(0..=14), each(0..=2))
  finding = only(search_log(markers, password[..at] + "*".repeat(hidden) + password[at + hidden..]))
  expect finding.is_complete() == (hidden == 0)
  expect "{finding}".contains(["all 16 ", "15 of 16 ", "14 of 16 "][hidden])
}

test "a piece counts from 6 characters of a password, or 9 digits, wherever it comes from" {
  var markers = Markers("seed")
  (value, least) = each((markers.password("password"), 6), (markers.card_number("card"), 9))
  for from in 0..=16 - least {
    for (size, count) in [(least - 1, 0), (least, 1)] {
      piece = value[from..from + size]
      for text in [copy piece, codec.hex(piece), codec.base64(piece)] {
        expect search_log(markers, text).size == count
      }
    }
  }
}

test "a policy sets how long a piece has to be" {
  var markers = Markers("seed")
  card = markers.card_number("card", Policy { report_from: 5 })
  password = markers.password("password", Policy { report_from: 99 })
  expect search_log(markers, "{card[2..6]};{password[1..]}").is_empty()
  expect only(search_log(markers, codec.hex(card[2..7]))).shown == 5
  expect only(search_log(markers, codec.hex(password))).is_complete()
}

test "an allowed fragment isn't flagged, however long it is, but the whole value is" {
  var markers = Markers("seed")
  token = markers.token("token", Policy { allow_first: 10, allow_last: 13 })
  expect search_log(markers, "{token[..10]} {token[11..]} {codec.base64(token[11..])}").is_empty()
  expect only(search_log(markers, token)).is_complete()
}

test "text that happens to continue an allowed fragment isn't flagged until it's beyond chance" {
  var markers = Markers("seed")
  card = markers.card_number("card", Policy { allow_first: 8 })
  expect search_log(markers, card[..11]).is_empty()
  expect only(search_log(markers, card[..12])).shown == 12
}

test "a piece that runs from one allowed fragment into the other is a leak" {
  var markers = Markers("seed")
  card = markers.card_number("card", Policy { allow_first: 8, allow_last: 6 })
  expect only(search_log(markers, card[..15])).shown == 15
}

test "a token's prefix doesn't count toward a piece, and may always show" {
  var markers = Markers("seed")
  token = markers.token("token", prefix: "sk_test_")
  expect search_log(markers, token[..13]).is_empty()
  expect only(search_log(markers, token[..14])).shown == 14
}

test "a piece that starts inside a very long prefix is counted from the prefix's end" {
  (size, shown) = each((64, 16), (65, 6))
  var markers = Markers("seed")
  token = markers.token("token", prefix: "_".repeat(size))
  expect only(search_log(markers, token[size - 10..size + 6])).shown == shown
}

test "a fragment that one marker allows isn't flagged as a piece of another" {
  var markers = Markers("seed")
  password = markers.password("password")
  _ = markers.token("token", prefix: password[..8])
  expect search_log(markers, password[..8]).is_empty()
  expect only(search_log(markers, password)).is_complete()
}

test "a value that's cut by a line's prefix is found as two pieces" {
  var markers = Markers("seed")
  password = markers.password("password")
  findings = search_log(markers, "[a] {password[..8]}\n[a] {password[8..]}\n")
  expect findings.map(it => (it.line, it.shown)) == [(1, 8), (2, 8)]
}

test "the pieces between a value's escapes aren't findings of their own" {
  var markers = Markers("seed")
  card = markers.card_number("card")
  text = "{card[..12]}%3{card[12..]}"
  expect only(search_log(markers, text)).is_complete()
  expect only(search_log(markers, text, 0)).shown == 12
}

test "the digits of an escape only lengthen a piece that's then reported with no mask" {
  var markers = Markers("seed")
  token = markers.token("token", prefix: "a3D")
  (text, shown, start) = each((copy token[3..12], 11, 3), ("{token[3..7]}***{token[23..]}", 8, 5))
  finding = only(search_log(markers, "pw%3D{text}"))
  expect (finding.shown, finding.start) == (shown, start)
}

test "a long piece counts in full after a % or a backslash" {
  markers = with_card(last_four)
  (log, shown, start, end) = each(
    ("LIKE '%7524824351%'", 10, 7, 17),
    ("LIKE '%47524824351%'", 11, 7, 18),
    (`\x7524824351`, 10, 2, 12),
  )

  finding = only(search_log(markers, log))
  expect (finding.shown, finding.start, finding.end) == (shown, start, end)
  expect finding.encodings.is_empty()
  expect search_log(markers, each("%224351%22", "%22****4351%22")).is_empty()
}

test "a piece is judged the same after anything that looks like the start of an escape" (
  stack: Stack,
  seed: u64,
) {
  var rng = random.new(seed), markers = Markers(seed.le_bytes())
  policy = Policy { allow_first: rng.below(7), allow_last: rng.below(7) }
  value = plant(edit markers, one_of([:card, :password, :escape_token], edit rng), policy)
  size = 5 + rng.below(8)
  from = rng.below(17 - size)
  dot = ["", "", "."][rng.below(3)]
  piece = value[from..from + 4] + dot + value[from + 4..from + size]
  expected = search_log(markers, piece, 0).map(it => it.visible)

  // In hex, the escape's digits are in the layer outside the piece's.
  is_hex = rng.chance(0.3)
  text = if is_hex { codec.hex(piece) } else { copy piece }
  outside = stack.first_items(2)
  for stray in `% %2 %25 \ \x \x2 \0 \01 \u \u00 \U000000`.words() {
    // Its last character would be one more of the piece, or else a mask that fits.
    if value[..from].ends_with(stray.last_bytes(1)) or (from == 1 and stray == `\x`) { continue }

    log = hide_evenly(";{stray}{text};", outside, edit rng)
    depth = outside.size + if is_hex { 1 } else { 0 }
    findings = search_log(markers, log, depth)
    if findings is [found] and counts_escape(markers, found, from, outside) { continue }
    expect findings.map(it => it.visible) == expected
  }
}

test "a policy can ask for pieces as short as one character, bare or masked" {
  size = each(1..=4)
  var markers = Markers("seed")
  token = markers.token("token", Policy { report_from: size })
  piece = token[10..10 + size]
  expect only(search_log(markers, "<{piece}>", 0)).shown == size
  expect search_log(markers, "<{piece[1..]}>", 0).is_empty()
  expect only(search_log(markers, "***" + token.last_bytes(size), 0)).shown == size
}

test "only a card number is read in groups" {
  var markers = Markers("seed")
  password = markers.password("password")
  expect search_log(markers, password.bytes.chunks(4).list().join(each(" ", "-"))).is_empty()
}
