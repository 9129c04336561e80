import canary { Markers, Piece, Policy }
import codec
import ./drawing { plant }
import ./helpers { only, search_log }
import ./known { with_card }

fn in_groups(text: Str) -> Text { [text[..4], text[4..8], text[8..12], text[12..]].join(" ") }

test "both ends of a masked value are one finding" {
  var markers = Markers("seed")
  password = markers.password("password")
  mask = each("************", "***", "xxxx", "XXX", "###", "...", "…", "•••", "●●●●", " *** ")
  finding = only(search_log(markers, "pw={password[..2]}{mask}{password[14..]};"))
  expect finding.shown == 4 and finding.visible == "{password[..2]}************{password[14..]}"
  expect finding.pieces == [
    Piece { from: 0, to: 2, start: 3, end: 5 },
    Piece { from: 14, to: 16, start: 5 + mask.size, end: 7 + mask.size },
  ]
}

test "the last four digits are a leak unless they're allowed" {
  (policy, count) = each((Policy {}, 1), (Policy { allow_last: 4 }, 0))
  var markers = Markers("seed")
  card = markers.card_number("card", policy)
  mask = each("************", "**** **** **** ", "XXXX-XXXX-XXXX-", "•••• ", "...")
  expect search_log(markers, "card {mask}{card[12..]} was charged").size == count
}

test "one digit more than is allowed is a leak" {
  var markers = Markers("seed")
  card = markers.card_number("card", Policy { allow_first: 6, allow_last: 4 })
  (first, last) = each((6, 4), (7, 4), (6, 5), (0, 5), (7, 0))
  masked = card[..first] + "*".repeat(16 - first - last) + card[16 - last..]
  findings = search_log(markers, each(masked, in_groups(masked)))
  expect findings.map(it => it.visible) == if (first, last) == (6, 4) { [] } else { [masked] }
}

test "one character more than a token's prefix is a leak, beside its allowed end" {
  var markers = Markers("seed")
  token = markers.token("token", Policy { allow_last: 4 }, prefix: "sk_test_")
  extra = each(0, 1, 2)
  findings = search_log(markers, "{token[..8 + extra]}****{token.last_bytes(4)}")
  expect findings.map(it => it.shown) == if extra == 0 { [] } else { [12 + extra] }
}

test "one character more than is allowed at each end is a leak" {
  var markers = Markers("seed")
  password = markers.password("password", Policy { allow_first: 1, allow_last: 1 })
  expect only(search_log(markers, "{password[..2]}************{password[14..]}")).shown == 4
}

test "allowed fragments that spell a longer end of the value are only a leak beside a mask" {
  var markers = Markers(u64(17185950693763414508).le_bytes())
  policy = Policy { allow_first: 3, allow_last: 3 }
  token = plant(edit markers, :awkward_token, policy)
  expect token.starts_with("x-7") and token.ends_with("73_6")
  expect search_log(markers, "x-73_6").is_empty()
  expect only(search_log(markers, "x*x-73_6")).shown == 4
}

test "the first four digits are a leak when only the last four are allowed" {
  var markers = Markers("seed")
  card = markers.card_number("card", Policy { allow_last: 4 })
  expect only(search_log(markers, "{card[..4]} **** **** {card[12..]}")).shown == 8
}

test "a masked card number is found with tabs between its groups" {
  var markers = Markers("seed")
  card = markers.card_number("card")
  expect only(search_log(markers, "{card[..4]}\t****\t****\t{card[12..]}")).shown == 8
}

test "a middle that shows between masks is a leak" {
  var markers = Markers("seed")
  card = markers.card_number("card", Policy { allow_last: 4 })
  expect only(search_log(markers, "**** {card[4..8]} **** ****")).visible
    == "****{card[4..8]}********"
}

test "a value with every other character masked is a leak" {
  var markers = Markers("seed")
  password = markers.password("password")
  kept = each(0, 1)
  masked = List.filled_by(16, at => if at % 2 == kept { password[at] } else { '*' })
  expect only(search_log(markers, masked)).visible.bytes == masked
}

test "a card number with dots between its groups shows completely" {
  var markers = Markers("seed")
  card = markers.card_number("card")
  expect only(search_log(markers, in_groups(card).replace(" ", "."))).is_complete()
}

test "a number that trails off in dots needs one more digit than one before stars" {
  var markers = Markers("seed")
  card = markers.card_number("card")
  expect search_log(markers, "Processing order {card[..4]}...").is_empty()
  expect only(search_log(markers, "{card[..4]}***")).shown == 4
  expect only(search_log(markers, "{card[..5]}...")).shown == 5
}

test "punctuation isn't a mask" {
  var markers = Markers("seed")
  card = markers.card_number("card")
  text = each("{card[..5]}.", "1.{card[12..]}", "2x{card[12..]}", "{card[..5]}.xml")
  expect search_log(markers, text).is_empty()
}

test "a word beside a mask isn't counted, though its nearest letter is in the value" {
  var markers = Markers("seed")
  password = markers.password("password")
  expect only(search_log(markers, "{password[..6]}****{password[10..11]}~")).shown == 6
  expect only(search_log(markers, "~{password[5..6]}****{password[10..]}")).shown == 6
}

test "a letter that happens to be the value's first doesn't make an allowed fragment a leak" {
  var markers = Markers("seed")
  password = markers.password("password", Policy { allow_last: 4 })
  expect search_log(markers, "{password[..1]}****{password[12..]}").is_empty()
}

test "a number beside a card that's masked as allowed isn't taken for the card's middle" {
  (policy, log) = each(
    (Policy { allow_last: 4 }, "order 347524 ****4351"),
    (Policy { allow_first: 6 }, "card 410894********** 24820 cents"),
  )

  expect search_log(with_card(policy), log).is_empty()
}

test "an escape between an allowed fragment and its mask isn't taken for one more character" {
  var markers = Markers(u64(16).le_bytes())
  policy = Policy { allow_first: 4, allow_last: 4 }
  token = plant(edit markers, :awkward_token, policy)
  expect token == `x-="9"1/_\5\u5`

  // Its 5 is %35, and then the % was escaped too. With only the first taken off, that leaves \5.
  expect search_log(markers, `x-=\"***\%35%5Cu5`).is_empty()
}

test "an escape's digit isn't taken for one more character of a start that repeats itself" {
  var markers = Markers("seed 869")
  expect markers.card_number("card", Policy { allow_first: 4 }).starts_with("44444")
  expect search_log(markers, "%244444****").is_empty()
}

test "masks are read through encodings" {
  var markers = Markers("seed")
  password = markers.password("password")
  masked = each("***", "…", "•••") + password[13..]
  text = each(codec.base64(masked), codec.hex(masked), masked.percent_encode())
  expect only(search_log(markers, text)).shown == 3
  expect only(search_log(markers, each(`\u2026`, `\u2022\u2022\u2022`) + password[13..])).shown == 3
}

test "the ends of a very long mask are found apart" {
  var markers = Markers("seed")
  password = markers.password("password")
  text = password[..4] + "*".repeat(100) + password[12..]
  expect search_log(markers, text).map(it => (it.start, it.shown)) == [(0, 4), (104, 4)]
}

test "a masked value is found after a % that isn't an escape's" {
  var markers = Markers("seed")
  card = markers.card_number("card")
  (rest, shown) = each(("****", 4), ("********{card[12..]}", 8))
  expect only(search_log(markers, "WHERE number LIKE '%{card[..4]}{rest}'")).shown == shown
}

test "the digits of an escaped mask aren't taken for the value's start" {
  var markers = Markers("seed")
  token = markers.token("token", prefix: each("A", "2A"))
  finding = only(search_log(markers, "%2A".repeat(8) + token.last_bytes(4)))
  expect (finding.shown, finding.start) == (4, 24)
}

test "a backslash that a URL left as it was doesn't hide the escape after it" {
  var markers = Markers("seed")
  token = markers.token("token", prefix: "k")

  // The k is %6B, or else \x6B after an escaped backslash.
  (start, depth) = each((`\%6B`, 1), (`%5C\\x6B`, 2))
  expect only(search_log(markers, start + "****" + token.last_bytes(4), depth)).shown == 5
}

test "the end of a wrapped escape isn't taken for the value's start" {
  var markers = Markers("seed")
  card = markers.card_number("card")
  expect only(search_log(markers, each("%2\n", "\\14\n") + "4****{card[12..]}")).shown == 4
}

test "a wrapped backslash doesn't hide the escape after it" {
  var markers = Markers("seed")
  card = markers.card_number("card")

  // If the line were continued, the next two backslashes would be one escape.
  expect only(search_log(markers, "\\\n\\\\x34****{card[12..]}", 1)).shown == 5
}

test "the digits of an escape that's wrapped after its % can't be decoded to an escape" {
  var markers = Markers("seed")
  token = markers.token("token", prefix: "n")

  // Read as hex, the 5c would be a backslash before the n.
  text = "%\n5c" + codec.hex("n****" + token.last_bytes(4))
  expect only(search_log(markers, text, 1)).shown == 5
}

test "the digits of an escape that's wrapped after its % don't start a value in what it decodes to" {
  var markers = Markers("seed")
  token = markers.token("token", prefix: "4")

  // This is %44, and then a mask.
  expect only(search_log(markers, "%\n44%2A%2A%2A" + token.last_bytes(4))).shown == 4
}

test "the x of an escape isn't taken for a mask" {
  var markers = Markers("seed")
  token = markers.token("token", prefix: "434")
  finding = only(search_log(markers, `\x34*****` + token.last_bytes(4)))
  expect finding.pieces.map(it => (it.from, it.to)) == [(0, 1), (23, 27)]
}

test "a value's end is found after a mask, though its middle reads the same" {
  var markers = Markers("seed")
  token = markers.token("token", size: 30, alphabet: "01")
  for size in 3..26 {
    // At one of these sizes, the mask puts the last 4 characters at another place that they fit.
    text = token[..12] + "*".repeat(size) + token[26..]
    expect only(search_log(markers, text)).shown == 16
  }
}

test "a prefix that looks like a mask doesn't move the start of a whole value" {
  var markers = Markers("seed")
  token = markers.token("token", prefix: "x-")
  expect only(search_log(markers, "0x-{token}")).start == 3
}

test "a number in a banner needs two more digits than one whose mask fixes its place" {
  var markers = Markers("seed")
  card = markers.card_number("card")
  from = each(1..=9)
  expect search_log(markers, "*** {card[from..from + 4]} ***").is_empty()
  expect only(search_log(markers, "*** {card[from..from + 6]} ***")).shown == 6
}

test "one marker's allowed mask isn't flagged for showing the ends of another" {
  var markers = Markers("seed")
  password = markers.password("password")
  _ = markers.token("token", prefix: "a{password[..2]}_{password[14..]}b")
  expect search_log(markers, "a{password[..2]}****{password[14..]}b").is_empty()
}

test "two markers' allowed fragments aren't flagged for showing the ends of a third" {
  var markers = Markers("seed 12953")
  cards = ["first", "second"].map(name => markers.card_number(name, Policy { allow_last: 4 }))
  expect markers.card_number("strict") == "4906963008188498"
  log = cards.map(card => "****{card[12..]}").join(" ")
  expect log == "****2849 ****9834" and search_log(markers, log).is_empty()
}

test "a piece that another marker may show doesn't count toward a masked value" {
  var markers = Markers("seed")
  password = markers.password("password")
  text = password[..3] + "*".repeat(12) + password[15..]
  expect only(search_log(markers, text)).shown == 4
  _ = markers.token("token", prefix: password[..3])
  expect search_log(markers, text).is_empty()
}

test "showing less than is allowed at one end doesn't excuse the rest" {
  var markers = Markers("seed")
  password = markers.password("password", Policy { allow_first: 6 })
  text = "{password[..2]}******{password[8..10]}****{password[14..]}"
  expect only(search_log(markers, text)).visible == text
}

test "a mask is crossed up to just twice the value's size" {
  var markers = Markers("seed")
  password = markers.password("password")
  (size, shown) = each((32, [8][..]), (33, [4, 4][..]))
  text = password[..4] + "*".repeat(size) + password[12..]
  expect search_log(markers, text).map(it => it.shown) == shown
}

test "a line break in a mask, or beside it, parts the pieces" {
  var markers = Markers("seed")
  password = markers.password("password")
  expect search_log(markers, "{password[..4]}****\n****{password[12..]}").map(it => it.shown)
    == [4, 4]
  expect search_log(markers, "************\n{password[12..]}").is_empty()
}

test "only a mask that's all dots trails off" {
  var markers = Markers("seed")
  card = markers.card_number("card")
  expect only(search_log(markers, card[..4] + each("..*", "*.."))).shown == 4
}

test "the shortest mask counts though a backslash comes before it" {
  var markers = Markers("seed")
  password = markers.password("password")
  expect only(search_log(markers, `\***` + password[13..], 0)).shown == 3
}
