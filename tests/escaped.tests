import canary { Encoding, Markers }
import codec
import ./helpers { only, search_log }
import ./known { last_four, with_card, with_card_and_password }

test "percent escapes are found in a URL" {
  var markers = Markers("seed")
  escaped = markers.password("password").percent_encode()
  finding = only(search_log(markers, "GET /login?next=%2F&pw={escaped}&x=1"))
  expect finding.encodings == [:percent]
  expect finding.start == 23 and finding.end == 23 + escaped.size
}

test "each kind of backslash escape is read" {
  var markers = Markers("seed")
  token = markers.token("token", prefix: "$")
  escape = each(`\x24`, `\044`, `\u0024`, `\u{24}`, `\u{000024}`, `\U00000024`)
  finding = only(search_log(markers, "={escape}{token[1..]}"))
  expect finding.encodings == [:backslash]
  expect finding.start == 1 and finding.end == 1 + escape.size + 24
}

test "an escape is read when a line break cuts it, wherever that is" {
  var markers = Markers("seed")
  token = markers.token("token", prefix: "$")
  escape = each("%24", `\x24`, `\044`, `\u0024`, `\u{24}`, `\U00000024`)
  for at in 1..escape.size {
    finding = only(search_log(markers, "{escape[..at]}\r\n  {escape[at..]}{token[1..]}"))
    expect finding.shown == 25
  }
}

fn whole_place(markers: Markers, log: Str, depth: Size) -> (List<Encoding>, Int, Int) {
  finding = only(search_log(markers, log, depth))
  expect finding.is_complete()
  (finding.encodings, finding.start, finding.end)
}

test "a card is found when a line break falls just after an escape's backslash" {
  markers = with_card(last_four)
  log = `\x34\x31\x30\x38\x39\x34\x37\x35\` + "\n" + `x32\x34\x38\x32\x34\x33\x35\x31`
  expect whole_place(markers, log, 1) == ([:backslash], 0, 65)
  expect whole_place(markers, codec.base64(log), 2) == ([:base64, :backslash], 0, 87)
}

test "a line break after a backslash may be a wrapped escape or a continued line" {
  markers = with_card_and_password()
  expect whole_place(markers, "41089475\\\n24824351", 1) == ([:backslash], 0, 18)
  expect whole_place(markers, "P\\\r\n  u0024LqeJ0M0e0f5moa", 1) == ([:backslash], 0, 25)
}

test "a short escape is read when it's wrapped after its backslash" {
  var markers = Markers("seed")
  token = markers.token("token", prefix: `a$\b`)
  cut = `\` + each("\n", "\r\n", "\n  ", "\r\t")
  blank = each("n", "r", `n\t`)
  log = "a{cut}${cut}\\b{cut}{blank}{token[4..]}"
  expect whole_place(markers, log, 1) == ([:backslash], 0, log.size)
}

test "a finding takes in all of a wrapped escape that begins with the character it stands for" {
  var markers = Markers("seed 1")
  token = markers.token("token", size: 40, alphabet: "01")
  piece = token.trim_chars(ascii_set("1"))
  log = piece[..piece.size - 1] + "\\\n060"
  expect only(search_log(markers, log)).end == log.size
}

test "an escaped blank is read when it's wrapped after its backslash" {
  var markers = Markers("seed")
  card = markers.card_number("card")
  cut = `\` + each("\n", "\r\n", "\n  ")
  log = "{card[..4]}{cut} \\x39{card[5..8]}{cut}\t{card[8..]}"
  expect whole_place(markers, log, 1) == ([:backslash], 0, log.size)
}

test "one layer may continue its lines while another's escapes are wrapped" {
  var markers = Markers("seed")
  token = markers.token("token", prefix: "a$n")

  // Read as a wrapped escape, the continued line would lose its n.
  log = each("a\\\\\\\nx0a\\\nx24\\\\\nn", "a\\\\\\\nx24\\\nn") + token[3..]
  expect whole_place(markers, log, 2) == ([:backslash, :backslash], 0, log.size)
}

test "a line break that no escape goes on after is a continued line, even beside a wrapped escape" {
  var markers = Markers("seed")
  card = markers.card_number("card")
  log = "4\\\nx3108\\\n  {card[4..]}"
  expect whole_place(markers, log, 1) == ([:backslash], 0, log.size)
}

test "a backslash at the end of a line continues it" {
  var markers = Markers("seed")
  card = markers.card_number("card")
  expect only(search_log(markers, "{card[..8]}\\\n  {card[8..]}")).is_complete()
  expect only(search_log(markers, "{card[..8]}\\%0A{card[8..]}")).is_complete()
}

test "a line that ends in % doesn't swallow the start of a piece on the next" {
  var markers = Markers("seed")
  card = markers.card_number("card")
  expect only(search_log(markers, "100%\n{card[7..]}")).shown == 9
}

test "a shell's escapes are read" {
  var markers = Markers("seed")
  token = markers.token("token", prefix: "a$b!")
  expect only(search_log(markers, `a\$b\!` + token[4..])).encodings == [:backslash]
}

test "wrapped base64 is found in a JSON string" {
  var markers = Markers("seed")
  wrapped = codec.base64_wrapped(markers.token("token", alphabet: "?_~"), 8)
  json = wrapped.replace("\r\n", `\r\n`).replace("/", `\/`)
  expect only(search_log(markers, `{"body":"` + json + `"}`)).encodings == [:backslash, :base64]
}

test "an encoding that was applied twice is listed twice" {
  var markers = Markers("seed")
  text = markers.password("password").percent_encode().percent_encode()
  expect only(search_log(markers, text)).encodings == [:percent, :percent]
}

test "an encoding that changed nothing in the value isn't listed" {
  var markers = Markers("seed")
  card = markers.card_number("card")
  expect only(search_log(markers, "%20{card}\\n")).encodings == []
}

test "a stray escape just before a value doesn't swallow its start" {
  var markers = Markers("seed")
  card = markers.card_number("card")
  before = each("100%", "%4", `C:\`, `\x`, `\u00`, `\\\`)
  text =
    each(card[..15] + "%3" + card[15..], card[..15] + `\x3` + card[15..], `\x34\x3` + card[1..])
  finding = only(search_log(markers, before + text))
  expect finding.is_complete()
  expect finding.start == before.size and finding.end == before.size + text.size
}

test "if a value can be read in two ways, the one with fewer encodings is reported" {
  var markers = Markers("seed")
  card = markers.card_number("card")

  // The escape stands for the card's leading 4, and also ends with a 4.
  finding = only(search_log(markers, `\x34` + card[1..]))
  expect finding.encodings == [] and finding.start == 3
}

test "a broken escape is ordinary text" {
  var markers = Markers("seed")
  escaped = markers.password("password").percent_encode()
  broken = each("%", "%G1", `\`, `\u{`, `\u{}`, `\u{1234567}`, `\777`, `\UFFFFFFFF`, `\ud83d`, `\é`)
  finding = only(search_log(markers, "{broken} {escaped}{broken}"))
  expect finding.is_complete() and finding.start == broken.size + 1
}
