import canary { Markers }
import codec
import ./helpers { only, search_log }

test "percent escapes are found in a URL" {
  var markers = Markers("seed")
  escaped = markers.password("password").percent_encode()
  finding = only(search_log(markers, "GET /login?next=%2F&pw={escaped}&x=1"))
  expect finding.encodings == [:percent]
  expect finding.start == 23 and finding.end == 23 + escaped.size
}

test "each kind of backslash escape is read" {
  var markers = Markers("seed")
  token = markers.token("token", prefix: "$")
  escape = each(`\x24`, `\044`, `\u0024`, `\u{24}`, `\u{000024}`, `\U00000024`)
  finding = only(search_log(markers, "={escape}{token[1..]}"))
  expect finding.encodings == [:backslash]
  expect finding.start == 1 and finding.end == 1 + escape.size + 24
}

test "an escape is read when a line break cuts it, anywhere but just after a backslash" {
  var markers = Markers("seed")
  token = markers.token("token", prefix: "$")
  escape = each("%24", `\x24`, `\044`, `\u0024`, `\u{24}`, `\U00000024`)
  for at in 1..escape.size {
    finding = only(search_log(markers, "{escape[..at]}\r\n  {escape[at..]}{token[1..]}"))
    expect finding.shown == if escape[..at] == `\` { 24 } else { 25 }
  }
}

test "a backslash at the end of a line continues it" {
  var markers = Markers("seed")
  card = markers.card_number("card")
  expect only(search_log(markers, "{card[..8]}\\\n  {card[8..]}")).is_complete()
  expect only(search_log(markers, "{card[..8]}\\%0A{card[8..]}")).is_complete()
}

test "a line that ends in % doesn't swallow the start of a piece on the next" {
  var markers = Markers("seed")
  card = markers.card_number("card")
  expect only(search_log(markers, "100%\n{card[7..]}")).shown == 9
}

test "a shell's escapes are read" {
  var markers = Markers("seed")
  token = markers.token("token", prefix: "a$b!")
  expect only(search_log(markers, `a\$b\!` + token[4..])).encodings == [:backslash]
}

test "wrapped base64 is found in a JSON string" {
  var markers = Markers("seed")
  wrapped = codec.base64_wrapped(markers.token("token", alphabet: "?_~"), 8)
  json = wrapped.replace("\r\n", `\r\n`).replace("/", `\/`)
  expect only(search_log(markers, `{"body":"` + json + `"}`)).encodings == [:backslash, :base64]
}

test "an encoding that was applied twice is listed twice" {
  var markers = Markers("seed")
  text = markers.password("password").percent_encode().percent_encode()
  expect only(search_log(markers, text)).encodings == [:percent, :percent]
}

test "an encoding that changed nothing in the value isn't listed" {
  var markers = Markers("seed")
  card = markers.card_number("card")
  expect only(search_log(markers, "%20{card}\\n")).encodings == []
}

test "a stray escape just before a value doesn't swallow its start" {
  var markers = Markers("seed")
  card = markers.card_number("card")
  before = each("100%", "%4", `C:\`, `\x`, `\u00`, `\\\`)
  text =
    each(card[..15] + "%3" + card[15..], card[..15] + `\x3` + card[15..], `\x34\x3` + card[1..])
  finding = only(search_log(markers, before + text))
  expect finding.is_complete()
  expect finding.start == before.size and finding.end == before.size + text.size
}

test "if a value can be read in two ways, the one with fewer encodings is reported" {
  var markers = Markers("seed")
  card = markers.card_number("card")

  // The escape stands for the card's leading 4, and also ends with a 4.
  finding = only(search_log(markers, `\x34` + card[1..]))
  expect finding.encodings == [] and finding.start == 3
}

test "a broken escape is ordinary text" {
  var markers = Markers("seed")
  escaped = markers.password("password").percent_encode()
  broken = each("%", "%G1", `\`, `\u{`, `\u{}`, `\u{1234567}`, `\777`, `\UFFFFFFFF`, `\ud83d`, `\é`)
  finding = only(search_log(markers, "{broken} {escaped}{broken}"))
  expect finding.is_complete() and finding.start == broken.size + 1
}
