import canary { Markers, Output, WriteRange }
import ./helpers { only, search_log }

test "a finding says which value reached which destination, and where" {
  var markers = Markers("seed"), output = Output()
  password = markers.password("password")
  card = markers.card_number("card")
  output.write("reply", "paid by {card}")
  output.write("log", "started\n")
  output.write("log", "ann:{password} {card}\n")
  output.write("metrics", "logins=1")

  places = markers.search(output).map(it => (it.marker, it.destination, it.line, it.start, it.end))
  expect places
    == [("card", "reply", 1, 8, 24), ("password", "log", 2, 12, 28), ("card", "log", 2, 29, 45)]
}

test "a value is found across writes, even with another destination's between them" {
  var markers = Markers("seed"), output = Output()
  password = markers.password("password")
  output.write("log", "pw={password[..3]}")
  output.write("reply", "ok")
  output.write("log", "{password[3..]}\n")
  expect only(markers.search(output)).writes
    == [WriteRange { write: 0, start: 3, end: 6 }, WriteRange { write: 1, start: 0, end: 13 }]
}

test "a card number is found in groups of four" {
  var markers = Markers("seed")
  card = markers.card_number("card")
  grouped = [card[..4], card[4..8], card[8..12], card[12..]].join(each(" ", "-", "+", " - ", " \n"))
  finding = only(search_log(markers, "<{grouped}>"))
  expect finding.start == 1 and finding.end == 1 + grouped.size
}

test "a card number in groups is found wherever a line break cuts it" {
  var markers = Markers("seed")
  grouped = markers.card_number("card").bytes.chunks(4).list().join(" - ")
  for at in 1..grouped.size {
    expect only(search_log(markers, concat([grouped[..at], "\n\t", grouped[at..]]))).is_complete()
  }
}

test "a value is found when a line was wrapped inside it" {
  var markers = Markers("seed")
  password = markers.password("password")
  at = each(1..16)
  wrapped = password[..at] + each("\n", "\r\n", "\n    ") + password[at..]
  finding = only(search_log(markers, wrapped))
  expect finding.start == 0 and finding.end == wrapped.size
}

test "each repeat is a finding of its own" {
  var markers = Markers("seed")
  password = markers.password("password")
  expect search_log(markers, password.repeat(3)).map(it => it.start) == [0, 16, 32]
}

test "other output holds no findings" (log: List<u8>) {
  var markers = Markers("seed")
  _ = markers.password("password")
  _ = markers.card_number("card")
  expect search_log(markers, log).is_empty()
}
