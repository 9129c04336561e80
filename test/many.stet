// Times a search with a marker for each request. An argument can set the number of requests.

import canary { Markers, Output, Policy }

fn main() -> u8 {
  count = Env.args().first()?.to_int() else 10_000
  var markers = Markers("seed"), output = Output(), cards = List<Text>()
  for request in 0..count {
    card = markers.card_number("c{request}", Policy { allow_last: 4 })
    output.write("log", line_of(request, "************{card[12..]}"))
    cards.push(card)
  }

  start = Clock.monotonic()
  findings = markers.search(output)
  time = Clock.monotonic() - start
  Console.print("{findings.size} findings in {time}")
  if not findings.is_empty() or time > 10s { return 1 }

  output.write("log", cards[7])
  found = markers.search(output).map(it => "{it.marker} {it.visible} {it.start}..{it.end}")
  if found == ["c7 4172866144633474 {count * 89}..{count * 89 + 16}"] { 0 } else { 1 }
}

fn line_of(request: Int, shown: Str) -> Text {
  "2027-01-08T10:00:00.123Z INFO order={100_000 + request} amount=19.99 card={shown} status=200\n"
}
