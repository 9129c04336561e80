// Leaks several markers to several destinations, and compares the findings with what was written.

import canary { Markers, Output }
import codec
import random
import ./encoding_model { Stack, hide }
import ./helpers { search_log }

// The key's prefix holds the whole card number, so each leak of the key is one of the card too.
type Secret = password | card | key
type Destination = log | reply | metrics
data Leak { secret: Secret, destination: Destination, stack: Stack }
type Leaks = List<Leak> where it.size <= 8

// Where a marker was written. A finding has to overlap this.
data Place { marker: Text, start: Int, end: Int }

test "each leak is one finding, for its own marker and destination" (leaks: Leaks, seed: u64) {
  var rng = random.new(seed), markers = Markers(seed.le_bytes()), output = Output()
  password = markers.password("password")
  card = markers.card_number("card")
  values = [password, copy card, markers.token("key", size: 6, prefix: "key_{card}_")]

  var places = Map<Text, List<Place>>()
  for leak in leaks {
    destination = leak.destination.name
    before = output.bytes(destination)?.size else 0
    carrier = hide(values[Int(leak.secret)], leak.stack, edit rng)
    output.write(destination, carrier.bytes)
    output.write(destination, ";\n")

    place = Place {
      marker: leak.secret.name,
      start: before + carrier.start,
      end: before + carrier.end,
    }

    edit written = places.get_or_insert(destination, [])
    written.push(place)
    if leak.secret is :key { written.push(Place { ..place, marker: "card" }) }
  }

  findings = markers.search(output, 4)
  var count = 0
  for destination, written in places {
    bytes = output.bytes(destination) else panic("it was written to")
    for place in written {
      found = findings.get(count) else panic("a leak was missed")
      count += 1
      expect (found.marker, found.destination) == (place.marker, destination)
      expect found.is_complete() and found.start < place.end and place.start < found.end
      expect found.line == bytes[..found.start].split('\n').count()
    }
  }

  expect findings.size == count
}

test "two markers in the same bytes are two findings" {
  var markers = Markers("seed")
  card = markers.card_number("card")
  key = markers.token("key", size: 6, prefix: card)
  findings = search_log(markers, each(copy key, codec.base64(key)))
  expect findings.map(it => (it.marker, it.start, it.shown)) == [("card", 0, 16), ("key", 0, 22)]
}

test "a value isn't pieced together from two destinations" {
  var markers = Markers("seed"), output = Output()
  card = markers.card_number("card")
  output.write("log", card[..8])
  output.write("reply", card[8..])
  expect markers.search(output).is_empty()
}
