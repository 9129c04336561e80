import random
import ./marker { Policy }
import ./search
import ./values
import ../tests/drawing { cut, jumble }
import ../tests/framing_model { lines }

const card = "4539148803436467"

// Parts of the card, with bits of several framings between them.
fn tangle(seed: u64) -> List<u8> {
  var rng = random.new(seed)
  text = jumble("{card}~{card[..9]}~{card[7..]}~4539****6467~4539 1488 0343 6467", 6, edit rng)
  cut(text, edit rng).flat_map(part => {
    bits = "\nINFO ~\nINFO ~\nINFO ~\n~\n0000 ~\r\n4\r\n~\nWARN {card}\nINFO "
    concat([part, jumble(bits, rng.below(3) / 2, edit rng)])
  })
}

fn shown_offsets(it: Reading, log: [u8]) -> List<Int> {
  all = it.spans.flat_map(range => List.filled_by(range.end - range.start, at => range.start + at))
  all.filter(at => not log[at].is_space())
}

test "in any tangle of framings, no leak is hidden and no part is reported again" (seed: u64) {
  markers = [Marker.new("card", card, values.card_number(), Policy {})]
  stacks: List<List<Framing>> = [
    [lines],
    [:records("\n", "\n")],
    [:chunks],
    [lines, :dump],
    [:dump],
  ]
  log = tangle(seed)
  readings = find_readings(Scanner(markers), log, stacks, 0)
  expect readings.map(it => it.found.first()).is_sorted()

  for plain in search.find_sightings(Scanner(markers), log, 0) {
    expect readings.any(it => {
      it.found.shown() >= plain.shown()
        and it.found.first() <= plain.first()
        and plain.last() <= it.found.last()
        and shown_offsets(it, log).any(at => plain.first() <= at <= plain.last())
    })
  }

  offsets = readings.map(it => Set.of(shown_offsets(it, log)))
  for part in offsets { expect offsets.count(it => it.has_all(part)) == 1 }
}
