import random
import ./marker { Policy }
import ./values

test "text is allowed just if one of the markers allows it" (seed: u64) {
  var rng = random.new(seed)
  shape = values.token("", "ab", 30)
  markers = List.filled_by(3, _ => {
    policy = Policy { allow_first: rng.below(12), allow_last: rng.below(12) }
    Marker.new("token", shape.draw(edit rng), shape, policy)
  })

  allowed = Allowed(markers, has_parts: true)
  for from in 0..30 {
    for to in from + 1..=30 {
      text = markers[0].value.bytes[from..to]
      expect allowed.has(text) == markers.any(it => it.allows(text))
    }
  }
}
