// A marker's first character is filed under each key that a text can have if it begins as that
// does.

part of starts

// The index of a marker's character that's so many after its first, not counting those like gaps.
pub spec fn index_after(marker: Marker, count: Int) -> Int {
  claim 0 <= result <= marker.value.size
  decreases count

  if count <= 0 { return 0 }
  before = index_after(marker, count - 1)
  if before == marker.value.size {
    before
  } else {
    marker.value.bytes.skip(before + 1, chars.group_gaps)
  }
}

spec fn has_room(marker: Marker, key_size: Int) -> Bool {
  every count in 0..key_size { index_after(marker, count) < marker.value.size }
}

// The node that's so many after another, not counting gaps.
pub spec fn node_after(layer: Layer, first: Int, count: Int) -> Int {
  claim 0 <= result < layer.nodes.size
  decreases count

  if count <= 0 {
    return if 0 <= first < layer.nodes.size { first } else { 0 }
  }

  layer.skipped(layer.next(node_after(layer, first, count - 1)), chars.group_gaps)
}

spec fn key_after(marker: Marker, count: Int) -> Key {
  decreases count

  if count <= 0 { return first_key(false) }
  longer(key_after(marker, count - 1), marker.value.get(index_after(marker, count)) else 0)
}

// Whether a text and a marker have the same first few characters, apart from gaps.
pub spec fn begins_like(layer: Layer, first: Int, marker: Marker) -> Bool {
  0 <= first < layer.nodes.size
    and layer.byte(first) == marker.value[0]
    and every count in 0..max_key_size {
      if marker.value.get(index_after(marker, count)) is some(char) {
        layer.byte(node_after(layer, first, count)) == char
      }
    }
}

pub spec fn can_all_begin(starts: [Start], layer: Layer, first: Int, markers: [Marker]) -> Bool {
  every index, marker in markers {
    if begins_like(layer, first, marker) { starts.any(it => it.begins(index, marker)) }
  }
}

spec fn are_filed_by_byte(filed: [List<Start>], markers: [Marker]) -> Bool {
  filed.size == 256
    and (every byte, starts in filed {
      every start in starts { start.is_at(byte, markers) }
    })
    and every index, marker in markers {
      any start in filed[marker.value[0]] { start.begins(index, marker) }
    }
}

spec fn are_filed_by_key(
  filed: Map<Key, List<Start>>,
  starts: [Start],
  markers: [Marker],
  key_size: Int,
) -> Bool {
  has_only(filed, starts)
    and every start in starts { has_every_key(filed, start, markers, key_size) }
}

spec fn has_only(filed: Map<Key, List<Start>>, starts: [Start]) -> Bool {
  every key: Key {
    every start: Start {
      if is_under(filed, key, start) { starts.has(start) }
    }
  }
}

spec fn has_every_key(
  filed: Map<Key, List<Start>>,
  start: Start,
  markers: [Marker],
  key_size: Int,
) -> Bool {
  if start.from == 0 and markers.get(start.marker) is some(marker) {
    has_room(marker, key_size)
      and every count in 0..key_size { is_under(filed, key_after(marker, count), start) }
  }
}

spec fn is_under(filed: Map<Key, List<Start>>, key: Key, start: Start) -> Bool {
  filed.get(key) is some(starts) and starts.has(start)
}
