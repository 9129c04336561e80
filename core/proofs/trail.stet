// A trail's runs are just what forms.stet calls plain pieces of a marker.

part of trail

// Whether there's a run, and each comes after the last in the value and is really in the layer.
spec fn are_in(runs: [Run], layer: Layer, markers: [Marker], index: Int) -> Bool {
  markers.get(index) is some(marker)
    and sighting.are_in_order(runs)
    and every run in runs { run.is_plain_in(layer, marker) }
}

pub spec fn Trail.is_of(self, layer: Layer, markers: [Marker]) -> Bool {
  identical(@layer, layer) and identical(@markers, markers)
}

// Whether it's one run of a whole value.
pub spec fn Trail.is_whole(self) -> Bool {
  @runs is [run]
    and run.from == 0
    and @markers.get(@index) is some(marker)
    and run.to == marker.value.size
}

// Where a marker's character has to be, if the one before it is at a given node.
pub spec fn place_of(layer: Layer, before: Int, marker: Marker, index: Int) -> Int {
  claim 0 <= result < layer.nodes.size
  claim result == dead_end or (before < result and layer.leads(before, result))

  if not (dead_end < before < layer.nodes.size) { return dead_end }
  if marker.is_grouped and index % 4 == 0 {
    layer.skipped(layer.next(before), chars.group_gaps)
  } else {
    layer.hop(before)
  }
}

pub proof fn gap_is_passed(layer: Layer, before: Int, at: Int, marker: Marker, index: Int) {
  require before < at, layer.leads(before, at), marker.value.get(index) == layer.byte(at)

  spec text = layer.text(before, at)

  claim forms.can_come_before(text[1..text.size - 1], marker, index)
    == (place_of(layer, before, marker, index) == at)

  next = layer.next(before)
  set = if marker.starts_group(index) { chars.group_gaps } else { chars.blanks }
  if forms.can_come_before(text[1..text.size - 1], marker, index) { skips_to(layer, next, at, set) }
}

// The end of the run from a marker's character, and the run's last node.
pub spec fn run_end(layer: Layer, at: Int, marker: Marker, index: Int) -> (Int, Int) {
  decreases marker.value.size - index

  next = place_of(layer, at, marker, index + 1)
  if 0 <= index < marker.value.size - 1 and marker.value[index + 1] == layer.byte(next) {
    run_end(layer, next, marker, index + 1)
  } else {
    (index + 1, at)
  }
}

proof fn run_is_plain(layer: Layer, first: Int, marker: Marker, from: Int) {
  require 0 <= first < layer.nodes.size, marker.value.get(from) == layer.byte(first)

  spec end = run_end(layer, first, marker, from)

  claim layer.leads(first, end.1) and forms.is_plain(layer.text(first, end.1), marker, from, end.0)

  decreases marker.value.size - from

  next = place_of(layer, first, marker, from + 1)
  if marker.value.get(from + 1) == layer.byte(next) {
    run_is_plain(layer, next, marker, from + 1)
    gap_is_passed(layer, first, next, marker, from + 1)
    join(layer, first, next, end.1)
  }
}
