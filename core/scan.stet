// Finds the markers that show in one layer.

import ./chars
import ./layer { Layer }
import ./marker { Marker }
import ./sighting { Run, Sighting }

pub fn scan(layer: Layer, markers: [Marker]) -> List<Sighting> {
  var sightings = List<Sighting>()
  for at, node in layer.nodes {
    for index, marker in markers {
      if node.byte != marker.value[0] { continue }
      run = read_run(layer, at, marker, 0)
      if run.to == marker.value.size { sightings.push(Sighting { marker: index, run }) }
    }
  }

  sightings
}

// Follows a marker for as long as it shows, from a node that holds its character `from`.
fn read_run(layer: Layer, first: Int, marker: Marker, from: Int) -> Run {
  var last = first, to = from + 1
  while to < marker.value.size {
    var at = layer.skip_wrap(layer.next(last))
    if marker.starts_group(to) { at = layer.skip_wrap(layer.skip(at, chars.separators)) }
    if layer.byte(at) != marker.value[to] { break }
    last = at
    to += 1
  }

  Run { from, to, first, last }
}
