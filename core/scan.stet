// Finds the markers that show in one layer.

import ./chars
import ./judge
import ./layer { Layer }
import ./marker { Marker }
import ./sighting { Run, Sighting }

// A character of a marker, at which a piece of it may begin.
data Start { marker: Int, from: Int }

// The markers, and for each byte, where it is in them.
pub type Scanner { markers: [Marker], starts: List<List<Start>> }

pub fn Scanner.new(markers: [Marker]) -> Scanner {
  var starts = List.filled(256, List<Start>())
  for index, marker in markers {
    for from, byte in marker.value.bytes { starts[byte].push(Start { marker: index, from }) }
  }

  Scanner { markers, starts }
}

pub fn Scanner.scan(self, layer: Layer) -> List<Sighting> {
  var sightings = List<Sighting>()
  for at, node in layer.nodes {
    for start in @starts[node.byte] {
      marker = @markers[start.marker]
      run = read_run(layer, at, marker, start.from)
      if judge.is_leak(run, marker, @markers) {
        sighting.keep_best(edit sightings, Sighting { marker: start.marker, run })
      }
    }
  }

  sightings
}

// Follows a marker for as long as it shows, from a node that holds its character `from`.
fn read_run(layer: Layer, first: Int, marker: Marker, from: Int) -> Run {
  var last = first, to = from + 1
  while to < marker.value.size {
    var at = layer.skip_wrap(layer.next(last))
    if marker.starts_group(to) { at = layer.skip_wrap(layer.skip(at, chars.separators)) }
    if layer.byte(at) != marker.value[to] { break }
    last = at
    to += 1
  }

  Run { from, to, first, last }
}
