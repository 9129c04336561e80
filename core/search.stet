// Searches all that was written to one destination.

import ./layer
import ./marker { Marker }
import ./scan { Sighting }

// In the sightings that this returns, a run's `first` and `last` are offsets in `bytes`.
pub fn find_leaks(markers: [Marker], bytes: [u8]) -> List<Sighting> {
  outermost = layer.of_output(bytes)
  var sightings = scan.scan(outermost, markers)
  for edit sighting in sightings {
    sighting.run.first = outermost.nodes[sighting.run.first].source
    sighting.run.last = outermost.nodes[sighting.run.last].source
  }

  sightings
}
