// What a search reports.

import ./encoding { Encoding }
import ./marker { Marker }
import ./output { Stream, WriteRange }
import ./sighting { Sighting }

// One leak of one marker. Offsets count bytes from 0, and an end is just past the last byte.
pub data Finding {
  marker: Text,
  destination: Text,

  // What has to be decoded to read it, from the outside in.
  encodings: List<Encoding>,

  // Where it is in all that was written to the destination, and the line it starts on, from 1.
  start: Size,
  end: Size,
  line: Int,

  // The same bytes, in the writes that they came in.
  writes: List<WriteRange>,
}

// The sightings have to be in order, so that the lines are only counted once.
pub fn describe(
  sightings: [Sighting],
  markers: [Marker],
  destination: Str,
  stream: Stream,
) -> List<Finding> {
  var findings = List<Finding>(), line = 1, counted = 0
  for found in sightings {
    start = found.first()
    end = found.last() + 1
    line += stream.bytes[counted..start].count(byte => byte == '\n')
    counted = start
    findings.push(Finding {
      marker: markers[found.marker].name,
      destination,
      encodings: found.encodings,
      start,
      end,
      line,
      writes: stream.writes_between(start, end),
    })
  }

  findings
}
