// What a search reports.

import ./encoding { Encoding }
import ./marker { Marker }
import ./output { Stream, WriteRange }
import ./sighting { Sighting }

// One leak of one marker. Offsets count bytes from 0, and an end is just past the last byte.
pub data Finding {
  marker: Text,
  destination: Text,

  // What has to be decoded to read it, from the outside in.
  encodings: List<Encoding>,

  // How many of the value's characters showed, how many it has, and the value with a * in place of
  // each of the others.
  shown: Int,
  size: Size,
  visible: Text,

  // Where it is in all that was written to the destination, and the line it starts on, from 1.
  start: Size,
  end: Size,
  line: Int,

  // The same bytes, in the writes that they came in.
  writes: List<WriteRange>,

  // The runs of characters that showed. There's more than one if a mask hid the value's middle.
  pieces: List<Piece>,
}

// The value's characters from `from` up to `to`, which are in the bytes from `start` up to `end`.
pub data Piece { from: Size, to: Size, start: Size, end: Size }

pub fn Finding.is_complete(self) -> Bool { @shown == @size }

Finding is Shown {
  fn text(self) -> Text {
    amount = if @is_complete() { "all {@size}" } else { "{@shown} of {@size}" }
    form = if @encodings.is_empty() {
      "plain text"
    } else {
      @encodings.map(it => it.name).join(" > ")
    }

    "{@marker} reached {@destination}, line {@line}, bytes {@start}..{@end}, as {form}: "
      + "{amount} characters ({@visible})"
  }
}

// The failure of a check, which has at least one finding.
pub data Leaked { findings: List<Finding> }

Leaked is Shown {
  fn text(self) -> Text {
    lines = @findings.map(finding => "\n  {finding}")
    "found {@findings.size.with_noun("leak", "leaks")}:{lines.join("")}"
  }
}

// The sightings have to be in order, so that the lines are only counted once.
pub fn describe(
  sightings: [Sighting],
  markers: [Marker],
  destination: Str,
  stream: Stream,
) -> List<Finding> {
  claim if sightings.all(found => found.shows_secret(markers)) {
    result.all(it => shows_secret(it, markers))
  }

  var findings = List<Finding>(), line = 1, counted = 0
  for found in sightings {
    marker = markers[found.marker]
    start = found.first()
    end = found.last() + 1
    line += stream.bytes[counted..start].count(byte => byte == '\n')
    counted = start
    findings.push(Finding {
      marker: marker.name,
      destination,
      encodings: found.encodings,
      shown: found.shown(),
      size: marker.value.size,
      visible: visible_part(found, marker),
      start,
      end,
      line,
      writes: stream.writes_between(start, end),
      pieces: found.runs.map(run => Piece {
        from: run.from,
        to: run.to,
        start: run.first,
        end: run.last + 1,
      }),
    })
  }

  findings
}

// Whether a finding shows a character that its marker's policy doesn't allow.
pub spec fn shows_secret(found: Finding, markers: [Marker]) -> Bool {
  any planted in markers {
    planted.name == found.marker
      and found.pieces.any(piece => planted.has_secret_in(piece.from, piece.to))
  }
}

fn visible_part(found: Sighting, marker: Marker) -> Text {
  var text = ""
  for index, byte in marker.value.bytes {
    is_shown = found.runs.any(run => run.from <= index < run.to)
    text.push_char(if is_shown { Char(byte) } else { '*' })
  }

  text
}
