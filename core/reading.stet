// Searches a destination as it was written, and across each stack of framings.

import ./chars
import ./framing { Framing }
import ./joined
import ./marker { Marker }
import ./search
import ./sighting { Sighting }
import ./span { Span }

// A leak as it's seen across some framings, or none. Its places are offsets in the output.
pub data Reading { found: Sighting, framings: List<Framing>, spans: List<Span> }

// Returns one reading of each leak, in order of place. An earlier stack wins a tie.
pub fn find_leaks(
  markers: [Marker],
  bytes: [u8],
  stacks: [List<Framing>],
  depth: Size,
) -> List<Reading> {
  var framed = List<Reading>()
  for framings in stacks { framed.append(read_across(markers, bytes, framings, depth)) }

  var readings = read_as_written(markers, bytes, depth)
  if framed.is_empty() { return readings }

  readings.append(framed)
  one_for_each_leak(readings, bytes)
}

fn read_as_written(markers: [Marker], bytes: [u8], depth: Size) -> List<Reading> {
  var readings = List<Reading>()
  for found in take search.find_leaks(markers, bytes, depth) {
    whole = Span { start: found.first(), end: found.last() + 1 }
    readings.push(Reading { found, framings: [], spans: [whole] })
  }

  readings
}

fn read_across(markers: [Marker], bytes: [u8], framings: [Framing], depth: Size) -> List<Reading> {
  payloads = joined.join(bytes, framings)

  var readings = List<Reading>()
  for inside in search.find_leaks(markers, payloads.bytes, depth) {
    spans = span.spans_of(payloads.origins[inside.first()..inside.last() + 1])
    var found = inside
    found.relocate(first => payloads.origins[first], last => payloads.origins[last])
    readings.push(Reading { found, framings, spans })
  }

  readings
}

// Keeps each reading, unless a better one that's been kept reports the same leak.
fn one_for_each_leak(take readings: List<Reading>, bytes: [u8]) -> List<Reading> {
  readings.sort_with((a, b) => rank(a) > rank(b))
  weights = readings.map(it => it.spans.sum(range => weight(bytes[range.start..range.end])))
  overlaps = overlaps_with_earlier(readings, bytes)

  var kept = List<Reading>(), is_kept = List<Bool>()
  for index, it in readings {
    is_repeat = overlaps[index].any((better, overlap) => {
      is_kept[better]
        and overlap * 2 > min(weights[better], weights[index])
        and can_stand_for(readings[better], it)
    })

    is_kept.push(not is_repeat)
    if not is_repeat { kept.push(it) }
  }

  kept.sort_by(it => (it.found.first(), it.found.marker))
  kept
}

fn rank(it: Reading) -> ((Int, Int, Int), Int) { (sighting.rank(it.found), -it.framings.size) }

// Blanks don't count, since what's a wrapped line to one reading may be framing to another.
fn weight(text: [u8]) -> Int { text.count(byte => not chars.blanks.has(byte)) }

// What's found as written only gives way to a reading that it lies within, so a framing hides
// nothing. Readings with the same framings have already been told apart.
fn can_stand_for(better: Reading, other: Reading) -> Bool {
  is_within =
    better.found.first() <= other.found.first() and other.found.last() <= better.found.last()
  better.framings != other.framings and (is_within or not other.framings.is_empty())
}

// One span of the reading at some index.
data Stretch { reading: Int, marker: Int, start: Int, end: Int }

// For each reading, the earlier ones of its marker that it shares bytes with, and those bytes'
// weight. Any number of readings can lie between another's spans, so this goes by the spans.
fn overlaps_with_earlier(readings: [Reading], bytes: [u8]) -> List<Map<Int, Int>> {
  var stretches = List<Stretch>()
  for reading, it in readings {
    for Span { start, end } in it.spans {
      stretches.push(Stretch { reading, marker: it.found.marker, start, end })
    }
  }

  stretches.sort_by(it => (it.marker, it.start))

  var overlaps = List.filled(readings.size, Map<Int, Int>()), open = List<Stretch>()
  for next in stretches {
    open.retain(it => it.marker == next.marker and it.end > next.start)
    for it in open {
      (earlier, later) = (min(it.reading, next.reading), max(it.reading, next.reading))
      overlaps[later].get_or_insert(earlier, 0) += weight(bytes[next.start..min(it.end, next.end)])
    }

    open.push(next)
  }

  overlaps
}
