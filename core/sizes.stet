// Passes over a part of a value that's only a leak by counting the digits of a chunk's size.

import ./forms
import ./framing { Framing }
import ./joined
import ./marker { Marker }
import ./scan { Scanner }
import ./search
import ./sighting { Sighting }

// For each byte of the output, whether it's a digit of the size of a chunk that a stack reads.
pub fn digits_in(bytes: [u8], stacks: [List<Framing>]) -> List<Bool> {
  claim result.size == bytes.size
  claim if result.has(true) { stacks.any(framings => framings.has(:chunks)) }

  var is_size = List.filled(bytes.size, false)
  for framings in stacks {
    for level, it in framings {
      if it is not :chunks { continue }
      for at in digits_under(bytes, framings[..level]) { is_size[at] = true }
    }
  }

  is_size
}

// The offsets of those digits, for the chunks that are inside some other framings.
fn digits_under(bytes: [u8], outer: [Framing]) -> List<Size> {
  if outer.is_empty() { return framing.size_digits(bytes) }

  payloads = joined.join(bytes, outer)
  framing.size_digits(payloads.bytes).map(at => payloads.origins[at])
}

// A size begins its line, so a line break in its place joins or parts nothing, and keeps the
// offsets.
pub fn blank_out(text: [u8], is_size: [Bool]) -> List<u8> {
  List.filled_by(text.size, at => if is_size[at] { '\n' } else { text[at] })
}

// Whether a sighting is a part that's encoded or takes in a size's digit, and overlaps no leak of
// its marker that's found without the sizes.
pub spec fn needs_size(
  part: Sighting,
  markers: [Marker],
  is_size: [Bool],
  without_sizes: [Sighting],
) -> Bool {
  markers.get(part.marker) is some(planted)
    and part.runs.sum(run => run.to - run.from) < planted.value.size
    and (any at in 0..is_size.size {
      is_size[at] and (takes_in(part, at) or part.encodings.size > 0)
    })
    and every other in without_sizes {
      other.marker != part.marker
        or every at: Int { not (takes_in(part, at) and takes_in(other, at)) }
    }
}

pub spec fn takes_in(found: Sighting, at: Int) -> Bool {
  found.runs.size > 0 and found.runs[0].first <= at <= found.runs[found.runs.size - 1].last
}

// Searches a text, some of whose bytes are those of sizes.
pub fn find_leaks(scanner: Scanner, text: [u8], is_size: [Bool], depth: Size) -> List<Sighting> {
  claim every found in result { found.shows_secret(scanner.markers) }
  claim every found in result { found.is_in_output(text, scanner.markers, depth) }
  claim every index, marker in scanner.markers {
    if forms.has_whole(text, marker, depth) {
      sighting.show_at_least(result, index, marker.value.size)
    }
  }

  var sightings = search.find_leaks(scanner, text, depth)
  if not is_size.has(true) { return sightings }
  if not sightings.any(it => may_need_size(it, scanner.markers, is_size)) { return sightings }

  leaked = places_of(search.find_leaks(scanner, blank_out(text, is_size), depth))
  sightings.retain(it => not may_need_size(it, scanner.markers, is_size) or is_among(it, leaked))
  sightings
}

// Under an encoding, a size can also make part of a mask, which may lie outside the sighting.
fn may_need_size(found: Sighting, markers: [Marker], is_size: [Bool]) -> Bool {
  found.shown() < markers[found.marker].value.size
    and (not found.encodings.is_empty() or is_size[found.first()..found.last() + 1].has(true))
}

// An offset that a sighting of some marker takes in.
data Place { marker: Int, at: Int }

fn places_of(sightings: [Sighting]) -> Set<Place> {
  var places = Set<Place>()
  for found in sightings {
    for at in found.first()..found.last() + 1 { places.add(Place { marker: found.marker, at }) }
  }

  places
}

fn is_among(found: Sighting, places: Set<Place>) -> Bool {
  any at in found.first()..found.last() + 1 { places.has(Place { marker: found.marker, at }) }
}
