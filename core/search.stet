// Searches all that was written to one destination, through layers of encodings.

import ./decode { Sieve }
import ./encoding { Encoding }
import ./layer { Layer }
import ./marker { Marker }
import ./scan { Scanner }
import ./sighting { Sighting }

// In the sightings that this returns, the places are offsets in `bytes`, and are in order.
pub fn find_leaks(
  markers: [Marker],
  bytes: [u8],
  depth: Size,
  least_block_size: Size = default_block_size,
) -> List<Sighting> {
  claim every found in result { found.shows_secret(markers) }

  if markers.is_empty() { return [] }

  scanner = Scanner(markers)
  sieve = Sieve(markers)
  var sightings = List<Sighting>(), start = 0
  while start < bytes.size {
    invariant every found in sightings { found.shows_secret(markers) }

    end = block_end(bytes, start + least_block_size, sieve)
    var outermost = layer.of_output(bytes, start, end)
    decode.mark_escapes(edit outermost)

    var inside = search_layer(outermost, scanner, sieve, depth)
    for edit found in inside {
      found.relocate(first => outermost.nodes[first].source, last => outermost.nodes[last].source)
    }

    sightings.append(inside)
    start = end
  }

  sighting.one_for_each_leak(sightings)
}

// A layer takes many times the memory of its text, so the output is searched a block at a time.
const default_block_size = 8192

// A block ends with a byte that no leak can hold, so none is cut in two.
fn block_end(bytes: [u8], earliest: Int, sieve: Sieve) -> Int {
  for at in earliest..bytes.size {
    if not sieve.is_useful[bytes[at]] { return at + 1 }
  }

  bytes.size
}

// Finds what shows in a layer, or under up to `depth` more encodings, at this layer's nodes.
fn search_layer(outer: Layer, scanner: Scanner, sieve: Sieve, depth: Size) -> List<Sighting> {
  claim every found in result { found.shows_secret(scanner.markers) }
  decreases depth

  var sightings = scanner.scan(outer)
  if depth == 0 { return sightings }

  for encoding in Encoding.all {
    inner = decode.decode(outer, encoding, sieve)
    if inner.is_empty() { continue }

    // allow(deep-input): It goes no deeper than the caller's own `depth`.
    var inside = search_layer(inner, scanner, sieve, depth - 1)
    for edit found in inside {
      found.encodings.insert(0, encoding)
      found.relocate(
        first => inner.nodes[first].source,
        last => decode.token_of(inner.nodes[last], outer, encoding).last,
      )
    }

    sightings.append(inside)
  }

  sightings
}
