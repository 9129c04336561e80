// Judges a value whose masks each have one character for each that they hide.
//
// A mask may be of any size, and a short piece is often in several places, so where a piece belongs
// is mostly a guess. If the masks and the pieces make up the whole value, that settles it.

part of scan

// Such a value. It's set off on a side if a blank parts it from the text there.
data Fit { found: Sighting, is_leak: Bool, is_set_off_before: Bool, is_set_off_after: Bool }

// The fit that a trail is, if it's placed by size and shows enough to be told from chance.
fn Scanner.fit_of(self, sized: Trail, edit around: Neighbors, strays: Strays) -> Fit? {
  proved require sized.runs.size > 0 and identical(sized.markers, @markers)
  claim if result is some(it) { is_true(it.found, sized.layer, @markers) }

  (runs, first) = (sized.runs[..], sized.runs[0])
  if first.size() == sized.marker().value.size or not sized.fits_to_end() { return none }

  end = try sized.end()
  enclosure = sized.enclosure(runs.size)
  is_leak = judge.is_leak(runs, enclosure, sized.marker(), @allowed)

  // One that only falls short by how it ends can still overrule a wrong guess.
  is_nearly_leak =
    enclosure is :adrift | :trails_off and judge.is_leak(runs, :closed, sized.marker(), @allowed)
  if not is_leak and not is_nearly_leak { return none }

  // A number's end may have to share its mask with another piece, which is left to the guess.
  before = around.before(sized.layer, first.first)
  if before.mask_size < first.from or before.is_past_point { return none }
  if strays.is_in_number(sized, edit around) { return none }

  Fit {
    found: sized.sighting(runs.size),
    is_leak,
    is_set_off_before: before.mask_since_blank == first.from,
    is_set_off_after: end is :blank,
  }
}

// Whether a sighting only differs by a wrong guess, or by a character or two of the next word.
fn Fit.overrules(self, other: Sighting, marker: Marker) -> Bool {
  extra = other.shown() - @found.shown()
  other.runs.size > 1
    and not other.is_in_place
    and (extra <= 0 or (@is_leak and extra < marker.telling_size))
    and (@found.first() <= other.first() or (@is_leak and @is_set_off_before))
    and (other.last() <= @found.last() or (@is_leak and @is_set_off_after))
}

// Puts the fits in place of the sightings that they overrule. They come first, so as to win a tie.
fn prefer_fits(
  take sightings: List<Sighting>,
  take fits: List<Fit>,
  markers: [Marker],
) -> List<Sighting> {
  claim every found in result {
    (old sightings).has(found) or (old fits).any(it => it.found == found)
  }

  claim every found in old sightings { found.runs.size > 1 or result.has(found) }

  if fits.is_empty() { return sightings }

  if sightings.any(it => not it.is_in_place) {
    fit_at = by_piece(fits)
    sightings.retain(other => not other.runs.any(run => {
      fit_at.get((other.marker, run.last)) is some(index)
        and fits[index].overrules(other, markers[other.marker])
    }))
  }

  // A full stop can be taken for a mask, so of two fits, the one that hides more at its start wins.
  var leaks = List<Sighting>()
  for it in take fits {
    if it.is_leak { leaks.push(take it.found) }
  }

  leaks.sort_by(it => -it.runs[0].from)
  leaks.append(sightings)
  leaks
}

// For a marker and a node, the index of the fit that has a piece which ends there.
fn by_piece(fits: [Fit]) -> Map<(Int, Int), Int> {
  var indexes = Map<(Int, Int), Int>()
  for index, it in fits {
    for run in it.found.runs { indexes[(it.found.marker, run.last)] = index }
  }

  indexes
}
