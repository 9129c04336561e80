// A leak as the search sees it. Its places are nodes of some layer, or in the end, offsets.

part proofs/sighting

import ./encoding { Encoding }
import ./forms
import ./layer { Layer }
import ./marker { Marker }
import ./span { Span }

// A marker's characters from `from` up to `to`, which show at the places from `first` to `last`.
pub data Run { from: Int, to: Int, first: Int, last: Int }

pub fn Run.size(self) -> Int { @to - @from }

// Whether a layer has the run's characters at its places, under some encodings.
pub spec fn Run.is_in(self, layer: Layer, encodings: [Encoding], marker: Marker) -> Bool {
  layer.leads(@first, @last)
    and forms.is_written(layer.text(@first, @last), encodings, marker, @from, @to, :reader)
}

pub spec fn Run.is_plain_in(self, layer: Layer, marker: Marker) -> Bool {
  layer.leads(@first, @last) and forms.is_plain(layer.text(@first, @last), marker, @from, @to)
}

pub spec fn Run.is_in_output(self, bytes: [u8], encodings: [Encoding], marker: Marker) -> Bool {
  0 <= @first <= @last < bytes.size
    and forms.is_written(bytes[@first..@last + 1], encodings, marker, @from, @to, :reader)
}

// How many characters some runs show. This doesn't use `Run.size`, so that a slip there is caught.
pub spec fn count_shown(runs: [Run]) -> Int { runs.sum(run => run.to - run.from) }

// Whether there's a run, and they come in the value's order, so no character is counted twice.
pub spec fn are_in_order(runs: [Run]) -> Bool {
  runs.size >= 1 and every index in 1..runs.size { runs[index - 1].to <= runs[index].from }
}

// The marker is given by its index, and the outermost encoding comes first. There's at least one
// run, and a mask between each two.
pub data Sighting {
  marker: Int,
  runs: List<Run>,
  encodings: List<Encoding> = [],

  // Whether each of those masks is just the size of what it hides.
  is_in_place: Bool,
}

pub fn Sighting.shown(self) -> Int { @runs.sum(run => run.size()) }
pub fn Sighting.first(self) -> Int { @runs[0].first }
pub fn Sighting.last(self) -> Int { @runs[@runs.size - 1].last }

// The range that holds all of its runs.
pub fn Sighting.extent(self) -> Span {
  require @runs.all(run => @first() <= run.first and run.last <= @last())

  Span { start: @first(), end: @last() + 1 }
}

// Whether the runs show a character that their marker's policy doesn't allow, and either the whole
// value or a piece that can't be any marker's allowed fragment.
pub spec fn give_away(runs: [Run], marker: Marker, markers: [Marker]) -> Bool {
  runs.any(run => marker.has_secret_in(run.from, run.to))
    and (count_shown(runs) == marker.value.size
      or runs.any(run => marker.is_forbidden(run.from, run.to, markers)))
}

pub spec fn Sighting.shows_secret(self, markers: [Marker]) -> Bool {
  markers.get(@marker) is some(planted) and give_away(@runs, planted, markers)
}

pub spec fn Sighting.is_in(self, layer: Layer, markers: [Marker], depth: Int) -> Bool {
  markers.get(@marker) is some(planted)
    and @encodings.size <= depth
    and are_in_order(@runs)
    and every run in @runs { run.is_in(layer, @encodings, planted) }
}

pub spec fn Sighting.is_in_output(self, bytes: [u8], markers: [Marker], depth: Int) -> Bool {
  claim if result { count_shown(@runs) <= markers[@marker].value.size } by {
    runs_fit(@runs, bytes, @encodings, markers[@marker])
  }

  markers.get(@marker) is some(planted)
    and @encodings.size <= depth
    and are_in_order(@runs)
    and every run in @runs { run.is_in_output(bytes, @encodings, planted) }
}

// Whether the two show the same characters of the same marker, wherever those are.
pub spec fn Sighting.shows_the_same(self, other: Sighting) -> Bool {
  @marker == other.marker and @runs.size == other.runs.size and every index, run in @runs {
    run.from == other.runs[index].from and run.to == other.runs[index].to
  }
}

// Whether one of the sightings shows at least so many characters of a marker.
pub spec fn show_at_least(sightings: [Sighting], marker: Int, count: Int) -> Bool {
  any found in sightings { found.marker == marker and count_shown(found.runs) >= count }
}

// The same, but if it's just so many, they're in one run.
pub spec fn show_unbroken(sightings: [Sighting], marker: Int, count: Int) -> Bool {
  any found in sightings { found.is_unbroken(marker, count) }
}

pub spec fn Sighting.is_unbroken(self, marker: Int, count: Int) -> Bool {
  @marker == marker and count_shown(@runs) >= count + if @runs.size > 1 { 1 } else { 0 }
}

// Whether, of every marker, the kept sightings show as much as any of the others.
pub spec fn lose_nothing(kept: [Sighting], others: [Sighting]) -> Bool {
  every other in others { show_at_least(kept, other.marker, count_shown(other.runs)) }
}

// Changes its places to those that they were decoded from.
pub fn Sighting.relocate(edit self, start_of: fn(Int) -> Int, end_of: fn(Int) -> Int) {
  for edit run in @runs {
    run.first = start_of(run.first)
    run.last = end_of(run.last)
  }
}

// One leak can be seen in several layers. This keeps the best view of each, in order of place.
pub fn best_views(take sightings: List<Sighting>) -> List<Sighting> {
  claim every found in result { (old sightings).has(found) }
  claim lose_nothing(result, old sightings)

  sightings.sort_by(found => (found.marker, found.first()))

  var kept = List<Sighting>()
  for found in take sightings { keep_best(edit kept, found) }
  kept.sort_by(found => found.first())
  kept
}

// Adds a sighting, unless the last one is a better view of the same leak.
pub fn keep_best(edit kept: List<Sighting>, take found: Sighting) {
  claim every it in kept { it == old found or (old kept).has(it) }
  claim lose_nothing(kept, old kept) and lose_nothing(kept, [old found])
  claim every marker: Int {
    every count: Int {
      if show_unbroken(old kept, marker, count) or (old found).is_unbroken(marker, count) {
        show_unbroken(kept, marker, count)
      }
    }
  }

  while kept.last() is some(previous) and is_same_leak(previous, found) {
    if rank(found) <= rank(previous) { return }
    kept.pop()
  }

  kept.push(found)
}

// Two leaks in a row can share a character of base64, so a small overlap isn't enough.
fn is_same_leak(a: Sighting, b: Sighting) -> Bool {
  overlap = min(a.last(), b.last()) + 1 - max(a.first(), b.first())
  shorter = min(a.last() - a.first(), b.last() - b.first()) + 1
  a.marker == b.marker and overlap * 2 > shorter
}

// The best view shows the most, and then is the simplest to explain.
pub fn rank(found: Sighting) -> (Int, Int, Bool, Int) {
  (found.shown(), -found.runs.size, found.is_in_place, -found.encodings.size)
}
