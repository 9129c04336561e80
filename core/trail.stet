// Follows a marker's value through a layer, from one piece across each mask to the next.

part proofs/trail

import ./chars
import ./forms
import ./judge { Enclosure }
import ./layer { Layer, dead_end, join, skips_to }
import ./marker { Marker }
import ./mask { Mask }
import ./neighbors
import ./sighting { Run, Sighting }

// How the run after a mask gets its place in the value.
pub type Placing =
  | by_guess  // A mask may be of any size, so the run goes wherever it reads best.
  | by_size   // A mask hides one character for each of its own.

// The runs that show of the marker at some index. Each has the mask that's at its own index after
// it, though the last may have none. A scan follows many trails, so it uses one of these for all.
pub type Trail {
  pub readonly layer: read Layer,
  pub readonly markers: [Marker],
  placing: Placing,
  pub readonly index: Int = 0,
  pub readonly runs: List<Run> = [],
  masks: List<Mask> = [],

  // Whether it was started from a mask that's just before its first run.
  pub readonly is_after_mask: Bool = false,
}
  claim @runs.is_empty() or are_in(@runs, @layer, @markers, @index)

pub fn Trail.new(layer: Layer, markers: [Marker], placing: Placing) -> Trail {
  claim result.is_of(layer, markers)

  Trail { layer, markers, placing }
}

pub fn Trail.marker(self) -> read Marker { @markers[@index] }

// Becomes the trail from a run of some marker.
pub fn Trail.follow(edit self, index: Int, first: Run, is_after_mask: Bool) {
  proved require are_in([first], @layer, @markers, index)
  claim @is_of(old @layer, old @markers)
  claim @index == index and @is_after_mask == is_after_mask and @runs.first() == first
  claim if first.from == 0 and first.to == @markers[index].value.size { @is_whole() }

  @is_after_mask = is_after_mask

  // Each of a piece's characters starts a trail, and they all go on in the same way.
  if index == @index and @runs.first() is some(it) and it.last == first.last and it.to == first.to {
    @runs[0] = first
    return
  }

  @index = index
  @runs.clear()
  @masks.clear()

  marker = @markers[index]
  var run = first
  loop {
    // Each run comes after the last one in the value, and is really in the layer.
    invariant are_in(@runs + [run], @layer, @markers, index) and (@runs + [run])[0] == first

    @runs.push(run)
    crossed = mask_after(@layer, run, marker, @placing) else break
    @masks.push(crossed)
    run = run_after(@layer, crossed, marker, run.to, @placing) else break
  }
}

// Becomes the trail from where a guess starts. That's only read again if the guess isn't where its
// masks' sizes put it.
pub fn Trail.follow_from(edit self, guess: Trail) {
  proved require guess.is_of(@layer, @markers) and guess.runs.size > 0
  claim @is_of(old @layer, old @markers) and @runs.size > 0

  if not guess.is_by_size() {
    return @follow(guess.index, guess.runs[0], guess.is_after_mask)
  }

  (@index, @is_after_mask) = (guess.index, guess.is_after_mask)
  @runs.clear()
  @runs.extend(guess.runs)
  @masks.clear()
  @masks.extend(guess.masks)
}

// A prefix's separator that a guess takes to be hidden may really show.
fn Trail.is_by_size(self) -> Bool {
  every at, it in @masks {
    it.fits(@hidden_after(at).size) and @hidden_after(at).find_in(chars.separators) is none
  }
}

// Whether its runs, and masks that fit, make up all the rest of the value.
pub fn Trail.fits_to_end(self) -> Bool {
  last = @runs.size - 1
  rest = @hidden_after(last).size
  @is_in_place(@runs.size) and (rest == 0 or (@masks.get(last) is some(it) and it.fits(rest)))
}

// Whether the masks between its first so many runs are each just the size of what they hide.
fn Trail.is_in_place(self, count: Int) -> Bool {
  every at in 0..count - 1 { @masks[at].fits(@hidden_after(at).size) }
}

// The characters between a run and the next, or else the value's end.
fn Trail.hidden_after(self, at: Int) -> [u8] {
  @marker().value.bytes[@runs[at].to..@runs.get(at + 1)?.from else @marker().value.size]
}

// A piece is one run, or several with a dot between them that hides nothing, as in 4108.9475.
pub fn Trail.first_piece(self) -> [Run] {
  var count = 1
  while count < @runs.size and @is_joined_after(count - 1) { count += 1 }
  @runs[..count]
}

pub fn Trail.last_piece(self) -> [Run] {
  var start = @runs.size - 1
  while start > 0 and @is_joined_after(start - 1) { start -= 1 }
  @runs[start..]
}

fn Trail.is_joined_after(self, at: Int) -> Bool { @masks[at].joins(@hidden_after(at).size) }

pub fn Trail.sighting(self, count: Int) -> Sighting {
  Sighting { marker: @index, runs: @runs[..count], is_in_place: @is_in_place(count) }
}

// What accounts for the characters before a trail's first run.
pub type Opening =
  | closed     // There are none, or a mask stands for them.
  | in_escape  // The run starts in what may be an escape's digits.
  | open

pub fn Trail.opening(self) -> Opening {
  first = @runs[0]
  if @placing is :by_guess and @is_after_mask { return :closed }
  if @layer.nodes[first.first].is_inside_escape() { return :in_escape }

  // A trail that's placed by size only counts if the mask before it is long enough.
  if first.from == 0 or @placing is :by_size { :closed } else { :open }
}

// What comes after the value, or none if its last mask goes straight on.
pub fn Trail.end(self) -> mask.End? {
  last = @runs.size - 1
  mask.end_of_value(@layer, @runs[last].last, @masks.get(last))
}

// How well the rest of the value is accounted for, if only its first so many runs count.
pub fn Trail.enclosure(self, count: Int) -> Enclosure {
  if not @has_start() or not @is_closed_after(count) { return :open }

  closing = @masks.get(count - 1) else return :closed
  hidden = @marker().value.size - @runs[count - 1].to

  // The shortest mask fits by accident too often to fix a piece's place.
  is_fixed = closing.fits(hidden) and hidden != mask.least_clear_size
  is_placed = @runs[0].from == 0 or match @placing {
    :by_guess => is_fixed
    :by_size => count > 1 or (is_fixed and @end() is not some(:more_of_mask))
  }

  if not is_placed { :adrift } else if closing.is_all_dots() { :trails_off } else { :closed }
}

// Whether the first so many runs end the value, or have a mask after them that can hide the rest.
pub fn Trail.is_closed_after(self, count: Int) -> Bool {
  hidden = @marker().value.size - @runs[count - 1].to
  hidden == 0 or (@masks.get(count - 1) is some(closing) and closing.can_hide(hidden))
}

// A value's start counts even in an escape, if it shows more than stray digits could explain.
fn Trail.has_start(self) -> Bool {
  @opening() is :closed
    or (@runs[0].from == 0 and @runs[0].to >= @marker().secret_start + @marker().telling_size)
}

// Follows a marker for as long as it shows, from a node that holds its character `from`.
pub fn read_run(layer: Layer, first: Int, marker: Marker, from: Int) -> Run {
  proved require 0 <= first < layer.nodes.size and marker.value.get(from) == layer.byte(first)
  claim result.from == from and result.first == first and result.is_plain_in(layer, marker)
  claim (result.to, result.last) == run_end(layer, first, marker, from)

  proof run_is_plain(layer, first, marker, from)

  var last = first, to = from + 1
  while to < marker.value.size {
    invariant run_end(layer, last, marker, to - 1) == run_end(layer, first, marker, from)

    at = if marker.starts_group(to) {
      layer.skip(layer.next(last), chars.group_gaps)
    } else {
      layer.next_unwrapped(last)
    }

    if layer.byte(at) != marker.value[to] { break }
    last = at
    to += 1
  }

  Run { from, to, first, last }
}

// A guess only crosses a mask of up to twice the value's size, so a long rule of stars is read
// quickly.
fn mask_after(layer: Layer, run: Run, marker: Marker, placing: Placing) -> Mask? {
  rest = marker.value.bytes[run.to..]
  if rest.is_empty() { return none }

  match placing {
    :by_guess => mask.read_after(layer, run.last, 2 * marker.value.size)
    :by_size => mask.read_over(layer, run.last, rest)
  }
}

// The run after a mask that hides the value from some character on.
fn run_after(
  layer: Layer,
  crossed: Mask,
  marker: Marker,
  hidden_from: Int,
  placing: Placing,
) -> Run? {
  claim if result is some(run) { hidden_from <= run.from and run.is_plain_in(layer, marker) }

  match placing {
    :by_guess => record_end(layer, crossed, marker, hidden_from)
      else longest_run(layer, crossed, marker, hidden_from)
    :by_size => run_at(layer, crossed, marker, hidden_from + crossed.size)
  }
}

// The run after a mask, if the text there is the marker's character `from`.
fn run_at(layer: Layer, crossed: Mask, marker: Marker, from: Int) -> Run? {
  if marker.value.get(from) != layer.byte(crossed.next) { return none }
  read_run(layer, crossed.next, marker, from)
}

// The end of a value that's in a fixed-width record, as in ************435100. A trail that starts
// at this mask reads it so, and one that crosses the mask has to agree on which piece it is.
fn record_end(layer: Layer, crossed: Mask, marker: Marker, hidden_from: Int) -> Run? {
  from = crossed.size
  if from < hidden_from or not crossed.fits(from) or not marker.starts_piece(from) { return none }

  run = try run_at(layer, crossed, marker, from)
  is_record = crossed.can_lead_on(from - hidden_from)
    and run.to == marker.value.size
    and run.size() >= marker.telling_size
    and neighbors.has_digit_after(layer, run.last)
  if is_record { run } else { none }
}

// The longest run after a mask. One that isn't just where the mask's size puts it has to end the
// value or be long, since almost any character is somewhere in a marker.
fn longest_run(layer: Layer, crossed: Mask, marker: Marker, hidden_from: Int) -> Run? {
  claim if result is some(run) { hidden_from <= run.from and run.is_plain_in(layer, marker) }

  var best: Run? = none, best_rank = (0, false, false)
  next = layer.byte(crossed.next)
  for hidden, char in marker.value.bytes[hidden_from..] {
    if char != next or not marker.starts_piece(hidden_from + hidden) { continue }

    run = read_run(layer, crossed.next, marker, hidden_from + hidden)
    is_in_place = crossed.fits(hidden)
    is_last = run.to == marker.value.size
    is_convincing = crossed.can_lead_on(hidden) and (is_last or run.size() >= marker.telling_size)
    rank = (run.size(), is_last, is_in_place)
    if (is_in_place or is_convincing) and rank > best_rank { (best, best_rank) = (run, rank) }
  }

  best
}
