// Says which characters of which markers a piece at some node may begin with.

part proofs/starts

import ./chars
import ./layer { Layer }
import ./marker { Marker }
import ./mask

// A character of a marker, at which a piece of it may begin. If that can't be a leak by itself,
// `second` is the character after it, unless that could be taken for a gap.
pub data Start { marker: Int, from: Int, second: u8? }

// Rules out most false starts at a glance, by the next byte that's no gap.
pub fn Start.may_go_on(self, following: u8, may_be_short: Bool) -> Bool {
  @second is none or @second == following or (may_be_short and mask.can_start(following))
}

// The next node that couldn't part groups or wrap a line.
pub inline fn past_gap(layer: Layer, at: Int) -> Int {
  layer.skip(layer.next(at), chars.group_gaps)
}

pub spec fn Start.begins(self, index: Int, marker: Marker) -> Bool {
  @marker == index and @from == 0 and match @second {
    some(second) => marker.value.get(1) == second and not chars.group_gaps.has(second)
    none => true
  }
}

pub spec fn Start.is_at(self, byte: Int, markers: [Marker]) -> Bool {
  markers.get(@marker) is some(planted) and planted.value.get(@from) is some(char) and char == byte
}

// Whether a piece comes after a mask, and then up to three of its characters after the first. Those
// that could part groups are left out.
type Key = u32

const max_key_size = 4

fn first_key(is_after_mask: Bool) -> Key {
  if is_after_mask { 2 } else { 1 }
}

fn longer(key: Key, byte: u8) -> Key { key *% 256 +% u32(byte) }

// For each byte, the starts that are at it. Unless `key_size` is 1, they're also filed by keys for
// up to that many characters.
pub type Starts {
  pub readonly markers: [Marker],
  by_byte: List<List<Start>>,
  by_key: List<Map<Key, List<Start>>>,
  key_size: Int,
}
  claim are_filed_by_byte(@by_byte, @markers)
  claim @key_size <= max_key_size
  claim if @key_size > 1 {
    @by_key.size == 256 and every byte, filed in @by_key {
      are_filed_by_key(filed, @by_byte[byte], @markers, @key_size)
    }
  }

pub fn Starts.new(markers: [Marker], has_keys: Bool) -> Starts {
  claim identical(result.markers, markers)

  // A piece that's shorter than this only counts if a mask comes after it.
  var key_size = if has_keys { max_key_size } else { 1 }
  for marker in markers { key_size = min(key_size, marker.telling_size) }

  by_byte = file_by_byte(markers)
  by_key = if key_size > 1 { by_byte.map(it => file_by_key(it, markers, key_size)) } else { [] }
  Starts { markers, by_byte, by_key, key_size }
}

fn file_by_byte(markers: [Marker]) -> List<List<Start>> {
  claim are_filed_by_byte(result, markers)

  var starts = List.filled(256, List<Start>())
  for index, marker in markers {
    for from, byte in marker.value.bytes {
      invariant from == 0 or starts[marker.value[0]].any(start => start.begins(index, marker))

      if not marker.starts_piece(from) { continue }
      starts[byte].push(Start { marker: index, from, second: second_of(marker, from) })
    }
  }

  starts
}

fn second_of(marker: Marker, from: Int) -> u8? {
  next = try marker.value.get(from + 1)
  if marker.telling_size > 1 and not chars.group_gaps.has(next) { next } else { none }
}

fn file_by_key(starts: [Start], markers: [Marker], key_size: Int) -> Map<Key, List<Start>> {
  claim are_filed_by_key(result, starts, markers, key_size)

  var filed = Map<Key, List<Start>>()
  for done, start in starts {
    invariant has_only(filed, starts)
    invariant every it in starts[..done] { has_every_key(filed, it, markers, key_size) }

    marker = markers[start.marker]
    file(edit filed, start, keys_of(marker, start.from, key_size, is_after_mask: false))
    file(edit filed, start, keys_of(marker, start.from, key_size, is_after_mask: true))
  }

  filed
}

fn file(edit filed: Map<Key, List<Start>>, start: Start, keys: [Key]) {
  claim every key: Key {
    every it: Start {
      is_under(filed, key, it) == (is_under(old filed, key, it) or (it == start and keys.has(key)))
    }
  }

  for key in keys { filed.get_or_insert(key, []).push(start) }
}

// A mask cuts a key short. A piece that short only counts if it's after a mask too, or else begins
// the value. But in a prefix, what looks like a mask may be more of the piece.
fn keys_of(marker: Marker, from: Int, key_size: Int, is_after_mask: Bool) -> List<Key> {
  claim if from == 0 and not is_after_mask {
    has_room(marker, key_size)
      and every count in 0..key_size { result.has(key_after(marker, count)) }
  }

  may_be_short = is_after_mask or from == 0 or from < marker.prefix_size

  var keys = List<Key>(), key = first_key(is_after_mask), index = from
  for size in 1..key_size {
    invariant if from == 0 and not is_after_mask {
      index == index_after(marker, size - 1)
        and key == key_after(marker, size - 1)
        and has_room(marker, size)
        and every count in 0..size - 1 { keys.has(key_after(marker, count)) }
    }

    if may_be_short { keys.push(key) }
    index = marker.value.bytes.skip(index + 1, chars.group_gaps)
    if from == 0 and index == marker.value.size { panic("a value's random characters are no gaps") }
    key = longer(key, marker.value.get(index) else return keys)
  }

  keys + [key]
}

// The starts that may go on as the text does from a node, in the order of markers and characters.
pub inline fn Starts.at(self, layer: Layer, first: Int, is_after_mask: Bool) -> [Start] {
  claim every start in result { start.is_at(layer.byte(first), @markers) }
  claim is_after_mask or can_all_begin(result, layer, first, @markers)

  all = @by_byte[layer.byte(first)]
  if @key_size <= 1 or all.is_empty() { all } else { @with_key(layer, first, is_after_mask) }
}

fn Starts.with_key(self, layer: Layer, first: Int, is_after_mask: Bool) -> [Start] {
  proved require @key_size > 1 and 0 <= first < layer.nodes.size
  claim every start in result { start.is_at(layer.byte(first), @markers) }
  claim is_after_mask or can_all_begin(result, layer, first, @markers)

  key = key_at(layer, first, @key_size, is_after_mask)
  if @by_key[layer.byte(first)].get(key) is some(starts) { starts } else { [] }
}

fn key_at(layer: Layer, first: Int, key_size: Int, is_after_mask: Bool) -> Key {
  proved require 1 <= key_size <= max_key_size and 0 <= first < layer.nodes.size
  claim every marker: Marker {
    if not is_after_mask and has_room(marker, key_size) and begins_like(layer, first, marker) {
      any count in 0..key_size { result == key_after(marker, count) }
    }
  }

  var key = first_key(is_after_mask), at = first
  for size in 1..key_size {
    invariant at == node_after(layer, first, size - 1)
    invariant every marker: Marker {
      if not is_after_mask and has_room(marker, key_size) and begins_like(layer, first, marker) {
        key == key_after(marker, size - 1)
      }
    }

    at = past_gap(layer, at)
    if mask.can_start(layer.byte(at)) { break }
    key = longer(key, layer.byte(at))
  }

  key
}
