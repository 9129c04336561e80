// Says what stands beside a node, so that a number can be read whole.

import ./chars
import ./layer { Layer }
import ./mask

// Whether a node is a digit that has another after it, directly or past one dot.
pub fn has_digit_after(layer: Layer, at: Int) -> Bool {
  (layer.is_digit(at) and layer.is_digit(layer.next(at))) or mask.has_point_after(layer, at)
}

// What comes just before a node, in any of the readings that lead to it.
pub data Before {
  // The node is a digit, and so is the one before it, or else the one before a dot.
  is_in_number: Bool = false,
  is_past_point: Bool = false,

  mask_size: u32 = 0,

  // How much of that mask comes after a blank, if one is before it or where its character changes.
  // It's 0 just after a blank that follows no mask.
  mask_since_blank: u32? = none,
}

// Takes in one more of a mask's characters, and what came before that.
fn Before.add_mask(edit self, earlier: Before, size: u32) {
  if earlier.mask_size + size <= @mask_size { return }
  @mask_size = earlier.mask_size + size
  @mask_since_blank = earlier.mask_since_blank.map(it => it + size)
}

// A layer only links forward, so looking back takes a pass over all of it. That's put off until
// it's needed, which it seldom is.
pub type Neighbors { behind: List<Before> }

pub fn Neighbors.new() -> Neighbors { Neighbors { behind: [] } }

pub fn Neighbors.before(edit self, layer: Layer, at: Int) -> Before {
  if @behind.is_empty() { @behind = look_back(layer) }
  @behind[at]
}

fn look_back(layer: Layer) -> List<Before> {
  var behind = List.filled(layer.nodes.size, Before {})
  for at in 1..layer.nodes.size {
    if layer.is_digit(at) {
      if layer.is_digit(layer.next(at)) {
        behind[layer.next(at)].is_in_number = true
      } else if mask.has_point_after(layer, at) {
        behind[layer.next(layer.next(at))] = Before { is_in_number: true, is_past_point: true }
      }
    } else if mask.read_mask(layer, at, 1) is some(symbol) {
      if layer.nodes[at].inside is :outer_escape { continue }  // As the 58 of %58 is, in hex.

      // A separator after the mask may be a value's own character.
      for next in [layer.next(symbol.last), symbol.next] {
        behind[next].add_mask(behind[at], u32(symbol.size))
      }

      is_new_mask =
        mask.can_start(layer.byte(symbol.next)) and layer.byte(symbol.next) != layer.byte(at)
      if is_new_mask and chars.blanks.has(layer.byte(layer.next(symbol.last))) {
        behind[symbol.next].mask_since_blank = 0
      }
    } else if chars.blanks.has(layer.byte(at)) and behind[layer.next(at)].mask_size == 0 {
      behind[layer.next(at)].mask_since_blank = 0
    }
  }

  behind
}
