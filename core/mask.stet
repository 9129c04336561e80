// Reads what a program put in place of the characters that it hid, such as "****" or "...".

import ./chars
import ./layer { Layer }

// A shorter run is more likely to be punctuation, or the x of a word.
pub const least_clear_size = 3

// `size` counts the mask's characters, and `next` is the node after it and any separators.
pub data Mask {
  size: Int,
  is_dots: Bool,
  next: Int,

  // One dot between two digits hides nothing, though a value may go on past it.
  is_point: Bool = false,
}

// Whether this can be taken to stand for `hidden` characters.
pub fn Mask.can_hide(self, hidden: Int) -> Bool { @size >= least_clear_size or @fits(hidden) }

// Whether it has one character for each of those.
pub fn Mask.fits(self, hidden: Int) -> Bool { @size == hidden and not @is_point }

pub fn can_start(byte: u8) -> Bool { chars.mask_chars.has(byte) or byte == chars.ellipsis[0] }

// Reads on through separators, as in "**** ****", but stops once it has `enough` characters.
pub fn read_mask(layer: Layer, at: Int, enough: Int) -> Mask? {
  var mask = try read_symbol(layer, at)
  while mask.size < enough and read_symbol(layer, mask.next) is some(symbol) {
    mask = Mask {
      ..symbol,
      size: mask.size + symbol.size,
      is_dots: mask.is_dots and symbol.is_dots,
    }
  }

  mask
}

fn read_symbol(layer: Layer, at: Int) -> Mask? {
  byte = layer.byte(at)
  if chars.mask_chars.has(byte) {
    return Mask { size: 1, is_dots: byte == '.', next: next_after(layer, at) }
  }

  if byte != chars.ellipsis[0] { return none }
  second = layer.next(at)
  third = layer.next(second)
  symbol = [byte, layer.byte(second), layer.byte(third)]
  if symbol[..] == chars.ellipsis.bytes {
    Mask { size: 3, is_dots: true, next: next_after(layer, third) }
  } else if chars.bullets.bytes.chunks(3).has(symbol[..]) {
    Mask { size: 1, is_dots: false, next: next_after(layer, third) }
  } else {
    none
  }
}

// The next node that isn't a separator.
pub fn next_after(layer: Layer, at: Int) -> Int { layer.skip_separators(layer.next(at)) }
