// Reads what a program put in place of the characters that it hid, such as "****" or "...".

import ./chars
import ./layer { Layer }

// A shorter run is more likely to be punctuation, or the x of a word.
pub const least_clear_size = 3

// `size` counts the mask's characters, `last` is its last node, and `next` is the node after that
// and any separators.
pub data Mask {
  size: Int,
  is_dots: Bool,
  last: Int,
  next: Int,

  // One dot between two digits hides nothing, though a value may go on past it.
  is_point: Bool = false,
}

// Whether this can be taken to stand for `hidden` characters.
pub fn Mask.can_hide(self, hidden: Int) -> Bool { @size >= least_clear_size or @fits(hidden) }

// Whether it has one character for each of those.
pub fn Mask.fits(self, hidden: Int) -> Bool { @size == hidden and not @is_point }

// Whether it has one for each, and then a full stop.
pub fn Mask.fits_before_stop(self, layer: Layer, hidden: Int) -> Bool {
  @size == hidden + 1 and layer.byte(@last) == '.'
}

pub fn can_start(byte: u8) -> Bool { chars.mask_chars.has(byte) or byte == chars.ellipsis[0] }

// Reads on through separators, as in "**** ****", but stops once it has `enough` characters.
pub fn read_mask(layer: Layer, at: Int, enough: Int) -> Mask? {
  var mask = try read_symbol(layer, at)
  while mask.size < enough and read_symbol(layer, mask.next) is some(symbol) {
    mask = mask.then(symbol)
  }

  mask
}

// Reads a mask that stands for the start of some text, one for one. It stops at a separator that's
// the text's own, such as the - of a prefix, and then that's its `next`.
pub fn read_over(layer: Layer, at: Int, text: [u8]) -> Mask? {
  var mask = try read_symbol(layer, at)
  while mask.size < text.size {
    next = layer.next(mask.last)
    if next != mask.next and layer.byte(next) == text[mask.size] { return Mask { ..mask, next } }
    mask = mask.then(read_symbol(layer, mask.next) else break)
  }

  mask
}

fn Mask.then(self, symbol: Mask) -> Mask {
  Mask { ..symbol, size: @size + symbol.size, is_dots: @is_dots and symbol.is_dots }
}

// What comes after a masked value, and any full stop.
pub type End =
  | blank
  | more_of_mask  // Its last mask's character comes again, past a separator.
  | other

// Takes the last node of a value's last piece, and the mask that would hide the rest. It returns
// none if the value can't end there, since that mask goes straight on.
pub fn end_of_value(layer: Layer, last_shown: Int, closing: Mask?) -> End? {
  var next = layer.next(closing?.last else last_shown)
  has_stop = layer.byte(next) == '.'
  if has_stop { next = layer.next(next) }

  if closing is some(mask) {
    if read_symbol(layer, next) is not none { return none }
    if not has_stop and layer.byte(mask.next) == layer.byte(next_after(layer, last_shown)) {
      return :more_of_mask
    }
  }

  if chars.blanks.has(layer.byte(next)) { :blank } else { :other }
}

fn read_symbol(layer: Layer, at: Int) -> Mask? {
  byte = layer.byte(at)
  if chars.mask_chars.has(byte) {
    return Mask { size: 1, is_dots: byte == '.', last: at, next: next_after(layer, at) }
  }

  if byte != chars.ellipsis[0] { return none }
  second = layer.next(at)
  third = layer.next(second)
  symbol = [byte, layer.byte(second), layer.byte(third)]
  if symbol[..] == chars.ellipsis.bytes {
    Mask { size: 3, is_dots: true, last: third, next: next_after(layer, third) }
  } else if chars.bullets.bytes.chunks(3).has(symbol[..]) {
    Mask { size: 1, is_dots: false, last: third, next: next_after(layer, third) }
  } else {
    none
  }
}

// The next node that isn't a separator.
pub fn next_after(layer: Layer, at: Int) -> Int { layer.skip_separators(layer.next(at)) }
