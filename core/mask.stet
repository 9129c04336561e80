// Reads what a program put in place of the characters that it hid, such as "****" or "...".

import ./chars
import ./layer { Layer }

// A shorter run is more likely to be punctuation, or the x of a word.
pub const least_clear_size = 3

pub type Kind =
  | point  // One dot between two digits, which hides nothing.
  | dot    // Any other dot by itself, which hides one character or none.
  | dots
  | other

// `size` counts the mask's characters, `last` is its last node, and `next` is the node after that
// and any separators.
pub data Mask { size: Size, kind: Kind, last: Int, next: Int }

pub fn Mask.is_all_dots(self) -> Bool { @kind is not :other }

// Whether it's only a dot that was put into a piece, as in 4108.9475.
pub fn Mask.joins(self, hidden: Int) -> Bool { hidden == 0 and @kind is :point | :dot }

// Whether this can be taken to stand for `hidden` characters.
pub fn Mask.can_hide(self, hidden: Int) -> Bool { @size >= least_clear_size or @fits(hidden) }

// Whether a value can go on after it, with so many characters hidden.
pub fn Mask.can_lead_on(self, hidden: Int) -> Bool { hidden == 0 or @can_hide(hidden) }

// Whether it has one character for each that it hides.
pub fn Mask.fits(self, hidden: Int) -> Bool { @size == hidden and @kind is not :point }

// Whether it has one for each, and then a full stop.
pub fn Mask.fits_before_stop(self, layer: Layer, hidden: Int) -> Bool {
  @size == hidden + 1 and layer.byte(@last) == '.'
}

pub fn can_start(byte: u8) -> Bool { chars.mask_chars.has(byte) or byte == chars.ellipsis[0] }

// Reads on through separators, as in "**** ****", but stops once it has `enough` characters.
pub inline fn read_mask(layer: Layer, at: Int, enough: Int) -> Mask? {
  var mask = try read_symbol(layer, at, enough)
  while mask.size < enough and read_symbol(layer, mask.next, enough - mask.size) is some(symbol) {
    mask = mask.then(symbol)
  }

  mask
}

// The same, for the mask after a piece's last node.
pub inline fn read_after(layer: Layer, last: Int, enough: Int) -> Mask? {
  mask = try read_mask(layer, next_after(layer, last), enough)
  if has_point_after(layer, last) { Mask { ..mask, kind: :point } } else { mask }
}

// Whether a node is the first of two digits that have just one dot between them.
pub inline fn has_point_after(layer: Layer, at: Int) -> Bool {
  dot = layer.next(at)
  layer.is_digit(at) and layer.byte(dot) == '.' and layer.is_digit(layer.next(dot))
}

// Reads a mask after a piece that stands for the start of some text, one for one. It stops at a
// separator that's the text's own, such as the - of a prefix, and then that's its `next`.
pub fn read_over(layer: Layer, last: Int, text: [u8]) -> Mask? {
  if has_point_after(layer, last) { return none }

  var mask = try read_symbol(layer, next_after(layer, last))
  while mask.size < text.size {
    next = layer.next(mask.last)
    if next != mask.next and layer.byte(next) == text[mask.size] { return Mask { ..mask, next } }
    mask = mask.then(read_symbol(layer, mask.next) else break)
  }

  mask
}

fn Mask.then(self, symbol: Mask) -> Mask {
  kind: Kind = if @is_all_dots() and symbol.is_all_dots() { :dots } else { :other }
  Mask { ..symbol, size: @size + symbol.size, kind }
}

// What comes after a masked value, and any full stop.
pub type End =
  | blank
  | more_of_mask  // Its last mask's character comes again, past a separator.
  | other

// Takes the last node of a value's last piece, and the mask that would hide the rest. It returns
// none if the value can't end there, since that mask goes straight on.
pub fn end_of_value(layer: Layer, last_shown: Int, closing: Mask?) -> End? {
  var next = layer.next(closing?.last else last_shown)
  has_stop = layer.byte(next) == '.'
  if has_stop { next = layer.next(next) }

  if closing is some(mask) {
    if read_symbol(layer, next) is not none { return none }
    if not has_stop and layer.byte(mask.next) == layer.byte(next_after(layer, last_shown)) {
      return :more_of_mask
    }
  }

  if chars.blanks.has(layer.byte(next)) { :blank } else { :other }
}

// Reads one of a mask's characters. If it's ASCII, it may be repeated until there are `most`.
inline fn read_symbol(layer: Layer, at: Int, most: Int = 1) -> Mask? {
  byte = layer.byte(at)
  if byte == chars.ellipsis[0] { return read_wide_symbol(layer, at) }
  if not chars.mask_chars.has(byte) { return none }

  var size = 1, last = at
  while size < most and layer.byte(layer.next(last)) == byte {
    last = layer.next(last)
    size += 1
  }

  kind: Kind = if byte != '.' { :other } else if size == 1 { :dot } else { :dots }
  Mask { size, kind, last, next: next_after(layer, last) }
}

fn read_wide_symbol(layer: Layer, at: Int) -> Mask? {
  second = layer.next(at)
  third = layer.next(second)
  symbol = [layer.byte(at), layer.byte(second), layer.byte(third)]
  if symbol[..] == chars.ellipsis.bytes {
    Mask { size: 3, kind: :dots, last: third, next: next_after(layer, third) }
  } else if chars.bullets.bytes.chunks(3).has(symbol[..]) {
    Mask { size: 1, kind: :other, last: third, next: next_after(layer, third) }
  } else {
    none
  }
}

// The next node that isn't a separator.
pub inline fn next_after(layer: Layer, at: Int) -> Int { layer.skip_separators(layer.next(at)) }
