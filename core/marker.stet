// A planted value, and the part of it that mustn't show.

import ./chars
import ./mask
import ./values { Shape }

// How much of a marker may show.
pub data Policy {
  // How many characters at each end may show. A token's prefix always may, and it counts toward
  // `allow_first`.
  allow_first: Size = 0,
  allow_last: Size = 0,

  // How long a piece with no mask has to be before it's reported. By default, it's long enough that
  // the odds against chance are a billion to 1, which takes 6 characters of a password or 9 digits.
  report_from: PieceSize? = none,
}

pub type PieceSize = Size where it >= 1

// Why a marker couldn't be planted.
pub type Problem =
  | name_taken(Text)
  | not_visible_ascii
  | alphabet_too_small
  | too_short(Int)  // This holds the least size that would do.
  | nothing_secret

Problem is Shown {
  fn text(self) -> Text {
    match self {
      :name_taken(name) => "there's already a marker named {name}"
      :not_visible_ascii => "a prefix or an alphabet has to be visible ASCII, with no spaces"
      :alphabet_too_small => "an alphabet needs two characters besides masks and separators"
      :too_short(least) => "a value with under {least} random characters could show up by chance"
      :nothing_secret => "the policy allows the whole value to show"
    }
  }
}

// The odds against a run of unrelated characters matching a marker, at which it's told from chance.
const distinctive_odds = 1_000_000_000

// The same for a run that has only a few places to match in, such as next to a mask.
const telling_odds = 10_000

pub type Marker {
  pub readonly name: Text,
  pub readonly value: Text,

  // The characters before `secret_start`, and from `secret_end` on, are allowed to show.
  pub readonly secret_start: Size,
  pub readonly secret_end: Size,

  // How many characters at its start weren't drawn at random.
  pub readonly prefix_size: Size,

  // How many random characters have to match, for each of the odds above.
  pub readonly distinctive_size: PieceSize,
  pub readonly telling_size: PieceSize,

  // Whether it may be written in groups of four, as a card number is.
  pub readonly is_grouped: Bool,
}
  claim @secret_start < @secret_end <= @value.size
  claim @telling_size <= @value.size
  claim every char in @value.bytes {
    if @is_grouped { char is '0'..='9' } else { char is '!'..='~' }
  }

// Refuses a shape whose values couldn't be told from ordinary output.
pub fn check_shape(shape: Shape) fails Problem {
  if not concat([shape.prefix, shape.alphabet]).all(chars.is_visible) { fail :not_visible_ascii }
  if shape.alphabet.size < 2 { fail :alphabet_too_small }

  least = size_for_odds(shape.alphabet.size, distinctive_odds)
  if shape.drawn_size < least { fail :too_short(least) }
}

// How many characters have to match before the odds against it are at least `odds` to 1.
fn size_for_odds(alphabet_size: Int, odds: Int) -> PieceSize {
  require alphabet_size >= 2

  var size = 1, left = odds
  while left > alphabet_size {
    decreases left

    left = left.ceil_div(alphabet_size)
    size += 1
  }

  size
}

pub fn Marker.new(name: Str, value: Str, shape: Shape, policy: Policy) -> Marker fails Problem {
  require shape.fits(value)
  claim fails == (max(shape.prefix.size, policy.allow_first) + policy.allow_last >= value.size)
  claim if succeeds {
    result.name == name
      and result.value == value
      and result.secret_start == max(shape.prefix.size, policy.allow_first)
      and result.secret_end == value.size - policy.allow_last
      and result.is_grouped == (shape.kind is :card_number)
  }

  secret_start = max(shape.prefix.size, policy.allow_first)
  secret_end = value.size - policy.allow_last
  if secret_start >= secret_end { fail :nothing_secret }

  distinctive_size = policy.report_from else size_for_odds(shape.alphabet.size, distinctive_odds)
  telling_size = min(distinctive_size, size_for_odds(shape.alphabet.size, telling_odds))
  if telling_size > value.size { panic("`check_shape` refuses a value this short") }

  Marker {
    name,
    value,
    secret_start,
    secret_end,
    prefix_size: shape.prefix.size,
    distinctive_size,
    telling_size,
    is_grouped: shape.kind is :card_number,
  }
}

// Whether a separator may come before this character.
pub fn Marker.starts_group(self, index: Int) -> Bool { @is_grouped and index % 4 == 0 }

// Whether a piece is looked for from this character. A long prefix can match itself everywhere, and
// isn't secret, so a piece that starts inside one is only read from the prefix's end.
pub fn Marker.starts_piece(self, index: Int) -> Bool {
  index == 0 or index >= @prefix_size or @prefix_size <= 64
}

// Whether some text is part of a fragment that this marker may show.
pub fn Marker.allows(self, text: [u8]) -> Bool {
  claim if @may_show(text) { result }

  prove every at in 0..@value.size - text.size + 1 {
    if @value.bytes[at..at + text.size] == text and not @has_secret_in(at, at + text.size) {
      appears_at(@value.bytes[..@secret_start], text, min(at, @secret_start))
        or appears_at(@value.bytes[@secret_end..], text, at - @secret_end)
    }
  }

  // Most text is too long, which is quicker to see.
  (head, tail) = (@value.bytes[..@secret_start], @value.bytes[@secret_end..])
  (text.size <= head.size and head.contains(text))
    or (text.size <= tail.size and tail.contains(text))
}

// The fewest bytes that a leak can take up.
pub fn Marker.least_leak_size(self) -> Int {
  min(min(@value.size, @distinctive_size), @telling_size + mask.least_clear_size)
}

// Whether any of the characters from `from` up to `to` is one that mustn't show.
pub spec fn Marker.has_secret_in(self, from: Int, to: Int) -> Bool {
  from < to and from < @secret_end and to > @secret_start
}

// Whether the text is somewhere in this marker that has no such character.
pub spec fn Marker.may_show(self, text: [u8]) -> Bool {
  any at in 0..@value.size - text.size + 1 {
    @value.bytes[at..at + text.size] == text and not @has_secret_in(at, at + text.size)
  }
}

// Whether the characters from `from` up to `to` spell something that no marker of a set may show.
pub spec fn Marker.is_forbidden(self, from: Int, to: Int, markers: [Marker]) -> Bool {
  0 <= from < to <= @value.size
    and every other in markers { not other.may_show(@value.bytes[from..to]) }
}
