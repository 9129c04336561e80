// Draws the inputs of generated tests.

import canary { Markers, Policy }
import random { Rng }

pub type Kind =
  | password
  | card
  | hex_token
  | escape_token  // Its characters could all go on an escape.
  // It's full of characters with other meanings, and is 14 long where others are 16.
  | awkward_token

pub fn plant(edit markers: Markers, kind: Kind, policy: Policy = Policy {}) -> Text {
  match kind {
    :password => markers.password("marker", policy)
    :card => markers.card_number("marker", policy)
    :hex_token => markers.token("marker", policy, size: 16, alphabet: canary.hex_digits)
    :escape_token => markers.token("marker", policy, size: 16, alphabet: "01234567abcdnrtu")
    :awkward_token =>
      markers.token("marker", policy, size: 12, prefix: "x-", alphabet: `%\"/=_{}u0123456789`)
  }
}

pub fn one_of(kinds: [Kind], edit rng: Rng) -> Kind { kinds[rng.below(kinds.size)] }

// How many characters show, or may show, at one end of a value.
pub type Count = Int where 0 <= it <= 6

// It's just the size of what it hides about half the time.
pub fn some_mask(hidden: Int, edit rng: Rng) -> Text {
  symbol = ["*", "x", "X", "#", ".", "•"][rng.below(6)]
  symbol.repeat(if rng.chance(0.5) { hidden } else { 3 + rng.below(8) })
}

// Cuts some bytes anywhere. Some of the parts may be empty.
pub fn cut(bytes: [u8], edit rng: Rng) -> List<List<u8>> {
  longest = [1, 3, 40][rng.below(3)]
  var parts = List<List<u8>>(), at = 0
  while at < bytes.size {
    end = min(at + rng.below(longest + 1), bytes.size)
    parts.push(copy bytes[at..end])
    at = end
  }

  parts
}

// Some of the bits, which ~ parts, in any order.
pub fn jumble(bits: Str, count: Int, edit rng: Rng) -> Text {
  choices = bits.split('~').list()
  List.filled_by(count, _ => choices[rng.below(choices.size)]).join("")
}
