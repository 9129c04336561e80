// Draws dummy values that pass the usual validation for their kind.

import random { Rng }
import ./chars

pub const digits = "0123456789"
pub const letters_and_digits = "ABCDEFGHIJKLMNOPQRSTUVWXYZabcdefghijklmnopqrstuvwxyz0123456789"

// Password rules accept these, and they can go in JSON, HTML or a form's field as they are.
const password_symbols = "!@$"

pub const card_size = 16

pub type Kind = password | card_number | token

// What a value looks like: a fixed prefix, and then `drawn_size` characters of the alphabet.
pub data Shape { kind: Kind, prefix: Text, alphabet: List<u8>, drawn_size: Size }

pub fn password(size: Size) -> Shape {
  alphabet = drawable(letters_and_digits + password_symbols)
  Shape { kind: :password, prefix: "", alphabet, drawn_size: size }
}

pub fn card_number() -> Shape {
  Shape { kind: :card_number, prefix: "", alphabet: drawable(digits), drawn_size: card_size }
}

pub fn token(prefix: Str, alphabet: Str, drawn_size: Size) -> Shape {
  Shape { kind: :token, prefix, alphabet: drawable(alphabet), drawn_size }
}

fn drawable(alphabet: Str) -> List<u8> {
  var bytes = alphabet.bytes.filter(chars.can_be_drawn).sorted()
  bytes.dedup()
  bytes
}

// Each name has its own generator, so that planting one more marker leaves the others as they were.
pub fn generator(random_bytes: [u8], name: Str) -> Rng {
  var rng = random.new(random_bytes.size)
  for byte in concat([random_bytes, name]) { rng = random.new(i128(rng.next()) * 256 + byte) }
  rng
}

// Whether a value has only characters that a search can tell from what's put between them.
pub fn Shape.fits(self, value: Str) -> Bool {
  value.bytes.all(byte => if @kind is :card_number {
    byte.is_digit()
  } else {
    chars.is_visible(byte)
  })
}

pub fn Shape.draw(self, edit rng: Rng) -> Text {
  drawn = match @kind {
    :password => draw_password(edit rng, @alphabet, @drawn_size)
    :card_number => draw_card_number(edit rng)
    :token => draw_chars(edit rng, @alphabet, @drawn_size)
  }

  @prefix + (drawn.into_text() else panic("an alphabet is ASCII"))
}

fn draw_chars(edit rng: Rng, alphabet: [u8], size: Size) -> List<u8> {
  List.filled_by(size, _ => alphabet[rng.below(alphabet.size)])
}

fn draw_password(edit rng: Rng, alphabet: [u8], size: Size) -> List<u8> {
  require size >= 4  // One character of each class has to fit.

  loop {
    drawn = draw_chars(edit rng, alphabet, size)
    if has_every_class(drawn) { return drawn }
  }
}

fn has_every_class(drawn: [u8]) -> Bool {
  drawn.any(byte => byte is 'A'..='Z')
    and drawn.any(byte => byte is 'a'..='z')
    and drawn.any(byte => byte.is_digit())
    and drawn.any(byte => password_symbols.has(byte))
}

// It begins with 4, as a Visa number does, and ends with its Luhn check digit.
fn draw_card_number(edit rng: Rng) -> List<u8> {
  var number = concat(["4", draw_chars(edit rng, digits, card_size - 2)]), sum = 0
  for at, byte in number {
    weighted = (Int(byte) - '0') * if at % 2 == 0 { 2 } else { 1 }
    sum += weighted / 10 + weighted % 10
  }

  number.push(digits[(10 - sum % 10) % 10])
  number
}
