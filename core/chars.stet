// The characters that have a meaning of their own in output.

// What programs put in place of the characters that they hide.
pub const mask_chars = ascii_set("*xX#.")

// So are these. Each is three bytes of UTF-8, and they all begin with the same one.
pub const ellipsis = "…"
pub const bullets = "•●"

// What programs put between the groups of a card number. A form turns a space into a plus.
pub const separators = ascii_set(" \t-+")

pub const line_breaks = ascii_set("\r\n")
pub const blanks = ascii_set(" \t\r\n")

// A line can be wrapped anywhere among the separators.
pub const group_gaps = ascii_set_where(byte => separators.has(byte) or blanks.has(byte))

// What dumps put between bytes, as in "61 62", "61:62" and "0x61, 0x62". A form's space is a plus.
pub const hex_gaps = ascii_set_where(byte => group_gaps.has(byte) or byte is ':' | ',')

// Each kind of gap takes in the one before it: blanks, then those of groups, then those of hex.
pub fn narrowest_gap(byte: u8) -> AsciiSet {
  if blanks.has(byte) { blanks } else if group_gaps.has(byte) { group_gaps } else { hex_gaps }
}

// Every character that an encoding, a separator or a wrapped line can be made of.
pub const syntax = ascii_set_where(byte => {
  byte.is_letter() or byte.is_digit() or blanks.has(byte) or `+/-_=:,%\{}`.bytes.has(byte)
})

// If a marker could hold an X, "abcdXXXX" might seem to show five of its characters and not four.
pub fn can_be_drawn(byte: u8) -> Bool { not mask_chars.has(byte) and not separators.has(byte) }

pub fn is_visible(byte: u8) -> Bool { byte is '!'..='~' }
