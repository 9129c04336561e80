// Markers whose values are known, so that a test can write its output as plain text.

import canary { Markers, Policy }

// These are the values that the random bytes "seed" give.
pub const card = "4108947524824351"
pub const password = "P$LqeJ0M0e0f5moa"

pub const strict = Policy {}
pub const last_four = Policy { allow_last: 4 }

pub fn with_card(policy: Policy) -> Markers {
  var markers = Markers("seed")
  expect markers.card_number("card", policy) == card
  markers
}

// The card may show its last four, and the password nothing.
pub fn with_card_and_password() -> Markers {
  var markers = with_card(last_four)
  expect markers.password("password") == password
  markers
}
