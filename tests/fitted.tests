// Values whose masks are each just the size of what they hide.

import canary { Markers, Policy }
import ./helpers { search_log }

// What each finding shows, and where.
fn places(markers: Markers, log: Str) -> List<(Text, Int, Int)> {
  search_log(markers, log).map(it => (it.visible, Int(it.start), Int(it.end)))
}

fn with_card(seed: Str = "seed", policy: Policy = Policy {}) -> Markers {
  var markers = Markers(seed)
  _ = markers.card_number("card", policy)
  markers
}

test "a card that shows digits from its middle is one finding, with each in its place" {
  (seed, card, log, end) = each(
    ("seed 4", "4944567958963505", "4*** 5*** 5*** 3***", 16),
    ("seed 16", "4727158460567647", "4*** 1*** 6*** 7***", 16),
    ("seed 147", "4419599602929679", "44***9***2929***", 13),
    ("seed 59", "4058054686982968", "40*****68*****68", 16),
  )

  var markers = Markers(seed)
  expect markers.card_number("card") == card
  expect places(markers, log + each("", ".")) == [(log.replace(" ", ""), 0, end)]
}

test "so is a password" {
  var markers = Markers("seed 290")
  expect markers.password("password") == "k5we0p$!gD4HthV0"
  expect places(markers, "k***0***g***t***") == [("k***0***g***t***", 0, 13)]
}

test "a full stop doesn't hide a group from a card's middle" {
  markers = with_card(policy: Policy { allow_last: 4 })
  expect places(markers, "**** 9475 **** ****.") == [("****9475********", 5, 9)]
  expect places(markers, each("**** **** **** 4351.", "*** 9475 ***")).is_empty()
}
