// Numbers that stand beside a mask, and happen to begin or end as a marker does.

import canary { Markers, Policy }
import ./helpers { only, search_log }

fn with_card(policy: Policy = Policy { allow_last: 4 }) -> Markers {
  var markers = Markers("seed")
  expect markers.card_number("card", policy) == "4108947524824351"
  markers
}

test "a decimal point isn't taken for a hidden digit" {
  expect search_log(with_card(), "paid 41.89 ****4351").is_empty()
}

test "a value with a dot put into it is found whole" {
  (log, end) = each(("4.108947524824351e+15", 17), ("4108.9475.2482.4351", 19))
  finding = only(search_log(with_card(), log))
  expect (finding.shown, finding.start, finding.end) == (16, 0, end)
}
