// Leaves out a marker's repeated findings in a destination, and counts them.

import ./finding { Finding }

// How many findings are kept for each marker in each destination.
pub type Limit = Size where it >= 1

// The findings that count toward one limit.
pub data Group { marker: Text, destination: Text }

fn group_of(found: Finding) -> Group {
  Group { marker: found.marker, destination: found.destination }
}

// How many findings of a group there are, and the highest priority among them.
data Tally { count: Size = 0, priority: Size = 0 }

fn Tally.add(edit self, priority: Size) {
  @count += 1
  @priority = max(@priority, priority)
}

// Keeps each group's earliest findings, but holds its last place until one of its highest priority
// is among them. `unframed` is what the limit would keep if no framing were read.
pub fn apply(findings: [Finding], limit: Limit, unframed: [Finding]) -> List<Finding> {
  floors = most_shown(unframed)

  var totals = Map<Group, Tally>()
  for found in findings {
    totals.get_or_insert(group_of(found), Tally {}).add(priority_of(found, floors))
  }

  var kept = List<Finding>(), tallies = Map<Group, Tally>()
  for found in findings {
    group = group_of(found)
    total = totals[group]
    var tally = tallies.get(group) else Tally {}
    tally.add(priority_of(found, floors))
    if tally.count < limit or (tally.count == limit and tally.priority == total.priority) {
      kept.push(Finding {
        ..found,
        more: if tally.count == limit { total.count - limit } else { 0 },
      })

      tallies[group] = tally
    }
  }

  kept
}

// A count can't tell anyone that their whole secret leaked. Nor may a framing make a leak look
// smaller, by filling the places with findings that show less than their group's floor.
fn priority_of(found: Finding, floors: Map<Group, Int>) -> Size {
  if found.is_complete() { return 2 }
  if floors.get(group_of(found)) is some(floor) and found.shown < floor { 0 } else { 1 }
}

fn most_shown(findings: [Finding]) -> Map<Group, Int> {
  var most = Map<Group, Int>()
  for found in findings {
    edit shown = most.get_or_insert(group_of(found), found.shown)
    shown = max(shown, found.shown)
  }

  most
}
