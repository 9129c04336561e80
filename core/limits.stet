// Leaves out a marker's repeated findings in a destination, and counts them.

part proofs/limits

import ./finding { Finding }

// How many findings are kept for each marker in each destination.
pub type Limit = Size where it >= 1

// The findings that count toward one limit.
pub data Group { marker: Text, destination: Text }

fn group_of(found: Finding) -> Group {
  Group { marker: found.marker, destination: found.destination }
}

// This doesn't use `group_of`, so that a slip there is caught.
pub spec fn Group.has(self, found: Finding) -> Bool {
  found.marker == @marker and found.destination == @destination
}

pub spec fn Group.count_in(self, findings: [Finding]) -> Int { findings.count(it => @has(it)) }

// Its findings, and their counts of more.
pub spec fn Group.leaks_in(self, findings: [Finding]) -> Int {
  findings.sum(it => if @has(it) { 1 + it.more } else { 0 })
}

pub spec fn Group.is_whole_in(self, findings: [Finding]) -> Bool {
  any it in findings { @has(it) and it.shown == it.size }
}

// Whether a finding is one of some others, apart from its count of more.
pub spec fn is_among(kept: Finding, findings: [Finding]) -> Bool {
  any found in findings { kept == Finding { ..found, more: kept.more } }
}

// How many findings of a group there are, and the highest priority among them.
data Tally { count: Size = 0, priority: Size = 0 }

fn Tally.add(edit self, priority: Size) {
  @count += 1
  @priority = max(@priority, priority)
}

// Keeps each group's earliest findings, but holds its last place until one of its highest priority
// is among them. `unframed` is what the limit would keep if no framing were read.
pub fn apply(findings: [Finding], limit: Limit, unframed: [Finding]) -> List<Finding> {
  claim every group: Group {
    group.count_in(result) == min(limit, group.count_in(findings))
  }

  claim every group: Group { group.leaks_in(result) == group.count_in(findings) }
  claim every it in result { is_among(it, findings) }
  claim every group: Group {
    if group.is_whole_in(findings) { group.is_whole_in(result) }
  }

  claim every it in findings {
    group_of(it).count_in(findings) > limit or result.has(Finding { ..it, more: 0 })
  }

  claim result.is_empty() == findings.is_empty()

  floors = most_shown(unframed)
  totals = tally_all(findings, floors)

  var kept = List<Finding>(), tallies = Map<Group, Tally>()
  for done, found in findings {
    invariant every it in kept { is_among(it, findings) }
    invariant every it in findings[..done] {
      group_of(it).count_in(findings) > limit or kept.has(Finding { ..it, more: 0 })
    }

    invariant every it: Group {
      is_tally_of(tally_in(tallies, it), it, kept, tally_in(totals, it), limit)
    }

    invariant every it: Group {
      is_on_course(
        tally_in(tallies, it),
        it.count_in(findings[..done]),
        tally_in(totals, it),
        limit,
      )
    }

    invariant every it: Group {
      tally_in(tallies, it).priority == tally_in(totals, it).priority
        or any later in done..findings.size {
          it.has(findings[later])
            and priority_of(findings[later], floors) == tally_in(totals, it).priority
        }
    }

    group = group_of(found)
    total = totals[group]
    prove total.count == group.count_in(findings[..done]) + 1 + group.count_in(findings[done + 1..])
    var tally = tallies.get(group) else Tally {}
    tally.add(priority_of(found, floors))
    if tally.count < limit or (tally.count == limit and tally.priority == total.priority) {
      kept.push(Finding {
        ..found,
        more: if tally.count == limit { total.count - limit } else { 0 },
      })

      tallies[group] = tally
    }
  }

  kept
}

fn tally_all(findings: [Finding], floors: Map<Group, Int>) -> Map<Group, Tally> {
  claim every it: Group { is_total_of(tally_in(result, it), it, findings, floors) }

  var totals = Map<Group, Tally>()
  for done, found in findings {
    invariant every it: Group {
      is_total_of(tally_in(totals, it), it, findings[..done], floors)
    }

    totals.get_or_insert(group_of(found), Tally {}).add(priority_of(found, floors))
  }

  totals
}

// A count can't tell anyone that their whole secret leaked. Nor may a framing make a leak look
// smaller, by filling the places with findings that show less than their group's floor.
fn priority_of(found: Finding, floors: Map<Group, Int>) -> Size {
  if found.is_complete() { return 2 }
  if floors.get(group_of(found)) is some(floor) and found.shown < floor { 0 } else { 1 }
}

fn most_shown(findings: [Finding]) -> Map<Group, Int> {
  var most = Map<Group, Int>()
  for found in findings {
    edit shown = most.get_or_insert(group_of(found), found.shown)
    shown = max(shown, found.shown)
  }

  most
}
