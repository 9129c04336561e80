// What a group's tallies say as a limit is applied.

part of limits

spec fn tally_in(tallies: Map<Group, Tally>, group: Group) -> Tally {
  tallies.get(group) else Tally {}
}

spec fn is_total_of(
  total: Tally,
  group: Group,
  findings: [Finding],
  floors: Map<Group, Int>,
) -> Bool {
  total.count == group.count_in(findings)
    and (every it in findings {
      if group.has(it) { priority_of(it, floors) <= total.priority }
    })
    and (total.priority == 0
      or any it in findings { group.has(it) and priority_of(it, floors) == total.priority })
}

spec fn is_tally_of(tally: Tally, group: Group, kept: [Finding], total: Tally, limit: Int) -> Bool {
  tally.count == group.count_in(kept)
    and group.leaks_in(kept) == (if tally.count == limit { total.count } else { tally.count })
    and (tally.priority < 2 or group.is_whole_in(kept))
}

// A group's findings are all kept until it's full, or its last place is being held.
spec fn is_on_course(tally: Tally, seen: Int, total: Tally, limit: Int) -> Bool {
  tally.count <= min(seen, limit)
    and tally.priority <= total.priority
    and if tally.priority == total.priority {
      tally.count == seen or tally.count == limit
    } else {
      tally.count == min(seen, limit - 1)
    }
}
