// What a report's tallies stand for, and why each shift's promises add up to the span's.

part of plantfaults

spec fn is_tally_of(tally: Tally?, shifts: [Summary], fault: Fault) -> Bool {
  sums = tally else Tally {}
  (tally is not none) == (any shift in shifts { shift.estimate(fault) is not none })
    and sums.at_least == shifts.sum(shift => at_least_in(shift, fault))
    and sums.excess + shifts.sum(shift => shift.untracked_at_most())
      == shifts.sum(shift => at_most_in(shift, fault))
}

// Whether a fault's tally has changed as one more shift should change it.
spec fn has_added(before: Tally?, after: Tally?, shift: Summary, fault: Fault) -> Bool {
  (was, now) = (before else Tally {}, after else Tally {})
  (after is not none) == (before is not none or shift.estimate(fault) is not none)
    and now.at_least == was.at_least + at_least_in(shift, fault)
    and now.excess == was.excess + at_most_in(shift, fault) - shift.untracked_at_most()
}

// No tally is above the alarms that went into it, so none overflows.
spec fn are_within(tallies: Map<Fault, Tally>, alarms: Int) -> Bool {
  every fault: Fault {
    if tallies.get(fault) is some(tally) { tally.at_least <= alarms and tally.excess <= alarms }
  }
}

proof fn one_more_shift(before: Tally?, after: Tally?, shifts: [Summary], at: Int, fault: Fault) {
  require 0 <= at < shifts.size, is_tally_of(before, shifts[..at], fault)
  require has_added(before, after, shifts[at], fault)
  claim is_tally_of(after, shifts[..at + 1], fault)
}

proof fn part_has_fewer_alarms(shifts: [Summary], start: Int, end: Int) {
  require 0 <= start <= end <= shifts.size
  claim shifts[start..end].sum(shift => shift.alarms) <= shifts.sum(shift => shift.alarms)
}

proof fn shift_bounds(shift: Summary, fault: Fault) {
  (at_least, at_most) = (at_least_in(shift, fault), at_most_in(shift, fault))
  claim 0 <= at_least <= shift.occurrences(fault) <= at_most <= shift.alarms
  claim at_most - at_least <= shift.untracked_at_most() <= at_most

  rows_are_faithful(shift)
}

proof fn span_bounds(capacity: Capacity, shifts: [Summary], fault: Fault) {
  require every shift in shifts { shift.capacity == capacity }

  at_least = shifts.sum(shift => at_least_in(shift, fault))
  at_most = shifts.sum(shift => at_most_in(shift, fault))
  occurred = shifts.sum(shift => shift.occurrences(fault))
  limit = shifts.sum(shift => shift.untracked_at_most())
  alarms = shifts.sum(shift => shift.alarms)

  decreases shifts.size

  claim 0 <= at_least <= occurred <= at_most <= alarms
  claim at_most - at_least <= limit <= at_most
  claim limit * capacity <= alarms

  if shifts.last() is some(latest) {
    span_bounds(capacity, shifts[..shifts.size - 1], fault)
    shift_bounds(latest, fault)
  }
}
