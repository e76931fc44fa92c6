// Adds up the summaries of a span of shifts.

part of plantfaults

// How many times a fault may have occurred in a span. Both ends are included.
pub data FaultRange { fault: Fault, at_least: Int, at_most: Int }

// What's known of a span of shifts. It stays as it is when its log changes.
pub type SpanReport {
  pub readonly capacity: Capacity,      // the counters for each shift
  pub readonly alarms: Int,             // how many the span had
  pub readonly untracked_at_most: Int,  // No fault without a range has occurred more often.

  // The span's summaries, for claims. They take no memory.
  pub readonly shifts: ProofOnly<List<Summary>>,
  tallies: Map<Fault, Tally>,
}

// Sums over the shifts that track a fault. Every shift adds at least its limit for untracked faults
// to "at most", so only the excess over that is kept, and the other shifts needn't be visited.
type Tally { at_least: Int = 0, excess: Int = 0 }

fn SpanReport.of(capacity: Capacity, shifts: [Summary]) -> SpanReport {
  var alarms = 0, untracked_at_most = 0, tallies = Map<Fault, Tally>()
  for shift in shifts {
    alarms += shift.alarms
    untracked_at_most += shift.untracked_at_most()
    add_to_tallies(edit tallies, shift)
  }

  SpanReport { capacity, alarms, untracked_at_most, shifts: proof_only(shifts), tallies }
}

fn add_to_tallies(edit tallies: Map<Fault, Tally>, shift: Summary) {
  for leader in shift.leaders(shift.capacity) {
    edit tally = tallies.get_or_insert(leader.estimate.fault, Tally {})
    tally.at_least += leader.estimate.at_least()
    tally.excess += leader.estimate.count - shift.untracked_at_most()
  }
}

// Returns a fault's range, or none if no shift of the span tracks it.
pub fn SpanReport.range(self, fault: Fault) -> FaultRange? {
  (try @tallies.get(fault)).range(fault, @untracked_at_most)
}

fn Tally.range(self, fault: Fault, untracked_at_most: Int) -> FaultRange {
  FaultRange { fault, at_least: @at_least, at_most: untracked_at_most + @excess }
}
