// Adds up the summaries of a span of shifts.

part of plantfaults

// How many times a fault may have occurred in a span. Both ends are included.
pub data FaultRange { fault: Fault, at_least: Int, at_most: Int }

// One of the faults that may have occurred most often in a span.
pub data SpanLeader {
  range: FaultRange,

  // Whether it has surely occurred at least as often as every fault that was left off the list.
  is_certain: Bool,
}

// What's known of a span of shifts. It stays as it is when its log changes.
pub type SpanReport {
  pub readonly capacity: Capacity,      // the counters for each shift
  pub readonly alarms: Int,             // how many the span had
  pub readonly untracked_at_most: Int,  // No fault without a range has occurred more often.

  // The span's summaries, for claims. They take no memory.
  pub readonly shifts: ProofOnly<List<Summary>>,
  tallies: Map<Fault, Tally>,
}

// Sums over the shifts that track a fault. Every shift adds at least its limit for untracked faults
// to "at most", so only the excess over that is kept, and the other shifts needn't be visited.
type Tally { at_least: Int = 0, excess: Int = 0 }

fn SpanReport.of(capacity: Capacity, shifts: [Summary]) -> SpanReport {
  var alarms = 0, untracked_at_most = 0, tallies = Map<Fault, Tally>()
  for shift in shifts {
    alarms += shift.alarms
    untracked_at_most += shift.untracked_at_most()
    add_to_tallies(edit tallies, shift)
  }

  SpanReport { capacity, alarms, untracked_at_most, shifts: proof_only(shifts), tallies }
}

fn add_to_tallies(edit tallies: Map<Fault, Tally>, shift: Summary) {
  for leader in shift.leaders(shift.capacity) {
    edit tally = tallies.get_or_insert(leader.estimate.fault, Tally {})
    tally.at_least += leader.estimate.at_least()
    tally.excess += leader.estimate.count - shift.untracked_at_most()
  }
}

// Returns a fault's range, or none if no shift of the span tracks it.
pub fn SpanReport.range(self, fault: Fault) -> FaultRange? {
  (try @tallies.get(fault)).range(fault, @untracked_at_most)
}

fn Tally.range(self, fault: Fault, untracked_at_most: Int) -> FaultRange {
  FaultRange { fault, at_least: @at_least, at_most: untracked_at_most + @excess }
}

// Returns the first faults by highest "at most", then highest "at least", then lowest code. There
// are fewer than `limit` only if fewer have a range. It sorts all the ranges, whatever the limit.
pub fn SpanReport.leaders(self, limit: Int) -> List<SpanLeader> {
  require limit >= 0

  ranges = @ranked()
  unlisted_at_most = if limit < ranges.size { ranges[limit].at_most } else { @untracked_at_most }
  ranges.first_items(limit).map(range => {
    SpanLeader { range, is_certain: range.at_least >= unlisted_at_most }
  })
}

// Returns every range, in the leaders' order. No "at most" is below the limit for untracked faults.
fn SpanReport.ranked(self) -> List<FaultRange> {
  var ranges = @tallies.map((fault, tally) => tally.range(fault, @untracked_at_most))
  ranges.sort_with(comes_before)
  ranges
}

fn comes_before(one: FaultRange, other: FaultRange) -> Bool {
  if one.at_most != other.at_most { return one.at_most > other.at_most }
  if one.at_least != other.at_least { return one.at_least > other.at_least }
  one.fault < other.fault
}
