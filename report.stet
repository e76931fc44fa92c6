// Adds up the summaries of a span of shifts.

part of plantfaults

// How many times a fault may have occurred in a span. Both ends are included.
pub data FaultRange { fault: Fault, at_least: Int, at_most: Int }

// One of the faults that may have occurred most often in a span.
pub data SpanLeader {
  range: FaultRange,

  // Whether it has surely occurred at least as often as every fault that was left off the list,
  // even a hidden one.
  is_certain: Bool,
}

// What's known of a span of shifts. It stays as it is when its log changes.
pub type SpanReport {
  pub readonly capacity: Capacity,      // the counters for each shift
  pub readonly alarms: Int,             // how many the span had
  pub readonly untracked_at_most: Int,  // No fault without a range has occurred more often.

  // The span's summaries, for claims. They take no memory.
  pub readonly shifts: ProofOnly<List<Summary>>,
  tallies: Map<Fault, Tally>,
}
  claim every shift in @shifts { shift.capacity == @capacity }
  claim @alarms == @shifts.sum(shift => shift.alarms)
  claim @untracked_at_most == @shifts.sum(shift => shift.untracked_at_most())
  claim every fault: Fault { is_tally_of(@tallies.get(fault), @shifts, fault) }

// A fault's true count in the span.
pub spec fn SpanReport.occurrences(self, fault: Fault) -> Int {
  @shifts.sum(shift => shift.occurrences(fault))
}

// What a shift adds to a fault's "at least".
pub spec fn at_least_in(shift: Summary, fault: Fault) -> Int {
  if shift.estimate(fault) is some(found) { found.count - found.error } else { 0 }
}

// What a shift adds to a fault's "at most".
pub spec fn at_most_in(shift: Summary, fault: Fault) -> Int {
  if shift.estimate(fault) is some(found) { found.count } else { shift.untracked_at_most() }
}

// Sums over the shifts that track a fault. Every shift adds at least its limit for untracked faults
// to "at most", so only the excess over that is kept, and the other shifts needn't be visited.
type Tally { at_least: Int = 0, excess: Int = 0 }

fn SpanReport.of(capacity: Capacity, shifts: [Summary]) -> SpanReport {
  proved require every shift in shifts { shift.capacity == capacity }
  proved require shifts.sum(shift => shift.alarms) <= max_alarms
  claim result.capacity == capacity and identical(result.shifts, shifts)
  claim never panics
  claim terminates

  var alarms = 0, untracked_at_most = 0, tallies = Map<Fault, Tally>()
  for at, shift in shifts {
    invariant alarms == shifts[..at].sum(each => each.alarms)
    invariant 0 <= untracked_at_most <= alarms
    invariant are_within(tallies, alarms)
    invariant every fault: Fault { is_tally_of(tallies.get(fault), shifts[..at], fault) }

    proof part_has_fewer_alarms(shifts, 0, at + 1)
    spec before = tallies
    alarms += shift.alarms
    untracked_at_most += shift.untracked_at_most()
    add_to_tallies(edit tallies, shift)
    prove every fault: Fault { is_tally_of(tallies.get(fault), shifts[..at + 1], fault) } by {
      one_more_shift(before.get(fault), tallies.get(fault), shifts, at, fault)
    }
  }

  SpanReport { capacity, alarms, untracked_at_most, shifts: proof_only(shifts), tallies }
}

fn add_to_tallies(edit tallies: Map<Fault, Tally>, shift: Summary) {
  proved require are_within(tallies, max_alarms - shift.alarms)
  claim every fault: Fault {
    has_added((old tallies).get(fault), tallies.get(fault), shift, fault)
  }

  claim never panics
  claim terminates

  leaders = shift.leaders(shift.capacity)
  for at, leader in leaders {
    invariant every fault: Fault {
      if is_left_off(leaders[..at], fault) {
        tallies.get(fault) == (old tallies).get(fault)
      } else {
        has_added((old tallies).get(fault), tallies.get(fault), shift, fault)
      }
    }

    prove is_left_off(leaders[..at], leader.estimate.fault)
    proof shift_bounds(shift, leader.estimate.fault)
    edit tally = tallies.get_or_insert(leader.estimate.fault, Tally {})
    tally.at_least += leader.estimate.at_least()
    tally.excess += leader.estimate.count - shift.untracked_at_most()
  }
}

// Returns a fault's range, or none if no shift of the span tracks it.
pub fn SpanReport.range(self, fault: Fault) -> FaultRange? {
  claim (result is not none) == any shift in @shifts { shift.estimate(fault) is not none }
  claim if result is some(range) {
    range.fault == fault
      and range.at_least == @shifts.sum(shift => at_least_in(shift, fault))
      and range.at_most == @shifts.sum(shift => at_most_in(shift, fault))
  }

  // A fault's true count is within its range, or else at most the limit for untracked faults.
  claim if result is some(range) {
    0 <= range.at_least <= @occurrences(fault) <= range.at_most
      and range.at_most >= @untracked_at_most
  } else {
    @occurrences(fault) <= @untracked_at_most
  }

  // A fault with more than alarms / counters occurrences has a range, and none is wider than that.
  claim if @occurrences(fault) * @capacity > @alarms { result is not none }
  claim if result is some(range) { (range.at_most - range.at_least) * @capacity <= @alarms }

  claim never panics
  claim terminates

  proof span_bounds(@capacity, @shifts, fault)
  (try @tallies.get(fault)).range(fault, @untracked_at_most)
}

fn Tally.range(self, fault: Fault, untracked_at_most: Int) -> FaultRange {
  FaultRange { fault, at_least: @at_least, at_most: untracked_at_most + @excess }
}

// Returns the first faults by highest "at most", then highest "at least", then lowest code, and
// hides any whose "at least" is below `minimum`. There are fewer than `limit` only if fewer remain.
// It sorts all the ranges, whatever the limit and the minimum.
pub fn SpanReport.leaders(self, limit: Int, minimum: Int = 0) -> List<SpanLeader> {
  require limit >= 0, minimum >= 0

  claim result.size <= limit
  claim every leader in result { @range(leader.range.fault) == leader.range }

  // Each one is known to reach the minimum, and has really occurred that often.
  claim every leader in result { leader.range.at_least >= minimum }
  claim every leader in result { @occurrences(leader.range.fault) >= minimum }

  // They come in order, so none is listed twice.
  claim every later in 0..result.size {
    every earlier in 0..later { outranks(result[earlier].range, result[later].range) }
  }

  // A fault whose range reaches the minimum is only left off for lack of room, and never for one
  // that it outranks.
  claim every fault: Fault {
    if @range(fault) is some(range) and range.at_least >= minimum and is_left_off(result, fault) {
      result.size == limit and every leader in result { outranks(leader.range, range) }
    }
  }

  // One is certain exactly when it reaches the limit, and every "at most" that was left off.
  claim every leader in result {
    leader.is_certain
      == (leader.range.at_least >= @untracked_at_most and every fault: Fault {
        if @range(fault) is some(rival) and is_left_off(result, fault) {
          leader.range.at_least >= rival.at_most
        }
      })
  }

  // One that's called certain has occurred at least as often as every fault that was left off, even
  // a hidden one.
  claim every leader in result, fault: Fault {
    if leader.is_certain and is_left_off(result, fault) {
      @occurrences(leader.range.fault) >= @occurrences(fault)
    }
  }

  claim never panics
  claim terminates

  ranked = @ranked()
  rival = strongest_rival(ranked, limit, minimum, @untracked_at_most)
  leaders = SpanLeader.list(ranked, limit, minimum, rival)
  proof span_leaders_are_right(self, limit, minimum, rival, leaders)
  leaders
}

// Lists the first ranges that aren't hidden. It drops the others in place, to save memory.
fn SpanLeader.list(
  take ranked: List<FaultRange>,
  limit: Int,
  minimum: Int,
  rival: Rival,
) -> List<SpanLeader> {
  proved require limit >= 0 and every range in ranked { range.at_least >= 0 }
  claim are_first_ranges(result, ranked.filter(range => range.at_least >= minimum), limit)
  claim every leader in result {
    leader.is_certain == (leader.range.at_least >= rival.at_most)
  }

  claim never panics
  claim terminates

  var remaining = ranked

  // A minimum of 0 hides nothing, so a pass over every range would only waste time.
  if minimum > 0 { remaining.retain(range => not range.is_hidden(minimum)) }
  remaining.first_items(limit).map(range => range.leader(rival))
}

fn FaultRange.leader(self, rival: Rival) -> SpanLeader {
  SpanLeader { range: self, is_certain: @at_least >= rival.at_most }
}

spec fn outranks(one: FaultRange, other: FaultRange) -> Bool {
  one.at_most > other.at_most
    or (one.at_most == other.at_most and one.at_least > other.at_least)
    or (one.at_most == other.at_most and one.at_least == other.at_least and one.fault < other.fault)
}

// Returns every range, in the leaders' order. No "at most" is below the limit for untracked faults.
fn SpanReport.ranked(self) -> List<FaultRange> {
  claim every range in result { @range(range.fault) == range }
  claim every fault: Fault {
    if @range(fault) is some(range) { result.has(range) }
  }

  claim every later in 0..result.size {
    every earlier in 0..later { outranks(result[earlier], result[later]) }
  }

  claim never panics
  claim terminates

  prove every fault, tally in @tallies { 0 <= @untracked_at_most + tally.excess <= @alarms } by {
    span_bounds(@capacity, @shifts, fault)
  }

  var ranges = @tallies.map((fault, tally) => tally.range(fault, @untracked_at_most))
  prove ranges.all_distinct(range => range.fault)
  ranges.sort_with(comes_before)
  ranges
}

fn comes_before(one: FaultRange, other: FaultRange) -> Bool {
  if one.at_most != other.at_most { return one.at_most > other.at_most }
  if one.at_least != other.at_least { return one.at_least > other.at_least }
  one.fault < other.fault
}
