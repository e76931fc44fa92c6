// Proves the promises about a whole stream or span, using only the calls that a user can make.
// This file has no "pub module" line, so the package's users can't import it.
import ./plantfaults { Capacity, Fault, ShiftLog, SpanReport, Summary, is_left_off }

// Returns a new summary that has been given a batch of alarms, and then some more one at a time.
pub fn summarize(capacity: Capacity, seed: u64, batch: [Fault], singles: [Fault]) -> Summary {
  spec stream = batch + singles
  spec leaders = result.leaders(capacity)

  // A tracked fault's true count is between its count minus its error, and its count.
  claim every leader in leaders {
    leader.estimate.count - leader.estimate.error
      <= occurrences(stream, leader.estimate.fault)
      <= leader.estimate.count
  }

  // A huge error would make that true of anything, so none is above alarms / counters.
  claim every leader in leaders { 0 <= leader.estimate.error * capacity <= stream.size }

  // A fault with more than alarms / counters occurrences is in the summary.
  claim every fault in stream {
    if occurrences(stream, fault) * capacity > stream.size { result.estimate(fault) is not none }
  }

  // The counts add up to the alarms seen.
  claim leaders.sum(leader => leader.estimate.count) == stream.size == result.alarms

  var summary = Summary.new(capacity, seed)
  summary.record_all(batch)
  for fault in singles { summary.record(fault) }

  prove summary.stream == batch + singles
  summary
}

spec fn occurrences(stream: [Fault], fault: Fault) -> Int { stream.count(each => each == fault) }

// The same alarms give the same answers, whatever the seed, and however they were cut into batches.
pub proof fn answers_follow_from_the_stream(
  one: Summary,
  other: Summary,
  fault: Fault,
  limit: Int,
  minimum: Int,
) {
  require one.capacity == other.capacity, one.stream == other.stream, limit >= 0, minimum >= 0

  claim one.estimate(fault) == other.estimate(fault)
  claim one.tracked() == other.tracked() and one.untracked_at_most() == other.untracked_at_most()
  claim one.leaders(limit, minimum) == other.leaders(limit, minimum)

  prove one.tracked() == other.tracked() and one.untracked_at_most() == other.untracked_at_most()
  prove every each: Fault { one.estimate(each) == other.estimate(each) }

  if one.leaders(limit, minimum) returns left and other.leaders(limit, minimum) returns right {
    prove left.size == right.size
    prove every at in 0..left.size { left[at].estimate == right[at].estimate }
    prove every each: Fault { is_left_off(left, each) == is_left_off(right, each) }
    prove every at in 0..left.size { left[at].is_certain == right[at].is_certain }
  }
}

// A report tells the truth about the alarms that were recorded in its span.
pub proof fn reports_are_true(log: ShiftLog, first: Int, last: Int, fault: Fault) {
  require log.oldest_shift() <= first <= last <= log.open_shift

  span = log.history[first - 1..last]
  alarms = span.sum(shift => shift.size)
  occurred = span.sum(shift => occurrences(shift, fault))

  claim log.report(first, last) is some(report)
    and report.alarms == alarms
    and report.occurrences(fault) == occurred
    and if report.range(fault) is some(range) {
      range.at_least <= occurred <= range.at_most
        and (range.at_most - range.at_least) * log.capacity <= alarms
    } else {
      occurred <= report.untracked_at_most and occurred * log.capacity <= alarms
    }

  if log.report(first, last) is some(report) { counts_follow_from(report.shifts, span, fault) }
}

proof fn counts_follow_from(shifts: [Summary], span: [List<Fault>], fault: Fault) {
  require shifts.size == span.size, every at, shift in shifts { shift.stream == span[at] }
  decreases span.size
  claim shifts.sum(shift => shift.alarms) == span.sum(shift => shift.size)
  claim shifts.sum(shift => shift.occurrences(fault))
    == span.sum(shift => occurrences(shift, fault))

  if span.size > 0 {
    counts_follow_from(shifts[..span.size - 1], span[..span.size - 1], fault)
  }
}

// Spans with the same alarms in each shift give the same answers, whatever the logs' seeds, their
// batches, and their alarms outside those spans.
pub proof fn reports_follow_from_the_span(
  one: ShiftLog,
  other: ShiftLog,
  first: Int,
  last: Int,
  fault: Fault,
  limit: Int,
  minimum: Int,
) {
  require one.capacity == other.capacity, limit >= 0, minimum >= 0
  require 1 <= first <= last <= min(one.open_shift, other.open_shift)
  require every at in first - 1..last { one.history[at] == other.history[at] }

  claim if one.report(first, last) is some(left) and other.report(first, last) is some(right) {
    left.alarms == right.alarms
      and left.untracked_at_most == right.untracked_at_most
      and left.range(fault) == right.range(fault)
      and left.leaders(limit, minimum) == right.leaders(limit, minimum)
  }

  if one.report(first, last) is some(left) and other.report(first, last) is some(right) {
    sums_agree(left.shifts, right.shifts, fault)
    prove every each: Fault { left.range(each) == right.range(each) } by {
      sums_agree(left.shifts, right.shifts, each)
    }

    leaders_follow_from_the_ranges(left, right, limit, minimum)
  }
}

proof fn sums_agree(left: [Summary], right: [Summary], fault: Fault) {
  require left.size == right.size
  require every at, shift in left {
    shift.capacity == right[at].capacity and shift.stream == right[at].stream
  }

  decreases left.size
  claim left.sum(shift => shift.alarms) == right.sum(shift => shift.alarms)
  claim left.sum(shift => shift.untracked_at_most())
    == right.sum(shift => shift.untracked_at_most())
  claim left.sum(shift => plantfaults.at_least_in(shift, fault))
    == right.sum(shift => plantfaults.at_least_in(shift, fault))
  claim left.sum(shift => plantfaults.at_most_in(shift, fault))
    == right.sum(shift => plantfaults.at_most_in(shift, fault))
  claim every at, shift in left { shift.estimate(fault) == right[at].estimate(fault) }

  rest = left.size - 1
  if rest >= 0 {
    sums_agree(left[..rest], right[..rest], fault)
    answers_follow_from_the_stream(left[rest], right[rest], fault, 0, 0)
  }
}

proof fn leaders_follow_from_the_ranges(
  one: SpanReport,
  other: SpanReport,
  limit: Int,
  minimum: Int,
) {
  require one.untracked_at_most == other.untracked_at_most, limit >= 0, minimum >= 0
  require every fault: Fault { one.range(fault) == other.range(fault) }
  claim one.leaders(limit, minimum) == other.leaders(limit, minimum)

  (left, right) = (one.leaders(limit, minimum), other.leaders(limit, minimum))
  shared = min(left.size, right.size)
  first_places_agree(one, other, limit, minimum, shared)
  prove if shared < left.size { is_left_off(right, left[shared].range.fault) }

  // Likewise the other way around, so neither list can be the longer.
  prove if shared < right.size { is_left_off(left, right[shared].range.fault) }

  prove left.size == right.size
  prove every each: Fault { is_left_off(left, each) == is_left_off(right, each) }
  prove every at in 0..shared { left[at].is_certain == right[at].is_certain }
}

// The order has no ties, so each place goes to the best range that has none of the earlier places.
proof fn first_places_agree(
  one: SpanReport,
  other: SpanReport,
  limit: Int,
  minimum: Int,
  places: Int,
) {
  require limit >= 0, minimum >= 0, every fault: Fault { one.range(fault) == other.range(fault) }
  require 0 <= places <= min(one.leaders(limit, minimum).size, other.leaders(limit, minimum).size)
  decreases places
  claim every at in 0..places {
    one.leaders(limit, minimum)[at].range == other.leaders(limit, minimum)[at].range
  }

  if places > 0 {
    first_places_agree(one, other, limit, minimum, places - 1)
    (left, right) = (
      one.leaders(limit, minimum)[places - 1].range,
      other.leaders(limit, minimum)[places - 1].range,
    )
    prove other.range(left.fault) == left and one.range(right.fault) == right
    prove left == right
  }
}
