// Space-Saving on a plain list, for proofs only. It says what a summary holds after any stream,
// down to the order of ties, and proves that those rows keep SPEC.md's promises.
import ./plantfaults { Fault }

// One counter. It's vacant if its count is 0.
pub spec data Row { fault: Fault = 0, count: Int = 0, error: Int = 0 }

pub spec fn Row.tracks(self, fault: Fault) -> Bool { @count > 0 and @fault == fault }

// A fault's true count.
pub spec fn occurrences(stream: [Fault], fault: Fault) -> Int {
  stream.count(each => each == fault)
}

// The rows after a whole stream, from the highest count to the lowest.
pub spec fn replay(capacity: Int, stream: [Fault]) -> [Row] {
  require capacity > 0
  decreases stream.size
  claim result.size == capacity

  latest = stream.last() else return range_list(0, capacity).map(_ => Row {})
  after_alarm(replay(capacity, stream[..stream.size - 1]), latest)
}

// A tracked fault's count goes up. Any other fault first takes over the first of the smallest.
pub spec fn after_alarm(rows: [Row], fault: Fault) -> [Row] {
  opaque

  require rows.size > 0
  claim result.size == rows.size

  if rows.find_where(row => row.tracks(fault)) is some(at) { return raised(rows, at) }
  victim = front_of(rows, rows.size - 1)
  raised(taken_over(rows, victim, fault), victim)
}

// The row at `at` trades places with the first one that has its count, and goes up by one.
pub spec fn raised(rows: [Row], at: Int) -> [Row] {
  require 0 <= at < rows.size

  front = front_of(rows, at)
  rows
    .with_item_at(at, rows[front])
    .with_item_at(front, Row { ..rows[at], count: rows[at].count + 1 })
}

// The row at `at` gets another fault, which inherits its count as error.
pub spec fn taken_over(rows: [Row], at: Int, fault: Fault) -> [Row] {
  require 0 <= at < rows.size

  rows.with_item_at(at, Row { fault, count: rows[at].count, error: rows[at].count })
}

// The first row whose count is no higher than that of the one at `at`.
pub spec fn front_of(rows: [Row], at: Int) -> Int {
  opaque

  require 0 <= at < rows.size
  claim 0 <= result <= at and rows[result].count <= rows[at].count
  claim every i in 0..result { rows[i].count > rows[at].count }

  rows.find_where(row => row.count <= rows[at].count) else at
}

// The rows that a minimum doesn't hide, in the same order.
pub spec fn reaching(rows: [Row], minimum: Int) -> [Row] {
  rows.filter(row => row.count - row.error >= minimum)
}

// Whether the rows tell the truth about a stream.
pub spec fn is_faithful(rows: [Row], stream: [Fault]) -> Bool {
  rows.size > 0
    and is_ranked(rows)
    and has_no_repeats(rows)
    and bounds_tracked(rows, stream)
    and bounds_untracked(rows, stream)
    and total(rows) == stream.size
}

pub spec fn is_ranked(rows: [Row]) -> Bool {
  every j in 0..rows.size {
    every i in 0..j { rows[i].count >= rows[j].count }
  }
}

pub spec fn has_no_repeats(rows: [Row]) -> Bool {
  every j in 0..rows.size {
    every i in 0..j { not rows[j].tracks(rows[i].fault) }
  }
}

// Each true count is within its row's bounds, and no error is above the smallest count.
pub spec fn bounds_tracked(rows: [Row], stream: [Fault]) -> Bool {
  every row in rows {
    0 <= row.error <= rows[rows.size - 1].count
      and if row.count > 0 {
        row.count - row.error <= occurrences(stream, row.fault) <= row.count
      }
  }
}

// A fault that has occurred more often than the smallest count has a row.
pub spec fn bounds_untracked(rows: [Row], stream: [Fault]) -> Bool {
  require rows.size > 0

  every fault: Fault {
    if occurrences(stream, fault) > rows[rows.size - 1].count {
      any row in rows { row.tracks(fault) }
    }
  }
}

pub spec fn total(rows: [Row]) -> Int { rows.sum(row => row.count) }

pub proof fn replay_is_faithful(capacity: Int, stream: [Fault]) {
  require capacity > 0
  decreases stream.size
  claim is_faithful(replay(capacity, stream), stream)

  if stream.last() is some(latest) {
    earlier = stream[..stream.size - 1]
    replay_is_faithful(capacity, earlier)
    alarm_keeps_faith(replay(capacity, earlier), earlier, latest)
  }
}

// The smallest count is at most the mean, which is the alarms divided by the counters.
pub proof fn smallest_is_at_most_mean(rows: [Row]) {
  require rows.size > 0, is_ranked(rows)
  claim rows[rows.size - 1].count * rows.size <= total(rows)
}

pub proof fn all_reach(rows: [Row], minimum: Int) {
  require every row in rows { row.count - row.error >= minimum }
  claim reaching(rows, minimum) == rows
}

// What remains of the first rows is the start of what remains of them all.
pub proof fn reaching_grows(rows: [Row], minimum: Int, at: Int) {
  require 0 <= at < rows.size

  (before, row) = (reaching(rows[..at], minimum), rows[at])
  claim reaching(rows[..at + 1], minimum)
    == if row.count - row.error >= minimum { before + [row] } else { before }
  claim reaching(rows, minimum) == before + reaching(rows[at..], minimum)
}

// Hiding keeps the order, and takes out just the rows that are below the minimum.
pub proof fn reaching_stays_ranked(rows: [Row], minimum: Int) {
  require is_ranked(rows), has_no_repeats(rows), every row in rows { row.count > 0 }

  remaining = reaching(rows, minimum)
  claim is_ranked(remaining) and has_no_repeats(remaining)
  claim every row in remaining { row.count - row.error >= minimum and rows.has(row) }
  claim every row in rows {
    if row.count - row.error >= minimum { remaining.has(row) }
  }
}

pub proof fn alarm_is_a_hit(rows: [Row], fault: Fault, at: Int) {
  require has_no_repeats(rows), 0 <= at < rows.size, rows[at].tracks(fault)
  claim after_alarm(rows, fault) == raised(rows, at)
}

pub proof fn alarm_is_a_takeover(rows: [Row], fault: Fault, victim: Int) {
  require rows.size > 0, victim == front_of(rows, rows.size - 1)
  require every row in rows { not row.tracks(fault) }
  claim after_alarm(rows, fault) == raised(taken_over(rows, victim, fault), victim)
  claim front_of(taken_over(rows, victim, fault), victim) == victim
}

// An alarm's fault gets a row. Another only loses its own to a new fault, and if it's a smallest.
pub proof fn only_a_smallest_is_lost(rows: [Row], stream: [Fault], fault: Fault) {
  require is_faithful(rows, stream)

  after = after_alarm(rows, fault)
  claim any row in after { row.tracks(fault) }
  claim every lost in rows {
    if lost.count > 0 and every row in after { not row.tracks(lost.fault) } {
      lost.count == rows[rows.size - 1].count and every row in rows { not row.tracks(fault) }
    }
  }
}

proof fn alarm_keeps_faith(rows: [Row], stream: [Fault], fault: Fault) {
  require is_faithful(rows, stream)
  claim is_faithful(after_alarm(rows, fault), stream + [fault])

  // A hit needs no help.
  if rows.find_where(row => row.tracks(fault)) is none { takeover_keeps_faith(rows, stream, fault) }
}

proof fn takeover_keeps_faith(rows: [Row], stream: [Fault], fault: Fault) {
  require is_faithful(rows, stream), every row in rows { not row.tracks(fault) }

  victim = front_of(rows, rows.size - 1)
  claim is_faithful(raised(taken_over(rows, victim, fault), victim), stream + [fault])

  smallest = rows[victim].count

  // The victim is at the front of its group already, so only its own row changes.
  prove raised(taken_over(rows, victim, fault), victim)
    == rows.with_item_at(victim, Row { fault, count: smallest + 1, error: smallest })
}
