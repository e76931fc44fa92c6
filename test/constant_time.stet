// Fails if an alarm's time grows with the number of counters. The tests of the probes can't see
// work that's added elsewhere, such as a search for a group's front.
import plantfaults { Capacity, Fault, ShiftLog, Summary }
import random

const few = 64
const many = 16_384

// With 256 times the counters, an alarm takes up to about twice as long, because of the cache. The
// rest is room for a busy machine.
const max_slowdown = 6

const alarms = 500_000
const rounds = 9

type Stream =
  | one_extra  // One more fault than there are counters, in turn, so every alarm is a takeover.
  | ties       // As many faults as counters, which makes a few large groups.
  | skewed     // Common faults and rare ones, which makes many groups.

type Feed = one_at_a_time | in_batches
type Recorder = summary | shift_log

fn alarms_of(stream: Stream, capacity: Capacity) -> List<Fault> {
  var rng = random.new(1)
  List.filled_by(alarms, n => Fault(match stream {
    :one_extra => n % (capacity + 1)
    :ties => rng.below(capacity)
    :skewed => rng.below(1 << rng.below(20))
  }))
}

fn time_to_count(faults: [Fault], capacity: Capacity, recorder: Recorder, feed: Feed) -> Duration {
  match recorder {
    :summary => time_in_summary(faults, capacity, feed)
    :shift_log => time_in_log(faults, capacity, feed)
  }
}

fn time_in_summary(faults: [Fault], capacity: Capacity, feed: Feed) -> Duration {
  var summary = Summary.new(capacity)
  start = Clock.monotonic()
  match feed {
    :one_at_a_time => for fault in faults { summary.record(fault) }
    :in_batches => for batch in faults.chunks(100) { summary.record_all(batch) }
  }

  time = Clock.monotonic() - start
  counted = summary.leaders(capacity).sum(leader => leader.estimate.count)
  if counted != faults.size { panic("the counts don't add up") }
  time
}

// The log with 256 times the counters also keeps 256 times the shifts.
fn time_in_log(faults: [Fault], capacity: Capacity, feed: Feed) -> Duration {
  var log = ShiftLog.new(capacity, capacity / few)
  log.end_shift()
  start = Clock.monotonic()
  match feed {
    :one_at_a_time => for fault in faults { log.record(fault) }
    :in_batches => for batch in faults.chunks(100) { log.record_all(batch) }
  }

  time = Clock.monotonic() - start
  if log.report(2, 2)?.alarms != faults.size { panic("an alarm was lost") }
  time
}

// The two sizes take turns, and each keeps its best time, so other work on the machine hardly
// counts.
fn slowdown(stream: Stream, recorder: Recorder, feed: Feed) -> F64 {
  (for_few, for_many) = (alarms_of(stream, few), alarms_of(stream, many))
  var with_few = 1h, with_many = 1h
  for _ in 0..rounds {
    with_few = min(with_few, time_to_count(for_few, few, recorder, feed))
    with_many = min(with_many, time_to_count(for_many, many, recorder, feed))
  }

  with_many.float_seconds() / with_few.float_seconds()
}

fn main() {
  for stream in Stream.all {
    for recorder in Recorder.all {
      for feed in Feed.all {
        ratio = slowdown(stream, recorder, feed)
        trial = "{stream.name}, {recorder.name}, {feed.name}"
        Console.print("{trial}: {ratio.to_fixed(1)} times as long")
        if ratio > F64(max_slowdown) { panic("an alarm's time grows with the counters") }
      }
    }
  }
}
