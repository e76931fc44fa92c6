// Checks the rules in NOTES.md from outside the package, after every alarm.
import plantfaults { Capacity, Estimate, Fault, Summary }
import random
import ./helpers { FewCounters, FewFaults }

// Space-Saving as SPEC.md words it, in a list that's searched from the start. Unlike plain.stet's
// OrderedSummary, it keeps its counters in no order, so it allows any way of breaking a tie.
type UnorderedSummary { capacity: Int, counters: List<Estimate> = [] }

// Any smallest counter may be taken over, so `is_dropped` says which one the real summary chose.
fn UnorderedSummary.record(edit self, fault: Fault, is_dropped: fn(Fault) -> Bool) {
  if @counters.find_where(counter => counter.fault == fault) is some(at) {
    @counters[at].count += 1
  } else if @counters.size < @capacity {
    @counters.push(Estimate { fault, count: 1, error: 0 })
  } else {
    at = @counters.find_where(counter => is_dropped(counter.fault)) else panic("none was dropped")
    inherited = @counters[at].count
    expect @counters.all(counter => counter.count >= inherited)
    @counters[at] = Estimate { fault, count: inherited + 1, error: inherited }
  }
}

// A summary, beside the plain version and the true count of each fault.
type Trial { summary: Summary, plain: UnorderedSummary, truth: Map<Fault, Int>, alarms: Int }

fn Trial.new(capacity: Capacity) -> Trial {
  Trial {
    summary: Summary.new(capacity),
    plain: UnorderedSummary { capacity },
    truth: Map(),
    alarms: 0,
  }
}

fn Trial.record(edit self, fault: Fault) {
  @summary.record(fault)
  @plain.record(fault, other => @summary.estimate(other) is none)
  @truth.increment(fault)
  @alarms += 1

  @check_against_plain()
  @check_against_truth()
  for limit in [0, 1, 2, @plain.capacity - 1, @plain.capacity, @plain.capacity + 1] {
    @check_leaders(limit, 0)
  }
}

fn Trial.check_against_plain(self) {
  for fault, _ in @truth {
    expect @summary.estimate(fault) == @plain.counters.first_where(each => each.fault == fault)
  }

  is_full = @plain.counters.size == @plain.capacity
  smallest = if is_full { @plain.counters.map(each => each.count).min() } else { some(0) }
  expect @summary.untracked_at_most() == smallest and @summary.tracked() == @plain.counters.size
}

fn Trial.check_against_truth(self) {
  var total = 0
  for fault, occurred in @truth {
    if @summary.estimate(fault) is some(estimate) {
      expect estimate.count - estimate.error <= occurred <= estimate.count
      expect 0 <= estimate.error <= @summary.untracked_at_most()
      total += estimate.count
    } else {
      expect occurred * @plain.capacity <= @alarms
      expect occurred <= @summary.untracked_at_most()
    }
  }

  expect total == @alarms and @summary.alarms == @alarms
  expect @summary.untracked_at_most() * @plain.capacity <= @alarms
}

fn Trial.check_leaders(self, limit: Int, minimum: Int) {
  leaders = @summary.leaders(limit, minimum)
  if minimum == 0 { expect @summary.leaders(limit) == leaders }

  remaining = @plain.counters.filter(each => each.count - each.error >= minimum)
  highest_counts = remaining.map(each => each.count).sorted().reversed()
  expect leaders.map(leader => leader.estimate.count) == highest_counts.first_items(limit)

  listed = Set.of(leaders.map(leader => leader.estimate.fault))
  expect listed.size == leaders.size

  // The most that an unlisted fault has really occurred, and the most that the summary allows for.
  var real_rival = 0, possible_rival = @summary.untracked_at_most()
  for fault, occurred in @truth {
    if listed.has(fault) { continue }
    real_rival = max(real_rival, occurred)
    if @summary.estimate(fault) is some(rival) { possible_rival = max(possible_rival, rival.count) }
  }

  for leader in leaders {
    Estimate { fault, count, error } = leader.estimate
    expect remaining.has(leader.estimate) and @truth[fault] >= minimum
    expect leader.is_certain == (count - error >= possible_rival)
    if leader.is_certain { expect @truth[fault] >= real_rival }
  }
}

test "the rules hold when a few faults keep coming back" (
  capacity: FewCounters,
  faults: List<FewFaults>,
) {
  var trial = Trial.new(capacity)
  for fault in faults { trial.record(fault) }
}

test "the rules hold for any codes" (capacity: FewCounters, faults: List<Fault>) {
  var trial = Trial.new(capacity)
  for fault in faults + faults { trial.record(fault) }
}

type AnyLimit = Int where it >= 0

test "the leaders are right for any limit that isn't negative" (
  capacity: FewCounters,
  faults: List<FewFaults>,
  limit: AnyLimit,
) {
  var trial = Trial.new(capacity)
  for fault in faults { trial.record(fault) }
  trial.check_leaders(limit, 0)
}

test "the leaders are right for every minimum, and ties keep their order" (
  capacity: FewCounters,
  faults: List<FewFaults>,
) {
  var trial = Trial.new(capacity)
  for fault in faults { trial.record(fault) }

  ranking = trial.summary.leaders(capacity).map(leader => leader.estimate)
  for minimum in 0..=faults.size + 1 {
    for limit in 0..=capacity + 1 {
      trial.check_leaders(limit, minimum)
      expect trial.summary.leaders(limit, minimum).map(leader => leader.estimate)
        == ranking.filter(each => each.at_least() >= minimum).first_items(limit)
    }
  }
}

fn try_every_stream(trial: Trial, length: Int) {
  if length == 0 { return }
  for fault in 0..4 {
    var longer = copy trial
    longer.record(Fault(fault))
    try_every_stream(longer, length - 1)
  }
}

test "the rules hold for every stream of seven alarms from four faults" {
  try_every_stream(Trial.new(each(1..=4)), 7)
}

test "the rules hold over a long stream whose common faults change" {
  var trial = Trial.new(each(5, 24)), rng = random.new(1)
  for alarm in 0..3000 {
    rarity = rng.below(rng.below(60) + 1)
    trial.record(Fault((alarm / 500 * 10 + rarity) % 60))
  }
}

test "a fault that's just over its share is kept, whether it comes first, last or in between" {
  // Fault 0 has 11 of the 43 alarms, and 43 / 4 is 10.75.
  start = each(0, 16, 32)
  var trial = Trial.new(4)
  for other in 0..start { trial.record(Fault(other + 1)) }
  for _ in 0..11 { trial.record(0) }
  for other in start..32 { trial.record(Fault(other + 1)) }
  expect trial.summary.estimate(0) is not none
}
