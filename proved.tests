import random

// A generated capacity near the limit would fill the memory.
type SmallCapacity = Int where 1 <= it <= 64

test "the laws hold when counters are often taken over" (capacity: SmallCapacity, seed: u64) {
  var rng = random.new(seed), truth = Map<Fault, Int>()
  stream = List.filled_by(300, _ => Fault(rng.below(rng.below(4 * capacity) + 1)))
  for fault in stream { truth.increment(fault) }

  summary = summarize(capacity, seed, stream[..200], stream[200..])
  estimates = summary.leaders(capacity).map(leader => leader.estimate)
  expect summary.alarms == 300 and estimates.sum(estimate => estimate.count) == 300
  for estimate in estimates {
    expect estimate.count - estimate.error <= truth[estimate.fault] <= estimate.count
    expect 0 <= estimate.error * capacity <= 300
  }

  for fault, occurred in truth {
    expect occurred * capacity <= 300 or summary.estimate(fault) is not none
  }
}
