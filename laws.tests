import random

// Generated calls seldom have more faults than counters, so this gives the claims some that do.
test "the laws hold when counters are often taken over" (capacity: SmallCapacity, seed: u64) {
  var rng = random.new(seed)
  stream = List.filled_by(300, _ => Fault(rng.below(rng.below(4 * capacity) + 1)))
  expect summarize(capacity, seed, stream[..200], stream[200..]).alarms == 300
}
