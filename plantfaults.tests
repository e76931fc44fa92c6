fn summary_of(capacity: Capacity, faults: [Fault]) -> Summary {
  var summary = Summary.new(capacity)
  for fault in faults { summary.record(fault) }
  summary
}

test "an empty summary tracks nothing, not even fault 0" {
  summary = Summary.new(3)
  expect summary.alarms == 0 and summary.untracked_at_most() == 0
  expect summary.estimate(0) is none
}

test "counts are exact while every fault has a counter" {
  summary = summary_of(3, [0, u64.max_value(), 0, 7, 0, 7])
  expect summary.estimate(0) == Estimate { fault: 0, count: 3, error: 0 }
  expect summary.estimate(7) == Estimate { fault: 7, count: 2, error: 0 }
  expect summary.estimate(u64.max_value())
    == Estimate { fault: u64.max_value(), count: 1, error: 0 }
}

test "an untracked fault takes over the smallest counter, and inherits its count as error" {
  summary = summary_of(2, [10, 10, 10, 20, 20, 30])
  expect summary.estimate(10) == Estimate { fault: 10, count: 3, error: 0 }
  expect summary.estimate(20) is none
  expect summary.estimate(30) == Estimate { fault: 30, count: 3, error: 2 }
  expect summary.estimate(30)?.at_least() == 1
}

test "a single counter follows the latest fault" {
  expect summary_of(1, [1, 1, 2, 1]).estimate(1) == Estimate { fault: 1, count: 4, error: 3 }
}

// With so few, generated alarms often repeat a fault and often find every counter taken.
type FewCounters = Int where 1 <= it <= 6
type FewFaults = u64 where it < 10

test "the groups stay in order" (capacity: FewCounters, faults: List<FewFaults>) {
  var summary = Summary.new(capacity)
  for fault in faults {
    summary.record(fault)
    summary.check_groups()
  }
}

test "there are enough groups for every counter to have a different count" {
  var summary = Summary.new(each(1..=6))
  for fault in 0..summary.capacity {
    for _ in 0..=fault { summary.record(Fault(fault)) }
  }

  summary.check_groups()
  expect summary.spare_group == ring_end
}

// Walks the ring from the top, and expects its groups to cover the ranking exactly.
fn Summary.check_groups(self) {
  var seen = Set<GroupId>(), rank = 0, higher = ring_end, id = @groups[ring_end].lower
  while id != ring_end {
    group = @groups[id]
    expect not seen.has(id) and group.higher == higher and group.size > 0 and group.front == rank
    expect higher == ring_end or group.count < @groups[higher].count
    for _ in 0..group.size {
      counter = @counters[@ranking[rank]]
      expect counter.group == id and counter.rank == rank
      rank += 1
    }

    seen.add(id)
    (higher, id) = (id, group.lower)
  }

  expect rank == @capacity and @lowest_group() == higher

  // Every other group is spare, so none has leaked.
  id = @spare_group
  while id != ring_end {
    expect not seen.has(id)
    seen.add(id)
    id = @groups[id].higher
  }

  expect seen.size == @capacity
}
