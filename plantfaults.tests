import runtime
import sim
import tasks
import ./tests/helpers { FewCounters, FewFaults, FewShifts, few_faults }
import ./tests/strides { fibonacci_stride, inverse_stride }

fn summary_of(capacity: Capacity, faults: [Fault]) -> Summary {
  var summary = Summary.new(capacity)
  for fault in faults { summary.record(fault) }
  summary
}

// Only a large summary gets a wide table by itself.
fn summary_with_table(capacity: Capacity, seed: u64, is_narrow: Bool) -> Summary {
  var summary = Summary.new(capacity)
  summary.ranking.table = Table.new(capacity, seed, is_narrow)
  summary
}

test "an empty summary tracks nothing, not even fault 0" {
  summary = Summary.new(3)
  expect summary.alarms == 0 and summary.untracked_at_most() == 0
  expect summary.estimate(0) is none
}

test "counts are exact while every fault has a counter" {
  summary = summary_of(3, [0, u64.max_value(), 0, 7, 0, 7])
  expect summary.estimate(0) == Estimate { fault: 0, count: 3, error: 0 }
  expect summary.estimate(7) == Estimate { fault: 7, count: 2, error: 0 }
  expect summary.estimate(u64.max_value())
    == Estimate { fault: u64.max_value(), count: 1, error: 0 }
}

test "an untracked fault takes over the smallest counter, and inherits its count as error" {
  summary = summary_of(2, [10, 10, 10, 20, 20, 30])
  expect summary.estimate(10) == Estimate { fault: 10, count: 3, error: 0 }
  expect summary.estimate(20) is none
  expect summary.estimate(30) == Estimate { fault: 30, count: 3, error: 2 }
  expect summary.estimate(30)?.at_least() == 1
}

test "a single counter follows the latest fault" {
  expect summary_of(1, [1, 1, 2, 1]).estimate(1) == Estimate { fault: 1, count: 4, error: 3 }
}

test "a made-up estimate whose `at_least()` would overflow panics, and says why" {
  made_up = Estimate { fault: 1, count: Int.min_value(), error: 1 }
  sim.allow_panics(1)
  expect tasks.isolated(() => made_up.at_least()) fails tasks.StopReport { .. }
  expect runtime.last_stop()?.message == "no summary gives such an estimate"
}

fn Summary.verdicts(self, limit: Int) -> List<(Fault, Bool)> {
  @leaders(limit).map(leader => (leader.estimate.fault, leader.is_certain))
}

test "the leaders come highest first, and leave out vacant counters" {
  summary = summary_of(5, [1, 2, 2, 3, 3, 3])
  expect summary.tracked() == 3
  expect summary.verdicts(0).is_empty() and Summary.new(5).verdicts(5).is_empty()
  expect summary.verdicts(2) == [(3, true), (2, true)]
  expect summary.verdicts(99) == [(3, true), (2, true), (1, true)]
}

test "the largest Int will do for no limit" {
  expect summary_of(5, [1, 2, 2]).verdicts(Int.max_value()) == [(2, true), (1, true)]
}

test "a leader that owes its place to its error isn't certain" {
  // Fault 3 has occurred twice and inherited 2, which puts it above fault 1's real 3.
  var summary = summary_of(2, [1, 1, 1, 2, 2, 3, 3])
  expect summary.verdicts(1) == [(3, false)]

  // One more, and at worst it ties.
  summary.record(3)
  expect summary.verdicts(1) == [(3, true)]
}

test "the groups stay in order" (capacity: FewCounters, faults: List<FewFaults>) {
  var summary = Summary.new(capacity)
  for fault in faults {
    summary.record(fault)
    summary.check_groups()
    summary.check_shortcut()
  }
}

test "the shortcut counts an alarm just as the general path does" (
  capacity: FewCounters,
  faults: List<FewFaults>,
  is_narrow: Bool,
) {
  var quick = summary_with_table(capacity, 0, is_narrow), general = copy quick
  for fault in faults {
    quick.record(fault)
    general.ranking.search_and_count(fault, general.ranking.table.home_of(fault))
    expect quick.ranked() == general.ranked() and quick.ranking.table == general.ranking.table
  }
}

test "the shortcut opens for takeovers once the next group has two counters" {
  expect summary_of(5, [1]).ranking.shortcut.victim_limit == closed
  expect summary_of(5, [1, 2]).ranking.shortcut.victim_limit != closed
  expect summary_of(5, [1, 2, 1]).ranking.shortcut.victim_limit == closed
}

// Expects an open shortcut to be up to date.
fn Summary.check_shortcut(self) {
  if @ranking.shortcut.victim_limit == closed { return }
  lowest = @ranking.counters[@ranking.victim]
  expect @ranking.shortcut.victim_limit == first_rank + @capacity - 1
  expect @ranking.shortcut.next_group == @ranking.groups[lowest.group].higher
  expect @ranking.counters[no_rank].count == lowest.count
  expect @ranking.counters[@ranking.victim - 2..@ranking.victim].all(
    counter => counter.count == lowest.count + 1
  )
}

test "there are enough groups for every counter to have a different count" {
  var summary = Summary.new(each(1..=6))
  for fault in 0..summary.capacity {
    for _ in 0..=fault { summary.record(Fault(fault)) }
  }

  summary.check_groups()
  expect summary.ranking.spare_group == ring_end
}

// Walks the ring from the bottom, and expects its groups to cover the counters exactly.
fn Summary.check_groups(self) {
  var seen = Set<GroupId>(), end = first_rank + @capacity, id = @ranking.groups[ring_end].higher
  expect @ranking.counters[end] == floor and @ranking.counters[first_rank - 1] == ceiling
  while id != ring_end {
    front = if seen.is_empty() { @ranking.victim } else { @ranking.groups[id].front }
    count = @ranking.counters[front].count
    expect not seen.has(id) and front < end and count > @ranking.counters[end].count
    expect @ranking.counters[front..end].all(
      counter => counter.group == id and counter.count == count
    )

    seen.add(id)
    (end, id) = (front, @ranking.groups[id].higher)
  }

  expect end == first_rank

  // Every other group is spare, so none has leaked.
  id = @ranking.spare_group
  while id != ring_end {
    expect not seen.has(id)
    seen.add(id)
    id = @ranking.groups[id].higher
  }

  expect seen.size == @capacity
}

test "a batch is counted just as its alarms are one by one" (
  capacity: FewCounters,
  pattern: List<FewFaults>,
) {
  size = each(0, 1, lookahead - 1, lookahead, lookahead + 1, 3 * lookahead + 5)
  faults = pattern + List.filled_by(size, at => Fault(at * at % 11))
  var summary = Summary.new(capacity)
  summary.record_all(pattern)
  summary.record_all(faults[pattern.size..])
  expect_same_state(summary, summary_of(capacity, faults))
}

test "a cleared summary is just like a new one" (
  capacity: FewCounters,
  faults: List<FewFaults>,
  seed: u64,
  is_narrow: Bool,
) {
  var summary = summary_with_table(capacity, seed, is_narrow)
  summary.record_all(faults)
  summary.clear()
  expect_same_state(summary, summary_with_table(capacity, seed, is_narrow))
}

// This compares every field that exists at run time. The proof-only ones rule out `==`.
fn expect_same_state(one: Summary, other: Summary) {
  (left, right) = (one.ranking, other.ranking)
  expect one.capacity == other.capacity and one.alarms == other.alarms
  expect left.counters == right.counters and left.victim == right.victim
  expect left.groups == right.groups and left.spare_group == right.spare_group
  expect left.table == right.table and left.shortcut == right.shortcut
}

// Chance seldom gives two faults one home, so this picks a few that share three homes. Those are
// the last three, so that probes run into each other and on past the homes.
fn Summary.colliding_faults(self) -> List<Fault> {
  last_home = 1 << (64 - @ranking.table.shift)
  var faults = List<Fault>(), fault = Fault(0)
  while faults.size < few_faults {
    if @ranking.table.home_of(fault) == last_home - faults.size % 3 { faults.push(fault) }
    fault += 1
  }

  faults
}

test "faults that share a home are counted as if they didn't" (
  capacity: FewCounters,
  picks: List<FewFaults>,
  seed: u64,
  is_narrow: Bool,
) {
  var crowded = summary_with_table(capacity, seed, is_narrow), roomy = Summary.new(capacity)
  faults = crowded.colliding_faults()
  for pick in picks {
    crowded.record(faults[Int(pick)])
    roomy.record(pick)
    crowded.check_table()
    for at, fault in faults {
      expected = roomy.estimate(Fault(at)).map(estimate => Estimate { ..estimate, fault })
      expect crowded.estimate(fault) == expected
    }
  }
}

// If the factor changes, this fails, since the strides would no longer be the hard ones.
test "the strides undo one multiplication by the hash's factor" {
  expect inverse_stride *% hash_factor == 1
  expect fibonacci_stride *% hash_factor > u64.max_value() - u64.max_value() / 1_000_000
}

test "codes that follow a pattern don't make long probes" {
  stride: u64 = each(1, 1000, 1 << 16, 1 << 32, 1 << 52, fibonacci_stride, inverse_stride)
  var summary = Summary.new(4096, each(0, 1, u64.max_value()))
  for n in 0..4096 { summary.record(u64(n) *% stride) }
  expect summary.probe_lengths().all(length => length <= 6)
}

// An alarm's only loops are its probes, which walk the used slots from its fault's home and from
// its victim's slot. So this limits its work without a clock, by the same numbers for every
// capacity.
test "probes stay short through takeovers, however many counters there are" {
  // With a power of two above 2^46, the codes would wrap around and repeat.
  stride: u64 = each(1, 1000, 1 << 16, 1 << 32, 1 << 46, fibonacci_stride, inverse_stride)
  var summary = Summary.new(each(16, 512, 4096, max_narrow_capacity + 1))
  alarms = max(3 * summary.capacity, 20_000)
  var total = 0, longest = 0
  for n in 0..alarms {
    // Every fourth alarm repeats an earlier fault, so that counters trade places too.
    fault = u64(if n % 4 == 3 { max(n - summary.capacity / 2 - 1, 0) } else { n }) *% stride
    used = summary.ranking.used_slots_in_reach(fault)
    (total, longest) = (total + used, max(longest, used))
    summary.record(fault)
  }

  expect total <= alarms and longest <= 12
  expect summary.ranked().count(counter => counter.error > 0) > summary.capacity / 2
}

// Returns how many used slots an alarm's probes could visit, apart from its victim's own.
fn Ranking.used_slots_in_reach(self, fault: Fault) -> Int {
  @table.run_from(@table.home_of(fault)) + @table.run_from(slot_of(@counters[@victim].entry) + 1)
}

fn Table.run_from(self, start: Slot) -> Int {
  var slot = start
  while @get(slot) != no_rank { slot += 1 }
  Int(slot - start)
}

test "faults that collide under one seed are spread out by another" {
  faults = Summary.new(100).colliding_faults()
  var summary = Summary.new(100, seed: 0x1234_5678_9abc_def0)
  for fault in faults { summary.record(fault) }
  expect summary.probe_lengths().all(length => length <= 2)
}

test "the last slot of the largest summary can be numbered, and marked" {
  expect max_capacity == 252_645_135
  expect max_homes + max_capacity < passed_mark
}

// No test could record this many, so it starts just short of the limit.
test "the highest count that's allowed stays below the ceiling" {
  var summary = summary_of(1, [7])
  summary.alarms = max_alarms - 2
  summary.ranking.counters[first_rank].count = max_alarms - 2
  summary.record(each(7, 8))
  summary.record_all([8])
  summary.check_groups()
  expect summary.estimate(8)?.count == max_alarms and summary.alarms == 9_223_372_036_854_775_805
}

test "a table is narrow for as long as its last rank fits" {
  capacity = each(max_narrow_capacity, max_narrow_capacity + 1)
  var summary = Summary.new(capacity)
  expect summary.ranking.table.wide.is_empty() == (first_rank + capacity - 1 <= u16.max_value())

  summary.record_all(List.filled_by(capacity, at => Fault(at)))
  last = Fault(capacity - 1)
  expect summary.estimate(last) == Estimate { fault: last, count: 1, error: 0 }
}

// Returns how many slots a lookup reads to find each tracked fault.
fn Summary.probe_lengths(self) -> List<Int> {
  @ranked().map(counter => Int(slot_of(counter.entry) - @ranking.table.home_of(counter.fault)) + 1)
}

// Expects the table to hold just the tracked faults, with a mark on each that a lookup has to pass.
fn Summary.check_table(self) {
  for at, counter in @ranked() {
    slot = slot_of(counter.entry)
    expect @ranking.table.get(slot) == first_rank + at
      and @ranking.table.home_of(counter.fault) <= slot
    for passed in @ranking.table.home_of(counter.fault)..slot {
      rank = @ranking.table.get(Slot(passed))
      expect rank != no_rank and @ranking.counters[rank].entry >= passed_mark
    }
  }

  in_narrow = @ranking.table.narrow.count(rank => rank != no_rank)
  expect in_narrow + @ranking.table.wide.count(rank => rank != no_rank) == @tracked()
}

test "each shift that a log keeps is just like a new summary of its alarms" (
  capacity: FewCounters,
  kept: FewShifts,
  shifts: List<List<FewFaults>>,
) {
  var log = ShiftLog.new(capacity, kept)
  for at, faults in shifts {
    log.record_all(faults[..faults.size / 2])
    for fault in faults[faults.size / 2..] { log.record(fault) }

    latest = shifts[..at + 1].last_items(kept)
    expect log.open_shift == at + 1 and log.oldest_shift() == at + 2 - latest.size
    for place, summary in log.summaries.last_items(latest.size) {
      expect_same_state(summary, summary_of(capacity, latest[place]))
    }

    log.end_shift()
  }

  expect log.alarms == shifts.sum(faults => faults.size)
}

// No answer would show that a shift had lost the seed, and with it its defense against chosen
// codes.
test "every shift uses the log's seed" (seed: u64) {
  var log = ShiftLog.new(2, 3, seed)
  log.end_shift()
  expect log.summaries.all(summary => summary.ranking.table.seed == seed)
}
