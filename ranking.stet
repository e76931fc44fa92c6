// The counters behind a Summary, and the general way to count an alarm.

part of plantfaults

// An index into Ranking.counters, which holds a ceiling, the stand-in, another ceiling, the real
// counters and a floor.
type Rank = u32

// What an empty slot of the table holds. The counter there is a stand-in (shortcut.stet).
const no_rank: Rank = 1

// The rank of the highest count.
const first_rank: Rank = 3

// One can be added to any count, so the shortcut needs no test for overflow.
type Count = Int where it < Int.max_value()

// One whose count is 0 is vacant, and has no fault yet.
type Counter {
  fault: Fault = 0,
  count: Count = 0,
  error: Int = 0,
  group: GroupId = ring_end,
  entry: Entry = no_slot,
}

// With these, the stand-in and every real counter have a neighbor on both sides.
const ceiling = Counter { count: Int.max_value() - 1 }
const floor = Counter { count: -1 }

spec fn floor_rank(counters: [Counter]) -> Int { counters.size - 1 }

fn Counter.estimate(self) -> Estimate { Estimate { fault: @fault, count: @count, error: @error } }

// No list here changes its size after `new`. This is a type of its own because its methods each do
// part of a change, and a claim on Summary would have to hold between them.
type Ranking {
  counters: List<Counter>,  // from the highest count to the lowest
  victim: Rank,             // the lowest group's front, which is the next counter to be taken over
  groups: List<Group>,
  spare_group: GroupId,          // the first of the unused groups
  spares: ProofOnly<List<Int>>,  // all of those, from the last to the first
  table: Table,
  shortcut: Shortcut,
}

fn Ranking.new(capacity: Capacity, seed: u64) -> Ranking {
  claim result.is_sound() and result.rows() == model.replay(capacity, [])

  var ranking = Ranking {
    counters: List.filled(first_rank + capacity + 1, Counter {}),
    victim: first_rank,

    // No group in use is empty, so one for each counter is enough.
    groups: List.filled(capacity + 1, Group {}),
    spare_group: ring_end,
    spares: proof_only([]),
    table: Table.new(capacity, seed, capacity <= max_narrow_capacity),
    shortcut: Shortcut {},
  }

  ranking.vacate_counters(capacity)
  ranking
}

// Puts everything but the table, which has to be empty already, as it is before the first alarm.
fn Ranking.vacate_counters(edit self, capacity: Capacity) {
  proved require @counters.size == first_rank + capacity + 1 and @groups.size == capacity + 1
  proved require @table.serves(capacity)
  proved require every slot in 0..@table.slots() { @table.at(slot) == no_rank }
  claim never panics
  claim @is_sound() and @rows() == model.replay(capacity, [])

  @counters.fill(Counter { group: first_group })
  @counters[..first_rank].fill(ceiling)
  @counters[no_rank] = Counter {}
  @counters[first_rank + capacity] = floor
  prove every end in first_rank..first_rank + capacity {
    ties_before(@counters, end) == end - first_rank
  }

  @victim = first_rank
  @spare_group = reset_groups(edit @groups)
  @spares = proof_only(range_list(0, capacity - 1).map(at => capacity - at))
  @shortcut = Shortcut {}
}

// Counts any alarm, without the shortcut.
fn Ranking.search_and_count(edit self, fault: Fault, home: Slot) {
  proved require @is_ready_for(fault, home)
  claim never panics
  claim @has_counted(fault, old self)

  rank = @find(fault, home) else return @take_over(fault, home)
  proof model.alarm_is_a_hit(@rows(), fault, rank - first_rank)
  @promote(rank)
}

// Counts an alarm whose fault isn't tracked.
fn Ranking.take_over(edit self, fault: Fault, home: Slot) {
  proved require @is_ready_for(fault, home) and every row in @rows() { not row.tracks(fault) }
  claim never panics
  claim @has_counted(fault, old self)

  rank = @victim
  proof front_is_the_models(@counters, rank, floor_rank(@counters) - 1)
  proof model.alarm_is_a_takeover(@rows(), fault, rank - first_rank)

  @leave_table(@counters[rank].entry)
  spec without_victim = @counters
  @counters[rank].fault = fault
  @counters[rank].error = @counters[rank].count
  proof table_stays_sound(@table, without_victim, @counters)
  @enter_table(rank, home)

  proof groups_stay_sound(old self, self)
  prove @table.lists_tracked(@counters, rank)
  prove @rows() == model.taken_over(old @rows(), rank - first_rank, fault)
  @promote(rank)
}
