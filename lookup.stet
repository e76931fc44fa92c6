// Finds a fault's counter, by a sparse hash table of ranks with linear probing.
//
// A noisy plant takes over a counter on half of its alarms, so leaving the table has to be cheap. A
// counter remembers its slot, and whether another fault has had to probe past it. Nearly always
// none has, and it leaves by emptying that slot, without a search or a hash.

part of plantfaults

// An index into the table.
type Slot = u32

// A vacant counter's slot. No fault belongs there, so emptying it does no harm.
const no_slot: Slot = 0

// A counter's slot, plus `passed_mark` if a lookup may have to go past it.
type Entry = u32

const passed_mark: Entry = 1 << 31

inline fn slot_of(entry: Entry) -> Slot {
  claim result == unmarked(entry)

  entry & ~passed_mark
}

// The slots where a lookup can start are called homes. They follow no_slot, and their number is a
// power of two. After them there's a slot for each counter, so a probe never has to wrap around.
//
// The ranks take 16 bits each if they all fit, and otherwise 32. The other list is empty.
type Table { narrow: List<NarrowRank>, wide: List<Rank>, shift: Shift, seed: u64 }

// How many of a hash's bits aren't needed to choose a home.
type Shift = Int where 34 <= it < 64

type NarrowRank = u16 where it >= no_rank

// The most counters that a narrow table can serve.
const max_narrow_capacity = Int(u16.max_value()) + 1 - first_rank

// The homes take up to this many bytes for each counter, so an untracked fault nearly always meets
// an empty one. With half as many, the plant's alarms took 5% longer, and more gained nothing.
const home_bytes_per_counter = 84

// This keeps every slot below passed_mark, and leaves the largest summary four homes a counter.
const max_homes = 1 << 30

fn Table.new(capacity: Capacity, seed: u64, is_narrow: Bool) -> Table {
  claim if capacity <= max_narrow_capacity or not is_narrow { result.serves(capacity) }
  claim every slot in 0..result.slots() { result.at(slot) == no_rank }

  rank_bytes = if is_narrow { 2 } else { 4 }
  bits = min(capacity * home_bytes_per_counter / rank_bytes, max_homes).bit_width() - 1
  slots = 1 + (1 << bits) + capacity
  Table {
    narrow: List.filled(if is_narrow { slots } else { 0 }, NarrowRank(no_rank)),
    wide: List.filled(if is_narrow { 0 } else { slots }, no_rank),
    shift: 64 - bits,
    seed,
  }
}

fn Table.clear(edit self) {
  claim @has_shape_of(old self)
  claim every slot in 0..@slots() { @at(slot) == no_rank }

  @narrow.fill(NarrowRank(no_rank))
  @wide.fill(no_rank)
}

// 2^64 divided by the golden ratio, which spreads consecutive codes evenly.
const hash_factor: u64 = 0x9e37_79b9_7f4a_7c15

// One multiplication isn't enough, since it crowds codes that are certain distances apart into a
// few slots. tests/strides.stet has two such distances.
inline fn hash_of(fault: Fault, seed: u64) -> u64 {
  seeded = fault ^ seed
  ((seeded *% hash_factor) ^ seeded.mul_high(hash_factor)) *% hash_factor
}

// Returns the slot where a lookup of the fault starts.
inline fn Table.home_of(self, fault: Fault) -> Slot {
  claim result == @home(fault)

  Slot(hash_of(fault, @seed) >> @shift) + 1
}

inline fn Table.is_narrow_at(self, slot: Slot) -> Bool { slot < @narrow.size }

inline fn Table.get(self, slot: Slot) -> Rank {
  claim result == @at(slot)

  if @is_narrow_at(slot) { Rank(@narrow[slot]) } else { @wide[slot] }
}

inline fn Table.set(edit self, slot: Slot, rank: Rank) {
  claim @has_shape_of(old self) and @at(slot) == rank
  claim every other in 0..@slots() { other == slot or @at(other) == (old self).at(other) }

  if @is_narrow_at(slot) { @narrow[slot] = NarrowRank(rank) } else { @wide[slot] = rank }
}

inline fn Table.prefetch(self, slot: Slot) {
  if @is_narrow_at(slot) { @narrow.prefetch(slot) } else { @wide.prefetch(slot) }
}

inline fn Ranking.find(self, fault: Fault, home: Slot) -> Rank? {
  proved require @table.is_sound(@counters) and home == @table.home(fault)
  claim never panics
  claim terminates
  claim if result is some(rank) {
    @table.lists(@counters, rank) and @counters[rank].fault == fault
  } else {
    every rank in 0..@counters.size {
      if @table.lists(@counters, rank) { @counters[rank].fault != fault }
    }
  }

  var slot = home
  while @table.get(slot) != no_rank {
    invariant every passed in Int(home)..Int(slot) {
      @table.at(passed) != no_rank and @counters[@table.at(passed)].fault != fault
    }

    decreases @table.slots() - slot

    rank = @table.get(slot)
    if @counters[rank].fault == fault { return rank }
    slot += 1
  }

  none
}

// Puts a counter in the first empty slot from its fault's home.
inline fn Ranking.enter_table(edit self, rank: Rank, home: Slot) {
  proved require @table.is_sound(@counters) and first_rank <= rank < floor_rank(@counters)
  proved require not @table.lists(@counters, rank) and home == @table.home(@counters[rank].fault)
  claim never panics
  claim terminates
  claim @table.has_shape_of(old @table) and only_entries_differ(@counters, old @counters)
  claim @table.is_sound(@counters)
  claim every other in 0..@counters.size {
    if other == rank or old @table.lists(@counters, other) {
      @table.lists(@counters, other)
    } else {
      @counters[other].entry == old @counters[other].entry
    }
  }

  proof room_remains(@table, @counters, rank)
  var slot = home
  while @table.get(slot) != no_rank {
    invariant home <= slot < @table.slots() and only_entries_differ(@counters, old @counters)
    invariant every other in 0..@counters.size {
      @counters[other].entry == old @counters[other].entry
        or (old @table.lists(@counters, other)
          and @counters[other].entry == old @counters[other].slot() + passed_mark)
    }

    invariant every passed in Int(home)..Int(slot) { @table.is_marked(@counters, passed) }
    decreases @table.slots() - slot

    @counters[@table.get(slot)].entry |= passed_mark
    slot += 1
  }

  @table.set(slot, rank)
  @counters[rank].entry = slot
}

// Takes a counter out of the table. Those that probed past it move back, to stay within reach.
inline fn Ranking.leave_table(edit self, entry: Entry) {
  spec leaving = (old @table).at(unmarked(entry))

  proved require @table.is_sound(@counters)
  proved require entry == no_slot or (leaving != no_rank and @counters[leaving].entry == entry)
  claim never panics
  claim terminates
  claim @table.has_shape_of(old @table) and only_entries_differ(@counters, old @counters)
  claim @table.is_sound(@counters)
  claim every rank in 0..@counters.size {
    if rank != leaving and old @table.lists(@counters, rank) {
      @table.lists(@counters, rank)
    } else {
      not @table.lists(@counters, rank) and @counters[rank].entry == old @counters[rank].entry
    }
  }

  var hole = slot_of(entry), slot = hole + 1
  while entry >= passed_mark and @table.get(slot) != no_rank {
    invariant hole < slot < @table.slots()
    invariant @table.is_sound_around(@counters, hole)
    invariant every other in 0..@counters.size {
      is_listed = @table.lists(@counters, other) and @counters[other].slot() != hole
      if other != leaving and old @table.lists(@counters, other) {
        is_listed
      } else {
        not is_listed and @counters[other].entry == old @counters[other].entry
      }
    }

    // Only the slots that are still to come may need the hole.
    invariant every later in hole + 1..@table.slots() {
      if @table.passes(@counters, later, hole) { entry >= passed_mark and later >= slot }
    }

    decreases @table.slots() - slot

    rank = @table.get(slot)
    if @table.home_of(@counters[rank].fault) <= hole {
      @move_back(rank, slot, hole)
      hole = slot
    }

    slot += 1
  }

  @table.set(hole, no_rank)
}

// Moves a counter from its slot into the hole, so that its slot becomes the hole.
inline fn Ranking.move_back(edit self, rank: Rank, slot: Slot, hole: Slot) {
  proved require @table.is_sound_around(@counters, hole) and hole < slot < @table.slots()
  proved require rank == @table.at(slot) and @table.passes(@counters, slot, hole)
  proved require every between in hole + 1..Int(slot) {
    not @table.passes(@counters, between, hole)
  }

  claim never panics
  claim @table.has_shape_of(old @table) and only_entries_differ(@counters, old @counters)
  claim @table.is_sound_around(@counters, slot)
  claim @table.at(hole) == rank and @counters[rank].slot() == hole
  claim every other in 0..@table.slots() {
    other == hole or @table.at(other) == old @table.at(other)
  }

  claim every other in 0..@counters.size {
    other == rank or @counters[other] == old @counters[other]
  }

  @table.set(hole, rank)
  @counters[rank].entry = if @table.get(slot + 1) == no_rank { hole } else { hole | passed_mark }
}
