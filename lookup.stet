// Finds a fault's counter, by a sparse hash table of ranks with linear probing.
//
// A noisy plant takes over a counter on half of its alarms, so leaving the table has to be cheap. A
// counter remembers its slot, and whether another fault has had to probe past it. Nearly always
// none has, and it leaves by emptying that slot, without a search or a hash.

part of plantfaults

// An index into the table.
type Slot = u32

// A vacant counter's slot. No fault belongs there, so emptying it does no harm.
const no_slot: Slot = 0

// A counter's slot, plus `passed_mark` if a lookup may have to go past it.
type Entry = u32

const passed_mark: Entry = 1 << 31

inline fn slot_of(entry: Entry) -> Slot { entry & ~passed_mark }

// The slots where a lookup can start are called homes. They follow no_slot, and their number is a
// power of two. After them there's a slot for each counter, so a probe never has to wrap around.
//
// The ranks take 16 bits each if they all fit, and otherwise 32. The other list is empty.
type Table {
  narrow: List<NarrowRank>,
  wide: List<Rank>,
  shift: Int where 34 <= it < 64,  // how many of a hash's bits aren't needed to choose a home
  seed: u64,
}

type NarrowRank = u16 where it >= no_rank

// The most counters that a narrow table can serve.
const max_narrow_capacity = Int(u16.max_value()) + 1 - first_rank

// The homes take up to this many bytes for each counter, so an untracked fault nearly always meets
// an empty one. With half as many, the plant's alarms took 5% longer, and more gained nothing.
const home_bytes_per_counter = 84

// This keeps every slot below passed_mark, and leaves the largest summary four homes a counter.
const max_homes = 1 << 30

fn Table.new(capacity: Capacity, seed: u64, is_narrow: Bool) -> Table {
  rank_bytes = if is_narrow { 2 } else { 4 }
  bits = min(capacity * home_bytes_per_counter / rank_bytes, max_homes).bit_width() - 1
  slots = 1 + (1 << bits) + capacity
  Table {
    narrow: List.filled(if is_narrow { slots } else { 0 }, NarrowRank(no_rank)),
    wide: List.filled(if is_narrow { 0 } else { slots }, no_rank),
    shift: 64 - bits,
    seed,
  }
}

// Returns the slot where a lookup of the fault starts. One multiplication isn't enough, since it
// crowds codes that are certain distances apart into a few slots.
inline fn Table.home_of(self, fault: Fault) -> Slot {
  factor: u64 = 0x9e37_79b9_7f4a_7c15
  seeded = fault ^ @seed
  hash = ((seeded *% factor) ^ seeded.mul_high(factor)) *% factor
  Slot(hash >> @shift) + 1
}

inline fn Table.is_narrow_at(self, slot: Slot) -> Bool { slot < @narrow.size }

inline fn Table.get(self, slot: Slot) -> Rank {
  if @is_narrow_at(slot) { Rank(@narrow[slot]) } else { @wide[slot] }
}

inline fn Table.set(edit self, slot: Slot, rank: Rank) {
  if @is_narrow_at(slot) { @narrow[slot] = NarrowRank(rank) } else { @wide[slot] = rank }
}

inline fn Table.prefetch(self, slot: Slot) {
  if @is_narrow_at(slot) { @narrow.prefetch(slot) } else { @wide.prefetch(slot) }
}

inline fn Ranking.find(self, fault: Fault, home: Slot) -> Rank? {
  var slot = home
  while @table.get(slot) != no_rank {
    rank = @table.get(slot)
    if @counters[rank].fault == fault { return rank }
    slot += 1
  }

  none
}

// Puts a counter in the first empty slot from its fault's home.
inline fn Ranking.enter_table(edit self, rank: Rank, home: Slot) {
  var slot = home
  while @table.get(slot) != no_rank {
    @counters[@table.get(slot)].entry |= passed_mark
    slot += 1
  }

  @table.set(slot, rank)
  @counters[rank].entry = slot
}

// Takes a counter out of the table. Those that probed past it move back, to stay within reach.
inline fn Ranking.leave_table(edit self, entry: Entry) {
  var hole = slot_of(entry), slot = hole + 1
  while entry >= passed_mark and @table.get(slot) != no_rank {
    rank = @table.get(slot)
    if @table.home_of(@counters[rank].fault) <= hole {
      @table.set(hole, rank)
      @counters[rank].entry = if @table.get(slot + 1) == no_rank {
        hole
      } else {
        hole | passed_mark
      }

      hole = slot
    }

    slot += 1
  }

  @table.set(hole, no_rank)
}
