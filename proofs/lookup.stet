// What the lookup keeps true of the table and the counters' entries.

part of plantfaults

spec fn Table.slots(self) -> Int { @narrow.size + @wide.size }

spec fn homes_for(shift: Shift) -> Int {
  opaque

  claim 2 <= result <= max_homes

  1 << (64 - shift)
}

// The proofs need nothing of the hash but its range, so they hold however the faults collide.
spec fn home_for(fault: Fault, seed: u64, shift: Shift) -> Int {
  opaque

  claim 1 <= result <= homes_for(shift) by {
    unfold homes_for(shift)
    cases shift
  }

  Int(hash_of(fault, seed) >> shift) + 1
}

spec fn Table.home(self, fault: Fault) -> Int { home_for(fault, @seed, @shift) }

spec fn Table.at(self, slot: Int) -> Int {
  if 0 <= slot < @narrow.size {
    Int(@narrow[slot])
  } else if 0 <= slot < @wide.size {
    Int(@wide[slot])
  } else {
    Int(no_rank)
  }
}

spec fn Table.serves(self, capacity: Int) -> Bool {
  1 <= capacity <= max_capacity
    and @slots() == 1 + homes_for(@shift) + capacity
    and (@narrow.size == 0 or (@wide.size == 0 and capacity <= max_narrow_capacity))
}

spec fn Table.has_shape_of(self, other: Table) -> Bool {
  @narrow.size == other.narrow.size
    and @wide.size == other.wide.size
    and @shift == other.shift
    and @seed == other.seed
}

spec fn Table.is_sound(self, counters: [Counter]) -> Bool { @is_sound_around(counters, no_slot) }

// The last slot is always empty, which is what stops every probe inside the table. While a counter
// is leaving, there's a hole, whose contents are out of date.
spec fn Table.is_sound_around(self, counters: [Counter], hole: Int) -> Bool {
  @serves(floor_rank(counters) - first_rank)
    and @at(no_slot) == no_rank
    and @at(@slots() - 1) == no_rank
    and @agrees_with(counters, hole)
    and @has_clear_paths(counters, hole)
}

// A slot that's in use names a real counter, which names it too, and isn't before that one's home.
spec fn Table.agrees_with(self, counters: [Counter], hole: Int) -> Bool {
  every slot in 0..@slots() {
    rank = @at(slot)
    if rank != no_rank and slot != hole {
      first_rank <= rank < floor_rank(counters)
        and counters[rank].slot() == slot
        and @home(counters[rank].fault) <= slot
    }
  }
}

// Each slot between a fault's home and its own slot is in use and marked, apart from the hole.
spec fn Table.has_clear_paths(self, counters: [Counter], hole: Int) -> Bool {
  every slot in 0..@slots() {
    every passed in 0..slot {
      if @passes(counters, slot, passed) and slot != hole and passed != hole {
        @is_marked(counters, passed)
      }
    }
  }
}

// Whether a lookup of the fault in `slot` goes through an earlier slot.
spec fn Table.passes(self, counters: [Counter], slot: Int, earlier: Int) -> Bool {
  first_rank <= @at(slot) < counters.size and @home(counters[@at(slot)].fault) <= earlier
}

spec fn Table.is_marked(self, counters: [Counter], slot: Int) -> Bool {
  first_rank <= @at(slot) < counters.size and counters[@at(slot)].entry >= passed_mark
}

spec fn Table.lists(self, counters: [Counter], rank: Int) -> Bool {
  first_rank <= rank < counters.size and @at(counters[rank].slot()) == rank
}

spec fn Counter.slot(self) -> Int { unmarked(@entry) }

spec fn unmarked(entry: Entry) -> Int {
  if entry >= passed_mark { entry - passed_mark } else { entry }
}

spec fn only_entries_differ(counters: [Counter], before: [Counter]) -> Bool {
  counters.size == before.size and every rank in 0..counters.size {
    counters[rank] == Counter { ..before[rank], entry: counters[rank].entry }
  }
}

// Filling every slot from the last home to the one before the last would take all the counters.
proof fn room_remains(table: Table, counters: [Counter], absent: Int) {
  require table.is_sound(counters), first_rank <= absent < floor_rank(counters)
  require not table.lists(counters, absent)

  last_home = homes_for(table.shift)
  claim not every slot in last_home..table.slots() - 1 { table.at(slot) != no_rank }

  if every slot in last_home..table.slots() - 1 { table.at(slot) != no_rank } {
    pigeonhole_in_range(
      range_list(last_home, table.slots()),
      slot => if slot == table.slots() - 1 { absent } else { table.at(slot) },
      first_rank,
      floor_rank(counters),
    )
  }
}
