// Counts the two commonest kinds of alarm with the same instructions, and no branch between them.
//
// - A hit on a counter that's alone in its group, and stays alone. Only its count changes.
// - A takeover whose home is empty, whose victim nobody probes past, and which moves that counter
//   from the lowest group to the next, without a group being added or released.
//
// Together they're nearly nine in ten of a plant's alarms, but they come in no order that a
// processor could predict, and a wrong guess costs more than doing the work of both. So two spare
// counters take the part that doesn't apply. A takeover reads the stand-in at no_rank, which passes
// every test of a hit, and a hit writes its new fault to the ceiling at rank 0, where only the
// count is ever read.

part of plantfaults

// What a takeover needs to know of the two lowest groups. The stand-in has the lowest count.
type Shortcut {
  victim_limit: Rank = closed,     // A victim has to be ranked before this.
  next_group: GroupId = ring_end,  // the group that it joins
}

// A limit that no victim is before. A hit's victim is rank 0, which is.
const closed: Rank = 1

// The shortcut is compiled twice, so that the copy for a narrow table needn't ask about its width
// again. That's about 2% faster than one copy.
inline fn Ranking.count_alarm(edit self, fault: Fault, home: Slot) {
  proved require @is_ready_for(fault, home)
  claim never panics
  claim @has_counted(fault, old self)

  if @table.is_narrow_at(home) { @try_shortcut(fault, home) } else { @count_wide(fault, home) }
}

fn Ranking.count_wide(edit self, fault: Fault, home: Slot) {
  proved require @is_ready_for(fault, home)
  claim never panics
  claim @has_counted(fault, old self)

  @try_shortcut(fault, home)
}

inline fn Ranking.try_shortcut(edit self, fault: Fault, home: Slot) {
  proved require @is_ready_for(fault, home)
  claim never panics
  claim @has_counted(fault, old self)

  found = @table.get(home)
  count_behind = @counters[Int(found) + 1].count
  @counters[no_rank].fault = fault  // So an empty slot matches.
  proof groups_stay_sound(old self, self)
  proof table_stays_sound(@table, old @counters, @counters)
  prove @rows() == old @rows() and @is_ready_for(fault, home)
  if @counters[found].fault != fault { return @search_and_count(fault, home) }

  count = @counters[found].count
  stays_alone = count_behind != count and @counters[Int(found) - 1].count > count + 1
  proof if found == no_rank {
    empty_home_is_a_takeover(self, fault)
  } else {
    model.alarm_is_a_hit(@rows(), fault, found - first_rank)
  }

  if not stays_alone { return @promote(found) }

  // The mask is all ones for a takeover, and 0 for a hit.
  mask = u32.wrap((Int(found) - Int(no_rank) - 1) >> 32)
  prove mask == if found == no_rank { u32.max_value() } else { 0 }
  victim = @victim & mask
  emptied = @counters[@victim].entry & mask
  if victim >= @shortcut.victim_limit or emptied >= passed_mark { return @take_over(fault, home) }

  spec before = self
  @victim = @victim -% mask  // This adds one for a takeover.
  rank = max(found, victim)
  @table.set(emptied, no_rank)
  @table.set(home, rank)
  @counters[rank].count = count + 1

  edit taken = @counters[victim]
  (taken.fault, taken.error, taken.group, taken.entry) = (fault, count, @shortcut.next_group, home)
  proof if found == no_rank {
    quick_takeover_counts(before, self, fault, home)
  } else {
    quick_hit_counts(before, self, fault, home)
  }
}

// Opens or closes the shortcut for takeovers, after the count at `raised` went up without it.
//
// The next group has to have two counters. A hit could take a single one higher, with its group,
// and that wouldn't be noticed here.
inline fn Ranking.update_shortcut(edit self, raised: Rank) {
  // If it's open, it stays right until the lowest group ends or the next is down to one counter.
  if raised < @shortcut.victim_limit and Int(raised) + 2 != @victim { return }

  lowest_count = @counters[@victim].count
  second = @counters[Int(@victim) - 2]
  @counters[no_rank].count = lowest_count
  @shortcut = if @victim >= first_rank + 2 and second.count == lowest_count + 1 {
    Shortcut { victim_limit: Rank(@counters.size - 2), next_group: second.group }
  } else {
    Shortcut {}
  }
}
