// What's true of a Ranking between alarms, and which rows of the model it stands for.

part of plantfaults

spec fn Ranking.is_sound(self) -> Bool { @is_sound_with(no_rank) }

// During a takeover, the newcomer is in the table already, though its count may still be 0.
spec fn Ranking.is_sound_with(self, newcomer: Int) -> Bool {
  @has_sound_groups()
    and @table.is_sound(@counters)
    and @table.lists_tracked(@counters, newcomer)
    and @has_sound_shortcut()
}

spec fn Table.lists_tracked(self, counters: [Counter], newcomer: Int) -> Bool {
  every rank in first_rank..floor_rank(counters) {
    if counters[rank].count > 0 or rank == newcomer {
      @lists(counters, rank)
    } else {
      counters[rank].entry == no_slot
    }
  }
}

// The stand-in passes for a hit, and an open shortcut is up to date.
spec fn Ranking.has_sound_shortcut(self) -> Bool {
  if not first_rank <= @victim < @counters.size { return false }
  lowest_count = @counters[@victim].count
  if @shortcut.victim_limit == closed { return @counters[no_rank].count <= lowest_count }

  @shortcut.victim_limit == floor_rank(@counters) - 1
    and @counters[no_rank].count == lowest_count
    and @victim >= first_rank + 2
    and @counters[@victim - 2].count == lowest_count + 1
    and @counters[@victim - 2].group == @shortcut.next_group
}

// What any path needs in order to count an alarm.
spec fn Ranking.is_ready_for(self, fault: Fault, home: Slot) -> Bool {
  @is_sound()
    and model.has_no_repeats(@rows())
    and @counters[first_rank].count + 1 < ceiling.count
    and home == @table.home(fault)
}

// What every path does with an alarm. There's only one such list of rows, so all the paths agree.
spec fn Ranking.has_counted(self, fault: Fault, before: Ranking) -> Bool {
  @is_sound()
    and @table.has_shape_of(before.table)
    and before.rows().size > 0
    and @rows() == model.after_alarm(before.rows(), fault)
}

spec fn Ranking.summarizes(self, capacity: Capacity, stream: [Fault]) -> Bool {
  @is_sound() and @rows() == model.replay(capacity, stream)
}

spec fn Ranking.rows(self) -> [Row] { rows_of(@counters) }

spec fn rows_of(counters: [Counter]) -> [Row] {
  opaque

  claim result.size == max(floor_rank(counters) - first_rank, 0)
  claim every at in 0..result.size { result[at] == counters[first_rank + at].row() }
  claim every rank in first_rank..floor_rank(counters) {
    result[rank - first_rank] == counters[rank].row()
  }

  if counters.size <= first_rank { return [] }
  counters[first_rank..floor_rank(counters)].map(counter => counter.row())
}

spec fn Counter.row(self) -> Row { Row { fault: @fault, count: @count, error: @error } }

spec fn Estimate.row(self) -> Row { Row { fault: @fault, count: @count, error: @error } }

proof fn rows_are_faithful(summary: Summary) {
  rows = summary.ranking.rows()
  claim rows.size == summary.capacity and model.is_faithful(rows, summary.stream)
  claim rows[rows.size - 1].count * summary.capacity <= summary.alarms

  model.replay_is_faithful(summary.capacity, summary.stream)

  // This is why a frequent fault is tracked: it has occurred more often than the smallest count.
  model.smallest_is_at_most_mean(rows)
}

proof fn next_alarm(ranking: Ranking, capacity: Capacity, stream: [Fault], fault: Fault) {
  require ranking.summarizes(capacity, stream), stream.size < max_alarms
  claim ranking.is_ready_for(fault, Slot(ranking.table.home(fault)))
  claim model.after_alarm(ranking.rows(), fault) == model.replay(capacity, stream + [fault])

  model.replay_is_faithful(capacity, stream)
}

proof fn front_is_the_models(counters: [Counter], front: Int, rank: Int) {
  require is_in_order(counters), is_front_of(counters, front, rank)
  claim model.front_of(rows_of(counters), rank - first_rank) == front - first_rank
}

// The table only depends on the real counters' entries, and the faults of those that it lists.
proof fn table_stays_sound(table: Table, before: [Counter], after: [Counter]) {
  require table.is_sound(before), after.size == before.size
  require every rank in first_rank..before.size {
    after[rank].entry == before[rank].entry
      and if table.lists(before, rank) { after[rank].fault == before[rank].fault }
  }

  claim table.is_sound(after)
}
