// Why the shortcut's few writes do all that the general path would.

part of plantfaults

proof fn empty_home_is_a_takeover(ranking: Ranking, fault: Fault) {
  require ranking.is_sound(), ranking.table.at(ranking.table.home(fault)) == no_rank
  claim every row in ranking.rows() { not row.tracks(fault) }
}

// Whether the counter at `rank` is now `changed`, and the other counters and the groups are as they
// were. Only the count matters at rank 0.
spec fn Ranking.changed_one_counter(self, before: Ranking, rank: Int, changed: Counter) -> Bool {
  @groups == before.groups
    and @spares == before.spares
    and @spare_group == before.spare_group
    and @shortcut == before.shortcut
    and @table.has_shape_of(before.table)
    and 0 < rank < @counters.size == before.counters.size
    and @counters[0].count == before.counters[0].count
    and @counters[rank] == changed
    and every other in 1..@counters.size {
      other == rank or @counters[other] == before.counters[other]
    }
}

proof fn quick_hit_counts(before: Ranking, after: Ranking, fault: Fault, home: Slot) {
  rank = before.table.at(home)
  hit = before.counters[rank]

  require before.is_ready_for(fault, home), rank != no_rank, hit.fault == fault
  require before.counters[rank + 1].count != hit.count,
    before.counters[rank - 1].count > hit.count + 1
  require after.changed_one_counter(before, rank, Counter { ..hit, count: hit.count + 1 })
  require after.victim == before.victim
  require every slot in 0..before.table.slots() { after.table.at(slot) == before.table.at(slot) }

  claim after.has_counted(fault, before)

  ties_after_change(before.counters, after.counters, rank, floor_rank(before.counters))
  prove after.has_sound_groups()
  prove after.table.is_sound(after.counters)
  prove after.table.lists_tracked(after.counters, no_rank)
  model.alarm_is_a_hit(before.rows(), fault, rank - first_rank)
  front_is_the_models(before.counters, rank, rank)
  prove after.rows() == model.raised(before.rows(), rank - first_rank)
}

proof fn quick_takeover_counts(before: Ranking, after: Ranking, fault: Fault, home: Slot) {
  rank = before.victim
  lost = before.counters[rank]
  taken = Counter {
    fault,
    count: lost.count + 1,
    error: lost.count,
    group: before.shortcut.next_group,
    entry: home,
  }

  require before.is_ready_for(fault, home), before.table.at(home) == no_rank
  require rank < before.shortcut.victim_limit, lost.entry < passed_mark
  require after.changed_one_counter(before, rank, taken), after.victim == rank + 1
  require every slot in 0..before.table.slots() {
    after.table.at(slot)
      == if slot == home {
        Int(rank)
      } else if slot == lost.entry {
        Int(no_rank)
      } else {
        before.table.at(slot)
      }
  }

  claim after.has_counted(fault, before)

  ties_after_change(before.counters, after.counters, rank, floor_rank(before.counters))
  prove after.has_sound_groups()
  prove after.table.is_sound(after.counters)
  prove after.table.lists_tracked(after.counters, no_rank)
  empty_home_is_a_takeover(before, fault)
  front_is_the_models(before.counters, rank, floor_rank(before.counters) - 1)
  prove after.rows() == before.rows().with_item_at(rank - first_rank, taken.row())
}
