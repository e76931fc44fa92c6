// What the groups keep true of the counters' order, and of their own links.

part of plantfaults

spec fn Ranking.has_sound_groups(self) -> Bool {
  is_in_order(@counters)
    and is_front_of(@counters, @victim, floor_rank(@counters) - 1)
    and groups_follow_counts(@counters, @groups)
    and fronts_are_right(@counters, @groups, @victim)
    and links_are_right(@counters, @groups)
    and spares_are_linked(@groups, @spares, @spare_group)
    and spares_are_unused(@counters, @spares)
    and @spares.size == ties_before(@counters, floor_rank(@counters))
}

// The real counts fall from below the ceiling to above the floor.
spec fn is_in_order(counters: [Counter]) -> Bool {
  end = floor_rank(counters)
  1 <= end - first_rank <= max_capacity
    and counters[0].count == ceiling.count
    and counters[first_rank - 1].count == ceiling.count
    and counters[end].count == floor.count
    and (every rank in first_rank..end { 0 <= counters[rank].count < ceiling.count })
    and every rank in first_rank..end {
      every ahead in first_rank..rank { counters[ahead].count >= counters[rank].count }
    }
}

// Whether `front` is the first counter with the same count as `rank`.
spec fn is_front_of(counters: [Counter], front: Int, rank: Int) -> Bool {
  first_rank <= front <= rank < floor_rank(counters)
    and counters[front - 1].count > counters[front].count
    and counters[front].count == counters[rank].count
}

// Two counters share a group exactly when their counts are equal.
spec fn groups_follow_counts(counters: [Counter], groups: [Group]) -> Bool {
  end = floor_rank(counters)
  end > first_rank
    and groups.size == end - first_rank + 1
    and counters[first_rank - 1].group == ring_end
    and counters[end].group == ring_end
    and (every rank in first_rank..end { ring_end < counters[rank].group < groups.size })
    and every rank in first_rank..end {
      every ahead in first_rank..rank {
        (counters[ahead].group == counters[rank].group)
          == (counters[ahead].count == counters[rank].count)
      }
    }
}

// Each group above the lowest knows its front.
spec fn fronts_are_right(counters: [Counter], groups: [Group], victim: Int) -> Bool {
  victim <= counters.size and every rank in first_rank..victim {
    group = counters[rank].group
    group < groups.size and is_front_of(counters, groups[group].front, rank)
  }
}

// Each group is linked to that of the counter ahead of its front. That goes for the floor's too.
spec fn links_are_right(counters: [Counter], groups: [Group]) -> Bool {
  every rank in first_rank..counters.size {
    group = counters[rank].group
    if counters[rank - 1].count != counters[rank].count {
      group < groups.size and groups[group].higher == counters[rank - 1].group
    }
  }
}

// The unused groups form a stack, whose top is the last in `spares`.
spec fn spares_are_linked(groups: [Group], spares: [Int], top: Int) -> Bool {
  top == spare_below(spares, spares.size)
    and spares.all_distinct(id => id)
    and every at in 0..spares.size {
      ring_end < spares[at] < groups.size and groups[spares[at]].higher == spare_below(spares, at)
    }
}

spec fn spare_below(spares: [Int], at: Int) -> Int {
  if 0 < at <= spares.size { spares[at - 1] } else { Int(ring_end) }
}

spec fn spares_are_unused(counters: [Counter], spares: [Int]) -> Bool {
  every rank in first_rank..floor_rank(counters) {
    every at in 0..spares.size { counters[rank].group != spares[at] }
  }
}

// How many counters before `end` tie with the next. There's a spare group for each such tie, so a
// counter that breaks one always finds a group.
spec fn ties_before(counters: [Counter], end: Int) -> Int {
  require end < counters.size
  decreases end
  claim result >= 0

  if end <= first_rank { return 0 }
  ties_before(counters, end - 1) + Int(counters[end - 1].count == counters[end].count)
}

proof fn tie_is_counted(counters: [Counter], rank: Int, end: Int) {
  require first_rank <= rank < end < counters.size
  decreases end
  claim if counters[rank].count == counters[rank + 1].count { ties_before(counters, end) > 0 }

  if rank < end - 1 { tie_is_counted(counters, rank, end - 1) }
}

// A change to one count only affects the ties with its two neighbors.
proof fn ties_after_change(before: [Counter], after: [Counter], rank: Int, end: Int) {
  require before.size == after.size, first_rank <= rank < floor_rank(before), end < before.size
  require every other in first_rank..before.size {
    other == rank or after[other].count == before[other].count
  }

  decreases end
  claim ties_before(after, end) - ties_beside(after, rank, end)
    == ties_before(before, end) - ties_beside(before, rank, end)

  if end > first_rank { ties_after_change(before, after, rank, end - 1) }
}

spec fn ties_beside(counters: [Counter], rank: Int, end: Int) -> Int {
  require first_rank <= rank < floor_rank(counters)

  Int(first_rank < rank <= end and counters[rank - 1].count == counters[rank].count)
    + Int(rank < end and counters[rank].count == counters[rank + 1].count)
}

// The groups don't depend on the faults, the lookup or the stand-in.
proof fn groups_stay_sound(before: Ranking, after: Ranking) {
  require before.has_sound_groups(), after.has_groups_of(before)
  claim after.has_sound_groups()
}

spec fn Ranking.has_groups_of(self, other: Ranking) -> Bool {
  @victim == other.victim
    and @groups == other.groups
    and @spares == other.spares
    and @spare_group == other.spare_group
    and @counters.size == other.counters.size
    and (every rank in 0..@counters.size {
      rank == no_rank or @counters[rank].count == other.counters[rank].count
    })
    and every rank in first_rank - 1..@counters.size {
      @counters[rank].group == other.counters[rank].group
    }
}

spec fn Counter.with_fault_of(self, other: Counter) -> Counter {
  Counter { ..other, count: @count, group: @group }
}
