// Keeps the counters in order of their counts, in constant time for each alarm.
//
// Counters with equal counts share a group, and stand side by side:
//
//     counts   ceiling | 9 | 5  5 | 4  4  4 | floor
//     groups            [ ] <- [ ] <-  [ ]  <- ring_end
//
// A group's front counter stands right behind the next higher group, so it can go up by one without
// moving. Any other counter first trades its fault with that one.

part of plantfaults

// An index into Ranking.groups.
type GroupId = u32

// The groups in use are linked in a ring, from the lowest count to the highest. None needs a link
// down, since the counter behind its last one names the group below. An unused group is linked to
// the next unused one.
type Group {
  front: Rank = no_rank,  // The lowest group's may be out of date. Ranking.victim has it.
  higher: GroupId = ring_end,
}

// The floor's group. It closes the ring, between the highest group and the lowest.
const ring_end: GroupId = 0

// Every counter starts in this group, at 0, so a vacant counter is just a smallest one.
const first_group: GroupId = 1

// Leaves only the first group in the ring, and returns the first of the others, which are spare.
fn reset_groups(edit groups: [Group]) -> GroupId {
  proved require 2 <= groups.size <= max_capacity + 1
  claim result == if groups.size > 2 { first_group + 1 } else { ring_end }
  claim every id, group in groups {
    group.higher == if id == first_group or id == groups.size - 1 { Int(ring_end) } else { id + 1 }
  }

  groups[ring_end] = Group { higher: first_group }
  groups[first_group] = Group {}
  var spare = ring_end
  for id in reverse Int(first_group) + 1..groups.size {
    invariant spare == if id == groups.size { Int(ring_end) } else { id }

    groups[id] = Group { higher: spare }
    spare = GroupId(id)
  }

  spare
}

// Adds one to the count of the fault at `rank`, which moves to the front of its group first.
fn Ranking.promote(edit self, rank: Rank) {
  proved require @is_sound_with(rank) and first_rank <= rank < floor_rank(@counters)
  proved require @counters[rank].count > 0 or rank == @victim
  proved require @counters[rank].count + 1 < ceiling.count
  claim never panics
  claim @is_sound() and @table.has_shape_of(old @table)
  claim @rows() == model.raised(old @rows(), rank - first_rank)

  Counter { count, group, .. } = @counters[rank]
  Group { front: kept_front, higher } = @groups[group]
  front = if rank >= @victim { @victim } else { kept_front }
  proof front_is_the_models(@counters, front, rank)
  @trade_faults(rank, front)
  proof groups_stay_sound(old self, self)

  spec traded = @counters
  @raise_front(front, count, group, higher)
  spec raised = self
  @update_shortcut(front)
  proof groups_stay_sound(raised, self)
  proof table_stays_sound(@table, traded, @counters)
}

// Adds one to the count of a group's front counter, and puts it in the group for its new count.
inline fn Ranking.raise_front(
  edit self,
  front: Rank,
  count: Count,
  group: GroupId,
  higher: GroupId,
) {
  proved require @has_sound_groups() and is_front_of(@counters, front, front)
  proved require count == @counters[front].count and count + 1 < ceiling.count
  proved require group == @counters[front].group and higher == @groups[group].higher
  claim never panics
  claim @counters.size == old @counters.size
    and @counters == (old @counters).with_item_at(front, Counter {
      ..(old @counters)[front],
      count: count + 1,
      group: @counters[front].group,
    })

  claim if front + 1 < floor_rank(@counters) { @victim == old @victim + Int(front == old @victim) }
  claim @has_sound_groups()

  spec before = @counters

  // A counter that breaks a tie finds a spare group, since there's one for each tie.
  proof tie_is_counted(before, front, floor_rank(before))
  @counters[front].count = count + 1
  @victim += Rank(front == @victim)

  group_behind = @counters[Int(front) + 1].group
  if @counters[Int(front) - 1].count == count + 1 {
    @counters[front].group = higher
    if group_behind == group {
      @groups[group].front = front + 1
    } else {
      @release_group(group, group_behind)
    }
  } else if group_behind == group {
    @counters[front].group = @add_group_above(group, front)
  } else {
    @groups[group].front = front  // It's alone, so its group goes up with it.
  }

  // If that was the lowest group's last counter, takeovers start again at the new lowest's front.
  if group_behind == ring_end { @victim = @groups[@groups[ring_end].higher].front }

  proof ties_after_change(before, @counters, front, floor_rank(before))
  prove is_in_order(@counters)
  prove groups_follow_counts(@counters, @groups)
  prove links_are_right(@counters, @groups)
  prove is_front_of(@counters, @victim, floor_rank(@counters) - 1)
  prove fronts_are_right(@counters, @groups, @victim)
  prove spares_are_unused(@counters, @spares)
}

// Swaps the faults of two counters in the same group.
inline fn Ranking.trade_faults(edit self, one: Rank, other: Rank) {
  spec before = old @counters

  proved require @table.is_sound(@counters)
  proved require @table.lists(@counters, one) and @table.lists(@counters, other)
  claim never panics
  claim @counters
    == before
      .with_item_at(one, before[one].with_fault_of(before[other]))
      .with_item_at(other, before[other].with_fault_of(before[one]))
  claim @table.is_sound(@counters) and @table.has_shape_of(old @table)
  claim every rank in 0..before.size {
    if old @table.lists(@counters, rank) { @table.lists(@counters, rank) }
  }

  first = @counters[one]
  second = @counters[other]
  @receive_fault(one, second)
  @receive_fault(other, first)
}

inline fn Ranking.receive_fault(edit self, rank: Rank, from: Counter) {
  edit counter = @counters[rank]
  (counter.fault, counter.error, counter.entry) = (from.fault, from.error, from.entry)
  @table.set(slot_of(from.entry), rank)
}

// Splits the counter at `front` off from its group, into a new one, and returns that.
inline fn Ranking.add_group_above(edit self, lower: GroupId, front: Rank) -> GroupId {
  id = @spare_group
  @spare_group = @groups[id].higher
  @spares = proof_only(@spares[..max(@spares.size - 1, 0)])

  @groups[id] = Group { front, higher: @groups[lower].higher }
  @groups[lower] = Group { front: front + 1, higher: id }
  id
}

inline fn Ranking.release_group(edit self, id: GroupId, lower: GroupId) {
  @groups[lower].higher = @groups[id].higher
  @groups[id].higher = @spare_group
  @spare_group = id
  @spares = proof_only(@spares + [Int(id)])
}
