// Keeps the counters in order of their counts, in constant time for each alarm.
//
// Counters with equal counts share a group, and stand side by side in the ranking:
//
//     ranking   | c7 | c2  c5 | c1  c4  c3 |
//     groups       9 <-> 5  <->  4
//
// A group's front counter stands right behind the next higher group, so it can go up by one without
// moving. Any other counter first swaps places with it.

part of plantfaults

// An index into Summary.groups.
type GroupId = u32

// An index into Summary.ranking.
type Rank = u32

// The groups in use are linked in a ring. An unused one is linked to the next unused one by
// `higher`.
type Group {
  count: Int = 0,
  front: Rank = 0,  // Its counters are ranking[front..front + size].
  size: u32 = 0,
  higher: GroupId = ring_end,
  lower: GroupId = ring_end,
}

// This empty group closes the ring, between the highest group and the lowest, so no link is ever
// missing. Its count is -1, which no counter can go up to.
const ring_end: GroupId = 0

// Every counter starts in this group, at 0, so a vacant counter is just a smallest one.
const first_group: GroupId = 1

// Returns all the groups that a summary can need, and the first spare one. No group in use is
// empty, so it needs one for each counter.
fn starting_groups(capacity: Capacity) -> (List<Group>, GroupId) {
  var groups = List.filled(capacity + 1, Group {}), spare = ring_end
  groups[ring_end] = Group { count: -1, higher: first_group, lower: first_group }
  groups[first_group].size = u32(capacity)
  for id in reverse Int(first_group) + 1..groups.size {
    groups[id].higher = spare
    spare = GroupId(id)
  }

  (groups, spare)
}

fn Summary.lowest_group(self) -> GroupId { @groups[ring_end].higher }

inline fn Summary.move_to_front_of_group(edit self, id: CounterId) {
  counter = @counters[id]
  front = @groups[counter.group].front
  displaced = @ranking[front]
  @ranking[counter.rank] = displaced
  @counters[displaced].rank = counter.rank
  @ranking[front] = id
  @counters[id].rank = front
}

// Adds one to the count of the counter that's at the front of group `id`. The caller passes both,
// since reading the group back from the counter would make each takeover wait for the last.
inline fn Summary.increment_front(edit self, id: GroupId, counter: CounterId) {
  group = @groups[id]
  if @groups[group.higher].count == group.count + 1 {
    @counters[counter].group = group.higher
    @groups[group.higher].size += 1
    if group.size == 1 { @release_group(id) } else { @groups[id].drop_front() }
  } else if group.size == 1 {
    @groups[id].count += 1
  } else {
    @counters[counter].group = @add_group_above(id)
    @groups[id].drop_front()
  }
}

fn Group.drop_front(edit self) {
  @front += 1
  @size -= 1
}

// Links in a group for the front counter of `lower`, with a count that's one higher.
inline fn Summary.add_group_above(edit self, lower: GroupId) -> GroupId {
  id = @spare_group
  @spare_group = @groups[id].higher

  Group { count, front, higher, .. } = @groups[lower]
  @groups[id] = Group { count: count + 1, front, size: 1, higher, lower }
  @groups[higher].lower = id
  @groups[lower].higher = id
  id
}

inline fn Summary.release_group(edit self, id: GroupId) {
  Group { higher, lower, .. } = @groups[id]
  @groups[higher].lower = lower
  @groups[lower].higher = higher

  @groups[id].higher = @spare_group
  @spare_group = id
}
