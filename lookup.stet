// Finds a fault's counter, by a hash table whose chains run through the counters.
//
// Summary.links holds every forward link: first one for each counter, and then the head of each
// chain. A counter remembers which link points to it, so it leaves its chain without a search, a
// hash or a branch. That matters because a noisy plant takes over a counter on most alarms.

part of plantfaults

// An index into Summary.links.
type LinkId = u32

// Every chain ends here. Counter 0 and its link are never read, but they can be written, so the end
// of a chain and a vacant counter need no special case.
const no_counter: CounterId = 0

// With this many, an untracked fault nearly always meets an empty chain, which the processor
// predicts. With 2 an alarm took half as long again, and 32 gained nothing.
const chains_per_counter = 16

fn starting_links(capacity: Capacity) -> List<CounterId> {
  List.filled(1 + capacity + capacity * chains_per_counter, no_counter)
}

// Returns the head of the chain where a fault belongs. One multiplication isn't enough, since it
// crowds codes that are certain distances apart into a few chains.
inline fn Summary.head_for(self, fault: Fault) -> LinkId {
  first_factor: u64 = 0x9e37_79b9_7f4a_7c15
  second_factor: u64 = 0xd6e8_feb8_6659_fd93

  seeded = fault ^ @seed
  hash = ((seeded *% first_factor) ^ seeded.mul_high(first_factor)) *% second_factor
  chain = hash.mul_high(u64(@capacity * chains_per_counter))
  LinkId(u64(1 + @capacity) + chain)
}

inline fn Summary.find(self, fault: Fault, head: LinkId) -> CounterId? {
  var id = @links[head]
  while id != no_counter {
    if @counters[id].fault == fault { return id }
    id = @links[id]
  }

  none
}

inline fn Summary.unlink(edit self, id: CounterId) {
  next = @links[id]
  linked_from = @counters[id].linked_from
  @links[linked_from] = next
  @counters[next].linked_from = linked_from
}

inline fn Summary.link(edit self, id: CounterId, head: LinkId) {
  next = @links[head]
  @links[id] = next
  @counters[next].linked_from = id
  @links[head] = id
  @counters[id].linked_from = head
}
