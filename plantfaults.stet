// Names the commonest faults in an endless stream of alarms, with a fixed number of counters, and
// says how far each count could be off. The method is Space-Saving (Metwally, Agrawal and El
// Abbadi, 2005).

pub module

part groups, lookup

// The code of a kind of fault. Every value is allowed.
pub type Fault = u64

// The most counters whose links can all be numbered in 32 bits, which is 252,645,135.
pub const max_capacity = ((1 << 32) - 1) / (1 + chains_per_counter)

// A number of counters.
pub type Capacity = Int where 1 <= it <= max_capacity

// What's known of a tracked fault: it has occurred between `count - error` and `count` times.
pub data Estimate { fault: Fault, count: Int, error: Int }

// Returns how many times the fault is known to have occurred.
pub fn Estimate.at_least(self) -> Int { @count - @error }

// One of the faults with the highest counts.
pub data Leader {
  estimate: Estimate,

  // Whether it has surely occurred at least as often as every fault that was left off the list. If
  // not, it may owe its place to its error.
  is_certain: Bool,
}

// An index into Summary.counters. The real counters are numbered from 1.
type CounterId = u32

// A counter's count is kept by its group. One whose count is 0 is vacant, and has no fault yet.
type Counter {
  fault: Fault = 0,
  error: Int = 0,
  group: GroupId,
  rank: Rank,
  linked_from: LinkId = no_counter,  // A vacant counter is in no chain.
}

// No list here changes its size after `new`.
pub type Summary {
  pub readonly capacity: Capacity,
  pub readonly alarms: Int,  // how many have been recorded
  counters: List<Counter>,
  ranking: List<CounterId>,  // every counter, from the highest count to the lowest
  groups: List<Group>,
  spare_group: GroupId,  // the first of the unused groups
  links: List<CounterId>,
  seed: u64,
}

// Returns an empty summary, with all the memory that it will ever use. The seed only affects speed:
// pass a random one if someone could choose the faults' codes so as to slow the lookup down.
pub fn Summary.new(capacity: Capacity, seed: u64 = 0) -> Summary {
  var counters = List<Counter>()
  counters.reserve(capacity + 1)
  counters.push(Counter { group: ring_end, rank: 0 })  // This is no_counter.
  for rank in 0..capacity {
    counters.push(Counter { group: first_group, rank: Rank(rank) })
  }

  (groups, spare_group) = starting_groups(capacity)
  Summary {
    capacity,
    alarms: 0,
    counters,
    ranking: List.filled_by(capacity, rank => CounterId(rank + 1)),
    groups,
    spare_group,
    links: starting_links(capacity),
    seed,
  }
}

// Counts one alarm. If its fault isn't tracked, it takes over a counter with the smallest count,
// and that count becomes its error.
pub fn Summary.record(edit self, fault: Fault) {
  claim never allocates
  claim never frees

  @record_in_chain(fault, @head_for(fault))
}

// How many alarms `record_all` hashes before it counts them.
const lookahead = 64

// Counts a batch of alarms, exactly as `record` would one by one, and usually faster.
pub fn Summary.record_all(edit self, faults: [Fault]) {
  claim never allocates
  claim never frees

  // The processor can't predict whether a fault is tracked. With the hash done and its chain's head
  // in the cache, it finds out sooner that it guessed wrong.
  var heads = [LinkId(0); lookahead]
  for chunk in faults.chunks(lookahead) {
    for at, fault in chunk {
      heads[at] = @head_for(fault)
      @links.prefetch(heads[at])
    }

    for at, fault in chunk { @record_in_chain(fault, heads[at]) }
  }
}

inline fn Summary.record_in_chain(edit self, fault: Fault, head: LinkId) {
  if @find(fault, head) is some(counter) {
    group = @counters[counter].group
    @move_to_front_of_group(counter)
    @increment_front(group, counter)
  } else {
    lowest = @lowest_group()
    Group { count, front, .. } = @groups[lowest]
    counter = @ranking[front]
    @unlink(counter)
    @link(counter, head)
    @counters[counter].fault = fault
    @counters[counter].error = count
    @increment_front(lowest, counter)
  }

  @alarms += 1
}

// Returns what's known of a fault, or none if it isn't tracked.
pub fn Summary.estimate(self, fault: Fault) -> Estimate? {
  @estimate_at(try @find(fault, @head_for(fault)))
}

// Returns the most times that any untracked fault can have occurred. It's the smallest count, so no
// error is above it, and it's never above `alarms / capacity`.
pub fn Summary.untracked_at_most(self) -> Int { @groups[@lowest_group()].count }

// Returns the faults with the highest counts, highest first. There are fewer than `limit` only if
// fewer are tracked. It takes time in proportion to the list's size, since the counters are already
// in order.
pub fn Summary.leaders(self, limit: Size) -> List<Leader> {
  listed = min(limit, @tracked())
  unlisted_at_most = if listed < @capacity {
    @estimate_at(@ranking[listed]).count
  } else {
    @untracked_at_most()
  }

  @ranking[..listed].map(id => {
    estimate = @estimate_at(id)
    Leader { estimate, is_certain: estimate.at_least() >= unlisted_at_most }
  })
}

// Returns how many faults have a counter.
pub fn Summary.tracked(self) -> Int {
  lowest = @groups[@lowest_group()]
  if lowest.count == 0 { Int(lowest.front) } else { @capacity }
}

fn Summary.estimate_at(self, id: CounterId) -> Estimate {
  counter = @counters[id]
  Estimate { fault: counter.fault, count: @groups[counter.group].count, error: counter.error }
}
