// Names the commonest faults in an endless stream of alarms, with a fixed number of counters, and
// says how far each count could be off. The method is Space-Saving (Metwally, Agrawal and El
// Abbadi, 2005).

pub module

import ./model { Row }

part ranking, groups, lookup, shortcut
part proofs/ranking, proofs/groups, proofs/lookup, proofs/shortcut

// The code of a kind of fault. Every value is allowed.
pub type Fault = u64

// The most counters that a summary can have.
pub const max_capacity = 252_645_135

// A number of counters.
pub type Capacity = Int where 1 <= it <= max_capacity

// The most alarms that a summary can count, which is nearly 2^63. With one more, a count could tie
// with the ceiling (ranking.stet).
const max_alarms = Int.max_value() - 2

// What's known of a tracked fault: it has occurred between `count - error` and `count` times.
pub data Estimate { fault: Fault, count: Int, error: Int }

// Returns how many times the fault is known to have occurred.
pub fn Estimate.at_least(self) -> Int { @count - @error }

// One of the faults with the highest counts.
pub data Leader {
  estimate: Estimate,

  // Whether it has surely occurred at least as often as every fault that was left off the list. If
  // not, it may owe its place to its error.
  is_certain: Bool,
}

// A fixed number of counters, and the faults that they track.
pub type Summary {
  pub readonly capacity: Capacity,
  pub readonly alarms: Int,                     // how many have been recorded
  pub readonly stream: ProofOnly<List<Fault>>,  // all of those, for claims. It takes no memory.
  ranking: Ranking,
}
  claim @alarms == @stream.size <= max_alarms

  // What it holds depends only on the capacity and the stream, and not on the seed or the batches.
  claim @ranking.summarizes(@capacity, @stream)

// Returns an empty summary, with all the memory that it will ever use. The seed only affects speed:
// pass a random one if someone could choose the faults' codes so as to slow the lookup down.
pub fn Summary.new(capacity: Capacity, seed: u64 = 0) -> Summary {
  claim result.capacity == capacity and result.stream.is_empty()
  claim never panics

  Summary { capacity, alarms: 0, stream: proof_only([]), ranking: Ranking.new(capacity, seed) }
}

// Counts one alarm. If its fault isn't tracked, it takes over a counter with the smallest count,
// and that count becomes its error.
pub inline fn Summary.record(edit self, fault: Fault) {
  claim @stream == old @stream + [fault] and @capacity == old @capacity
  claim never panics except [too_many_alarms]
  claim if old @alarms < max_alarms { too_many_alarms never called }
  claim terminates
  claim never allocates
  claim never frees

  if @alarms >= max_alarms { too_many_alarms() }
  @alarms += 1
  proof next_alarm(@ranking, @capacity, @stream, fault)
  @ranking.count_alarm(fault, @ranking.table.home_of(fault))
  @stream = proof_only(@stream + [fault])
}

fn too_many_alarms() -> never { panic("a summary can't count that many alarms") }

// How many alarms `record_all` hashes before it counts them.
const lookahead = 64

// Counts a batch of alarms, exactly as `record` would one by one, and usually faster.
pub fn Summary.record_all(edit self, faults: [Fault]) {
  claim @stream == old @stream + faults and @capacity == old @capacity
  claim never panics except [too_many_alarms]
  claim if old @alarms + faults.size <= max_alarms { too_many_alarms never called }
  claim terminates
  claim never allocates
  claim never frees

  if @alarms > max_alarms - faults.size { too_many_alarms() }
  @alarms += faults.size

  // With the hash done and its slot in the cache, the processor finds out sooner when it has
  // guessed wrong about an alarm.
  var homes = [no_slot; lookahead]
  for start in 0..faults.size by lookahead {
    invariant @ranking.summarizes(@capacity, @stream + faults[..min(start, faults.size)])

    chunk = faults[start..].first_items(lookahead)
    for at, fault in chunk {
      invariant every done in 0..at { homes[done] == @ranking.table.home(chunk[done]) }

      homes[at] = @ranking.table.home_of(fault)
      @ranking.table.prefetch(homes[at])
    }

    spec table = @ranking.table
    for at, fault in chunk {
      spec counted = @stream + faults[..start + at]

      invariant @ranking.summarizes(@capacity, counted) and @ranking.table.has_shape_of(table)

      proof next_alarm(@ranking, @capacity, counted, fault)
      prove counted + [fault] == @stream + faults[..start + at + 1]
      @ranking.count_alarm(fault, homes[at])
    }
  }

  @stream = proof_only(@stream + faults)
}

// Returns what's known of a fault, or none if it isn't tracked.
pub fn Summary.estimate(self, fault: Fault) -> Estimate? {
  @ranking.counters[try @ranking.find(fault, @ranking.table.home_of(fault))].estimate()
}

// Returns the most times that any untracked fault can have occurred. It's the smallest count, so no
// error is above it, and it's never above `alarms / capacity`.
pub fn Summary.untracked_at_most(self) -> Int { @ranking.counters[@ranking.victim].count }

// Returns the faults with the highest counts, highest first. There are fewer than `limit` only if
// fewer are tracked. It takes time in proportion to the list's size, since the counters are already
// in order.
pub fn Summary.leaders(self, limit: Size) -> List<Leader> {
  listed = min(limit, @tracked())
  unlisted_at_most = if listed < @capacity {
    @ranking.counters[first_rank + listed].count
  } else {
    @untracked_at_most()
  }

  @ranking.counters[first_rank..first_rank + listed].map(counter => {
    estimate = counter.estimate()
    Leader { estimate, is_certain: estimate.at_least() >= unlisted_at_most }
  })
}

// Returns how many faults have a counter.
pub fn Summary.tracked(self) -> Int {
  if @untracked_at_most() == 0 { Int(@ranking.victim - first_rank) } else { @capacity }
}
