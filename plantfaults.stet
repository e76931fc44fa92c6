// Names the commonest faults in an endless stream of alarms, with a fixed number of counters, and
// says how far each count could be off. The method is Space-Saving (Metwally, Agrawal and El
// Abbadi, 2005).

pub module

// A panic would stop the caller's program in the middle of a stream.
must only panic explicitly

import ./model { Row }

part ranking, groups, lookup, shortcut, shifts, report, leaders
part proofs/ranking, proofs/groups, proofs/lookup, proofs/shortcut, proofs/report, proofs/leaders

// The code of a kind of fault. Every value is allowed.
pub type Fault = u64

// The most counters that a summary can have. The exact value comes from an earlier lookup, and
// stays because callers can see it. Today's limit is that `max_homes` plus a slot for each counter
// has to stay below `passed_mark` (lookup.stet). That would allow nearly 2^30 counters, but with
// only one home for each, so probes would be long.
pub const max_capacity = 252_645_135

// A number of counters.
pub type Capacity = Int where 1 <= it <= max_capacity

// The most alarms that a summary can count, which is nearly 2^63. With one more, a count could tie
// with the ceiling (ranking.stet).
const max_alarms = Int.max_value() - 2

// What's known of a tracked fault: it has occurred between `count - error` and `count` times.
pub data Estimate { fault: Fault, count: Int, error: Int }

// Returns how many times the fault is known to have occurred.
pub fn Estimate.at_least(self) -> Int {
  claim result == @count - @error

  @count.checked_sub(@error) else panic("no summary gives such an estimate")
}

// One of the faults with the highest counts.
pub data Leader {
  estimate: Estimate,

  // Whether it has surely occurred at least as often as every fault that was left off the list,
  // even a hidden one. If not, it may owe its place to its error, or to the minimum.
  is_certain: Bool,
}

// A fixed number of counters, and the faults that they track.
pub type Summary {
  pub readonly capacity: Capacity,
  pub readonly alarms: Int,                     // how many have been recorded
  pub readonly stream: ProofOnly<List<Fault>>,  // all of those, for claims. It takes no memory.
  ranking: Ranking,
}
  claim @alarms == @stream.size <= max_alarms
  claim every method { @capacity == old @capacity }

  // What it holds depends only on the capacity and the stream, and not on the seed or the batches.
  claim @ranking.summarizes(@capacity, @stream)

// A fault's true count, which the claims below compare the summary's answers with.
pub spec fn Summary.occurrences(self, fault: Fault) -> Int { model.occurrences(@stream, fault) }

// Returns an empty summary, with all the memory that it will ever use. The seed only affects speed:
// pass a random one if someone could choose the faults' codes so as to slow the lookup down.
pub fn Summary.new(capacity: Capacity, seed: u64 = 0) -> Summary {
  claim result.capacity == capacity and result.stream.is_empty()
  claim never panics

  Summary { capacity, alarms: 0, stream: proof_only([]), ranking: Ranking.new(capacity, seed) }
}

// Makes the summary as good as new, in the memory that it has.
fn Summary.clear(edit self) {
  claim @stream.is_empty()
  claim never panics

  @ranking.table.clear()
  @ranking.vacate_counters(@capacity)
  @alarms = 0
  @stream = proof_only([])
}

// Counts one alarm. If its fault isn't tracked, it takes over a counter with the smallest count,
// and that count becomes its error.
pub inline fn Summary.record(edit self, fault: Fault) {
  claim @stream == old @stream + [fault]
  claim @alarms == old @alarms + 1
  claim @estimate(fault) is not none

  // A fault only loses its counter to an untracked one, when all are taken and none is smaller.
  claim every other: Fault {
    if (old self).estimate(other) is some(lost) and @estimate(other) is none {
      (old self).estimate(fault) is none and old @tracked() == @capacity and every rival: Fault {
        if (old self).estimate(rival) is some(kept) { lost.count <= kept.count }
      }
    }
  }

  claim never panics except [too_many_alarms]
  claim if old @alarms < max_alarms { too_many_alarms never called }
  claim terminates
  claim never allocates
  claim never frees

  if @alarms >= max_alarms { too_many_alarms() }
  @alarms += 1
  proof next_alarm(@ranking, @capacity, @stream, fault)
  @ranking.count_alarm(fault, @ranking.table.home_of(fault))
  @stream = proof_only(@stream + [fault])
  proof rows_are_faithful(old self)
  proof model.only_a_smallest_is_lost(old @ranking.rows(), old @stream, fault)
}

fn too_many_alarms() -> never { panic("a summary can't count that many alarms") }

// How many alarms `record_all` hashes before it counts them.
const lookahead = 64

// Counts a batch of alarms, exactly as `record` would one by one, and usually faster.
pub fn Summary.record_all(edit self, faults: [Fault]) {
  claim @stream == old @stream + faults
  claim @alarms == old @alarms + faults.size
  claim never panics except [too_many_alarms]
  claim if old @alarms + faults.size <= max_alarms { too_many_alarms never called }
  claim terminates
  claim never allocates
  claim never frees

  if @alarms > max_alarms - faults.size { too_many_alarms() }
  @alarms += faults.size

  // With the hash done and its slot in the cache, the processor finds out sooner when it has
  // guessed wrong about an alarm.
  var homes = [no_slot; lookahead]
  for start in 0..faults.size by lookahead {
    // The earlier chunks have been counted.
    invariant @ranking.summarizes(@capacity, @stream + faults[..min(start, faults.size)])

    chunk = faults[start..].first_items(lookahead)
    for at, fault in chunk {
      homes[at] = @ranking.table.home_of(fault)
      @ranking.table.prefetch(homes[at])
    }

    for at, fault in chunk {
      spec counted = @stream + faults[..start + at]

      // The ranking is up to date after each alarm, just as it is after `record`.
      invariant @ranking.summarizes(@capacity, counted)

      proof next_alarm(@ranking, @capacity, counted, fault)
      @ranking.count_alarm(fault, homes[at])
    }
  }

  @stream = proof_only(@stream + faults)
}

// Returns what's known of a fault, or none if it isn't tracked.
pub fn Summary.estimate(self, fault: Fault) -> Estimate? {
  // A tracked fault's true count is between its count minus its error, and its count.
  claim if result is some(found) {
    found.fault == fault and found.count - found.error <= @occurrences(fault) <= found.count
  }

  // A huge error would make that true of anything, so none is above alarms / counters.
  claim if result is some(found) { 0 <= found.error * @capacity <= @alarms }

  // A fault with more than alarms / counters occurrences is in the summary.
  claim if @occurrences(fault) * @capacity > @alarms { result is not none }

  // It's the model's answer.
  claim (result is not none) == any row in @ranking.rows() { row.tracks(fault) }
  claim every row in @ranking.rows() {
    if row.tracks(fault) { result is some(found) and found.row() == row }
  }

  claim never panics
  claim terminates

  proof rows_are_faithful(self)
  @ranking.counters[try @ranking.find(fault, @ranking.table.home_of(fault))].estimate()
}

// Returns the most times that any untracked fault can have occurred. It's the smallest count, so no
// error is above it, and it's never above `alarms / capacity`.
pub fn Summary.untracked_at_most(self) -> Int {
  claim every fault: Fault {
    if @estimate(fault) is some(found) {
      found.error <= result <= found.count
    } else {
      @occurrences(fault) <= result
    }
  }

  claim 0 <= result * @capacity <= @alarms
  claim result == @ranking.rows()[@capacity - 1].count
  claim never panics
  claim terminates

  proof rows_are_faithful(self)
  @ranking.counters[@ranking.victim].count
}

// Returns the faults with the highest counts, highest first, and hides any whose `at_least()` is
// below `minimum`. There are fewer than `limit` only if fewer remain. It takes time in proportion
// to the list's size plus the hidden faults that it passes, since the counters are already in
// order.
pub fn Summary.leaders(self, limit: Int, minimum: Int = 0) -> List<Leader> {
  require limit >= 0, minimum >= 0

  claim result.size <= min(limit, @tracked())
  claim if minimum == 0 { result.size == min(limit, @tracked()) }
  claim every leader in result { @estimate(leader.estimate.fault) == leader.estimate }

  // Each one is known to reach the minimum, and has really occurred that often.
  claim every leader in result { leader.estimate.count - leader.estimate.error >= minimum }
  claim every leader in result { @occurrences(leader.estimate.fault) >= minimum }

  // They come commonest first, and none is listed twice.
  claim every later in 0..result.size {
    every earlier in 0..later {
      result[earlier].estimate.count >= result[later].estimate.count
        and result[earlier].estimate.fault != result[later].estimate.fault
    }
  }

  // A tracked fault that reaches the minimum is only left off for lack of room, and never for one
  // with a lower count.
  claim every fault: Fault {
    if @estimate(fault) is some(found)
        and found.count - found.error >= minimum
        and is_left_off(result, fault) {
      result.size == limit
        and limit < @tracked()
        and every leader in result { leader.estimate.count >= found.count }
    }
  }

  // One that's called certain has occurred at least as often as every fault that was left off, even
  // a hidden one.
  claim every leader in result, fault: Fault {
    if leader.is_certain and is_left_off(result, fault) {
      @occurrences(leader.estimate.fault) >= @occurrences(fault)
    }
  }

  // One is in doubt exactly when the summary allows for a fault that was left off being commoner.
  claim every leader in result {
    at_least = leader.estimate.count - leader.estimate.error
    (not leader.is_certain)
      == (@untracked_at_most() > at_least or any fault: Fault {
        is_left_off(result, fault) and @estimate(fault) is some(rival) and rival.count > at_least
      })
  }

  // The counts add up to the alarms seen.
  claim if limit >= @tracked() and minimum == 0 {
    result.sum(leader => leader.estimate.count) == @alarms
  }

  // They're the first of the model's rows that remain, so ties come in the same order whatever the
  // seed or the minimum.
  spec remaining = model.reaching(@ranking.rows()[..@tracked()], minimum)
  claim result.size == min(limit, remaining.size)
  claim every at, leader in result { leader.estimate.row() == remaining[at] }

  claim never panics
  claim terminates

  proof rows_are_faithful(self)
  ranked = @ranked()
  rival = strongest_rival(ranked, limit, minimum, @untracked_at_most())
  leaders = Leader.list(ranked, limit, minimum, rival)
  proof summary_leaders_are_right(self, limit, minimum, rival, leaders)
  leaders
}

// Returns the counters that are taken, in the leaders' order.
fn Summary.ranked(self) -> [Counter] {
  claim result.map(counter => counter.row()) == @ranking.rows()[..@tracked()]

  @ranking.counters[first_rank..first_rank + @tracked()]
}

// Lists the first counters that aren't hidden, and looks no further once it has enough.
fn Leader.list(ranked: [Counter], limit: Int, minimum: Int, rival: Rival) -> List<Leader> {
  spec rows = ranked.map(counter => counter.row())

  proved require every row in rows { row.count > 0 and row.error >= 0 }
  proved require rival.follows_listed_rows(rows, limit, minimum)
  claim are_first_rows(result, model.reaching(rows, minimum), limit)
    and are_judged_by(result, rival)
  claim every at in 0..rival.place { at < result.size and result[at].estimate.row() == rows[at] }
  claim never panics
  claim terminates

  var leaders = List<Leader>()
  leaders.reserve(rival.place)
  for at, counter in ranked {
    // The list has just those of the earlier rows that aren't hidden.
    invariant leaders.size <= limit and are_rows(leaders, model.reaching(rows[..at], minimum))
    invariant every each in 0..min(at, rival.place) {
      each < leaders.size and leaders[each].estimate.row() == rows[each]
    }

    // That's the start of the whole answer, so it's safe to stop at the limit.
    proof model.reaching_grows(rows, minimum, at)

    // Those before the rival are known to be listed, and testing them again took 10% longer.
    if at >= rival.place {
      if leaders.size == limit { break }
      if counter.is_hidden(minimum) { continue }
    }

    leaders.push(counter.leader(rival))
  }

  leaders
}

fn Counter.leader(self, rival: Rival) -> Leader {
  Leader { estimate: @estimate(), is_certain: @at_least() >= rival.at_most }
}

// Returns how many faults have a counter.
pub fn Summary.tracked(self) -> Int {
  claim 0 <= result <= @capacity
  claim every at, row in @ranking.rows() { (row.count > 0) == (at < result) }
  claim never panics
  claim terminates

  if @untracked_at_most() == 0 { Int(@ranking.victim - first_rank) } else { @capacity }
}
