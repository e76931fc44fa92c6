// Proves SPEC.md's promises about a whole stream, using only the calls that a user can make.
// This file has no "pub module" line, so the package's users can't import it.
import ./plantfaults { Capacity, Fault, Summary }

// Returns a new summary that has been given a batch of alarms, and then some more one at a time.
pub fn summarize(capacity: Capacity, seed: u64, batch: [Fault], singles: [Fault]) -> Summary {
  spec stream = batch + singles
  spec leaders = result.leaders(capacity)

  // A tracked fault's true count is between its count minus its error, and its count.
  claim every leader in leaders {
    leader.estimate.count - leader.estimate.error
      <= occurrences(stream, leader.estimate.fault)
      <= leader.estimate.count
  }

  // A huge error would make that true of anything, so none is above alarms / counters.
  claim every leader in leaders { 0 <= leader.estimate.error * capacity <= stream.size }

  // A fault with more than alarms / counters occurrences is in the summary.
  claim every fault in stream {
    if occurrences(stream, fault) * capacity > stream.size { result.estimate(fault) is not none }
  }

  // The counts add up to the alarms seen.
  claim leaders.sum(leader => leader.estimate.count) == stream.size == result.alarms

  var summary = Summary.new(capacity, seed)
  summary.record_all(batch)
  for fault in singles { summary.record(fault) }

  prove summary.stream == batch + singles
  summary
}

spec fn occurrences(stream: [Fault], fault: Fault) -> Int { stream.count(each => each == fault) }

// The same alarms give the same answers, whatever the seed, and however they were cut into batches.
pub proof fn answers_follow_from_the_stream(
  one: Summary,
  other: Summary,
  fault: Fault,
  limit: Int,
) {
  require one.capacity == other.capacity, one.stream == other.stream, limit >= 0

  claim one.estimate(fault) == other.estimate(fault)
  claim one.tracked() == other.tracked() and one.untracked_at_most() == other.untracked_at_most()
  claim one.leaders(limit) == other.leaders(limit)
}
