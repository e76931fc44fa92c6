// States SPEC.md's promises as claims about a whole stream. They're tested, and not yet proved.
// This file has no "pub module" line, so the package's users can't import it.
import ./plantfaults { Fault, Summary }

// The claims are meant for any capacity, but a generated one near the limit would fill the memory.
pub type SmallCapacity = Int where 1 <= it <= 64

// Returns a new summary that has been given a batch of alarms, and then some more one at a time.
pub fn summarize(capacity: SmallCapacity, seed: u64, batch: [Fault], singles: [Fault]) -> Summary {
  spec stream = batch + singles
  spec leaders = result.leaders(capacity)

  // A tracked fault's true count is between its count minus its error, and its count.
  tested claim every leader in leaders {
    leader.estimate.count - leader.estimate.error
      <= occurrences(stream, leader.estimate.fault)
      <= leader.estimate.count
  }

  // A huge error would make that true of anything, so none is above alarms / counters.
  tested claim every leader in leaders { 0 <= leader.estimate.error * capacity <= stream.size }

  // A fault with more than alarms / counters occurrences is in the summary.
  tested claim every fault in stream {
    if occurrences(stream, fault) * capacity > stream.size { result.estimate(fault) is not none }
  }

  // The counts add up to the alarms seen.
  tested claim leaders.sum(leader => leader.estimate.count) == stream.size == result.alarms

  var summary = Summary.new(capacity, seed)
  summary.record_all(batch)
  for fault in singles { summary.record(fault) }
  summary
}

spec fn occurrences(stream: [Fault], fault: Fault) -> Int { stream.count(each => each == fault) }
