// Checks that the summary gives exactly the plain version's answers, down to the order of ties.
import plantfaults { Capacity, Fault, Summary }
import random
import ../demo/plant { Plant }
import ./helpers { FewCounters, FewFaults }
import ./plain { OrderedSummary }

// Compares the two after each batch, with the alarms given one at a time and as a batch.
fn compare(capacity: Capacity, seed: u64, faults: [Fault], batch_size: Int) {
  var plain = OrderedSummary.new(capacity)
  var single = Summary.new(capacity, seed), batched = Summary.new(capacity, seed)
  for batch in faults.chunks(batch_size) {
    batched.record_all(batch)
    for fault in batch {
      plain.record(fault)
      single.record(fault)
    }

    expect_same(single, plain, batch)
    expect_same(batched, plain, batch)
  }
}

fn expect_same(summary: Summary, plain: OrderedSummary, latest: [Fault]) {
  expect summary.leaders(summary.capacity).map(leader => leader.estimate) == plain.ranking
  for estimate in plain.ranking { expect summary.estimate(estimate.fault) == estimate }
  for fault in latest.first_items(10) {
    expect summary.estimate(fault) == plain.ranking.first_where(each => each.fault == fault)
  }
}

test "a few faults that keep coming back" (capacity: FewCounters, faults: List<FewFaults>) {
  compare(capacity, 0, faults, 1)
}

test "any codes" (capacity: FewCounters, seed: u64, faults: List<Fault>) {
  compare(capacity, seed, faults + faults, 3)
}

test "bursts of one fault, among common and rare ones" (capacity: FewCounters, seed: u64) {
  var rng = random.new(seed), faults = List<Fault>()
  for _ in 0..100 {
    burst = if rng.chance(0.2) { rng.between(2, 5) } else { 1 }
    faults.grow_by(burst, Fault(rng.below(rng.below(100) + 1)))
  }

  compare(2 * capacity, seed, faults, 5)
}

test "the plant's alarms" {
  var plant = Plant.new(1), faults = List<Fault>()
  for _ in 0..30_000 { faults.push(plant.next_alarm()) }
  compare(each(1, 30, 500, 4096), 0, faults, 3000)
}
