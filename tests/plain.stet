// A plain version of the summary, which the tests compare it with. It fixes the order of equal
// counts too, and so which smallest counter is taken over. UnorderedSummary, in rules.tests, leaves
// those open, as SPEC.md does.
import plantfaults { Capacity, Estimate, Fault }

pub type OrderedSummary {
  capacity: Capacity,
  pub readonly ranking: List<Estimate>,  // the tracked faults, from the highest count to the lowest
  ranks: Map<Fault, Int>,
}

pub fn OrderedSummary.new(capacity: Capacity) -> OrderedSummary {
  OrderedSummary { capacity, ranking: [], ranks: Map() }
}

// The fault swaps places with the first one that has the same count, and then goes up by one.
pub fn OrderedSummary.record(edit self, fault: Fault) {
  rank = @ranks.get(fault) else @admit(fault)
  front = @first_with_count(@ranking[rank].count)
  @ranking.swap(rank, front)
  @ranks[@ranking[rank].fault] = rank
  @ranks[fault] = front
  @ranking[front].count += 1
}

// Gives the fault a vacant counter, or else the first of the smallest, and returns its rank.
fn OrderedSummary.admit(edit self, fault: Fault) -> Int {
  if @ranking.size < @capacity {
    @ranking.push(Estimate { fault, count: 0, error: 0 })
    return @ranking.size - 1
  }

  smallest = @ranking[@capacity - 1].count
  rank = @first_with_count(smallest)
  _ = @ranks.swap_remove(@ranking[rank].fault)
  @ranking[rank] = Estimate { fault, count: smallest, error: smallest }
  rank
}

fn OrderedSummary.first_with_count(self, count: Int) -> Int {
  @ranking.partition_point(estimate => estimate.count > count)
}
