// Checks the rules at SPEC.md's size, against an exact count of each of the million faults and
// against the plain version, and prints how long an alarm takes.
import plantfaults { Capacity, Fault, Summary }
import random
import ../demo/plant { Plant, kinds_of_fault }
import ../tests/plain { OrderedSummary }

const alarms = 20_000_000
const counters = 4096

// The plain version is slow, so only the plant's stream is compared with it to the end.
const short_run = 2_000_000

type Stream =
  | plant      // the demo's
  | uniform    // Nearly every alarm takes over a counter.
  | one_extra  // One more fault than there are counters, in turn, so every alarm does.
  | ties       // As many faults as counters, so they keep joining and leaving groups.
  | one_fault

fn alarms_of(stream: Stream) -> List<Fault> {
  var plant = Plant.new(1), rng = random.new(1), faults = List<Fault>()
  for n in 0..alarms {
    faults.push(match stream {
      :plant => plant.next_alarm()
      :uniform => Fault(rng.below(kinds_of_fault))
      :one_extra => Fault(n % (counters + 1))
      :ties => Fault(rng.below(counters))
      :one_fault => 7
    })
  }

  faults
}

fn check(holds: Bool, rule: Literal) {
  if not holds { panic(rule) }
}

fn check_rules(summary: Summary, faults: [Fault]) {
  var truth = List.filled(kinds_of_fault, 0), total = 0
  for fault in faults { truth[Int(fault)] += 1 }

  for fault, occurred in truth {
    if summary.estimate(Fault(fault)) is some(estimate) {
      check(occurred <= estimate.count, "a count is too low")
      check(occurred >= estimate.count - estimate.error, "an error is too low")
      check(estimate.error * counters <= alarms, "an error is too high")
      total += estimate.count
    } else {
      check(occurred * counters <= alarms, "a frequent fault is missing")
      check(occurred <= summary.untracked_at_most(), "the limit for untracked faults is too low")
    }
  }

  check(total == alarms and summary.alarms == alarms, "the counts don't add up")
  for minimum in [0, 2, 1000, 100_000] { check_leaders(summary, truth, minimum) }
}

fn check_leaders(summary: Summary, truth: [Int], minimum: Int) {
  hidden = summary.leaders(counters).count(leader => leader.estimate.at_least() < minimum)
  for limit in [10, 300, counters] {
    leaders = summary.leaders(limit, minimum)
    check(leaders.size == min(limit, summary.tracked() - hidden), "a leader is missing")
    check(
      leaders.all(leader => truth[Int(leader.estimate.fault)] >= minimum),
      "a leader is too rare",
    )
    check(leaders.map(leader => -leader.estimate.count).is_sorted(), "the leaders are out of order")

    var unlisted = copy truth
    for leader in leaders { unlisted[Int(leader.estimate.fault)] = 0 }
    rival = unlisted.max() else panic("there are a million faults")
    check(
      leaders.all(leader => not leader.is_certain or truth[Int(leader.estimate.fault)] >= rival),
      "a certain leader was beaten",
    )
  }
}

// Gives a summary half of the alarms as a batch, and the rest one at a time.
fn check_against_plain(capacity: Capacity, faults: [Fault]) {
  var summary = Summary.new(capacity), plain = OrderedSummary.new(capacity)
  summary.record_all(faults[..faults.size / 2])
  for fault in faults[faults.size / 2..] { summary.record(fault) }
  for fault in faults { plain.record(fault) }

  ranking = summary.leaders(capacity).map(leader => leader.estimate)
  check(ranking == plain.ranking, "the plain version ranks the faults differently")
}

// Past 65,533 counters, the lookup keeps its ranks in 32 bits.
fn check_large_summaries() {
  faults = alarms_of(:plant)
  for capacity in [65_533, 65_534, 200_000] {
    check_against_plain(capacity, faults.first_items(short_run))
  }
}

fn per_alarm(time: Duration) -> Text {
  "{(time.float_seconds() * 1e9 / F64(alarms)).to_fixed(1)} ns"
}

fn main() {
  for stream in Stream.all {
    faults = alarms_of(stream)
    var batched = Summary.new(counters), single = Summary.new(counters)

    start = Clock.monotonic()
    batched.record_all(faults)
    middle = Clock.monotonic()
    for fault in faults { single.record(fault) }
    end = Clock.monotonic()

    check(batched.leaders(counters) == single.leaders(counters), "a batch was counted differently")
    check_rules(batched, faults)
    check_against_plain(
      counters,
      faults.first_items(if stream is :plant { alarms } else { short_run }),
    )
    Console.print(
      "{stream.name}: record_all {per_alarm(middle - start)}, record {per_alarm(end - middle)}"
    )
  }

  check_large_summaries()
}
