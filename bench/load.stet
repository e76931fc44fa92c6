// Times a typical load: the plant's twenty million alarms, counted ten times over, with reports
// along the way. It prints a digest of every answer that it reads, so that two builds can be
// compared, and logs the times.
import plantfaults { Estimate, Fault, Summary }
import ../demo/plant { Plant }

const alarms = 20_000_000
const counters = 4096
const rounds = 10
const batch_size = 4000
const alarms_between_reports = 100_000

type Feed = one_at_a_time | in_batches

type Digest { value: u64 = 0 }

fn Digest.add(edit self, number: u64) { @value = (@value ^ number) *% 0x100_0000_01b3 }

fn Digest.add_estimate(edit self, estimate: Estimate) {
  @add(estimate.fault)
  @add(u64(estimate.count))
  @add(u64(estimate.error))
}

// Reads the twenty leaders, and looks up the faults of the latest few alarms.
fn report(summary: Summary, latest: [Fault], edit digest: Digest) {
  for leader in summary.leaders(20) {
    digest.add_estimate(leader.estimate)
    digest.add(u64(leader.is_certain))
  }

  for fault in latest {
    if summary.estimate(fault) is some(estimate) { digest.add_estimate(estimate) }
  }
}

fn count(faults: [Fault], feed: Feed, edit digest: Digest) {
  var summary = Summary.new(counters)
  for part in faults.chunks(alarms_between_reports) {
    match feed {
      :one_at_a_time => for fault in part { summary.record(fault) }
      :in_batches => for batch in part.chunks(batch_size) { summary.record_all(batch) }
    }

    report(summary, part.last_items(5), edit digest)
  }

  for leader in summary.leaders(counters) { digest.add_estimate(leader.estimate) }
}

fn main() {
  var plant = Plant.new(1), faults = List<Fault>(), digest = Digest {}
  faults.reserve(alarms)
  for _ in 0..alarms { faults.push(plant.next_alarm()) }

  for feed in Feed.all {
    start = Clock.monotonic()
    for _ in 0..rounds / 2 { count(faults, feed, edit digest) }
    Log.line("{feed.name}: {(Clock.monotonic() - start).ms()} ms")
  }

  Console.print(digest.value.hex(16))
}
