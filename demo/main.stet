// Runs the simulated plant, and prints its commonest faults.
import cli
import plantfaults { Capacity, Fault, ShiftLog, ShiftsKept, SpanReport, Summary }
import ./plant { Plant }
import ./report { Report }

// Names the commonest faults of a simulated bottling plant.
data Options {
  alarms: Size = 20_000_000,  // how many alarms the plant raises
  counters: Capacity = 4096,  // how many faults are tracked at a time
  top: Size = 12,             // how many leaders to list
  minimum: Minimum = 0,       // hide faults that aren't known to have occurred this often
  seed: Int = 1,              // another seed gives another plant
  shift: ShiftSize?,          // end a shift after this many alarms, and report on the latest shifts
  latest: ShiftsKept?,        // how many shifts to report on, if not 3
} where latest is none or shift is not none, "--latest needs --shift"

Options is cli.Cli

type Minimum = Int where it >= 0
type ShiftSize = Int where it >= 1

const default_latest = 3
const batch_size = 4096

// No alarm is recorded, and no shift is ended, without being timed. Each claim's block has to hold
// before every call that it names. A log records through its open shift's summary, so the claims
// about a summary cover it too.

// `inside` does the work here: it says that each call is made during a call of `time_of`. Nothing
// more is asked of the call, so the block is just `true`.
claim before Summary.record_all(_, _) inside time_of { true }
claim before ShiftLog.end_shift(_) inside time_of { true }

// `false` never holds, so this says that no alarm is ever recorded singly.
claim before Summary.record(_, _) { false }

fn main() -> u8 {
  options = cli.read<Options>("demo") catch e { return cli.report(e) }
  var counting_time = 0s
  report = if options.shift is some(shift_size) {
    log = count_in_shifts(options, shift_size, edit counting_time)
    Report.of_log(log, options.top, options.minimum)
  } else {
    summary = count_without_shifts(options, edit counting_time)
    Report.of_summary(summary, options.top, options.minimum)
  }

  report.print()
  Log.line("Counting took {counting_time.ms()} ms.")
  0
}

// Returns a summary of all the alarms, and adds how long they took to count to `time`.
fn count_without_shifts(options: Options, edit time: Duration) -> Summary {
  var plant = Plant.new(options.seed), summary = Summary.new(options.counters)
  time += raise_alarms(edit plant, options.alarms, batch => summary.record_all(batch))
  summary
}

// Returns a log of the latest shifts, and adds how long all the shifts took to count and end to
// `time`.
fn count_in_shifts(options: Options, shift_size: ShiftSize, edit time: Duration) -> ShiftLog {
  // A log takes the memory for all its shifts at once, so it keeps no more than there will be.
  shifts = max(options.alarms.ceil_div(shift_size), 1)
  var log = ShiftLog.new(options.counters, min(options.latest else default_latest, shifts))
  var plant = Plant.new(options.seed)
  while log.alarms < options.alarms {
    size = min(shift_size, options.alarms - log.alarms)
    time += raise_alarms(edit plant, size, batch => log.record_all(batch))
    if log.alarms < options.alarms { time += time_of(() => log.end_shift()) }
  }

  log
}

// Gives `record` the plant's next alarms in batches, and returns the time that it took over them.
fn raise_alarms(edit plant: Plant, alarms: Int, record: fn([Fault])) -> Duration {
  var batch = List<Fault>(), time = 0s
  for raised in 0..alarms by batch_size {
    batch.clear()
    for _ in 0..min(batch_size, alarms - raised) { batch.push(plant.next_alarm()) }
    time += time_of(() => record(batch))
  }

  time
}

// Does some of the counting, and returns how long it took.
fn time_of(counting: fn()) -> Duration {
  // Making up alarms, making a summary or a log, and reporting aren't counting.
  claim Plant.next_alarm never called
  claim Summary.new never called
  claim Summary.leaders never called and ShiftLog.report never called
  claim SpanReport.leaders never called

  start = Clock.monotonic()
  counting()
  Clock.monotonic() - start
}
