// Runs the simulated plant, and prints its commonest faults.
import cli
import plantfaults {
  Capacity, Fault, FaultRange, Leader, ShiftLog, ShiftsKept, SpanLeader, SpanReport, Summary,
}
import unicode
import ./plant { Plant, fault_name }

// Names the commonest faults of a simulated bottling plant.
data Options {
  alarms: Size = 20_000_000,  // how many alarms the plant raises
  counters: Capacity = 4096,  // how many faults are tracked at a time
  top: Size = 12,             // how many leaders to list
  minimum: Minimum = 0,       // hide faults that aren't known to have occurred this often
  seed: Int = 1,              // another seed gives another plant
  shift: ShiftSize?,          // end a shift after this many alarms, and report on the latest shifts
  latest: ShiftsKept?,        // how many shifts to report on, if not 3
} where latest is none or shift is not none, "--latest needs --shift"

Options is cli.Cli

type Minimum = Int where it >= 0
type ShiftSize = Int where it >= 1

const default_latest = 3
const batch_size = 4096

// No alarm is recorded, and no shift is ended, without being timed. A log records through its open
// shift's summary, so these cover it too.
claim before Summary.record_all(_, _) inside time_of { true }
claim before Summary.record(_, _) { false }
claim before ShiftLog.end_shift(_) inside time_of { true }

fn main() -> u8 {
  options = cli.read<Options>("demo") catch e { return cli.report(e) }
  counting_time = if options.shift is some(shift_size) {
    run_in_shifts(options, shift_size)
  } else {
    run_without_shifts(options)
  }

  Log.line("Counting took {counting_time.ms()} ms.")
  0
}

// Reports on all the alarms, and returns how long they took to count.
fn run_without_shifts(options: Options) -> Duration {
  var plant = Plant.new(options.seed), summary = Summary.new(options.counters)
  counting_time = raise_alarms(edit plant, options.alarms, batch => summary.record_all(batch))

  Console.print(totals(summary.alarms, summary.capacity))
  leaders = summary.leaders(options.top, options.minimum).map(with_range)
  print_leaders(
    leaders,
    ("count", "error"),
    range => (range.at_most, range.at_most - range.at_least),
  )
  print_untracked(summary.untracked_at_most())
  counting_time
}

// Reports on the latest shifts, and returns how long it took to count and end all the shifts.
fn run_in_shifts(options: Options, shift_size: ShiftSize) -> Duration {
  // A log takes the memory for all its shifts at once, so it keeps no more than there will be.
  shifts = max(options.alarms.ceil_div(shift_size), 1)
  var log = ShiftLog.new(options.counters, min(options.latest else default_latest, shifts))
  var plant = Plant.new(options.seed), counting_time = 0s
  while log.alarms < options.alarms {
    size = min(shift_size, options.alarms - log.alarms)
    counting_time += raise_alarms(edit plant, size, batch => log.record_all(batch))
    if log.alarms < options.alarms { counting_time += time_of(() => log.end_shift()) }
  }

  (first, last) = (log.oldest_shift(), log.open_shift)
  report = log.report(first, last) else panic("those shifts are kept")
  Console.print("shifts {first} to {last}: {totals(report.alarms, report.capacity)} each")
  leaders = report.leaders(options.top, options.minimum)
  print_leaders(leaders, ("at least", "at most"), range => (range.at_least, range.at_most))
  print_untracked(report.untracked_at_most)
  counting_time
}

// Gives `record` the plant's next alarms in batches, and returns the time that it took over them.
fn raise_alarms(edit plant: Plant, alarms: Int, record: fn([Fault])) -> Duration {
  var batch = List<Fault>(), time = 0s
  for raised in 0..alarms by batch_size {
    batch.clear()
    for _ in 0..min(batch_size, alarms - raised) { batch.push(plant.next_alarm()) }
    time += time_of(() => record(batch))
  }

  time
}

// Does some of the counting, and returns how long it took.
fn time_of(counting: fn()) -> Duration {
  // Making up alarms, making a summary or a log, and reporting aren't counting.
  claim Plant.next_alarm never called
  claim Summary.new never called
  claim Summary.leaders never called and ShiftLog.report never called
  claim SpanReport.leaders never called

  start = Clock.monotonic()
  counting()
  Clock.monotonic() - start
}

fn totals(alarms: Int, counters: Capacity) -> Text {
  "{alarms.with_noun("alarm")}, {counters.with_noun("counter")}"
}

// A summary's leader has a range too, so both reports judge their places in the same way.
fn with_range(leader: Leader) -> SpanLeader {
  Leader { estimate, is_certain } = leader
  range = FaultRange {
    fault: estimate.fault,
    at_least: estimate.at_least(),
    at_most: estimate.count,
  }

  SpanLeader { range, is_certain }
}

fn print_leaders(
  leaders: [SpanLeader],
  headings: (Str, Str),
  numbers: fn(FaultRange) -> (Int, Int),
) {
  var rows: List<List<Text>> = [["", "fault", headings.0, headings.1, "place"]]
  for at, verdict in verdicts(leaders) {
    range = leaders[at].range
    (left, right) = numbers(range)
    rows.push([
      "{at + 1}",
      fault_name(range.fault),
      left.with_commas(),
      right.with_commas(),
      verdict,
    ])
  }

  Console.print("\n{unicode.format_table(rows, [:right, :left, :right, :right])}")
}

fn print_untracked(at_most: Int) {
  Console.print("No untracked fault has more than {at_most.with_commas()}.")
}

// Says how sure each leader is of its place. `is_certain` only puts it somewhere on the list. To be
// sure of its own place, its range mustn't cross that of any other leader either.
fn verdicts(leaders: [SpanLeader]) -> List<Text> {
  var found = List<Text>(), above_at_least = Int.max_value()
  for at, leader in leaders {
    FaultRange { at_least, at_most, .. } = leader.range
    below_at_most = leaders.get(at + 1)?.range.at_most else 0
    is_in_order = above_at_least >= at_most and at_least >= below_at_most
    above_at_least = min(above_at_least, at_least)

    found.push(
      if not leader.is_certain {
        "in doubt"
      } else if is_in_order {
        "certain"
      } else {
        "in top {leaders.size}"
      }
    )
  }

  found
}
