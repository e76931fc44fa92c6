// Runs the simulated plant, and prints its commonest faults.
import cli
import plantfaults { Capacity, Fault, Leader, Summary }
import unicode
import ./plant { Plant, fault_name }

// Names the commonest faults of a simulated bottling plant.
data Options {
  alarms: Size = 20_000_000,  // how many alarms the plant raises
  counters: Capacity = 4096,  // how many faults are tracked at a time
  top: Size = 12,             // how many leaders to list
  seed: Int = 1,              // another seed gives another plant
}

Options is cli.Cli

const batch_size = 4096

fn main() -> u8 {
  options = cli.read<Options>("demo") catch e { return cli.report(e) }

  var plant = Plant.new(options.seed), summary = Summary.new(options.counters)
  var batch = List<Fault>(), counting_time = 0s
  while summary.alarms < options.alarms {
    batch.clear()
    for _ in 0..min(batch_size, options.alarms - summary.alarms) { batch.push(plant.next_alarm()) }

    start = Clock.monotonic()
    summary.record_all(batch)
    counting_time += Clock.monotonic() - start
  }

  print_report(summary, options.top)
  Log.line("Counting took {counting_time.ms()} ms.")
  0
}

fn print_report(summary: Summary, top: Size) {
  Console.print("{summary.alarms.with_commas()} alarms, {summary.capacity.with_commas()} counters")

  var rows: List<List<Text>> = [["", "fault", "count", "error", "place"]]
  for at, leader in summary.leaders(top) { rows.push(leader_row(at + 1, leader)) }
  Console.print("\n{unicode.format_table(rows, [:right, :left, :right, :right])}")

  Console.print("No untracked fault has more than {summary.untracked_at_most().with_commas()}.")
}

fn leader_row(place: Int, leader: Leader) -> List<Text> {
  [
    "{place}",
    fault_name(leader.estimate.fault),
    leader.estimate.count.with_commas(),
    leader.estimate.error.with_commas(),
    if leader.is_certain { "certain" } else { "in doubt" },
  ]
}
