// Runs the simulated plant, and prints its commonest faults.
import cli
import plantfaults { Capacity, Fault, Leader, Summary }
import unicode
import ./plant { Plant, fault_name }

// Names the commonest faults of a simulated bottling plant.
data Options {
  alarms: Size = 20_000_000,  // how many alarms the plant raises
  counters: Capacity = 4096,  // how many faults are tracked at a time
  top: Size = 12,             // how many leaders to list
  seed: Int = 1,              // another seed gives another plant
}

Options is cli.Cli

const batch_size = 4096

fn main() -> u8 {
  options = cli.read<Options>("demo") catch e { return cli.report(e) }

  var plant = Plant.new(options.seed), summary = Summary.new(options.counters)
  var batch = List<Fault>(), counting_time = 0s
  while summary.alarms < options.alarms {
    batch.clear()
    for _ in 0..min(batch_size, options.alarms - summary.alarms) { batch.push(plant.next_alarm()) }

    start = Clock.monotonic()
    summary.record_all(batch)
    counting_time += Clock.monotonic() - start
  }

  print_report(summary, options.top)
  Log.line("Counting took {counting_time.ms()} ms.")
  0
}

fn print_report(summary: Summary, top: Size) {
  Console.print("{summary.alarms.with_commas()} alarms, {summary.capacity.with_commas()} counters")

  var rows: List<List<Text>> = [["", "fault", "count", "error", "place"]]
  leaders = summary.leaders(top)
  for at, verdict in verdicts(leaders) { rows.push(leader_row(at + 1, leaders[at], verdict)) }
  Console.print("\n{unicode.format_table(rows, [:right, :left, :right, :right])}")

  Console.print("No untracked fault has more than {summary.untracked_at_most().with_commas()}.")
}

// Says how sure each leader is of its place. `is_certain` only puts it somewhere on the list. To be
// sure of its own place, its range mustn't cross that of any other leader either.
fn verdicts(leaders: [Leader]) -> List<Text> {
  var found = List<Text>(), above_at_least = Int.max_value()
  for at, leader in leaders {
    at_least = leader.estimate.at_least()
    below_at_most = leaders.get(at + 1)?.estimate.count else 0
    is_in_order = above_at_least >= leader.estimate.count and at_least >= below_at_most
    above_at_least = min(above_at_least, at_least)

    found.push(
      if not leader.is_certain {
        "in doubt"
      } else if is_in_order {
        "certain"
      } else {
        "in top {leaders.size}"
      }
    )
  }

  found
}

fn leader_row(place: Int, leader: Leader, verdict: Text) -> List<Text> {
  [
    "{place}",
    fault_name(leader.estimate.fault),
    leader.estimate.count.with_commas(),
    leader.estimate.error.with_commas(),
    verdict,
  ]
}
