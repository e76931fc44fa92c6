// What the demo prints about a summary, or about the shifts that a log keeps.
import plantfaults { Capacity, Fault, Leader, ShiftLog, SpanLeader, Summary }
import unicode
import ./plant { fault_name }

pub type Report {
  first_line: Text,
  figure_names: (Text, Text),  // the headings over the rows' figures
  rows: List<Row>,
  untracked_at_most: Int,
}

// A leader, with the two figures that are printed for it, and what's needed to judge its place.
type Row { fault: Fault, figures: (Int, Int), at_least: Int, at_most: Int, is_certain: Bool }

pub fn Report.of_summary(summary: Summary, top: Int, minimum: Int) -> Report {
  Report {
    first_line: totals(summary.alarms, summary.capacity),
    figure_names: ("count", "error"),
    rows: summary.leaders(top, minimum).map(summary_row),
    untracked_at_most: summary.untracked_at_most(),
  }
}

fn summary_row(leader: Leader) -> Row {
  Leader { estimate, is_certain } = leader
  Row {
    fault: estimate.fault,
    figures: (estimate.count, estimate.error),
    at_least: estimate.at_least(),
    at_most: estimate.count,
    is_certain,
  }
}

pub fn Report.of_log(log: ShiftLog, top: Int, minimum: Int) -> Report {
  (first, last) = (log.oldest_shift(), log.open_shift)
  span = log.report(first, last) else panic("those shifts are kept")
  Report {
    first_line: "shifts {first} to {last}: {totals(span.alarms, span.capacity)} each",
    figure_names: ("at least", "at most"),
    rows: span.leaders(top, minimum).map(span_row),
    untracked_at_most: span.untracked_at_most,
  }
}

fn span_row(leader: SpanLeader) -> Row {
  SpanLeader { range, is_certain } = leader
  Row {
    fault: range.fault,
    figures: (range.at_least, range.at_most),
    at_least: range.at_least,
    at_most: range.at_most,
    is_certain,
  }
}

fn totals(alarms: Int, counters: Capacity) -> Text {
  "{alarms.with_noun("alarm")}, {counters.with_noun("counter")}"
}

pub fn Report.print(self) {
  var cells: List<List<Text>> = [["", "fault", @figure_names.0, @figure_names.1, "place"]]
  for at, verdict in verdicts(@rows) {
    Row { fault, figures: (left, right), .. } = @rows[at]
    cells.push(["{at + 1}", fault_name(fault), left.with_commas(), right.with_commas(), verdict])
  }

  Console.print(@first_line)
  Console.print("\n{unicode.format_table(cells, [:right, :left, :right, :right])}")
  Console.print("No untracked fault has more than {@untracked_at_most.with_commas()}.")
}

// Says how sure each leader is of its place. `is_certain` only puts it somewhere on the list. To be
// sure of its own place, its range mustn't cross that of any other leader either.
fn verdicts(rows: [Row]) -> List<Text> {
  var found = List<Text>(), above_at_least = Int.max_value()
  for at, row in rows {
    Row { at_least, at_most, is_certain, .. } = row
    below_at_most = rows.get(at + 1)?.at_most else 0
    is_in_order = above_at_least >= at_most and at_least >= below_at_most
    above_at_least = min(above_at_least, at_least)

    found.push(
      if not is_certain {
        "in doubt"
      } else if is_in_order {
        "certain"
      } else {
        "in top {rows.size}"
      }
    )
  }

  found
}
