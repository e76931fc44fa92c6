// Worked examples of a minimum for leaders. The project's owner gave the answers, apart from those
// about a hidden rival.
import plantfaults { Capacity, Estimate, Fault, FaultRange, SpanReport, Summary }
import sim
import tasks
import ./helpers { listed_in_span, listed_in_summary, log_of, report_on }

// Returns a summary that has been given each fault so many times in a row.
fn summary_of_runs(capacity: Capacity, runs: [(Fault, Int)]) -> Summary {
  var summary = Summary.new(capacity)
  for (fault, times) in runs {
    for _ in 0..times { summary.record(fault) }
  }

  summary
}

fn example_summary() -> Summary {
  summary_of_runs(3, [(1, 10), (2, 1), (3, 4), (4, 4), (5, 2)])
}

test "a minimum that every fault reaches hides nothing" {
  (summary, minimum) = (example_summary(), each(0, 2))
  expect listed_in_summary(summary, 10, minimum)
    == [(1, 10, 10, true), (5, 2, 6, false), (4, 4, 5, false)]
  expect summary.leaders(10) == summary.leaders(10, minimum)
}

test "a hidden fault doesn't use up the limit, and is still counted" {
  summary = example_summary()
  expect listed_in_summary(summary, 2, 3) == [(1, 10, 10, true), (4, 4, 5, false)]
  expect summary.estimate(5) == Estimate { fault: 5, count: 6, error: 4 }
  expect summary.alarms == 21 and summary.untracked_at_most() == 5
}

test "a fault that exactly reaches the minimum stays" {
  expect listed_in_summary(example_summary(), 10, 10) == [(1, 10, 10, true)]
}

test "the list is empty if no fault remains, or none is asked for" {
  (limit, minimum) = each((10, 11), (10, Int.max_value()), (0, 3))
  expect listed_in_summary(example_summary(), limit, minimum).is_empty()
}

test "a summary refuses a negative minimum, as it does a negative limit" {
  (limit, minimum) = each((10, -1), (0, Int.min_value()), (-1, 0))
  sim.allow_panics(1)
  expect tasks.isolated(() => example_summary().leaders(limit, minimum)) fails tasks.StopReport {
    ..,
  }
}

// With 2 counters, fault 3 is only known to have occurred 3 times. Really it has 6, and fault 2
// has 5.
const hidden_rival: List<Fault> = [3, 3, 3, 2, 2, 2, 2, 2, 1, 3, 3, 3]

test "hiding a commoner fault doesn't make a summary's leader certain" {
  var summary = Summary.new(2)
  summary.record_all(hidden_rival)
  expect listed_in_summary(summary, 2, 0) == [(3, 3, 7, false), (2, 5, 5, true)]
  expect listed_in_summary(summary, each(1, 2), 4) == [(2, 5, 5, false)]
}

test "the strongest fault that's left off decides what's certain, whether it's hidden or not" {
  summary = summary_of_runs(4, [(1, 9), (2, 8), (3, 6), (4, 5), (5, 6), (6, 4)])
  expect summary.alarms == 38 and summary.untracked_at_most() == 8
  expect listed_in_summary(summary, 4)
    == [(5, 6, 11, false), (6, 4, 10, false), (1, 9, 9, true), (2, 8, 8, true)]
  expect listed_in_summary(summary, 2, 5) == [(5, 6, 11, false), (1, 9, 9, false)]
  expect listed_in_summary(summary, 3, 7) == [(1, 9, 9, false), (2, 8, 8, false)]
}

const example_shifts: List<List<Fault>> = [[1, 1, 1, 1, 2, 3], [1, 1, 1, 4, 4], [5]]

// Reports on all of the shifts, from a log with 2 counters that keeps 3.
fn span_of(shifts: [List<Fault>]) -> SpanReport { report_on(log_of(2, 3, shifts), 1, shifts.size) }

test "a span's later faults move up, and a hidden one keeps its range" {
  report = span_of(example_shifts)
  expect report.leaders(2) == report.leaders(2, 0)
  expect listed_in_span(report, 2, 0) == [(1, 7, 7, true), (5, 1, 5, false)]
  expect listed_in_span(report, 2, 2) == [(1, 7, 7, true), (4, 2, 4, false)]
  expect listed_in_span(report, 2, 3) == [(1, 7, 7, true)]
  expect listed_in_span(report, 2, Int.max_value()).is_empty()
  expect report.range(5) == FaultRange { fault: 5, at_least: 1, at_most: 5 }
}

test "a span refuses a negative minimum, as it does a negative limit" {
  (limit, minimum) = each((10, -1), (0, Int.min_value()), (-1, 0))
  sim.allow_panics(1)
  expect tasks.isolated(
    () => span_of(example_shifts).leaders(limit, minimum)
  ) fails tasks.StopReport { .. }
}

test "hiding a commoner fault doesn't make a span's leader certain" {
  report = span_of([hidden_rival])
  expect listed_in_span(report, 2, 0) == [(3, 3, 7, false), (2, 5, 5, true)]
  expect listed_in_span(report, each(1, 2), 4) == [(2, 5, 5, false)]
}
