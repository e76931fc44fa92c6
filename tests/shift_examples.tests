// Worked examples of a shift log, with the answers that the project's owner gave.
import plantfaults { Fault, FaultRange, ShiftLog }
import ./helpers { listed_in_span, log_of, report_on }

const example: List<List<Fault>> = [[1, 1, 1, 1, 2, 3], [3, 3, 3, 4, 4], [5], []]

// Returns a log with 2 counters that keeps 3 shifts, after the example's shifts up to the open one.
fn example_log(open_shift: Int) -> ShiftLog { log_of(2, 3, example[..open_shift]) }

test "one shift's ranges are its summary's, while it's open and afterward" {
  report = report_on(example_log(each(1, 2)), 1, 1)
  expect report.alarms == 6 and report.untracked_at_most == 2
  expect report.range(1) == FaultRange { fault: 1, at_least: 4, at_most: 4 }
  expect report.range(3) == FaultRange { fault: 3, at_least: 1, at_most: 2 }
  expect report.range(2) is none
}

test "a shift that doesn't track a fault adds its limit for untracked faults" {
  report = report_on(example_log(2), 1, 2)
  expect report.alarms == 11 and report.untracked_at_most == 4
  expect listed_in_span(report, 10) == [(1, 4, 6, true), (3, 4, 5, true), (4, 2, 4, false)]
  expect listed_in_span(report, 1) == [(1, 4, 6, false)]
  expect listed_in_span(report, 0).is_empty()
}

test "a shift with a free counter adds nothing to the limit" {
  report = report_on(example_log(3), 1, 3)
  expect report.alarms == 12 and report.untracked_at_most == 4
  expect listed_in_span(report, 10)
    == [(1, 4, 6, true), (3, 4, 5, true), (5, 1, 5, false), (4, 2, 4, false)]
  expect listed_in_span(report, 2) == [(1, 4, 6, false), (3, 4, 5, false)]
}

test "a span that's backwards, or not wholly kept, gives no report" {
  (first, last) = each((1, 4), (2, 5), (3, 2), (0, 0))
  log = example_log(4)
  expect log.oldest_shift() == 2 and log.open_shift == 4
  expect log.report(first, last) is none
}

test "a new shift is empty" {
  report = report_on(example_log(4), 4, 4)
  expect report.alarms == 0
    and report.untracked_at_most == 0
    and listed_in_span(report, 10).is_empty()
}

test "a dropped shift's faults are gone" {
  report = report_on(example_log(4), 2, 4)
  expect report.alarms == 6 and report.untracked_at_most == 2 and report.range(1) is none
  expect listed_in_span(report, 10) == [(3, 3, 3, true), (5, 1, 3, false), (4, 2, 2, true)]
}

test "equal ranges come lowest code first, and a tie is certain" {
  var log = ShiftLog.new(4, 2)
  log.record_all([9, u64.max_value(), 0])
  log.end_shift()
  log.record(7)

  report = report_on(log, 1, 2)
  expect listed_in_span(report, 10)
    == [(0, 1, 1, true), (7, 1, 1, true), (9, 1, 1, true), (u64.max_value(), 1, 1, true)]
  expect listed_in_span(report, 2) == [(0, 1, 1, true), (7, 1, 1, true)]
}

test "a log that keeps one shift drops it when it ends" {
  var log = ShiftLog.new(1, 1)
  log.record_all([8, 8])
  log.end_shift()
  log.record(6)
  expect log.report(1, 1) is none

  report = report_on(log, 2, 2)
  expect report.alarms == 1 and report.untracked_at_most == 1
  expect report.range(6) == FaultRange { fault: 6, at_least: 1, at_most: 1 }
  expect report.range(8) is none
}

test "with one counter, only each shift's last fault has a range" {
  report = report_on(log_of(1, 3, [[7, 7, 8], [], [8, 9, 9, 9]]), 1, 3)
  expect report.alarms == 7 and report.untracked_at_most == 7 and report.range(7) is none
  expect listed_in_span(report, 10) == [(9, 3, 7, false), (8, 1, 7, false)]
  expect listed_in_span(report, 10, 2) == [(9, 3, 7, false)]
}

test "the longest log drops its oldest shifts too" {
  log = log_of(2, 1000, List.filled_by(1002, at => [0, 0, Fault(at + 1)].list()))
  expect log.alarms == 3006 and log.oldest_shift() == 3 and log.report(2, 1002) is none

  report = report_on(log, 3, 1002)
  expect report.alarms == 3000 and report.untracked_at_most == 1000 and report.range(2) is none
  expect listed_in_span(report, 2) == [(0, 2000, 2000, true), (3, 1, 1000, false)]
}

test "a log and its copy go their own ways" {
  var log = log_of(2, 2, [[5, 5]]), other = copy log
  other.end_shift()
  other.end_shift()
  other.record(6)
  log.record(5)

  expect log.open_shift == 1 and log.alarms == 3
  expect report_on(log, 1, 1).range(5) == FaultRange { fault: 5, at_least: 3, at_most: 3 }
  expect report_on(log, 1, 1).range(6) is none

  expect other.oldest_shift() == 2 and other.open_shift == 3 and other.alarms == 3
  expect report_on(other, 2, 3).range(6) == FaultRange { fault: 6, at_least: 1, at_most: 1 }
  expect report_on(other, 2, 3).range(5) is none
}
