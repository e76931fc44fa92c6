// What several of the package's test files share.
import plantfaults { Capacity, Fault, ShiftLog, ShiftsKept, SpanReport, Summary }

// With so few, generated alarms often repeat a fault and often find every counter taken, and a log
// often drops a shift.
pub const few_faults = 12
pub type FewFaults = u64 where it < few_faults
pub type FewCounters = Int where 1 <= it <= 8
pub type FewShifts = Int where 1 <= it <= 4

// Returns a log that has been given each shift's alarms as a batch. The last shift is still open.
pub fn log_of(capacity: Capacity, kept: ShiftsKept, shifts: [List<Fault>]) -> ShiftLog {
  var log = ShiftLog.new(capacity, kept)
  for at, faults in shifts {
    if at > 0 { log.end_shift() }
    log.record_all(faults)
  }

  log
}

pub fn report_on(log: ShiftLog, first: Int, last: Int) -> SpanReport {
  log.report(first, last) else panic("those shifts are kept")
}

// A leader's fault, its "at least" and "at most", and whether it's certain.
pub type Listed = (Fault, Int, Int, Bool)

pub fn listed_in_summary(summary: Summary, limit: Int, minimum: Int = 0) -> List<Listed> {
  summary.leaders(limit, minimum).map(leader => {
    (leader.estimate.fault, leader.estimate.at_least(), leader.estimate.count, leader.is_certain)
  })
}

pub fn listed_in_span(report: SpanReport, limit: Int, minimum: Int = 0) -> List<Listed> {
  report.leaders(limit, minimum).map(leader => {
    (leader.range.fault, leader.range.at_least, leader.range.at_most, leader.is_certain)
  })
}
