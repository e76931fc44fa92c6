// Checks a shift log's rules in NOTES.md from outside the package, for every span after every step.
import plantfaults { Capacity, Fault, FaultRange, ShiftLog, ShiftsKept, SpanReport }
import random
import ./helpers { FewCounters, FewFaults, FewShifts, few_faults, log_of, report_on }
import ./plain { OrderedSummary }

// A report as README.md words it, which asks every shift about every fault.
type PlainReport { capacity: Capacity, stream: List<Fault>, shifts: List<OrderedSummary> }

fn PlainReport.of(capacity: Capacity, span: [List<Fault>]) -> PlainReport {
  shifts = span.map(faults => {
    var summary = OrderedSummary.new(capacity)
    for fault in faults { summary.record(fault) }
    summary
  })

  PlainReport { capacity, stream: span.flat_map(faults => faults), shifts }
}

fn PlainReport.limit_of(self, shift: OrderedSummary) -> Int {
  if shift.ranking.size < @capacity { 0 } else { shift.ranking[@capacity - 1].count }
}

fn PlainReport.untracked_at_most(self) -> Int { @shifts.sum(shift => @limit_of(shift)) }

fn PlainReport.range(self, fault: Fault) -> FaultRange? {
  var at_least = 0, at_most = 0, is_tracked = false
  for shift in @shifts {
    if shift.ranking.first_where(each => each.fault == fault) is some(estimate) {
      at_least += estimate.count - estimate.error
      at_most += estimate.count
      is_tracked = true
    } else {
      at_most += @limit_of(shift)
    }
  }

  if is_tracked { FaultRange { fault, at_least, at_most } } else { none }
}

fn PlainReport.occurrences(self, fault: Fault) -> Int { @stream.count(each => each == fault) }

fn check_range(report: SpanReport, plain: PlainReport, fault: Fault) {
  expect report.range(fault) == plain.range(fault)

  occurred = plain.occurrences(fault)
  if report.range(fault) is some(range) {
    expect range.at_least <= occurred <= range.at_most
    expect (range.at_most - range.at_least) * plain.capacity <= plain.stream.size
  } else {
    expect occurred <= report.untracked_at_most and occurred * plain.capacity <= plain.stream.size
  }
}

// `faults` has every fault of the span, and some others.
fn check_leaders(report: SpanReport, plain: PlainReport, faults: Set<Fault>, minimum: Int) {
  ranges = faults.filter_map(fault => plain.range(fault))
  ranked = ranges
    .filter(range => range.at_least >= minimum)
    .sorted_by(range => (-range.at_most, -range.at_least, range.fault))
  for limit in [0, 1, 2, max(ranked.size - 1, 0), ranked.size, Int.max_value()] {
    leaders = report.leaders(limit, minimum)
    if minimum == 0 { expect report.leaders(limit) == leaders }
    expect leaders.map(leader => leader.range) == ranked.first_items(limit)

    left_off = faults.difference(Set.of(leaders.map(leader => leader.range.fault)))
    unlisted = ranges.filter(range => left_off.has(range.fault))
    rivals = left_off.map(fault => plain.occurrences(fault))
    for leader in leaders {
      FaultRange { fault, at_least, .. } = leader.range
      beats_unlisted = unlisted.all(other => at_least >= other.at_most)
      expect leader.is_certain == (at_least >= plain.untracked_at_most() and beats_unlisted)

      occurred = plain.occurrences(fault)
      expect occurred >= minimum
      if leader.is_certain { expect rivals.all(rival => occurred >= rival) }
    }
  }
}

// Tries every span that's kept, and those that go one shift too far. `history` has every shift.
fn check_spans(log: ShiftLog, capacity: Capacity, kept: ShiftsKept, history: [List<Fault>]) {
  oldest = history.size - history.last_items(kept).size + 1
  expect log.oldest_shift() == oldest and log.open_shift == history.size

  faults = Set.of(history.flat_map(shift => shift) + [0])
  for first in oldest - 1..=history.size + 1 {
    for last in oldest - 1..=history.size + 1 {
      answer = log.report(first, last)
      expect (answer is none) == (first > last or first < oldest or last > history.size)
      report = answer else continue

      plain = PlainReport.of(capacity, history[first - 1..last])
      expect report.alarms == plain.stream.size
      expect report.untracked_at_most == plain.untracked_at_most()
      for fault in faults { check_range(report, plain, fault) }
      check_leaders(report, plain, faults, 0)
    }
  }
}

type Step = alarm(Fault) | batch(List<FewFaults>) | end_shift

fn check_steps(capacity: Capacity, kept: ShiftsKept, seed: u64, steps: [Step]) {
  var log = ShiftLog.new(capacity, kept, seed), history: List<List<Fault>> = [[]]
  check_spans(log, capacity, kept, history)
  for step in steps {
    match step {
      :alarm(fault) => {
        log.record(fault)
        history[history.size - 1].push(fault)
      }
      :batch(faults) => {
        log.record_all(faults)
        for fault in faults { history[history.size - 1].push(fault) }
      }
      :end_shift => {
        log.end_shift()
        history.push([])
      }
    }

    check_spans(log, capacity, kept, history)
  }
}

test "the rules hold after any steps" (
  capacity: FewCounters,
  kept: FewShifts,
  seed: u64,
  steps: List<Step>,
) {
  check_steps(capacity, kept, seed, steps)
}

test "the rules hold over busy shifts whose common faults change" (
  capacity: FewCounters,
  kept: FewShifts,
  seed: u64,
) {
  var rng = random.new(seed), steps = List<Step>()
  for shift in 0..8 {
    faults = List.filled_by(rng.below(30), _ => {
      rarity = rng.below(rng.below(few_faults) + 1)
      FewFaults((shift + rarity) % few_faults)
    })

    steps.push(:batch(faults))
    steps.push(:end_shift)
  }

  check_steps(capacity, kept, seed, steps)
}

test "a span's leaders are right for every minimum" (
  capacity: FewCounters,
  shifts: [List<FewFaults>; 3],
) {
  span = shifts.map(shift => shift.map(fault => Fault(fault)))
  report = report_on(log_of(capacity, 3, span), 1, 3)
  plain = PlainReport.of(capacity, span)
  for minimum in 0..=plain.stream.size + 1 {
    check_leaders(report, plain, Set.of(plain.stream), minimum)
  }
}

test "a span with an end that's far out of range gives no report" {
  far = each(Int.min_value(), -1, Int.max_value())
  log = ShiftLog.new(2, 3)
  expect log.report(far, 1) is none and log.report(1, far) is none and log.report(far, far) is none
}

test "a report stays as it is when its log changes" {
  var log = ShiftLog.new(2, 1)
  log.record(7)
  report = report_on(log, 1, 1)
  log.record(7)
  log.end_shift()
  expect report.alarms == 1 and report.range(7) == FaultRange { fault: 7, at_least: 1, at_most: 1 }
}
