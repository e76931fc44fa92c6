// Lists every leader of long spans whose shifts share no fault, which is the most work that a
// report can be. It fails if 90 shifts take a second.
import plantfaults { FaultRange, ShiftLog, ShiftsKept, SpanLeader, max_shifts_kept }
import ../tests/strides { inverse_stride }

const counters = 4096

// Each shift has one alarm for each counter. The log has dropped some shifts already.
fn full_log(kept: ShiftsKept, stride: u64) -> ShiftLog {
  var log = ShiftLog.new(counters, kept)
  for shift in 0..kept + 7 {
    if shift > 0 { log.end_shift() }
    log.record_all(List.filled_by(counters, at => u64(shift * counters + at) *% stride))
  }

  log
}

fn time_to_list(log: ShiftLog) -> Duration {
  start = Clock.monotonic()
  report = log.report(log.oldest_shift(), log.open_shift) else panic("those shifts are kept")
  leaders = report.leaders(Int.max_value())
  time = Clock.monotonic() - start

  if leaders.size != log.shifts_kept * counters { panic("a leader is missing") }
  for at, leader in leaders {
    range = FaultRange { fault: leader.range.fault, at_least: 1, at_most: log.shifts_kept }
    if leader != (SpanLeader { range, is_certain: false }) { panic("a leader is wrong") }
    if at > 0 and leaders[at - 1].range.fault >= range.fault { panic("ties are out of order") }
  }

  time
}

fn main() {
  // Codes in order, codes that differ only in their high bits, and scattered ones.
  for stride in [u64(1), 1 << 40, inverse_stride] {
    // It keeps the best time, so other work on the machine hardly counts.
    log = full_log(90, stride)
    var best = 1h
    for _ in 0..3 { best = min(best, time_to_list(log)) }

    Console.print("90 shifts, codes {stride} apart: {best.ms()} ms")
    if best >= 1s { panic("listing every leader took a second") }
  }

  longest = time_to_list(full_log(max_shifts_kept, inverse_stride))
  Console.print("{max_shifts_kept} shifts: {longest.ms()} ms")
}
