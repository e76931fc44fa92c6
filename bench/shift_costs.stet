// Measures README.md's costs of a log, with every counter taken and no fault in two shifts. It
// prints how long ending a shift takes. For the peak memory, run it under `time -v`.
import cli
import plantfaults { Fault, ShiftLog, ShiftsKept }
import ../tests/strides { inverse_stride }

// Fills a log, and times the ending of its shifts.
data Options {
  shifts: ShiftsKept = 90,  // how many shifts the log keeps
  top: Size?,               // then report on all of them, and list this many leaders
  in_order: Bool = false,   // number the faults in order, and don't scatter their codes
}

Options is cli.Cli

const counters = 4096
const timed_shifts = 5000

fn fill_open_shift(edit log: ShiftLog, stride: u64) {
  for _ in 0..counters { log.record(Fault(log.alarms) *% stride) }
}

fn main() -> u8 {
  options = cli.read<Options>("shift_costs") catch e { return cli.report(e) }
  stride: u64 = if options.in_order { 1 } else { inverse_stride }
  var log = ShiftLog.new(counters, options.shifts), time = 0s
  fill_open_shift(edit log, stride)

  // It only times the ends that drop a shift.
  for _ in 1..options.shifts + timed_shifts {
    start = Clock.monotonic()
    log.end_shift()
    if log.oldest_shift() > 1 { time += Clock.monotonic() - start }
    fill_open_shift(edit log, stride)
  }

  Console.print("Ending a shift took {(time / timed_shifts).micros()} microseconds.")
  if options.top is some(top) {
    report = log.report(log.oldest_shift(), log.open_shift) else panic("those shifts are kept")
    Console.print("Listed {report.leaders(top).size.with_noun("leader")}.")
  }

  0
}
