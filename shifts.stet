// Keeps a summary for each of the latest shifts, so that old alarms can't hide today's faults.

part of plantfaults

// The most shifts that a log can keep.
pub const max_shifts_kept = 1000

// A number of shifts to keep, counting the open one.
pub type ShiftsKept = Int where 1 <= it <= max_shifts_kept

// The latest shifts' alarms. The shifts are numbered from 1, and alarms go into the open one.
pub type ShiftLog {
  pub readonly capacity: Capacity,  // the counters for each shift
  pub readonly shifts_kept: ShiftsKept,
  pub readonly open_shift: Int,
  pub readonly alarms: Int,  // how many have been recorded, even in shifts that were dropped

  // Every shift's alarms, from shift 1 to the open one, for claims. It takes no memory.
  pub readonly history: ProofOnly<List<List<Fault>>>,

  // The open shift's is the last. Until enough shifts have begun, the first few are unused.
  summaries: List<Summary>,
}
  claim @history.size == @open_shift and @open_shift >= 1 and @summaries.size == @shifts_kept
  claim @summaries.sum(summary => summary.alarms) <= @alarms <= max_alarms
  claim every method {
    @capacity == old @capacity and @shifts_kept == old @shifts_kept
  }

  // Each shift that's kept has a summary of just its own alarms.
  claim every at, summary in @summaries {
    shift = @history.size - (@summaries.size - 1 - at)
    summary.capacity == @capacity and if shift >= 1 { summary.stream == @history[shift - 1] }
  }

// Returns a log with shift 1 open, and all the memory that it will ever use. The seed only affects
// speed, as a summary's does.
pub fn ShiftLog.new(capacity: Capacity, shifts_kept: ShiftsKept, seed: u64 = 0) -> ShiftLog {
  claim result.capacity == capacity and result.shifts_kept == shifts_kept
  claim result.open_shift == 1 and result.history[0].is_empty() and result.alarms == 0
  claim never panics

  ShiftLog {
    capacity,
    shifts_kept,
    open_shift: 1,
    alarms: 0,
    history: proof_only([[]]),
    summaries: List.filled_by(shifts_kept, _ => Summary.new(capacity, seed)),
  }
}

// Returns the number of the oldest shift that's still kept.
pub fn ShiftLog.oldest_shift(self) -> Int { max(@open_shift - @shifts_kept + 1, 1) }

// Counts one alarm in the open shift.
pub inline fn ShiftLog.record(edit self, fault: Fault) {
  claim @history == with_more_alarms(old @history, [fault])
  claim @alarms == old @alarms + 1
  claim never panics except [too_many_alarms]
  claim if old @alarms < max_alarms { too_many_alarms never called }
  claim terminates
  claim never allocates
  claim never frees

  if @alarms >= max_alarms { too_many_alarms() }
  @alarms += 1
  @summaries[@shifts_kept - 1].record(fault)
  @history = proof_only(with_more_alarms(@history, [fault]))
}

// Counts a batch in the open shift, exactly as `record` would one by one, and usually faster.
pub fn ShiftLog.record_all(edit self, faults: [Fault]) {
  claim @history == with_more_alarms(old @history, faults)
  claim @alarms == old @alarms + faults.size
  claim never panics except [too_many_alarms]
  claim if old @alarms + faults.size <= max_alarms { too_many_alarms never called }
  claim terminates
  claim never allocates
  claim never frees

  if @alarms > max_alarms - faults.size { too_many_alarms() }
  @alarms += faults.size
  @summaries[@shifts_kept - 1].record_all(faults)
  @history = proof_only(with_more_alarms(@history, faults))
}

// A history whose last shift has had some more alarms.
pub spec fn with_more_alarms(history: [List<Fault>], faults: [Fault]) -> [List<Fault>] {
  open = history.last() else return history
  history.with_item_at(history.size - 1, open + faults)
}

// Ends the open shift, even if it's empty, and opens the next. If too many would be kept, the
// oldest is dropped for good. It takes time in proportion to the counters plus the shifts kept.
pub fn ShiftLog.end_shift(edit self) {
  claim @history == old @history + [[]] and @open_shift == old @open_shift + 1
  claim @alarms == old @alarms
  claim never panics except [too_many_shifts]
  claim if old @open_shift < Int.max_value() { too_many_shifts never called }
  claim terminates
  claim never allocates
  claim never frees

  @open_shift = @open_shift.checked_add(1) else too_many_shifts()
  @summaries[0].clear()
  @summaries.rotate_left(1)
  @history = proof_only(@history + [[]])
}

fn too_many_shifts() -> never { panic("a log can't number that many shifts") }

// Reports on the shifts from `first` to `last`, which may be the open one. Returns none if that
// span is backwards, or isn't wholly kept.
pub fn ShiftLog.report(self, first: Int, last: Int) -> SpanReport? {
  claim (result is not none)
    == (1 <= first <= last <= @open_shift and @open_shift - first < @shifts_kept)

  // It's made of a summary of each of the span's shifts, and nothing else.
  claim if result is some(report) {
    report.capacity == @capacity
      and report.shifts.size == last - first + 1
      and every at, shift in report.shifts { shift.stream == @history[first - 1 + at] }
  }

  claim never panics
  claim terminates

  if not @oldest_shift() <= first <= last <= @open_shift { return none }
  SpanReport.of(@capacity, @summaries[@index_of(first)..@index_of(last) + 1])
}

// Returns where a kept shift's summary is.
fn ShiftLog.index_of(self, shift: Int) -> Int { @shifts_kept - 1 - (@open_shift - shift) }
