import clock { FakeClock }
import system { FakeEnv, FakeLog, FakeStdout }
import ./plant { fault_name }

// ---- Helpers ----

// With these, many of the leaders have errors, and counts that are close together.
type SomeCounters = Int where 20 <= it <= 200
type FewPlaces = Int where 1 <= it <= 20

// With these, some of the leaders are hidden and some aren't.
type SomeMinimum = Int where 0 <= it <= 60

// With these, a shift may take several batches, and the log may drop shifts.
type SomeAlarms = Int where 0 <= it <= 3 * batch_size
type FewShifts = Int where 1 <= it <= 4

// A row of either kind of report.
type PrintedRow { place: Int, name: Text, at_least: Int, at_most: Int, verdict: Text }

// Returns the exit code and the output.
fn run_demo(arguments: Str) -> (u8, Text) {
  var stdout = FakeStdout.new()
  code = with Console = edit stdout, Log = FakeLog.new(), Env = env_with(arguments) { main() }
  (code, stdout.out.utf8_lossy())
}

fn env_with(arguments: Str) -> FakeEnv {
  // Damaged arguments could ask for billions of alarms, which is allowed but takes minutes.
  FakeEnv { arguments: arguments.words().map(word => "{word}"), trusts_arguments: true }
}

// Returns the output of a run that has to succeed.
fn output_of(arguments: Str) -> Text {
  (code, output) = run_demo(arguments)
  expect code == 0
  output
}

fn first_line_of(arguments: Str) -> Text { output_of(arguments).cut('\n').0 }

// Reads a report's table back. Its figures are a range for shifts, and otherwise a count and an
// error.
fn rows_in(output: Str) -> List<PrintedRow> {
  has_shifts = output.starts_with("shifts ")
  output.lines().filter(line => line.contains("sensor")).map(line => {
    cells = line.split_text("  ").map(cell => "{cell.trim()}").filter(cell => not cell.is_empty())
    [place, name, left, right, verdict] = cells else panic("a row has five cells")
    (at_least, at_most) = if has_shifts {
      (number(left), number(right))
    } else {
      (number(left) - number(right), number(left))
    }

    PrintedRow { place: number(place), name, at_least, at_most, verdict }
  })
}

fn number(cell: Str) -> Int { cell.replace(",", "").to_int() else panic("it's a number") }

// Returns how often each fault really occurs, by its name, apart from the first `skipped` alarms.
fn true_counts(alarms: Int, seed: Int, skipped: Int = 0) -> Map<Text, Int> {
  var plant = Plant.new(seed), counts = Map<Text, Int>()
  for _ in 0..skipped { _ = plant.next_alarm() }
  for _ in skipped..alarms { counts.increment(fault_name(plant.next_alarm())) }
  counts
}

// Expects each row's figures and verdict to agree with the true counts.
fn check_against_truth(rows: [PrintedRow], truth: Map<Text, Int>) {
  for row in rows {
    occurred = truth[row.name]
    expect row.at_least <= occurred <= row.at_most

    // Faults that tie may take their places in any order.
    best_place = truth.count((_, other) => other > occurred) + 1
    worst_place = truth.count((_, other) => other >= occurred)
    if row.verdict == "certain" {
      expect best_place <= row.place <= worst_place
    } else if row.verdict == "in top {rows.size}" {
      expect best_place <= rows.size
    } else {
      expect row.verdict == "in doubt"
    }
  }
}

// ---- Whole reports ----

test "with too few counters, the report says which places are in doubt" {
  expected = """
    2,000 alarms, 30 counters

       fault                                        count  error  place
    1  line 8 inspector, sensor 244: high pressure    107      3  certain
    2  line 16 capper, sensor 487: misalignment        68     59  in doubt

    No untracked fault has more than 65.

    """

  expect run_demo("--alarms 2000 --counters 30 --top 2") == (0, expected)
}

test "another seed gives another plant" {
  expected = """
    5,000 alarms, 100 counters

       fault                                        count  error  place
    1  line 8 inspector, sensor 244: high pressure    250      0  certain
    2  line 16 capper, sensor 487: misalignment       127      0  certain
    3  line 14 packer, sensor 391: low pressure       124     44  in doubt

    No untracked fault has more than 44.

    """

  expect run_demo("--alarms 5000 --counters 100 --top 3 --seed 2") == (0, expected)
}

test "one alarm in one counter is counted exactly" {
  expected = """
    1 alarm, 1 counter

       fault                                  count  error  place
    1  line 1 mixer, sensor 13: misalignment      1      0  certain

    No untracked fault has more than 1.

    """

  expect run_demo("--alarms 1 --counters 1") == (0, expected)
}

test "a minimum that no fault reaches leaves the headings and no rows" {
  expected = """
    25 alarms, 4,096 counters

      fault  count  error  place

    No untracked fault has more than 0.

    """

  expect run_demo("--alarms 25 --minimum {each(26, Int.max_value())}") == (0, expected)
}

// ---- The first line ----

test "exactly the alarms that were asked for are counted" {
  alarms = each(0, batch_size, batch_size + 1)
  expect first_line_of("--alarms {alarms} --counters 8")
    == "{alarms.with_commas()} alarms, 8 counters"
}

test "the first line only says \"alarm\" or \"counter\" of exactly one" {
  (arguments, expected) = each(
    ("--alarms 1 --counters 1", "1 alarm, 1 counter"),
    ("--alarms 0 --counters 1", "0 alarms, 1 counter"),
    ("--alarms 1 --counters 2", "1 alarm, 2 counters"),
    ("--alarms 1001 --counters 21", "1,001 alarms, 21 counters"),
    ("--alarms 1 --counters 1 --shift 1", "shifts 1 to 1: 1 alarm, 1 counter each"),
    ("--alarms 3 --shift 2 --latest 1", "shifts 2 to 2: 1 alarm, 4,096 counters each"),
    ("--alarms 2 --shift 1 --counters 1", "shifts 1 to 2: 2 alarms, 1 counter each"),
  )

  expect first_line_of(arguments) == expected
}

test "the report is on the latest shifts, or on all if there are fewer" {
  (arguments, expected) = each(
    ("--alarms 25 --shift 10 --latest 2", "shifts 2 to 3: 15 alarms"),
    ("--alarms 25 --shift 10 --latest 5", "shifts 1 to 3: 25 alarms"),
    ("--alarms 25 --shift 10 --latest 1000", "shifts 1 to 3: 25 alarms"),
    ("--alarms 45 --shift 10", "shifts 3 to 5: 25 alarms"),
    ("--alarms 25 --shift 9223372036854775807", "shifts 1 to 1: 25 alarms"),
  )

  expect first_line_of(arguments) == "{expected}, 4,096 counters each"
}

test "a shift only ends if more alarms are to come" {
  (arguments, expected) = each(
    ("--alarms 0 --shift 10", "shifts 1 to 1: 0 alarms"),
    ("--alarms 10000 --shift 5000 --latest 1", "shifts 2 to 2: 5,000 alarms"),
    ("--alarms 2000 --shift 1", "shifts 1998 to 2000: 3 alarms"),
  )

  expect first_line_of("{arguments} --counters 8") == "{expected}, 8 counters each"
}

// ---- The rows and their places ----

test "every row of the report is true of the plant" (
  seed: Int,
  counters: SomeCounters,
  top: FewPlaces,
) {
  output = output_of("--alarms 2000 --counters {counters} --top {top} --seed {seed}")
  (rows, truth) = (rows_in(output), true_counts(2000, seed))
  expect rows.size == min(top, truth.size)
  check_against_truth(rows, truth)
}

test "every row of a report on shifts is true of those shifts" (
  seed: Int,
  counters: SomeCounters,
  top: FewPlaces,
) {
  output = output_of("--alarms 2000 --shift 600 --counters {counters} --top {top} --seed {seed}")
  (rows, truth) = (rows_in(output), true_counts(2000, seed, skipped: 600))
  expect output.contains("  at least  at most  place\n") and rows.size == min(top, truth.size)
  check_against_truth(rows, truth)
}

test "two faults that are listed in the wrong order aren't certain of their places" {
  // The timeout has really occurred 72 times, and the vibration 74.
  rows = rows_in(output_of("--alarms 5000 --counters 100 --top 6 --seed 1"))
  [_, _, _, _, fifth, sixth] = rows else panic("six were asked for")
  expect fifth.name == "line 7 capper, sensor 460: timeout"
  expect sixth.name == "line 19 inspector, sensor 217: vibration"
  expect fifth.verdict == "in top 6" and sixth.verdict == "in top 6"
}

test "when the counts are exact, every place is certain, even in a tie" (seed: Int) {
  rows = rows_in(output_of("--alarms 100 --counters 100 --top 20 --seed {seed}"))
  expect rows.size == min(20, true_counts(100, seed).size)
  expect rows.all(row => row.verdict == "certain")
}

test "a minimum only takes rows out, and the places are still true of the plant" (
  seed: Int,
  counters: SomeCounters,
  top: FewPlaces,
  minimum: SomeMinimum,
  has_shifts: Bool,
) {
  (shift, skipped) = if has_shifts { ("--shift 600", 600) } else { ("", 0) }
  arguments = "--alarms 2000 {shift} --counters {counters} --seed {seed}"
  whole = output_of("{arguments} --top 2000")
  output = output_of("{arguments} --top {top} --minimum {minimum}")
  expect output.lines().first() == whole.lines().first()
  expect output.lines().last() == whole.lines().last()

  rows = rows_in(output)
  remaining = rows_in(whole).filter(row => row.at_least >= minimum)
  expect rows.size == min(top, remaining.size)
  for at, row in rows {
    expect row == PrintedRow { ..remaining[at], place: at + 1, verdict: row.verdict }
  }

  check_against_truth(rows, true_counts(2000, seed, skipped))
}

// ---- The time ----

// This clock moves on by 1 ms at each reading, so whatever is timed takes just that long.
test "the time adds up every batch and every ended shift, even those that were dropped" (
  alarms: SomeAlarms,
  shift: ShiftSize?,
  latest: FewShifts,
) with Clock = FakeClock { step: 1 }, Console = FakeStdout.new(), Log = FakeLog.new() {
  shifts = if shift is some(size) { "--shift {size} --latest {latest}" } else { "" }
  code = with Env = env_with("--alarms {alarms} --counters 8 {shifts}") { main() }

  var batches = 0, ended_shifts = 0, in_shift = 0
  for _ in 0..alarms {
    if in_shift == shift { (ended_shifts, in_shift) = (ended_shifts + 1, 0) }
    if in_shift % batch_size == 0 { batches += 1 }
    in_shift += 1
  }

  expect code == 0 and Log.lines == ["Counting took {batches + ended_shifts} ms."]
}

// ---- Usage errors ----

test "a summary with no counters is refused" { expect run_demo("--counters 0") == (2, "") }

test "bad shifts are usage errors" {
  arguments = each(
    "--shift 0",
    "--shift -1",
    "--latest 2",
    "--latest 3",
    "--shift 10 --latest 0",
    "--shift 10 --latest 1001",
  )

  expect run_demo(arguments) == (2, "")
}

test "a negative minimum is a usage error" {
  expect run_demo(each("--minimum -1", "--shift 10 --minimum -1")) == (2, "")
}
