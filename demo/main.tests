import system { FakeEnv, FakeLog, FakeStdout }

// Returns the exit code and the output.
fn run_demo(arguments: Str) -> (u8, Text) {
  var stdout = FakeStdout.new()

  // Damaged arguments could ask for billions of alarms, which is allowed but takes minutes.
  env = FakeEnv { arguments: arguments.words().map(word => "{word}"), trusts_arguments: true }
  code = with Console = edit stdout, Log = FakeLog.new(), Env = env { main() }
  (code, stdout.out.utf8_lossy())
}

test "with too few counters, the report says which places are in doubt" {
  expected = """
    2,000 alarms, 30 counters

       fault                                        count  error  place
    1  line 8 inspector, sensor 244: high pressure    107      3  certain
    2  line 16 capper, sensor 487: misalignment        68     59  in doubt

    No untracked fault has more than 65.

    """

  expect run_demo("--alarms 2000 --counters 30 --top 2") == (0, expected)
}

// A row of the report's table.
type PrintedRow { place: Int, name: Text, count: Int, error: Int, verdict: Text }

// Runs the demo, and reads its table back.
fn printed_rows(alarms: Int, counters: Int, top: Int) -> List<PrintedRow> {
  (code, output) = run_demo("--alarms {alarms} --counters {counters} --top {top}")
  expect code == 0

  output.lines().filter(line => line.contains("sensor")).map(line => {
    cells = line.split_text("  ").map(cell => cell.trim()).filter(cell => not cell.is_empty())
    [place, name, count, error, verdict] = cells else panic("a row has five cells")
    PrintedRow { place: number(place), name, count: number(count), error: number(error), verdict }
  })
}

fn number(cell: Str) -> Int { cell.replace(",", "").to_int() else panic("it's a number") }

test "two faults that are listed in the wrong order aren't certain of their places" {
  // The timeout has really occurred 72 times, and the vibration 74.
  [_, _, _, _, fifth, sixth] = printed_rows(5000, 100, 6) else panic("six were asked for")
  expect fifth.name == "line 7 capper, sensor 460: timeout"
  expect sixth.name == "line 19 inspector, sensor 217: vibration"
  expect fifth.verdict != "certain" and sixth.verdict != "certain"
}

test "exactly the alarms that were asked for are counted" {
  alarms = each(0, batch_size, batch_size + 1)
  (code, output) = run_demo("--alarms {alarms} --counters 8")
  expect code == 0 and output.starts_with("{alarms.with_commas()} alarms, 8 counters\n")
}

test "a summary with no counters is refused" { expect run_demo("--counters 0") == (2, "") }
