# plantfaults

This package is for a plant's maintenance software. A plant raises alarms without end, and can have a
million kinds of fault. The package names the faults that occur most often, in a fixed amount of memory,
and says how far each figure could be off. It can do that for all the alarms, or for the latest shifts.

It works by keeping a *summary* of the alarms, by a method called Space-Saving.
- Each alarm names a *fault*, which is any 64-bit code of yours.
- A *counter* tracks one fault at a time, and a summary has a fixed number of them. When all are taken,
  an untracked fault takes over one with the smallest count.
- A counter's *count* goes up by one with each alarm of its fault. A fault that takes over a counter
  inherits its count, so a count can be too high, but is never too low.
- A fault's *error* is the count that it inherited. So it has really occurred at least its count minus
  its error, and at most its count.
- The *leaders* are the faults with the highest counts.

## Finding the commonest faults

In your own Stet project, run `stet add DIR plant/plantfaults`, where DIR is this folder. Then put this
in src/main.stet, and run `stet run`.

```stet
import plant/plantfaults { Summary }

fn main() {
  var summary = Summary.new(3)  // Three counters. A real plant wants a few thousand.
  summary.record_all([101, 101, 205, 101, 317, 101, 205, 101, 205])
  summary.record(422)
  summary.record(422)
  summary.record(422)

  for leader in summary.leaders(2) {
    estimate = leader.estimate
    Console.print("fault {estimate.fault}: {estimate.at_least()} to {estimate.count} times")
  }
}
```
```text
fault 101: 5 to 5 times
fault 422: 3 to 4 times
```

Fault 101 has had its counter from the start, so its count is exact. Fault 422 took over fault 317's,
whose count was 1, so it has a count of 4 and an error of 1.

To be sure of catching every fault that makes up more than 1/n of the alarms, use n counters. No error
is then above the alarms divided by n.

| Call | What it does |
|-|-|
| `Summary.new(capacity, seed = 0)` | Makes a summary with that many counters. The seed never changes an answer. Pass a random one if someone could choose codes so as to slow the lookup down. |
| `record(fault)` | Counts one alarm. |
| `record_all(faults)` | Counts a batch, with the same result, and usually faster. |
| `estimate(fault)` | Returns a tracked fault's `count` and `error`, or none. It has occurred between `at_least()` and `count` times. |
| `untracked_at_most()` | No untracked fault has occurred more often than this. It's the smallest count, or 0 while a counter is free. |
| `leaders(limit, minimum = 0)` | Lists the highest counts, highest first, without the faults whose `at_least()` is below the [minimum](#a-minimum). If a leader `is_certain`, no fault that's left off the list has occurred more often. That says nothing about the order within the list. |
| `alarms`, `capacity`, `tracked()` | Say how many alarms were seen, how many counters there are, and how many are taken. |

## The latest shifts

A summary never forgets, so old alarms can hide the part that needs mending today. A `ShiftLog`
counts each shift as a new summary would, and drops the oldest when too many would be kept. It reports
on any *span* of consecutive shifts that it keeps. A report gives each tracked fault a *range*: it has
occurred "at least" so many times, and "at most" so many.

```stet
import plant/plantfaults { ShiftLog }

fn main() {
  var log = ShiftLog.new(2, 3)  // Two counters for each shift, and three shifts kept.
  log.record_all([1, 1, 1, 1, 2, 3])
  log.end_shift()
  log.record_all([3, 3, 3, 4, 4])

  report = log.report(log.oldest_shift(), log.open_shift) else panic("those shifts are kept")
  for leader in report.leaders(10) {
    range = leader.range
    verdict = if leader.is_certain { "certain" } else { "in doubt" }
    Console.print("fault {range.fault}: {range.at_least} to {range.at_most} times, {verdict}")
  }
}
```
```text
fault 1: 4 to 6 times, certain
fault 3: 4 to 5 times, certain
fault 4: 2 to 4 times, in doubt
```

| Call on a log | What it does |
|-|-|
| `ShiftLog.new(capacity, shifts_kept, seed = 0)` | Makes a log with shift 1 open. It keeps that many shifts, counting the open one, with `capacity` counters for each. |
| `record(fault)`, `record_all(faults)` | Count alarms in the open shift. |
| `end_shift()` | Ends the open shift, even an empty one, and opens the next. |
| `oldest_shift()`, `open_shift` | Give the numbers of the first and last shifts that are kept. |
| `alarms`, `capacity`, `shifts_kept` | Say how many alarms the log has ever recorded, and the numbers that it was made with. |
| `report(first, last)` | Returns a `SpanReport` on those shifts and all between, or none if the span is backwards or not wholly kept. The report stays as it is when the log changes. |

| Call on a report | What it does |
|-|-|
| `alarms` | Says how many alarms the span had. |
| `untracked_at_most` | Gives the sum of its shifts' limits for untracked faults. No fault without a range has occurred more often. |
| `range(fault)` | Returns a fault's `at_least` and `at_most`, or none if no shift of the span tracks it. A shift that tracks it adds its count minus its error to the first, and its count to the second. Any other adds its limit for untracked faults to the second, so these needn't add up to the alarms. |
| `leaders(limit, minimum = 0)` | Lists ranges by highest `at_most`, then highest `at_least`, then lowest code, without those whose `at_least` is below the [minimum](#a-minimum). A leader `is_certain` exactly when its `at_least` reaches `untracked_at_most` and every `at_most` that's left off the list. |

## A minimum

A fault can have a high count and yet only be known to have occurred a few times. To leave those
out, give the leaders of a summary or a span a minimum, as in `summary.leaders(10, minimum: 3)`. It
may be any number that isn't negative.

A fault is hidden if its "at least" is below the minimum. The others keep their order and their
figures, and later ones move up, since hidden faults don't use up the limit. If none remains, the
list is empty. Only that list is affected: a hidden fault is still counted, and its `estimate` or
`range` can still be read.

A hidden fault may really be commoner than a listed one, so for `is_certain` it counts as left off
the list. Raising the minimum can therefore put a leader in doubt.

## The demo

demo/ simulates a bottling plant with a million kinds of fault. It has chronic faults, parts that wear
out, sensors that chatter, and lines that trip and flood the stream.

```text
$ stet build demo/main.stet -o tmp/demo
$ tmp/demo --top 5
20,000,000 alarms, 4,096 counters

   fault                                            count  error  place
1  line 8 inspector, sensor 244: high pressure    852,674      0  certain
2  line 16 capper, sensor 487: misalignment       499,676      0  certain
3  line 19 palletizer, sensor 142: misalignment   415,513  1,835  certain
4  line 15 depalletizer, sensor 293: overheating  409,200      1  certain
5  line 6 pasteurizer, sensor 16: jam             405,802    911  certain

No untracked fault has more than 3,056.
Counting took 276 ms.
```

The last three are worn parts. A place is "certain" if the errors can't change it, apart from ties.
A fault that surely belongs on the list, but perhaps at another place, is "in top 5", and one that
may not belong there is "in doubt". Try `--counters 100` and `--counters 30` to see those, and
`--help` for the other options.

`--minimum N` hides the faults that aren't known to have occurred N times, with or without `--shift`.
The rows are numbered without gaps, and the 5 in "in top 5" is how many are printed.

With `--shift N`, a shift ends after N alarms, if more are to come. The report is then on the latest
`--latest K` shifts (3 by default), or on all if there are fewer.

```text
$ tmp/demo --alarms 18000000 --shift 1000000 --top 3
shifts 16 to 18: 3,000,000 alarms, 4,096 counters each

   fault                                         at least  at most  place
1  line 19 palletizer, sensor 142: misalignment   307,828  307,828  certain
2  line 8 inspector, sensor 244: high pressure    122,166  122,166  certain
3  line 16 capper, sensor 487: misalignment        71,375   71,375  certain

No untracked fault has more than 424.
Counting took 350 ms.
```

The time covers recording the alarms and ending the shifts, including the shifts that were dropped.
It leaves out making up the plant's alarms, making the summary or the log, and reporting.

## Limits

- A summary, or a shift, has from 1 to `max_capacity` (252,645,135) counters.
- A log keeps from 1 to `max_shifts_kept` (1,000) shifts, and can number 2^63 - 1 in all.
- A summary can count 2^63 - 3 alarms, and so can a log over its whole life.
- The `limit` and `minimum` of `leaders` can't be negative.

Those are checked at run time, with a panic. So is overflow in the `at_least()` of an Estimate that
you made up. `new`, `report` and `leaders` can also run out of memory.

A program that imports the package can be released under `must only panic explicitly`, but not under
`must not panic`.

## What's proved and what's tested

### Proved

These hold for every capacity and seed, after any mix of alarms, batches and ended shifts. A summary's
"at least" is a count minus its error, and its "at most" is the count.

For both a summary and a report on a span:
- A tracked fault's true count is between its "at least" and its "at most". Any other fault's is no
  more than `untracked_at_most`.
- A fault is tracked if it has occurred more often than the alarms divided by the counters (one
  shift's, for a span). No "at least" is further than that figure below its "at most".
- The leaders have the same figures that `estimate` or `range` gives. They come by highest "at most",
  with none twice. A span's ties go by highest "at least", and then by lowest code.
- Each leader's "at least" reaches the minimum, so it has really occurred that often. A tracked fault
  that reaches the minimum is only left off for lack of room, and never for one that should come after
  it.
- A leader is certain exactly when its "at least" reaches `untracked_at_most` and every "at most" that's
  left off, even a hidden one. It has then occurred at least as often as every fault that's left off.
- The same alarms and capacity give the same answers, down to the order of ties. The seed, the batches
  and the alarms outside a span make no difference.
- Recording, ending a shift and reading always end, and only panic as [Limits](#limits) says.

For a summary, and so for each shift:
- The counts add up to the alarms seen.
- `untracked_at_most()` is never above any count, or above the alarms divided by the counters.
- After `record`, its fault is tracked. Another fault only loses its counter to an untracked one, when
  all are taken and none has a smaller count.

For a log:
- Each kept shift has a summary of just its own alarms. A report's figures are added up from those, as
  [The latest shifts](#the-latest-shifts) describes.
- A span gives a report exactly when it's wholly kept and isn't backwards.

The demo is proved to record alarms and end shifts only inside the function that times them
(`time_of`). It never makes up an alarm, makes a summary or a log, asks for a report or lists leaders in
there.

The compiler also checks that `record`, `record_all` and `end_shift` never allocate or free memory. It
does that for this package's own builds, and not again for a program that imports it, or for JavaScript.

### Only tested

- An alarm takes constant time on average. One test limits the lookup's probes for patterned codes,
  with 16 to 65,534 counters. test/constant_time.stet fails if 256 times the counters (and a log's
  shifts) make an alarm more than six times as slow, so it would miss a cost that grows as slowly as a
  binary search's.
- Listing every leader of 90 shifts takes less than a second (test/long_spans.stet).
- The demo's reports agree with its plant's true counts, and the times from `time_of` add up to the one
  that it prints. The plant itself is only tested too.

The tests also compare the proved rules with true counts and with plain versions of a summary and a
report, from short streams (tests/) up to twenty million alarms (test/full_size.stet). To check it
all, run `stet prove` and `stet test --scripts`.

## Time and memory

The figures here are only measured, on one core of a shared Xeon server, which is up to twice as slow
when it's busy.

### A summary

Each counter takes up to about 128 bytes (106 with 4,096 counters). These are the nanoseconds for each
alarm, over twenty million alarms with 4,096 counters. test/full_size.stet prints them.

| Stream | `record_all` | `record` |
|-|-:|-:|
| The demo's plant | 11 | 12 |
| A million equally likely faults | 10 | 10 |
| 4,097 faults in turn, so that every alarm takes over a counter | 11 | 10 |
| 4,096 equally likely faults, which tie and so miss the [shortcut](#how-it-works) | 21 | 21 |
| One fault | 7 | 6 |

A summary that outgrows the processor's cache is slower: with a million counters, the plant takes 55
to 70 ns. bench/load.stet times ten rounds of the plant's alarms, with reports along the way, in about
2.3 s.

Codes that are chosen to collide under a known seed, such as the default, can make a lookup as long as
there are counters. With 4,096, an alarm then takes about 3,000 times as long.

A summary's `leaders` takes time in proportion to the list's size, plus the hidden faults that it
passes, which may be all of them.

### A log

A log takes the memory for all of its shifts' summaries when it's made.

Ending a shift takes time in proportion to the counters plus the shifts kept, and longer once the log
outgrows the processor's cache. With 4,096 counters, all taken, that's about 17 microseconds with 3
shifts kept, 80 with 90, and 90 with 1,000. bench/shift_costs.stet measures it.

### A report

A report visits every counter of its span, and `leaders` sorts every range, whatever the limit. For
90 shifts with 4,096 counters that share no fault, the two take about 50 ms, and for 1,000 about 1 s.

A log's memory is fixed, but a report and its leaders need memory of their own, which can be about as
much again. It grows with the number of different faults that the span's shifts track, which is at most
its shifts times the counters. The peak is about 90 to 120 bytes for each of those faults. A small
limit or a high minimum saves little or none of it, since `leaders` copies and sorts every range.

These are a whole program's measured peaks, with 4,096 counters that are all taken, no fault in two
shifts, and a report on all the shifts. bench/shift_costs.stet makes those runs.

| Shifts kept | The log alone | With a report and one leader | With a report and every leader |
|-:|-:|-:|-:|
| 90 | 39 MiB | 72 MiB | 72 MiB |
| 1,000 | 416 MiB | 769 MiB | 773 MiB |

Those are the highest that were seen. If the ranges happen to be in order already, the sort needs less,
and the peaks with one leader are 63 and 675 MiB.

## How it works

The counters are ranked by count in one flat array. Those with equal counts stand side by side and
share a group, and the groups are linked in order by index (groups.stet). So a count goes up by one
swap and a few links, and the leaders need no sorting. Faults are found by a sparse hash table of
ranks (lookup.stet). Nearly nine in ten of the plant's alarms either raise a counter that ties with
no other, or take over the next smallest one. A shortcut counts both kinds by the same instructions,
so the processor needn't guess which is coming (shortcut.stet).

When a shift ends, a log clears its oldest summary in place, for the next (shifts.stet). A report
adds up each tracked fault's counters in one pass over the span (report.stet). A summary and a report
list their leaders by the same steps (leaders.stet).

The package's claims are in plantfaults.stet, shifts.stet, report.stet and proved.stet. They take the
true counts from a list of every alarm, which only exists in the proofs. With or without the shortcut,
the code is proved to hold the same rows as Space-Saving on a plain list (model.stet). proofs/ has the
lemmas, and says what each structure keeps true.
