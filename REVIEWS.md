# Reviews

## 2027-01-07, at b632073

**No bug found.**

### What was tried
- A separate program added the package with `stet add`. Both of README.md's examples print what it shows.
- That program compared summaries and 720,000 reports with the true counts, at random limits, minimums,
  seeds and batch sizes. It had many ties, 1 to 200,000 counters (with each size from 65,532 to 65,536),
  a log of 1,000 shifts that wrapped twice, and spans that were backwards or dropped.
- Counters or shifts out of range, and a negative limit or minimum, are refused.
- About 380 patterns of codes (strides, packed fields, text, floats), with two seeds and three
  capacities. None took 10 ns an alarm, or slowed a report much.
- 1,500 random sets of the demo's options, with minimums at and beside a fault's "at least". Every row
  and place was true of the plant. The ticket's cases 5 to 7 and the options' extremes are right too.
- The largest capacity works, in 14 s and 14.4 GiB. The tests that can run as JavaScript or Wasm pass.
- `stet prove --list-claims -v` says that the claims on `record_all` would hold if it changed nothing.
  They wouldn't: with the counting taken out of a summary's `record_all`, the prover refuses them.

### For the owner to decide
Neither is a wrong answer, and README.md gives the rule behind each.

1. **A hidden fault can put a listed one in doubt** (NOTES.md's open question). With `--counters 100`,
   "line 7 capper, sensor 460: timeout" is "in top 12". Add `--minimum 100000`, and it's "in doubt",
   with nothing on the page to say why. The hidden fault has 44,664 to 207,954, so it could be the
   commoner. Should "certain" be judged against every fault, as now, or only against those that remain?
2. **Many short shifts take minutes, and the demo's time leaves that out.** Ending a shift takes time in
   proportion to the counters, however few alarms it had. `--shift 1000 --counters 1000000` ran for
   114 s and printed "Counting took 504 ms." `--shift 1` ran for 128 s and printed 856 ms. Shifts with
   more alarms than counters aren't affected. Do such short shifts matter?

README.md also warns of codes that are chosen to collide. 4,097 of them took 11 microseconds an alarm
under the default seed, and 6 ns under another. The owner has already settled that the seed stays optional.

## 2027-01-07, second review, at 0d98358

**No bug found.** It looked where the review above didn't, whose two questions are still open.

### What was tried
- Calls that give no minimum, against the commit before the ticket (4cd413f). An importing program got
  the same answers, in the same time to within a few nanoseconds or the machine's noise. Its own claims
  still prove, and it can still pass `leaders` as a function. The old demo, the new one, a `--dev` build
  and `--minimum 0` printed the same reports for 400 sets of options.
- Every stream of up to 10 alarms of the codes 0, 1, 2^63 and 2^64 - 1, with 1 to 4 counters, limits to 3
  and minimums to 4, against the true counts. Each step went on from a copy of the summary.
- Every history of up to 8 alarms or ended shifts in six small logs, also by copies, against a log with
  another seed that was never copied. Eight tasks that shared a log lost no alarm.
- A count, an error and a span's limit above 2^32, from 4.4 billion alarms. Counts that give every counter
  its own group, and then merge them all, took 15 ns an alarm.
- Codes that would collide under any seed: 91,520 bit differences, and a search among sets of 12 bits. None
  was found, so the advice to pass a random seed held up.
- README.md says that "never allocates" isn't checked again for an importer. An importer's own claim of it
  passes, and a log of 1,000 shifts stayed at 416 MiB through 50,000 shifts and 250 million alarms.
- `stet release` of the package and of a program that imports it, and `stet prove deps` there, all pass.
- The demo with 963,808 rows (3 s), misspelled and malformed options, and a full disk, which it reports.

### Noticed
None of these is a wrong answer.
- An importer that says `must not panic` can't be released, since `stet prove` counts even `Summary.new`
  and `tracked` as able to panic. One that says `must only panic explicitly` can.
- `end_shift` with 4,096 counters took 16 microseconds with 3 shifts kept, but 64 to 72 with 90 or 1,000.
  README.md says about 20.
- Reporting on 1,000 shifts that share no fault, and listing one leader, took 350 MiB beyond the log's 416.
  README.md gives a report's time, but not its memory.
- The demo prints "1 alarms".
