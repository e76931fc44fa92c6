# Reviews

## 2027-01-07, at b632073

**No bug found.**

### What was tried
- A separate program added the package with `stet add`. Both of README.md's examples print what it shows.
- That program compared summaries and 720,000 reports with the true counts, at random limits, minimums,
  seeds and batch sizes. It had many ties, 1 to 200,000 counters (with each size from 65,532 to 65,536),
  a log of 1,000 shifts that wrapped twice, and spans that were backwards or dropped.
- Counters or shifts out of range, and a negative limit or minimum, are refused.
- About 380 patterns of codes (strides, packed fields, text, floats), with two seeds and three
  capacities. None took 10 ns an alarm, or slowed a report much.
- 1,500 random sets of the demo's options, with minimums at and beside a fault's "at least". Every row
  and place was true of the plant. The ticket's cases 5 to 7 and the options' extremes are right too.
- The largest capacity works, in 14 s and 14.4 GiB. The tests that can run as JavaScript or Wasm pass.
- `stet prove --list-claims -v` says that the claims on `record_all` would hold if it changed nothing.
  They wouldn't: with the counting taken out of a summary's `record_all`, the prover refuses them.

### For the owner to decide
Neither is a wrong answer, and README.md gives the rule behind each.

1. **A hidden fault can put a listed one in doubt** (NOTES.md's open question). With `--counters 100`,
   "line 7 capper, sensor 460: timeout" is "in top 12". Add `--minimum 100000`, and it's "in doubt",
   with nothing on the page to say why. The hidden fault has 44,664 to 207,954, so it could be the
   commoner. Should "certain" be judged against every fault, as now, or only against those that remain?
2. **Many short shifts take minutes, and the demo's time leaves that out.** Ending a shift takes time in
   proportion to the counters, however few alarms it had. `--shift 1000 --counters 1000000` ran for
   114 s and printed "Counting took 504 ms." `--shift 1` ran for 128 s and printed 856 ms. Shifts with
   more alarms than counters aren't affected. Do such short shifts matter?

README.md also warns of codes that are chosen to collide. 4,097 of them took 11 microseconds an alarm
under the default seed, and 6 ns under another. The owner has already settled that the seed stays optional.
