# plantfaults

A fixed-size Space-Saving summary that names the commonest faults in an endless stream of alarms, and
says how far each count could be off. When every counter is taken, an untracked fault takes over a
smallest one, and inherits its count as possible error. An alarm takes constant time on average, and
allocates nothing.

Add it to your project with `stet add DIR plant/plantfaults`, where DIR is this folder.

```stet
import plant/plantfaults { Summary }

fn main() {
  var summary = Summary.new(3)  // Three counters. A real plant wants a few thousand.
  summary.record_all([101, 101, 205, 101, 317, 101, 205, 101, 205])
  summary.record(422)
  summary.record(422)
  summary.record(422)

  for leader in summary.leaders(2) {
    estimate = leader.estimate
    Console.print("fault {estimate.fault}: {estimate.at_least()} to {estimate.count} times")
  }
}
```
```text
fault 101: 5 to 5 times
fault 422: 3 to 4 times
```

A fault is any 64-bit code of yours. To be sure of catching every fault that makes up more than 1/n
of the alarms, use n counters. Each takes up to about 128 bytes (106 with 4,096 counters), and no
error is ever above `alarms / n`.

| Call | What it does |
|-|-|
| `Summary.new(capacity, seed = 0)` | Makes a summary with that many counters, from 1 to `max_capacity` (252,645,135). The seed never changes an answer. Pass a random one if someone could choose codes so as to slow the lookup down. |
| `record(fault)` | Counts one alarm. |
| `record_all(faults)` | Counts a batch, with the same result, and usually faster. |
| `estimate(fault)` | Returns a tracked fault's `count` and `error`, or none. It has occurred between `at_least()` and `count` times. |
| `untracked_at_most()` | No untracked fault has occurred more often than this. It's the smallest count, or 0 while a counter is free. |
| `leaders(limit)` | Lists the highest counts, highest first. If a leader `is_certain`, no fault that's left off the list has occurred more often. That says nothing about the order within the list. |
| `alarms`, `capacity`, `tracked()` | How many alarms were seen, how many counters there are, and how many are taken. |

## The demo

demo/ simulates a bottling plant with a million kinds of fault. It has chronic faults, parts that wear
out, sensors that chatter, and lines that trip and flood the stream.

```text
$ stet build demo/main.stet -o tmp/demo
$ tmp/demo --top 5
20,000,000 alarms, 4,096 counters

   fault                                            count  error  place
1  line 8 inspector, sensor 244: high pressure    852,674      0  certain
2  line 16 capper, sensor 487: misalignment       499,676      0  certain
3  line 19 palletizer, sensor 142: misalignment   415,513  1,835  certain
4  line 15 depalletizer, sensor 293: overheating  409,200      1  certain
5  line 6 pasteurizer, sensor 16: jam             405,802    911  certain

No untracked fault has more than 3,056.
Counting took 276 ms.
```

The last three are worn parts. A place is "certain" if the errors can't change it, apart from ties.
A fault that surely belongs on the list, but perhaps at another place, is "in top 5", and one that
may not belong there is "in doubt". Try `--counters 100` and `--counters 30` to see those, and
`--help` for the other options.

## How it works

The counters are ranked by count in one flat array. Those with equal counts stand side by side and
share a group, and the groups are linked in order by index (groups.stet). So a count goes up by one
swap and a few links, and the leaders need no sorting. Faults are found by a sparse hash table of
ranks (lookup.stet). Nearly nine in ten of the plant's alarms either raise a counter that ties with
no other, or take over the next smallest one. A shortcut counts both kinds by the same instructions,
so the processor needn't guess which is coming (shortcut.stet).

These are nanoseconds for each alarm, over twenty million alarms with 4,096 counters, on one core of
a shared Xeon server, which is up to twice as slow when it's busy. test/full_size.stet prints them.

| Stream | `record_all` | `record` |
|-|-:|-:|
| The demo's plant | 11 | 12 |
| A million equally likely faults | 10 | 10 |
| 4,097 faults in turn, so that every alarm takes over a counter | 11 | 10 |
| 4,096 equally likely faults, which tie and so miss the shortcut | 21 | 21 |
| One fault | 7 | 6 |

A summary that outgrows the processor's cache is slower: with a million counters, the plant takes 55
to 70 ns.

bench/load.stet times ten rounds of the plant's alarms, with reports along the way, in about 2.3 s.

## What's proved and what's tested

**Proved** of the calls above, for every capacity, seed and stream, and any mix of `record` and
`record_all`:
- A tracked fault's true count is between its count minus its error, and its count. That holds for
  `estimate` and `leaders`, which agree, and no error is above `alarms / capacity`.
- A fault that has occurred more often than the alarms divided by the counters has an `estimate`.
- The counts of all the leaders add up to the alarms seen.
- No untracked fault has occurred more often than `untracked_at_most()`, and that's never above any
  count, or above `alarms / capacity`.
- After `record`, its fault is tracked. Another fault only loses its counter to an untracked one, when
  all are taken and none has a smaller count.
- The leaders come highest count first, with none twice. A tracked fault is only left off for lack of
  room, and never for one with a lower count.
- A certain leader has occurred at least as often as every fault that's left off. One is only in
  doubt if its `at_least()` is below the count of a fault that's left off, or `untracked_at_most()`.
- The same alarms give the same answers, down to the order of ties, whatever the seed or the batches.
  The shortcut leaves the same faults, counts and errors, in the same order, as the general path.
- Recording and reading always end, however the faults collide. No index is out of range, not even a
  probe's, and nothing overflows.

The compiler also checks that `record` and `record_all` never allocate or free memory. It does that
for this package's own builds, and not again for a program that imports it, or for JavaScript.

The claims are in plantfaults.stet and proved.stet. They take the true counts from a list of every
alarm, which only exists in the proofs. The code is proved to hold the same rows as Space-Saving on a
plain list (model.stet), and proofs/ says what the groups, the lookup and the shortcut keep true.

**Only tested:**
- Constant time on average. The proofs say nothing of time, and codes that are chosen to collide under
  a known seed, such as the default, can make a probe as long as there are counters. With 4,096, an
  alarm then takes about 3,000 times as long. A test limits the probes of patterned codes through
  takeovers, with 16 to 65,534 counters. test/constant_time.stet fails if 256 times the counters make
  an alarm more than six times as slow, so it misses a cost that grows as slowly as a binary search's.
- The demo and its plant. Its report is compared with the plant's true counts.

The times and sizes on this page are only measured.

The tests also check the proved rules, without the model. tests/rules.tests does that after every
alarm of short streams, and test/full_size.stet checks the counts and the leaders after twenty
million. That script and tests/same_as_plain.tests compare whole rankings with a plain version
(tests/plain.stet).

**Checked at run time,** with a panic: a capacity that's out of range, a negative `limit`, more than
2^63 - 3 alarms, and overflow in `at_least()` of an Estimate that you made up. `Summary.new` and
`leaders` can also run out of memory.
