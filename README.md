# plantfaults

A fixed-size Space-Saving summary that names the commonest faults in an endless stream of alarms, and
says how far each count could be off. When every counter is taken, an untracked fault takes over a
smallest one, and inherits its count as possible error. An alarm takes constant time on average, and
allocates nothing.

Add it to your project with `stet add DIR plant/plantfaults`, where DIR is this folder.

```stet
import plant/plantfaults { Summary }

fn main() {
  var summary = Summary.new(3)  // Three counters. A real plant wants a few thousand.
  summary.record_all([101, 101, 205, 101, 317, 101, 205, 101, 205])
  summary.record(422)
  summary.record(422)
  summary.record(422)

  for leader in summary.leaders(2) {
    estimate = leader.estimate
    Console.print("fault {estimate.fault}: {estimate.at_least()} to {estimate.count} times")
  }
}
```
```text
fault 101: 5 to 5 times
fault 422: 3 to 4 times
```

A fault is any 64-bit code of yours. To be sure of catching every fault that makes up more than 1/n
of the alarms, use n counters. Each takes up to about 128 bytes (106 with 4,096 counters), and no
error is ever above `alarms / n`.

| Call | What it does |
|-|-|
| `Summary.new(capacity, seed = 0)` | Makes a summary with that many counters, from 1 to `max_capacity` (252,645,135). The seed never changes an answer. Pass a random one if someone could choose codes so as to slow the lookup down. |
| `record(fault)` | Counts one alarm. |
| `record_all(faults)` | Counts a batch, with the same result, and usually faster. |
| `estimate(fault)` | Returns a tracked fault's `count` and `error`, or none. It has occurred between `at_least()` and `count` times. |
| `untracked_at_most()` | The most times that any untracked fault can have occurred. |
| `leaders(limit)` | Lists the highest counts, highest first. A leader `is_certain` if no fault that's left off the list can have occurred more often. That says nothing about the order within the list. |
| `alarms`, `capacity`, `tracked()` | How many alarms were seen, how many counters there are, and how many are taken. |

## The demo

demo/ simulates a bottling plant with a million kinds of fault. It has chronic faults, parts that wear
out, sensors that chatter, and lines that trip and flood the stream.

```text
$ stet build demo/main.stet -o tmp/demo
$ tmp/demo --top 5
20,000,000 alarms, 4,096 counters

   fault                                            count  error  place
1  line 8 inspector, sensor 244: high pressure    852,674      0  certain
2  line 16 capper, sensor 487: misalignment       499,676      0  certain
3  line 19 palletizer, sensor 142: misalignment   415,513  1,835  certain
4  line 15 depalletizer, sensor 293: overheating  409,200      1  certain
5  line 6 pasteurizer, sensor 16: jam             405,802    911  certain

No untracked fault has more than 3,056.
Counting took 276 ms.
```

The last three are worn parts. Try `--counters 30` to see places that are in doubt, and `--help` for
the other options.

## How it works

The counters are ranked by count in one flat array. Those with equal counts stand side by side and
share a group, and the groups are linked in order by index (groups.stet). So a count goes up by one
swap and a few links, and the leaders need no sorting. Faults are found by a sparse hash table of
ranks (lookup.stet). Nearly nine in ten of the plant's alarms either raise a counter that ties with
no other, or take over the next smallest one. A shortcut counts both kinds by the same instructions,
so the processor needn't guess which is coming (shortcut.stet).

These are nanoseconds for each alarm, over twenty million alarms with 4,096 counters, on one core of
a shared Xeon server, which is up to twice as slow when it's busy. test/full_size.stet prints them.

| Stream | `record_all` | `record` |
|-|-:|-:|
| The demo's plant | 11 | 12 |
| A million equally likely faults | 10 | 10 |
| 4,097 faults in turn, so that every alarm takes over a counter | 11 | 10 |
| 4,096 equally likely faults, which tie and so miss the shortcut | 21 | 21 |
| One fault | 7 | 6 |

A summary that outgrows the processor's cache is slower: with a million counters, the plant takes 55
to 70 ns.

bench/load.stet times ten rounds of the plant's alarms, with reports along the way, in about 2.3 s.

## What's proved and what's tested

**The compiler checks** that `record` and `record_all` never allocate or free memory. Nothing else is
proved yet.

**Tested:**
- A tracked fault's true count is between its count minus its error, and its count.
- A fault that has occurred more often than the alarms divided by the counters is in the summary.
- The counts add up to the alarms seen.
- Only a smallest counter is taken over, and only when none is vacant.
- The leaders are in order, and no fault that's left off has occurred more often than a certain one.

laws.stet states the first three as tested claims. tests/rules.tests checks all five after every
alarm, against a plain version and the true counts, on generated streams and on every stream of seven
alarms from four faults. test/full_size.stet checks all but the fourth on each of the streams above.
tests/same_as_plain.tests and test/full_size.stet also compare whole rankings, down to the order of
ties, with a plain version (tests/plain.stet). Constant time is only measured, apart from a test that
patterned codes don't make long probes.

**Checked at run time:** the capacity's range, array indexes and overflow. A failed check panics.
