# plantfaults

A fixed-size Space-Saving summary that names the commonest faults in an endless stream of alarms, and
says how far each count could be off. When every counter is taken, an untracked fault takes over a
smallest one, and inherits its count as possible error. An alarm takes constant time on average, and
allocates nothing.

Add it to your project with `stet add DIR plant/plantfaults`, where DIR is this folder.

```stet
import plant/plantfaults { Summary }

fn main() {
  var summary = Summary.new(3)  // Three counters. A real plant wants a few thousand.
  summary.record_all([101, 101, 205, 101, 317, 101, 205, 101, 205])
  summary.record(422)
  summary.record(422)
  summary.record(422)

  for leader in summary.leaders(2) {
    estimate = leader.estimate
    Console.print("fault {estimate.fault}: {estimate.at_least()} to {estimate.count} times")
  }
}
```
```text
fault 101: 5 to 5 times
fault 422: 3 to 4 times
```

A fault is any 64-bit code of yours. To be sure of catching every fault that makes up more than 1/n
of the alarms, use n counters. Each takes 128 bytes, and no error is ever above `alarms / n`.

| Call | What it does |
|-|-|
| `Summary.new(capacity, seed = 0)` | Makes a summary with that many counters, from 1 to `max_capacity` (252,645,135). The seed never changes an answer. Pass a random one if someone could choose codes so as to slow the lookup down. |
| `record(fault)` | Counts one alarm. |
| `record_all(faults)` | Counts a batch, with the same result, and usually faster. |
| `estimate(fault)` | Returns a tracked fault's `count` and `error`, or none. It has occurred between `at_least()` and `count` times. |
| `untracked_at_most()` | The most times that any untracked fault can have occurred. |
| `leaders(limit)` | Lists the highest counts, highest first. A leader `is_certain` if no fault that's left off the list can have occurred more often. That says nothing about the order within the list. |
| `alarms`, `capacity`, `tracked()` | How many alarms were seen, how many counters there are, and how many are taken. |

## The demo

demo/ simulates a bottling plant with a million kinds of fault. It has chronic faults, parts that wear
out, sensors that chatter, and lines that trip and flood the stream.

```text
$ stet build demo/main.stet -o tmp/demo
$ tmp/demo --top 5
20,000,000 alarms, 4,096 counters

   fault                                            count  error  place
1  line 8 inspector, sensor 244: high pressure    852,674      0  certain
2  line 16 capper, sensor 487: misalignment       499,676      0  certain
3  line 19 palletizer, sensor 142: misalignment   415,513  1,835  certain
4  line 15 depalletizer, sensor 293: overheating  409,200      1  certain
5  line 6 pasteurizer, sensor 16: jam             405,802    911  certain

No untracked fault has more than 3,056.
Counting took 314 ms.
```

The last three are worn parts. Try `--counters 30` to see places that are in doubt, and `--help` for
the other options.

## How it works

The counters are ranked by count in one flat array. Those with equal counts stand side by side and
share a group, and the groups are linked in order by index (groups.stet). So a count goes up by one
swap and a few links, and the leaders need no sorting. Faults are found by a sparse hash table whose
chains run through the counters (lookup.stet).

These are nanoseconds for each alarm, over twenty million alarms with 4,096 counters, on one core of
a Xeon server. test/full_size.stet prints them.

| Stream | `record_all` | `record` |
|-|-:|-:|
| The demo's plant | 15 | 18 |
| A million equally likely faults | 11 | 11 |
| 4,097 faults in turn, so that every alarm takes over a counter | 16 | 11 |
| 4,096 equally likely faults | 9 | 11 |
| One fault | 5 | 5 |

A summary that outgrows the processor's cache is slower: about 50 ns with a million counters.

## What's proved and what's tested

**The compiler checks** that `record` and `record_all` never allocate or free memory. Nothing else is
proved yet.

**Tested:**
- A tracked fault's true count is between its count minus its error, and its count.
- A fault that has occurred more often than the alarms divided by the counters is in the summary.
- The counts add up to the alarms seen.
- Only a smallest counter is taken over, and only when none is vacant.
- The leaders are in order, and no fault that's left off has occurred more often than a certain one.

laws.stet states the first three as tested claims. tests/rules.tests checks all five after every
alarm, against a plain version and the true counts, on generated streams and on every stream of seven
alarms from four faults. test/full_size.stet checks all but the fourth on each of the streams above.
Constant time is only measured, apart from a test that patterned codes don't make long chains.

**Checked at run time:** the capacity's range, array indexes and overflow. A failed check panics.
