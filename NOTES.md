# Notes

## Open questions
- SPEC.md doesn't say how a fault is named. Here it's any 64-bit code, and the caller keeps the
  names. Text would have to be copied when a counter is taken over, and an alarm mustn't allocate.
- Can anyone hostile choose the codes? It's assumed not, so the seed is 0 unless the caller passes
  one. Under a known seed, 4,097 chosen codes break rule 6: with 4,096 counters, twenty million alarms
  would take ten minutes. The alternative is to make every caller pass a seed.
- Is the smallest count a close enough limit for untracked faults? It's safe, but can be far too high.
  After `[1, 2, 2, 2, 2]` with one counter it's 5, so fault 2 is in doubt, though it has surely had
  four of the five alarms. The alternative is the count that the latest takeover inherited, here 1.

## What must always hold
1. A tracked fault has never occurred more often than its count says.
2. A tracked fault has occurred at least as often as its count minus its error.
3. A fault that has occurred more often than the alarms divided by the counters is in the summary.
4. The counts add up to the alarms seen.
5. A fault only loses its counter when all are taken and none has a smaller count.
6. An alarm allocates nothing, and takes constant time on average, however many counters there are.
7. The leaders come commonest first, and one that's called certain has occurred at least as often as
   every fault that was left off the list.
8. No untracked fault has occurred more often than `untracked_at_most` says.
9. Recording an alarm always ends, and never panics short of the limit on alarms.

## Other rules
- Faults with equal counts are listed in no promised order, but the same alarms always give the same
  list, whatever the seed.
