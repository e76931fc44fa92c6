# Notes

## Open questions
None.

## What must always hold
Of a summary, and so of each shift in a log:

1. A tracked fault has never occurred more often than its count says.
2. A tracked fault has occurred at least as often as its count minus its error.
3. A fault that has occurred more often than the alarms divided by the counters is in the summary.
4. The counts add up to the alarms seen.
5. A fault only loses its counter when all are taken and none has a smaller count.
6. An alarm allocates nothing, and takes constant time on average, however many counters there are.
7. The leaders come commonest first, and one that's called certain has occurred at least as often as
   every fault that was left off the list, even one that a minimum hides.
8. No untracked fault has occurred more often than `untracked_at_most` says.
9. Recording an alarm always ends, and never panics short of the limit on alarms.

Of a shift log:

10. Each shift counts its alarms exactly as a new summary would.
11. A fault's true count in a span is within its range. If it has none, it's at most the span's limit
    for untracked faults.
12. Alarms outside a span never affect its report, and nor do the seed or the batches.
13. A fault that has occurred more often than the span's alarms divided by one shift's counters has a
    range, and no range is wider than that figure.
14. A span's leaders come by highest "at most", then highest "at least", then lowest code. One is
    certain exactly when its "at least" reaches the limit for untracked faults and every "at most"
    left off the list, even a hidden fault's. It has then occurred at least as often as every fault
    left off.
15. A span that's backwards, or not wholly kept, gives no report and no panic. Any other gives one.
16. A log's memory is fixed when it's made. Neither an alarm nor ending a shift allocates, and an alarm
    takes constant time on average.
17. The limit on alarms covers a log's whole life, including the shifts that it has dropped.

Of the leaders of a summary or a span, with a minimum:

18. A fault is hidden if its "at least" is below the minimum, so every listed fault has really occurred
    at least that often.
19. A fault whose "at least" reaches the minimum is only left off for lack of room. Those that are
    listed keep their order and their figures.
20. Hiding only affects that one list. Giving no minimum is the same as giving 0, which hides nothing.
    A summary then takes time in proportion to the list's size, however many counters there are.

Of the demo:

21. Its time includes all that was spent on recording alarms and ending shifts, even dropped ones.

## Other rules
- Faults with equal counts are listed in no promised order, but the same alarms always give the same
  list, whatever the seed.
- The demo's first line says "1 alarm" and "1 counter", and uses the plural for every other number,
  including 0. A single shift is still "shifts 2 to 2".
- The demo prints shift numbers without commas, as it does places: "shifts 1998 to 2000".
- With `--shift` and no alarms, the demo reports on shift 1, which is empty.
