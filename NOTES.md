# Notes

## Open questions
None.

## What must always hold
Of a summary, and so of each shift in a log:

1. A tracked fault's true count is between its count minus its error, and its count. No untracked
   fault has occurred more often than `untracked_at_most` says.
2. A fault that has occurred more often than the alarms divided by the counters is in the summary.
3. The counts add up to the alarms seen.
4. A fault only loses its counter when all are taken and none has a smaller count.
5. Recording an alarm always ends, and never panics short of the limit on alarms. For a log, that limit
   covers its whole life, including the shifts that it has dropped.
6. The memory of a summary or a log is fixed when it's made, so neither an alarm nor ending a shift
   allocates. An alarm takes constant time on average, however many counters there are.

Of a shift log:

7. Each shift counts its alarms exactly as a new summary would. Alarms outside a span never affect its
   report, and nor do the seed or the batches.
8. A fault's true count in a span is within its range. If it has none, it's at most the span's limit
   for untracked faults.
9. A fault that has occurred more often than the span's alarms divided by one shift's counters has a
   range, and no range is wider than that figure.
10. A span that's backwards, or not wholly kept, gives no report and no panic. Any other gives one.

Of the leaders of a summary or a span, where a summary's "at most" is its count:

11. They come by highest "at most". A span's ties go by highest "at least", and then by lowest code.
12. A fault is hidden if its "at least" is below the minimum, so every listed fault has really occurred
    at least that often. Any other tracked fault is only left off for lack of room. Hiding changes no
    order and no figure, and only affects that one list.
13. A leader is certain exactly when its "at least" reaches the limit for untracked faults and every
    "at most" that's left off the list, even a hidden fault's. It has then occurred at least as often
    as every fault that's left off.
14. A summary lists them in time that's proportional to the list's size plus the hidden faults that it
    passes, however many counters there are.

Of the demo:

15. Its time includes all that was spent on recording alarms and ending shifts, even dropped ones.

## Other rules
- A summary lists faults with equal counts in no promised order.
- The demo's first line says "1 alarm" and "1 counter", and uses the plural for every other number,
  including 0.
- The demo prints shift numbers without commas, as it does places: "shifts 1998 to 2000".
- With `--shift` and no alarms, the demo reports on shift 1, which is empty.
