#!/bin/sh
# Checks the built demo's time when shifts are so short that ending them is nearly all of the run.
. test/demo_setup.sh

# Does what expect_report does, and also fails unless the time that the demo prints is from half of
# the whole run's to all.
expect_timed_report() {
  start=$(date +%s%N)
  expect_report "$@"
  whole=$((($(date +%s%N) - start) / 1000000))
  printed=$(sed -n 's/^Counting took \([0-9][0-9]*\) ms\.$/\1/p' "$folder/log")
  echo "$*: printed $printed ms, of $whole"
  [ $((2 * printed)) -ge "$whole" ] && [ "$printed" -le "$whole" ]
}

expect_timed_report --alarms 200000 --shift 1000 --counters 1000000 --top 1 <<'END'
shifts 198 to 200: 3,000 alarms, 1,000,000 counters each

   fault                                        at least  at most  place
1  line 8 inspector, sensor 244: high pressure       128      128  certain

No untracked fault has more than 0.
END

expect_timed_report --alarms 200000 --shift 1 --top 0 <<'END'
shifts 199998 to 200000: 3 alarms, 4,096 counters each

  fault  at least  at most  place

No untracked fault has more than 0.
END
