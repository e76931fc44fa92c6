#!/bin/sh
# Checks the built demo's report on the last three of eighteen shifts, of a million alarms each.
. test/demo_setup.sh

expect_report --alarms 18000000 --shift 1000000 --top 3 <<'END'
shifts 16 to 18: 3,000,000 alarms, 4,096 counters each

   fault                                         at least  at most  place
1  line 19 palletizer, sensor 142: misalignment   307,828  307,828  certain
2  line 8 inspector, sensor 244: high pressure    122,166  122,166  certain
3  line 16 capper, sensor 487: misalignment        71,375   71,375  certain

No untracked fault has more than 424.
END
