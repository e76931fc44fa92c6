#!/bin/sh
# Checks the built demo's reports on twenty million alarms with a minimum, with and without shifts.
. test/demo_setup.sh

expect_report --counters 100 --minimum 200000 <<'END'
20,000,000 alarms, 100 counters

   fault                                            count    error  place
1  line 8 inspector, sensor 244: high pressure    852,674        0  certain
2  line 19 palletizer, sensor 142: misalignment   521,278  109,379  in top 8
3  line 16 capper, sensor 487: misalignment       499,676        0  in top 8
4  line 6 pasteurizer, sensor 16: jam             459,172   56,097  in top 8
5  line 15 depalletizer, sensor 293: overheating  411,079    3,464  in top 8
6  line 4 mixer, sensor 230: no signal            354,362        0  certain
7  line 11 palletizer, sensor 474: low pressure   274,856        0  certain
8  line 19 inspector, sensor 217: vibration       225,016        0  certain

No untracked fault has more than 177,821.
END

# A hidden fault has 44,664 to 207,954, so it puts the ninth in doubt.
expect_report --counters 100 --minimum 100000 <<'END'
20,000,000 alarms, 100 counters

   fault                                            count    error  place
1  line 8 inspector, sensor 244: high pressure    852,674        0  certain
2  line 19 palletizer, sensor 142: misalignment   521,278  109,379  in top 9
3  line 16 capper, sensor 487: misalignment       499,676        0  in top 9
4  line 6 pasteurizer, sensor 16: jam             459,172   56,097  in top 9
5  line 15 depalletizer, sensor 293: overheating  411,079    3,464  in top 9
6  line 4 mixer, sensor 230: no signal            354,362        0  certain
7  line 11 palletizer, sensor 474: low pressure   274,856        0  certain
8  line 19 inspector, sensor 217: vibration       225,016        0  certain
9  line 7 capper, sensor 460: timeout             189,974    1,608  in doubt

No untracked fault has more than 177,821.
END

# The next fault is hidden, and its count of 459,172 puts just the second in doubt.
expect_report --counters 100 --minimum 410000 <<'END'
20,000,000 alarms, 100 counters

   fault                                           count    error  place
1  line 8 inspector, sensor 244: high pressure   852,674        0  certain
2  line 19 palletizer, sensor 142: misalignment  521,278  109,379  in doubt
3  line 16 capper, sensor 487: misalignment      499,676        0  in top 3

No untracked fault has more than 177,821.
END

expect_report --shift 1000000 --counters 30 --minimum 100000 <<'END'
shifts 18 to 20: 3,000,000 alarms, 30 counters each

   fault                                         at least  at most  place
1  line 19 palletizer, sensor 142: misalignment   124,953  190,590  in top 2
2  line 8 inspector, sensor 244: high pressure    131,263  131,263  in top 2

No untracked fault has more than 95,462.
END

# The first of those two is now hidden, so it puts the other in doubt.
expect_report --shift 1000000 --counters 30 --minimum 130000 <<'END'
shifts 18 to 20: 3,000,000 alarms, 30 counters each

   fault                                        at least  at most  place
1  line 8 inspector, sensor 244: high pressure   131,263  131,263  in doubt

No untracked fault has more than 95,462.
END
