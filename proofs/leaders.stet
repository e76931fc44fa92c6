// Why the steps that list the leaders keep the claims of both `leaders`.

part of plantfaults

spec fn are_rows(leaders: [Leader], rows: [Row]) -> Bool {
  leaders.size == rows.size and every at, leader in leaders { leader.estimate.row() == rows[at] }
}

spec fn are_first_rows(leaders: [Leader], rows: [Row], limit: Int) -> Bool {
  leaders.size == min(limit, rows.size) and are_rows(leaders, rows[..leaders.size])
}

spec fn are_judged_by(leaders: [Leader], rival: Rival) -> Bool {
  every leader in leaders {
    leader.is_certain == (leader.estimate.count - leader.estimate.error >= rival.at_most)
  }
}

spec fn Rival.follows_listed_rows(self, rows: [Row], limit: Int, minimum: Int) -> Bool {
  0 <= @place <= min(limit, rows.size)
    and every at in 0..@place { rows[at].count - rows[at].error >= minimum }
}

// Given the rival and the list that the steps find, this says what `Summary.leaders` needs of them.
proof fn summary_leaders_are_right(
  summary: Summary,
  limit: Int,
  minimum: Int,
  rival: Rival,
  leaders: [Leader],
) {
  rows = summary.ranking.rows()[..summary.tracked()]
  remaining = model.reaching(rows, minimum)

  require minimum >= 0, rival.follows_listed_rows(rows, limit, minimum)
  require if rival.place < rows.size {
    rival.at_most == rows[rival.place].count
      and (rival.place == limit or rows[rival.place].count - rows[rival.place].error < minimum)
  } else {
    rival.at_most == summary.untracked_at_most()
  }

  require are_first_rows(leaders, remaining, limit)
  require every at in 0..rival.place {
    at < leaders.size and leaders[at].estimate.row() == rows[at]
  }

  claim leaders.size <= summary.tracked()
  claim if minimum == 0 { leaders.size == min(limit, summary.tracked()) }
  claim every leader in leaders {
    summary.estimate(leader.estimate.fault) == leader.estimate
      and leader.estimate.count - leader.estimate.error >= minimum
  }

  claim model.is_ranked(remaining) and model.has_no_repeats(remaining)
  claim every row in remaining { row.count > 0 }
  claim every fault: Fault {
    if summary.estimate(fault) is some(found)
        and found.count - found.error >= minimum
        and is_left_off(leaders, fault) {
      leaders.size < remaining.size <= summary.tracked()
        and every leader in leaders { leader.estimate.count >= found.count }
    }
  }

  // No fault that's left off, hidden or not, can be stronger than the rival.
  claim rival.at_most >= summary.untracked_at_most()
  claim every fault: Fault {
    if is_left_off(leaders, fault) {
      summary.occurrences(fault) <= rival.at_most
        and if summary.estimate(fault) is some(found) { found.count <= rival.at_most }
    }
  }

  // The rival really is left off, so no leader is put in doubt for nothing.
  claim if rival.place < rows.size {
    is_left_off(leaders, rows[rival.place].fault)
      and summary.estimate(rows[rival.place].fault) is some(found)
      and found.count == rival.at_most
  }

  claim if limit >= summary.tracked() and minimum == 0 {
    leaders.sum(leader => leader.estimate.count) == summary.alarms
  }

  rows_are_faithful(summary)

  // No error is above its count, which is why a minimum of 0 hides nothing.
  if minimum == 0 { model.all_reach(rows, minimum) }
  model.reaching_stays_ranked(rows, minimum)
  rows_left_off(leaders, remaining)
  prove every row in rows {
    if is_left_off(leaders, row.fault) { row.count <= rival.at_most }
  }

  if limit >= summary.tracked() and minimum == 0 { leaders_add_up(leaders, summary.ranking.rows()) }
}

proof fn rows_left_off(leaders: [Leader], rows: [Row]) {
  require model.is_ranked(rows), leaders.size <= rows.size, are_rows(leaders, rows[..leaders.size])
  claim every row in rows {
    if is_left_off(leaders, row.fault) {
      leaders.size < rows.size and every leader in leaders { leader.estimate.count >= row.count }
    }
  }
}

proof fn leaders_add_up(leaders: [Leader], rows: [Row]) {
  require leaders.size <= rows.size
  require every at, row in rows {
    row.count == if at < leaders.size { leaders[at].estimate.count } else { 0 }
  }

  decreases rows.size
  claim leaders.sum(leader => leader.estimate.count) == model.total(rows)

  rest = rows.size - 1
  if rest >= 0 {
    leaders_add_up(leaders[..min(leaders.size, rest)], rows[..rest])
  }
}

spec fn are_first_ranges(leaders: [SpanLeader], ranges: [FaultRange], limit: Int) -> Bool {
  leaders.size == min(limit, ranges.size)
    and every at, leader in leaders { leader.range == ranges[at] }
}

// The same, for `SpanReport.leaders`.
proof fn span_leaders_are_right(
  report: SpanReport,
  limit: Int,
  minimum: Int,
  rival: Rival,
  leaders: [SpanLeader],
) {
  ranked = report.ranked()
  remaining = ranked.filter(range => range.at_least >= minimum)

  require 0 <= rival.place <= min(limit, ranked.size)
  require every at in 0..rival.place { ranked[at].at_least >= minimum }
  require if rival.place < ranked.size {
    rival.at_most == ranked[rival.place].at_most
      and (rival.place == limit or ranked[rival.place].at_least < minimum)
  } else {
    rival.at_most == report.untracked_at_most
  }

  require are_first_ranges(leaders, remaining, limit)

  claim is_in_rank(remaining)
  claim every leader in leaders {
    report.range(leader.range.fault) == leader.range and leader.range.at_least >= minimum
  }

  claim every fault: Fault {
    if report.range(fault) is some(range)
        and range.at_least >= minimum
        and is_left_off(leaders, fault) {
      leaders.size == limit and every leader in leaders { outranks(leader.range, range) }
    }
  }

  // No fault that's left off, hidden or not, can be stronger than the rival.
  claim rival.at_most >= report.untracked_at_most
  claim every fault: Fault {
    if report.range(fault) is some(range) and is_left_off(leaders, fault) {
      range.at_most <= rival.at_most
    }
  }

  // The rival really is left off, so no leader is put in doubt for nothing.
  claim if rival.place < ranked.size { is_left_off(leaders, ranked[rival.place].fault) }

  hiding_keeps_order(ranked, remaining, minimum, rival.place)
  ranges_left_off(leaders, remaining)
  prove every at in 0..rival.place { leaders[at].range == ranked[at] }
  prove every range in ranked {
    if is_left_off(leaders, range.fault) { range.at_most <= rival.at_most }
  }
}

spec fn is_in_rank(ranges: [FaultRange]) -> Bool {
  every later in 0..ranges.size {
    every earlier in 0..later { outranks(ranges[earlier], ranges[later]) }
  }
}

// The ranges that remain are still in order, and those before the first hidden one don't move.
proof fn hiding_keeps_order(
  all: [FaultRange],
  remaining: [FaultRange],
  minimum: Int,
  unmoved: Int,
) {
  require is_in_rank(all), remaining == all.filter(range => range.at_least >= minimum)
  require 0 <= unmoved <= all.size, every at in 0..unmoved { all[at].at_least >= minimum }
  claim is_in_rank(remaining)
  claim every range in remaining { range.at_least >= minimum and all.has(range) }
  claim every range in all {
    if range.at_least >= minimum { remaining.has(range) }
  }

  claim unmoved <= remaining.size and every at in 0..unmoved { remaining[at] == all[at] }

  filter_join(all[..unmoved], all[unmoved..], range => range.at_least >= minimum)
}

proof fn ranges_left_off(leaders: [SpanLeader], ranges: [FaultRange]) {
  require is_in_rank(ranges), leaders.size <= ranges.size
  require every at, leader in leaders { leader.range == ranges[at] }
  claim every range in ranges {
    if is_left_off(leaders, range.fault) {
      leaders.size < ranges.size and every leader in leaders { outranks(leader.range, range) }
    }
  }
}
