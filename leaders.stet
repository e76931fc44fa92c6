// What a summary and a span share in listing their leaders. Each ranks its tracked faults, finds
// the strongest rival that will be left off, and then lists the first faults that aren't hidden.

part of plantfaults

// A tracked fault that could be listed, which is a summary's counter or a span's range.
trait Candidate {
  at_least(self) -> Int
  at_most(self) -> Int
}

Counter is Candidate {
  fn at_least(self) -> Int { @estimate().at_least() }
  fn at_most(self) -> Int { @count }
}

FaultRange is Candidate {
  fn at_least(self) -> Int { @at_least }
  fn at_most(self) -> Int { @at_most }
}

fn Candidate.is_hidden(self, minimum: Int) -> Bool { @at_least() < minimum }

// The strongest fault that's left off a list. A leader is certain if it reaches `at_most`.
type Rival {
  place: Int,  // where it is in the ranking. Every fault before it is listed.
  at_most: Int,
}

// The rival is the first fault that's hidden, or that there's no room for. A hidden one counts
// since it may really be commoner than a listed one. If all are listed, it's an untracked fault.
fn strongest_rival(
  ranked: [any Candidate],
  limit: Int,
  minimum: Int,
  untracked_at_most: Int,
) -> Rival {
  require limit >= 0

  within_limit = ranked.first_items(limit)
  var place = within_limit.size

  // A minimum of 0 hides nothing, so the search would only waste time.
  if minimum > 0 and within_limit.find_where(each => each.is_hidden(minimum)) is some(hidden) {
    place = hidden
  }

  Rival { place, at_most: ranked.get(place)?.at_most() else untracked_at_most }
}

// A leader of either kind, for claims.
internal trait Listed {
  spec listed_fault(self) -> Fault
}

Leader is Listed {
  spec fn listed_fault(self) -> Fault { @estimate.fault }
}

SpanLeader is Listed {
  spec fn listed_fault(self) -> Fault { @range.fault }
}

// Whether a fault isn't on a list, because it's untracked, it's hidden or there was no room for it.
internal spec fn is_left_off(leaders: [any Listed], fault: Fault) -> Bool {
  every leader in leaders { leader.listed_fault() != fault }
}
