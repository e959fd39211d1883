// Merges gaps into a few commands. A command asks for one run of packets, so one that covers two
// gaps also spends capacity on the hole between them, which is then called a bridge.
import ./spans { Span, are_apart, covers }

// `in_flight` is in order, and no command may reach across it.
pub data Budget { capacity: Size, commands: Size, in_flight: List<Span> }

pub data Cover { ranges: List<Span>, longest_bridge: Size }

pub spec fn have_ends_in(ranges: [Span], gaps: [Span]) -> Bool {
  every range in ranges { covers(gaps, range.start) and covers(gaps, range.end - 1) }
}

// The ranges ask for every gap within the budget, and their bridges cross nothing that's in flight.
pub spec fn is_cover(ranges: [Span], gaps: [Span], budget: Budget) -> Bool {
  are_apart(ranges)
    and ranges.size <= budget.commands
    and ranges.sum(range => range.size()) <= budget.capacity
    and (every packet: Int {
      if covers(gaps, packet) { covers(ranges, packet) }
    })
    and every packet: Int {
      if covers(ranges, packet) and covers(budget.in_flight, packet) { covers(gaps, packet) }
    }
}

// Returns the smallest ranges that cover the gaps, or none if there are none within the budget.
// Each bridge between neighbors saves one command, so it builds the shortest bridges.
pub fn cover(gaps: [Span], budget: Budget) -> Cover? {
  proved require are_apart(gaps), are_apart(budget.in_flight)
  claim if result is some(found) { is_cover(found.ranges, gaps, budget) }
  claim if result is some(found) { have_ends_in(found.ranges, gaps) }

  if spans.total_size(gaps) > budget.capacity { return none }
  excess = gaps.size - budget.commands
  if excess <= 0 { return Cover { ranges: gaps, longest_bridge: 0 } }

  var shortest_first = bridgeable(gaps, budget)
  if shortest_first.size < excess { return none }
  shortest_first.sort_by_int(at => gaps[at].start - gaps[at - 1].end)

  var is_bridged = List.filled(gaps.size, false)
  for built in 0..excess {
    invariant is_bridged.size == gaps.size and is_bridged.count(flag => flag) == built
    invariant every later in built..excess { not is_bridged[shortest_first[later]] }
    invariant every at, flag in is_bridged {
      if flag { can_bridge(gaps, at, budget) }
    }

    is_bridged[shortest_first[built]] = true
  }

  ranges = bridged(gaps, is_bridged)
  if spans.total_size(ranges) > budget.capacity { return none }
  Cover { ranges, longest_bridge: hole_before(gaps, shortest_first[excess - 1]).size() }
}

pub fn hole_before(sorted: [Span], at: Int) -> Span { Span(sorted[at - 1].end, sorted[at].start) }

spec fn can_bridge(sorted: [Span], at: Int, budget: Budget) -> Bool {
  1 <= at < sorted.size and every packet in sorted[at - 1].end..sorted[at].start {
    not covers(budget.in_flight, packet)
  }
}

// Returns the positions of the spans that one command could join to the span before them.
pub fn bridgeable(sorted: [Span], budget: Budget) -> List<Int> {
  proved require are_apart(budget.in_flight)
  claim every later in 0..result.size {
    every earlier in 0..later { result[earlier] != result[later] }
  }

  claim every at in result { can_bridge(sorted, at, budget) }

  var positions = List<Int>()
  for at in 1..sorted.size {
    invariant every position in positions { position < at }

    if not hole_before(sorted, at).overlaps_any(budget.in_flight) { positions.push(at) }
  }

  positions
}

spec fn is_on_bridge(gaps: [Span], is_bridged: [Bool], packet: Int) -> Bool {
  any at in 1..gaps.size {
    is_bridged.get(at) == true and gaps[at - 1].end <= packet < gaps[at].start
  }
}

// Joins each gap that's marked to the one before it.
fn bridged(gaps: [Span], is_bridged: [Bool]) -> List<Span> {
  proved require are_apart(gaps), is_bridged.size == gaps.size
  claim are_apart(result)
  claim have_ends_in(result, gaps)
  claim result.size == gaps.size - is_bridged.count(flag => flag)
  claim every packet: Int {
    if covers(gaps, packet) { covers(result, packet) }
  }

  claim every packet: Int {
    if covers(result, packet) {
      covers(gaps, packet) or is_on_bridge(gaps, is_bridged, packet)
    }
  }

  var ranges = List<Span>()
  for at, gap in gaps {
    // Each bridge saves one command.
    invariant are_apart(ranges) and ranges.size == at - is_bridged[..at].count(flag => flag)
    invariant if at > 0 {
      ranges.size > 0 and ranges[ranges.size - 1].end == gaps[at - 1].end
    }

    if is_bridged[at] { ranges[ranges.size - 1].end = gap.end } else { ranges.push(gap) }
  }

  ranges
}
