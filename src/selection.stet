// Merges gaps into a few commands. A command asks for one run of packets, so one that covers two
// gaps also spends capacity on all that lies between them.
import ./spans { Span, max_packets }

// `in_flight` is in order, and no command may reach across it.
pub data Budget { capacity: Int, commands: Int, in_flight: List<Span> }

// The gaps that have been chosen so far, and the ranges that cover them with the fewest packets.
pub type Selection { budget: Budget, gaps: List<Span> = [], pub readonly ranges: List<Span> = [] }

pub fn Selection.new(take budget: Budget) -> Selection { Selection { budget } }

// Returns true if no packet outside the ranges could be added.
pub fn Selection.is_full(self) -> Bool { @reach() == @ranges }

// Returns the packets that there's room for, each on its own. Some may be in flight.
fn Selection.reach(self) -> List<Span> {
  spare = @budget.capacity - spans.total_size(@ranges)
  holes = bridges_between(@ranges, @budget)

  // A packet can be anywhere if a command is free, or if a bridge can free one.
  if (spare > 0 and @ranges.size < @budget.commands) or holes.any(hole => hole.size() < spare) {
    return [Span(0, max_packets)]
  }

  // Otherwise a range has to grow, or the longest bridge has to move to the packet's hole.
  grown = @ranges.flat_map(range => {
    widest = Span(max(range.start - spare, 0), min(range.end + spare, max_packets))
    widest.without(@budget.in_flight).filter(part => part.overlaps(range))
  })

  bridges = @ranges.flat_map(range => range.without(@gaps))
  longest = bridges.map(bridge => bridge.size()).max() else 0
  spans.joined(grown + holes.filter(hole => hole.size() <= longest + spare))
}

// Adds all of the gaps, or else none of them and returns false. None of them may be in flight.
pub fn Selection.add_all(edit self, gaps: [Span]) -> Bool {
  if gaps.is_empty() { return true }
  all_gaps = spans.joined(@gaps + gaps)
  @ranges = cover(all_gaps, @budget) else return false
  @gaps = all_gaps
  true
}

// Adds as much of the gaps as it can. It keeps to their order, unless that would use up the
// commands on short gaps when long ones would carry more.
pub fn Selection.add_what_fits(edit self, gaps: [Span]) {
  if @add_all(gaps) or @is_full() { return }

  var longest_first = copy self
  longest_first.add_in_turn(gaps.sorted_by(gap => -gap.size()))
  @add_in_turn(gaps)
  if spans.total_size(longest_first.gaps) > spans.total_size(@gaps) { self = longest_first }
}

// Gaps may overlap. What's already chosen is cut out of each, since its ranges can grow from there.
fn Selection.add_in_turn(edit self, gaps: [Span]) {
  for gap in gaps {
    if @is_full() { return }
    while gap.without(@gaps).filter_map(part => @longest_fitting_end(part)).first() is some(end) {
      _ = @add_all([end])
    }
  }
}

fn Selection.longest_fitting_end(self, gap: Span) -> Span? {
  head = largest_size(gap.size(), size => @has_room_for(Span(gap.start, gap.start + size)))
  if head == gap.size() { return gap }

  tail = largest_size(gap.size(), size => @has_room_for(Span(gap.end - size, gap.end)))
  if tail > head { return Span(gap.end - tail, gap.end) }
  if head > 0 { Span(gap.start, gap.start + head) } else { none }
}

fn Selection.has_room_for(self, gap: Span) -> Bool {
  cover(spans.joined(@gaps + [gap]), @budget) is not none
}

// Returns the largest size up to `limit` that fits, or 0. If a size fits, smaller ones have to.
fn largest_size(limit: Int, fits: fn(Int) -> Bool) -> Int {
  var low = 0, high = limit
  while low < high {
    middle = (low + high + 1) / 2
    if fits(middle) { low = middle } else { high = middle - 1 }
  }

  low
}

// Returns the smallest ranges that cover the gaps, or none if there are none within the budget.
// Each bridge between neighbors saves one command, so it builds the shortest bridges.
fn cover(gaps: [Span], budget: Budget) -> List<Span>? {
  if spans.total_size(gaps) > budget.capacity { return none }
  excess = gaps.size - budget.commands
  if excess <= 0 { return copy gaps }

  var bridges = bridges_between(gaps, budget)
  if bridges.size < excess { return none }
  bridges.sort_by_int(bridge => bridge.size())
  ranges = spans.joined(gaps + bridges[..excess])
  if spans.total_size(ranges) <= budget.capacity { ranges } else { none }
}

// Returns the holes between neighbors that a command may reach across.
fn bridges_between(sorted: [Span], budget: Budget) -> List<Span> {
  var bridges = List<Span>()
  for at in 1..sorted.size {
    bridge = Span(sorted[at - 1].end, sorted[at].start)
    if spans.overlapping(budget.in_flight, bridge).is_empty() { bridges.push(bridge) }
  }

  bridges
}
