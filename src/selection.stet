// The gaps that have been chosen within a budget, and the ways to add more. `add_all` takes all
// that it's offered or nothing, and the `fill` methods take as much as fits.
import ./lookahead { Merit }
import ./merging { Budget, Cover, bridgeable, cover, have_ends_in, hole_before, is_cover }
import ./mission { Period }
import ./spans { Span, are_apart, covers, max_packets }

// The gaps that have been chosen so far, and the ranges that cover them with the fewest packets.
pub type Selection {
  pub readonly budget: Budget,
  pub readonly gaps: List<Span> = [],
  pub readonly ranges: List<Span> = [],
  pub readonly longest_bridge: Size = 0,
}
  claim are_apart(@budget.in_flight) and are_apart(@gaps)
  claim is_cover(@ranges, @gaps, @budget)
  claim have_ends_in(@ranges, @gaps)

// All that was chosen still is, and anything new was offered.
pub spec fn grows_by(earlier: Selection, later: Selection, offered: [Span]) -> Bool {
  later.budget == earlier.budget
    and (every packet: Int {
      if covers(earlier.gaps, packet) { covers(later.gaps, packet) }
    })
    and every packet: Int {
      if covers(later.gaps, packet) { covers(earlier.gaps, packet) or covers(offered, packet) }
    }
}

pub fn Selection.new(take budget: Budget) -> Selection {
  proved require are_apart(budget.in_flight)

  Selection { budget }
}

pub fn Selection.spare(self) -> Int { @budget.capacity - spans.total_size(@ranges) }

pub fn Selection.bridgeable_holes(self) -> List<Span> {
  bridgeable(@ranges, @budget).map(at => hole_before(@ranges, at))
}

// Returns the packets that there's room for, each on its own. Some may be in flight.
pub fn Selection.reach(self) -> List<Span> {
  claim are_apart(result)

  spare = @spare()
  holes = @bridgeable_holes()

  // A packet can be anywhere if a command is free, or if a bridge can free one.
  if (spare > 0 and @ranges.size < @budget.commands) or holes.any(hole => hole.size() < spare) {
    return [Span(0, max_packets)]
  }

  // Otherwise a range has to grow, or the longest bridge has to move to the packet's hole.
  grown = @ranges.flat_map(range => {
    widest = Span(max(range.start - spare, 0), min(range.end + spare, max_packets))
    widest.without(@budget.in_flight).filter(part => part.overlaps(range))
  })

  spans.joined(grown + holes.filter(hole => hole.size() <= @longest_bridge + spare))
}

// Adds all of the gaps, or else none of them and returns false. None of them may be in flight.
pub fn Selection.add_all(edit self, gaps: [Span]) -> Bool {
  claim grows_by(old self, self, gaps)
  claim if result {
    every packet: Int {
      if covers(gaps, packet) { covers(@gaps, packet) }
    }
  } else {
    self == old self
  }

  if gaps.is_empty() { return true }
  all_gaps = spans.joined(@gaps + gaps)
  Cover { ranges, longest_bridge } = cover(all_gaps, @budget) else return false
  @gaps = all_gaps
  @ranges = ranges
  @longest_bridge = longest_bridge
  true
}

// Adds as much of the gaps as it can. It keeps to their order, unless another has more merit.
pub fn Selection.fill_in_best_order(edit self, gaps: [Span], later: [Period] = []) {
  claim grows_by(old self, self, gaps)

  if @add_all(gaps) { return }
  left = @candidates(gaps, @reach())
  if left.is_empty() { return }

  var best = @extended(left)
  for order in @other_orders(left) {
    other = @extended(order)
    if other.merit(gaps, later) > best.merit(gaps, later) { best = other }
  }

  self = best
}

// Long gaps carry the most for a command, but a gap that's cleared needs no later one. So the free
// commands can also clear the first gaps, and keep just one for the longest.
fn Selection.other_orders(self, gaps: [Span]) -> List<List<Span>> {
  longest_first = gaps.sorted_by(gap => -gap.size())
  cleared = @budget.commands - @ranges.size - 1
  if cleared <= 0 { return [longest_first] }
  [longest_first, gaps.first_items(cleared) + longest_first]
}

fn Selection.extended(self, gaps: [Span]) -> Selection {
  claim grows_by(self, result, gaps)

  var grown = copy self
  grown.fill_in_given_order(gaps)
  grown
}

fn Selection.merit(self, gaps: [Span], later: [Period]) -> Merit {
  Merit(@gaps, gaps.flat_map(gap => gap.without(@ranges)), later)
}

// Adds as much of each gap as still fits, from the first to the last. Trying a gap costs a whole
// cover, and a lossy link leaves tens of thousands of them. So each round adds as many of the next
// ones as fit together, and then drops those that are out of reach.
fn Selection.fill_in_given_order(edit self, gaps: [Span]) {
  claim grows_by(old self, self, gaps)

  var left = copy gaps
  while left.first() is some(first) {
    invariant every packet: Int {
      if covers(left, packet) { covers(gaps, packet) }
    }

    count = largest_size(left.size, size => @has_room_for(left[..size]))
    if count > 0 {
      _ = @add_all(left[..count])
    } else if @longest_fitting_end(first) is some(part) {
      _ = @add_all([part])
    } else {
      left.remove(0)
    }

    left = @candidates(left, @reach())
  }
}

// Gaps may overlap. What's already chosen is cut out of each, since its ranges can grow from there.
pub fn Selection.candidates(self, gaps: [Span], reach: [Span]) -> List<Span> {
  proved require are_apart(reach)
  claim every packet: Int {
    if covers(result, packet) { covers(gaps, packet) }
  }

  var parts = List<Span>()
  for gap in gaps {
    if not gap.overlaps_any(reach) { continue }
    for part in gap.without(@gaps) {
      if part.overlaps_any(reach) { parts.push(part) }
    }
  }

  parts
}

fn Selection.longest_fitting_end(self, gap: Span) -> Span? {
  claim if result is some(part) { gap.start <= part.start and part.end <= gap.end }

  head = largest_size(gap.size(), size => @has_room_for([Span(gap.start, gap.start + size)]))
  tail = largest_size(gap.size(), size => @has_room_for([Span(gap.end - size, gap.end)]))
  if tail > head { return Span(gap.end - tail, gap.end) }
  if head > 0 { Span(gap.start, gap.start + head) } else { none }
}

fn Selection.has_room_for(self, gaps: [Span]) -> Bool {
  cover(spans.joined(@gaps + gaps), @budget) is not none
}

// Returns the largest size up to `limit` that fits, or 0. If a size fits, smaller ones have to.
fn largest_size(limit: Int, fits: fn(Int) -> Bool) -> Int {
  var low = 0, high = limit
  while low < high {
    middle = (low + high + 1) / 2
    if fits(middle) { low = middle } else { high = middle - 1 }
  }

  low
}
