// Merges gaps into a few commands. A command asks for one run of packets, so one that covers two
// gaps also spends capacity on all that lies between them.
import ./lookahead { Merit }
import ./mission { Period }
import ./spans { Boundary, Span, are_apart, covers, max_packets, within }

// `in_flight` is in order, and no command may reach across it.
pub data Budget { capacity: Size, commands: Size, in_flight: List<Span> }

// The gaps that have been chosen so far, and the ranges that cover them with the fewest packets.
pub type Selection {
  pub readonly budget: Budget,
  pub readonly gaps: List<Span> = [],
  pub readonly ranges: List<Span> = [],
  longest_bridge: Size = 0,
}
  claim are_apart(@budget.in_flight) and are_apart(@gaps)
  claim is_cover(@ranges, @gaps, @budget)
  claim have_ends_in(@ranges, @gaps)

pub spec fn have_ends_in(ranges: [Span], gaps: [Span]) -> Bool {
  every range in ranges { covers(gaps, range.start) and covers(gaps, range.end - 1) }
}

// The ranges ask for every gap within the budget, and their bridges cross nothing that's in flight.
pub spec fn is_cover(ranges: [Span], gaps: [Span], budget: Budget) -> Bool {
  are_apart(ranges)
    and ranges.size <= budget.commands
    and ranges.sum(range => range.size()) <= budget.capacity
    and (every packet: Int {
      if covers(gaps, packet) { covers(ranges, packet) }
    })
    and every packet: Int {
      if covers(ranges, packet) and covers(budget.in_flight, packet) { covers(gaps, packet) }
    }
}

// All that was chosen still is, and anything new was offered.
pub spec fn grows_by(earlier: Selection, later: Selection, offered: [Span]) -> Bool {
  later.budget == earlier.budget
    and (every packet: Int {
      if covers(earlier.gaps, packet) { covers(later.gaps, packet) }
    })
    and every packet: Int {
      if covers(later.gaps, packet) { covers(earlier.gaps, packet) or covers(offered, packet) }
    }
}

// Where an observation's or a calibration's packets lie, in the order to ask for them. Its gaps are
// the parts of these spans that are `open`, which means missing and not in flight.
pub type Turn = List<Span>

// All that was chosen still is, and anything new is in a gap of one of the turns.
pub spec fn grows_from(earlier: Selection, later: Selection, turns: [Turn], open: [Span]) -> Bool {
  later.budget == earlier.budget
    and (every packet: Int {
      if covers(earlier.gaps, packet) { covers(later.gaps, packet) }
    })
    and every packet: Int {
      if covers(later.gaps, packet) and not covers(earlier.gaps, packet) {
        covers(open, packet) and any turn in turns { covers(turn, packet) }
      }
    }
}

pub spec fn includes(selection: Selection, turn: Turn, open: [Span]) -> Bool {
  every packet: Int {
    if covers(turn, packet) and covers(open, packet) { covers(selection.gaps, packet) }
  }
}

// The turn didn't fit in a selection that held only `start` and gaps of the turns `ahead` of it.
pub spec fn was_turned_down(turn: Turn, start: Selection, ahead: [Turn], open: [Span]) -> Bool {
  any judge: Selection {
    grows_from(start, judge, ahead, open) and found_no_room(judge, turn, open)
  }
}

// A lower bound ruled the turn out, or its gaps were tried with no other turn's and didn't fit.
spec fn found_no_room(judge: Selection, turn: Turn, open: [Span]) -> Bool {
  Selection.may_fit(judge, turn, open, _, _) returned false
    or any Selection.add_all(tried, gaps) returned fits {
      tried == judge and not fits and are_gaps_of(gaps, turn, open)
    }
}

// The turn's gaps were offered whatever room there was, or were all found to be out of reach.
pub spec fn was_offered_room(turn: Turn, open: [Span]) -> Bool {
  Selection.can_reach(_, turn, open, _) returned false
    or any Selection.fill_in_best_order(_, gaps, _) returned _ { are_gaps_of(gaps, turn, open) }
}

spec fn are_gaps_of(gaps: [Span], turn: Turn, open: [Span]) -> Bool {
  every packet: Int {
    covers(gaps, packet) == (covers(turn, packet) and covers(open, packet))
  }
}

// `left` has the turn at this position, and no turn has overtaken it.
spec fn keeps_place(turns: [Turn], at: Int, left: [Turn]) -> Bool {
  0 <= at < turns.size and any place, kept in left {
    kept == turns[at] and every earlier in left[..place] { turns[..at].has(earlier) }
  }
}

data Cover { ranges: List<Span>, longest_bridge: Size }

pub fn Selection.new(take budget: Budget) -> Selection {
  proved require are_apart(budget.in_flight)

  Selection { budget }
}

fn Selection.spare(self) -> Int { @budget.capacity - spans.total_size(@ranges) }

// Returns the packets that there's room for, each on its own. Some may be in flight.
fn Selection.reach(self) -> List<Span> {
  claim are_apart(result)

  spare = @spare()
  holes = bridgeable(@ranges, @budget).map(at => hole_before(@ranges, at))

  // A packet can be anywhere if a command is free, or if a bridge can free one.
  if (spare > 0 and @ranges.size < @budget.commands) or holes.any(hole => hole.size() < spare) {
    return [Span(0, max_packets)]
  }

  // Otherwise a range has to grow, or the longest bridge has to move to the packet's hole.
  grown = @ranges.flat_map(range => {
    widest = Span(max(range.start - spare, 0), min(range.end + spare, max_packets))
    widest.without(@budget.in_flight).filter(part => part.overlaps(range))
  })

  spans.joined(grown + holes.filter(hole => hole.size() <= @longest_bridge + spare))
}

// Does as `add_all` would for each turn in order, and returns the turns that it added.
//
// A try costs a whole cover, and there may be thousands of turns. So this and `fill_turn_by_turn`
// drop the turns that plainly have no room, try the rest together, and halve them if that fails.
pub fn Selection.add_whole_turns(edit self, turns: [Turn], open: [Span]) -> List<Turn> {
  proved require are_apart(open)
  claim grows_from(old self, self, turns, open)
  claim every turn in result { turns.has(turn) and includes(self, turn, open) }

  // No turn is skipped, and none loses its room to a later one.
  claim every at, turn in turns {
    result.has(turn) or was_turned_down(turn, old self, turns[..at], open)
  }

  (prices, spare) = (@command_prices(), @spare())
  var left = List<Turn>()
  for done, turn in turns {
    invariant every kept in left { turns[..done].has(kept) }
    invariant every at in 0..done {
      keeps_place(turns, at, left) or found_no_room(self, turns[at], open)
    }

    if @may_fit(turn, open, prices, spare) { left.push(turn) }
  }

  if @add_all(gaps_of_all(left, open)) { return left }
  if left.size == 1 { return [] }

  half = left.size / 2
  first = @add_whole_turns(left[..half], open)
  second = @add_whole_turns(left[half..], open)

  // What the first half added was ahead of the second, so the claim holds of `left`.
  prove every at, turn in left[half..] {
    second.has(turn) or was_turned_down(turn, old self, left[..half + at], open)
  }

  prove every at, turn in left {
    first.has(turn) or second.has(turn) or was_turned_down(turn, old self, left[..at], open)
  }

  // Whatever is ahead of a turn in `left` is ahead of it in `turns` too.
  prove every at, turn in turns {
    every place in 0..left.size {
      if was_turned_down(turn, old self, left[..place], open)
          and every earlier in left[..place] { turns[..at].has(earlier) } {
        was_turned_down(turn, old self, turns[..at], open)
      }
    }
  }

  prove every at, turn in turns {
    if keeps_place(turns, at, left) {
      first.has(turn) or second.has(turn) or was_turned_down(turn, old self, turns[..at], open)
    }
  }

  first + second
}

fn Selection.may_fit(self, turn: Turn, open: [Span], prices: [Int], spare: Int) -> Bool {
  proved require are_apart(open)

  parts = within(spans.joined(turn), open).flat_map(gap => gap.without(@gaps))
  prices.all(price => @least_cost(parts, price) <= spare)
}

// Does as `fill_in_best_order` would for each turn in order.
pub fn Selection.fill_turn_by_turn(edit self, turns: [Turn], open: [Span], later: [Period] = []) {
  proved require are_apart(open)
  claim grows_from(old self, self, turns, open)
  claim every turn in turns { includes(self, turn, open) or was_offered_room(turn, open) }

  reach = @reach()
  var left = List<Turn>()
  for done, turn in turns {
    invariant every kept in left { turns.has(kept) }
    invariant every seen in turns[..done] { left.has(seen) or was_offered_room(seen, open) }

    if @can_reach(turn, open, reach) { left.push(turn) }
  }

  if left is [only] {
    @fill_in_best_order(within(only, open), later)
  } else if not @add_all(gaps_of_all(left, open)) {
    half = left.size / 2
    @fill_turn_by_turn(left[..half], open, later)
    @fill_turn_by_turn(left[half..], open, later)
  }
}

fn Selection.can_reach(self, turn: Turn, open: [Span], reach: [Span]) -> Bool {
  proved require are_apart(open), are_apart(reach)

  not @candidates(within(turn, open), reach).is_empty()
}

fn gaps_of_all(turns: [Turn], open: [Span]) -> List<Span> {
  proved require are_apart(open)
  claim every packet: Int {
    covers(result, packet) == (covers(open, packet) and any turn in turns { covers(turn, packet) })
  }

  within(spans.joined(turns.flat_map(turn => turn)), open)
}

// What a command is worth in packets. That's at least the longest bridge, which one more would
// save, and at most the shortest hole that could be bridged to free one. Each price rules out other
// turns.
fn Selection.command_prices(self) -> List<Int> {
  if @ranges.size < @budget.commands { return [0] }

  holes = bridgeable(@ranges, @budget).map(at => hole_before(@ranges, at).size())
  highest = holes.min() else max_packets
  [highest, (highest + @longest_bridge) / 2, @longest_bridge]
}

// Returns a lower bound on the capacity that adding these new, sorted parts would take, from their
// neighbors alone. Each hole between gaps costs its packets, as a bridge, or a command at `price`.
fn Selection.least_cost(self, parts: [Span], price: Int) -> Int {
  var cost = 0, previous_end: Boundary? = none
  for part in parts {
    next = @gaps.partition_point(gap => gap.end <= part.start)
    hole_start = if @gaps.get(next - 1) is some(gap) {
      max(gap.end, previous_end else 0)
    } else {
      previous_end
    }

    hole_end = @gaps.get(next)?.start

    // The part splits a hole in two.
    cost += part.size()
      + @hole_cost(hole_start, part.start, price)
      + @hole_cost(part.end, hole_end, price)
      - @hole_cost(hole_start, hole_end, price)
    previous_end = part.end
  }

  cost
}

// A hole that's open at either end, or has a packet in flight, can't be bridged.
fn Selection.hole_cost(self, start: Boundary?, end: Boundary?, price: Int) -> Int {
  (some(from), some(to)) = (start, end) else return price
  if from < to and Span(from, to).overlaps_any(@budget.in_flight) { return price }
  min(to - from, price)
}

// Adds all of the gaps, or else none of them and returns false. None of them may be in flight.
fn Selection.add_all(edit self, gaps: [Span]) -> Bool {
  claim grows_by(old self, self, gaps)
  claim if result {
    every packet: Int {
      if covers(gaps, packet) { covers(@gaps, packet) }
    }
  } else {
    self == old self
  }

  if gaps.is_empty() { return true }
  all_gaps = spans.joined(@gaps + gaps)
  Cover { ranges, longest_bridge } = cover(all_gaps, @budget) else return false
  @gaps = all_gaps
  @ranges = ranges
  @longest_bridge = longest_bridge
  true
}

// Adds as much of the gaps as it can. It keeps to their order, unless another has more merit.
fn Selection.fill_in_best_order(edit self, gaps: [Span], later: [Period] = []) {
  claim grows_by(old self, self, gaps)

  if @add_all(gaps) { return }
  left = @candidates(gaps, @reach())
  if left.is_empty() { return }

  var best = @extended(left)
  for order in @other_orders(left) {
    other = @extended(order)
    if other.merit(gaps, later) > best.merit(gaps, later) { best = other }
  }

  self = best
}

// Long gaps carry the most for a command, but a gap that's cleared needs no later one. So the free
// commands can also clear the first gaps, and keep just one for the longest.
fn Selection.other_orders(self, gaps: [Span]) -> List<List<Span>> {
  longest_first = gaps.sorted_by(gap => -gap.size())
  cleared = @budget.commands - @ranges.size - 1
  if cleared <= 0 { return [longest_first] }
  [longest_first, gaps.first_items(cleared) + longest_first]
}

fn Selection.extended(self, gaps: [Span]) -> Selection {
  claim grows_by(self, result, gaps)

  var grown = copy self
  grown.fill_in_given_order(gaps)
  grown
}

fn Selection.merit(self, gaps: [Span], later: [Period]) -> Merit {
  Merit(@gaps, gaps.flat_map(gap => gap.without(@ranges)), later)
}

// Adds as much of each gap as still fits, from the first to the last. Trying a gap costs a whole
// cover, and a lossy link leaves tens of thousands of them. So each round adds as many of the next
// ones as fit together, and then drops those that are out of reach.
fn Selection.fill_in_given_order(edit self, gaps: [Span]) {
  claim grows_by(old self, self, gaps)

  var left = copy gaps
  while left.first() is some(first) {
    invariant every packet: Int {
      if covers(left, packet) { covers(gaps, packet) }
    }

    count = largest_size(left.size, size => @has_room_for(left[..size]))
    if count > 0 {
      _ = @add_all(left[..count])
    } else if @longest_fitting_end(first) is some(part) {
      _ = @add_all([part])
    } else {
      left.remove(0)
    }

    left = @candidates(left, @reach())
  }
}

// Gaps may overlap. What's already chosen is cut out of each, since its ranges can grow from there.
fn Selection.candidates(self, gaps: [Span], reach: [Span]) -> List<Span> {
  proved require are_apart(reach)
  claim every packet: Int {
    if covers(result, packet) { covers(gaps, packet) }
  }

  var parts = List<Span>()
  for gap in gaps {
    if not gap.overlaps_any(reach) { continue }
    for part in gap.without(@gaps) {
      if part.overlaps_any(reach) { parts.push(part) }
    }
  }

  parts
}

fn Selection.longest_fitting_end(self, gap: Span) -> Span? {
  claim if result is some(part) { gap.start <= part.start and part.end <= gap.end }

  head = largest_size(gap.size(), size => @has_room_for([Span(gap.start, gap.start + size)]))
  tail = largest_size(gap.size(), size => @has_room_for([Span(gap.end - size, gap.end)]))
  if tail > head { return Span(gap.end - tail, gap.end) }
  if head > 0 { Span(gap.start, gap.start + head) } else { none }
}

fn Selection.has_room_for(self, gaps: [Span]) -> Bool {
  cover(spans.joined(@gaps + gaps), @budget) is not none
}

// Returns the largest size up to `limit` that fits, or 0. If a size fits, smaller ones have to.
fn largest_size(limit: Int, fits: fn(Int) -> Bool) -> Int {
  var low = 0, high = limit
  while low < high {
    middle = (low + high + 1) / 2
    if fits(middle) { low = middle } else { high = middle - 1 }
  }

  low
}

// Returns the smallest ranges that cover the gaps, or none if there are none within the budget.
// Each bridge between neighbors saves one command, so it builds the shortest bridges.
fn cover(gaps: [Span], budget: Budget) -> Cover? {
  proved require are_apart(gaps), are_apart(budget.in_flight)
  claim if result is some(found) { is_cover(found.ranges, gaps, budget) }
  claim if result is some(found) { have_ends_in(found.ranges, gaps) }

  if spans.total_size(gaps) > budget.capacity { return none }
  excess = gaps.size - budget.commands
  if excess <= 0 { return Cover { ranges: gaps, longest_bridge: 0 } }

  var shortest_first = bridgeable(gaps, budget)
  if shortest_first.size < excess { return none }
  shortest_first.sort_by_int(at => gaps[at].start - gaps[at - 1].end)

  var is_bridged = List.filled(gaps.size, false)
  for built in 0..excess {
    invariant is_bridged.size == gaps.size and is_bridged.count(flag => flag) == built
    invariant every later in built..excess { not is_bridged[shortest_first[later]] }
    invariant every at, flag in is_bridged {
      if flag { can_bridge(gaps, at, budget) }
    }

    is_bridged[shortest_first[built]] = true
  }

  ranges = bridged(gaps, is_bridged)
  if spans.total_size(ranges) > budget.capacity { return none }
  Cover { ranges, longest_bridge: hole_before(gaps, shortest_first[excess - 1]).size() }
}

fn hole_before(sorted: [Span], at: Int) -> Span { Span(sorted[at - 1].end, sorted[at].start) }

spec fn can_bridge(sorted: [Span], at: Int, budget: Budget) -> Bool {
  1 <= at < sorted.size and every packet in sorted[at - 1].end..sorted[at].start {
    not covers(budget.in_flight, packet)
  }
}

// Returns the positions of the spans that one command could join to the span before them.
fn bridgeable(sorted: [Span], budget: Budget) -> List<Int> {
  proved require are_apart(budget.in_flight)
  claim every later in 0..result.size {
    every earlier in 0..later { result[earlier] != result[later] }
  }

  claim every at in result { can_bridge(sorted, at, budget) }

  var positions = List<Int>()
  for at in 1..sorted.size {
    invariant every position in positions { position < at }

    if not hole_before(sorted, at).overlaps_any(budget.in_flight) { positions.push(at) }
  }

  positions
}

spec fn is_on_bridge(gaps: [Span], is_bridged: [Bool], packet: Int) -> Bool {
  any at in 1..gaps.size {
    is_bridged.get(at) == true and gaps[at - 1].end <= packet < gaps[at].start
  }
}

// Joins each gap that's marked to the one before it.
fn bridged(gaps: [Span], is_bridged: [Bool]) -> List<Span> {
  proved require are_apart(gaps), is_bridged.size == gaps.size
  claim are_apart(result)
  claim have_ends_in(result, gaps)
  claim result.size == gaps.size - is_bridged.count(flag => flag)
  claim every packet: Int {
    if covers(gaps, packet) { covers(result, packet) }
  }

  claim every packet: Int {
    if covers(result, packet) {
      covers(gaps, packet) or is_on_bridge(gaps, is_bridged, packet)
    }
  }

  var ranges = List<Span>()
  for at, gap in gaps {
    // Each bridge saves one command.
    invariant are_apart(ranges) and ranges.size == at - is_bridged[..at].count(flag => flag)
    invariant if at > 0 {
      ranges.size > 0 and ranges[ranges.size - 1].end == gaps[at - 1].end
    }

    if is_bridged[at] { ranges[ranges.size - 1].end = gap.end } else { ranges.push(gap) }
  }

  ranges
}
