// Offers a selection's room to many turns, in order. A try costs a whole cover, and there may be
// thousands of turns. So both ways of doing it drop the turns that plainly have no room, try the
// rest together, and halve them if that fails.
import ./mission { Period }
import ./selection { Selection }
import ./spans { Boundary, Span, are_apart, covers, max_packets, within }

// Where an observation's or a calibration's packets lie, in the order to ask for them. Its gaps are
// the parts of these spans that are `open`, which means missing and not in flight.
pub type Turn = List<Span>

// All that was chosen still is, and anything new is in a gap of one of the turns.
pub spec fn grows_from(earlier: Selection, later: Selection, turns: [Turn], open: [Span]) -> Bool {
  later.budget == earlier.budget
    and (every packet: Int {
      if covers(earlier.gaps, packet) { covers(later.gaps, packet) }
    })
    and every packet: Int {
      if covers(later.gaps, packet) and not covers(earlier.gaps, packet) {
        covers(open, packet) and any turn in turns { covers(turn, packet) }
      }
    }
}

pub spec fn includes(selection: Selection, turn: Turn, open: [Span]) -> Bool {
  every packet: Int {
    if covers(turn, packet) and covers(open, packet) { covers(selection.gaps, packet) }
  }
}

// The turn didn't fit in a selection that held only `start` and gaps of the turns `ahead` of it.
pub spec fn was_turned_down(turn: Turn, start: Selection, ahead: [Turn], open: [Span]) -> Bool {
  any judge: Selection {
    grows_from(start, judge, ahead, open) and found_no_room(judge, turn, open)
  }
}

// A lower bound ruled the turn out, or its gaps were tried with no other turn's and didn't fit.
spec fn found_no_room(judge: Selection, turn: Turn, open: [Span]) -> Bool {
  may_fit(judge, turn, open, _, _) returned false
    or any Selection.add_all(tried, gaps) returned fits {
      tried == judge and not fits and are_gaps_of(gaps, turn, open)
    }
}

// The turn's gaps were offered whatever room there was, or were all found to be out of reach.
pub spec fn was_offered_room(turn: Turn, open: [Span]) -> Bool {
  can_reach(_, turn, open, _) returned false
    or any Selection.fill_in_best_order(_, gaps, _) returned _ { are_gaps_of(gaps, turn, open) }
}

spec fn are_gaps_of(gaps: [Span], turn: Turn, open: [Span]) -> Bool {
  every packet: Int {
    covers(gaps, packet) == (covers(turn, packet) and covers(open, packet))
  }
}

// `left` has the turn at this position, and no turn has overtaken it.
spec fn keeps_place(turns: [Turn], at: Int, left: [Turn]) -> Bool {
  0 <= at < turns.size and any place, kept in left {
    kept == turns[at] and every earlier in left[..place] { turns[..at].has(earlier) }
  }
}

// Does as `add_all` would for each turn in order, and returns the turns that it added.
pub fn add_whole_turns(edit selection: Selection, turns: [Turn], open: [Span]) -> List<Turn> {
  proved require are_apart(open)
  claim grows_from(old selection, selection, turns, open)
  claim every turn in result { turns.has(turn) and includes(selection, turn, open) }

  // No turn is skipped, and none loses its room to a later one.
  claim every at, turn in turns {
    result.has(turn) or was_turned_down(turn, old selection, turns[..at], open)
  }

  (prices, spare) = (command_prices(selection), selection.spare())
  var left = List<Turn>()
  for done, turn in turns {
    invariant every kept in left { turns[..done].has(kept) }
    invariant every at in 0..done {
      keeps_place(turns, at, left) or found_no_room(selection, turns[at], open)
    }

    if may_fit(selection, turn, open, prices, spare) { left.push(turn) }
  }

  if selection.add_all(gaps_of_all(left, open)) { return left }
  if left.size == 1 { return [] }

  half = left.size / 2

  // allow(deep-input): each level halves the turns
  first = add_whole_turns(edit selection, left[..half], open)
  second = add_whole_turns(edit selection, left[half..], open)

  // What the first half added was ahead of the second, so the claim holds of `left`.
  prove every at, turn in left[half..] {
    second.has(turn) or was_turned_down(turn, old selection, left[..half + at], open)
  }

  prove every at, turn in left {
    first.has(turn) or second.has(turn) or was_turned_down(turn, old selection, left[..at], open)
  }

  // Whatever is ahead of a turn in `left` is ahead of it in `turns` too.
  prove every at, turn in turns {
    every place in 0..left.size {
      if was_turned_down(turn, old selection, left[..place], open)
          and every earlier in left[..place] { turns[..at].has(earlier) } {
        was_turned_down(turn, old selection, turns[..at], open)
      }
    }
  }

  prove every at, turn in turns {
    if keeps_place(turns, at, left) {
      first.has(turn) or second.has(turn) or was_turned_down(turn, old selection, turns[..at], open)
    }
  }

  first + second
}

// Does as `fill_in_best_order` would for each turn in order.
pub fn fill_turn_by_turn(
  edit selection: Selection,
  turns: [Turn],
  open: [Span],
  later: [Period] = [],
) {
  proved require are_apart(open)
  claim grows_from(old selection, selection, turns, open)
  claim every turn in turns {
    includes(selection, turn, open) or was_offered_room(turn, open)
  }

  reach = selection.reach()
  var left = List<Turn>()
  for done, turn in turns {
    invariant every kept in left { turns.has(kept) }
    invariant every seen in turns[..done] { left.has(seen) or was_offered_room(seen, open) }

    if can_reach(selection, turn, open, reach) { left.push(turn) }
  }

  if left is [only] {
    selection.fill_in_best_order(within(only, open), later)
  } else if not selection.add_all(gaps_of_all(left, open)) {
    half = left.size / 2

    // allow(deep-input): each level halves the turns
    fill_turn_by_turn(edit selection, left[..half], open, later)
    fill_turn_by_turn(edit selection, left[half..], open, later)
  }
}

fn gaps_of_all(turns: [Turn], open: [Span]) -> List<Span> {
  proved require are_apart(open)
  claim every packet: Int {
    covers(result, packet) == (covers(open, packet) and any turn in turns { covers(turn, packet) })
  }

  within(spans.joined(turns.flat_map(turn => turn)), open)
}

fn can_reach(selection: Selection, turn: Turn, open: [Span], reach: [Span]) -> Bool {
  proved require are_apart(open), are_apart(reach)

  not selection.candidates(within(turn, open), reach).is_empty()
}

fn may_fit(selection: Selection, turn: Turn, open: [Span], prices: [Int], spare: Int) -> Bool {
  proved require are_apart(open)

  parts = within(spans.joined(turn), open).flat_map(gap => gap.without(selection.gaps))
  prices.all(price => least_cost(selection, parts, price) <= spare)
}

// What a command is worth in packets. That's at least the longest bridge, which one more would
// save, and at most the shortest hole that could be bridged to free one. Each price rules out other
// turns.
fn command_prices(selection: Selection) -> List<Int> {
  if selection.ranges.size < selection.budget.commands { return [0] }

  holes = selection.bridgeable_holes().map(hole => hole.size())
  highest = holes.min() else max_packets
  [highest, (highest + selection.longest_bridge) / 2, selection.longest_bridge]
}

// Returns a lower bound on the capacity that adding these new, sorted parts would take, from their
// neighbors alone. Each hole between gaps costs its packets, as a bridge, or a command at `price`.
fn least_cost(selection: Selection, parts: [Span], price: Int) -> Int {
  var cost = 0, previous_end: Boundary? = none
  for part in parts {
    next = selection.gaps.partition_point(gap => gap.end <= part.start)
    hole_start = if selection.gaps.get(next - 1) is some(gap) {
      max(gap.end, previous_end else 0)
    } else {
      previous_end
    }

    hole_end = selection.gaps.get(next)?.start

    // The part splits a hole in two.
    cost += part.size()
      + hole_cost(selection, hole_start, part.start, price)
      + hole_cost(selection, part.end, hole_end, price)
      - hole_cost(selection, hole_start, hole_end, price)
    previous_end = part.end
  }

  cost
}

// A hole that's open at either end, or has a packet in flight, can't be bridged.
fn hole_cost(selection: Selection, start: Boundary?, end: Boundary?, price: Int) -> Int {
  (some(from), some(to)) = (start, end) else return price
  if from < to and Span(from, to).overlaps_any(selection.budget.in_flight) { return price }
  min(to - from, price)
}
