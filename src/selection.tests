import random
import ./audit { Room, check_turns }
import ./turn_taking { Turn, add_whole_turns, fill_turn_by_turn }

fn selection_of(capacity: Size, commands: Size, in_flight: [Span] = []) -> Selection {
  Selection(Budget { capacity, commands, in_flight })
}

test "the closest gaps share a command" {
  var selection = selection_of(100, 2)
  expect selection.add_all([Span(0, 1), Span(10, 11), Span(13, 14)])
  expect selection.ranges == [Span(0, 1), Span(10, 14)]
}

test "a command doesn't reach across a packet that's in flight" {
  var selection = selection_of(100, 2, [Span(12, 13)])
  expect selection.add_all([Span(0, 1), Span(10, 11), Span(13, 14)])
  expect selection.ranges == [Span(0, 11), Span(13, 14)]
}

test "a gap that's too long gives up the end that's farther from a command" {
  var selection = selection_of(10, 1)
  selection.fill_in_best_order([Span(50, 53)])
  (gap, expected) = each((Span(0, 48), Span(43, 53)), (Span(55, 90), Span(50, 60)))
  selection.fill_in_best_order([gap])
  expect selection.ranges == [expected]
}

type Kind = needed | spare | in_flight

fn spans_of(kinds: [Kind], kind: Kind) -> List<Span> {
  var found = List<Span>()
  for at, other in kinds {
    if other == kind { found.push(Span(at, at + 1)) }
  }

  found
}

fn is_allowed(kinds: [Kind], asked: [Bool], commands: Int) -> Bool {
  var runs = 0
  for at, kind in kinds {
    if kind == (if asked[at] { Kind.in_flight } else { Kind.needed }) { return false }
    if asked[at] and (at == 0 or not asked[at - 1]) { runs += 1 }
  }

  runs <= commands
}

type Capacity = Int where 0 <= it <= 10
type Commands = Int where 0 <= it <= 4

test "merging does as well as trying every set of packets" (
  kinds: [Kind; 10],
  capacity: Capacity,
  commands: Commands,
) {
  var sizes = List<Int>()
  for bits in 0..1024 {
    asked = List.filled_by(10, at => ((bits >> at) & 1) == 1)
    size = asked.count(is_asked => is_asked)
    if size <= capacity and is_allowed(kinds, asked, commands) { sizes.push(size) }
  }

  var selection = selection_of(capacity, commands, spans_of(kinds, :in_flight))
  expect selection.add_all(spans_of(kinds, :needed)) == not sizes.is_empty()
  if sizes.min() is some(smallest) {
    chosen = List.filled_by(10, at => selection.ranges.any(range => range.has(at)))
    expect is_allowed(kinds, chosen, commands) and selection.ranges.size <= commands
    expect spans.total_size(selection.ranges) == smallest
  } else {
    expect selection.ranges.is_empty()
  }
}

// Random gaps seldom tie or surround each other, so these are drawn from a few packets.
type Position = Int where 0 <= it < 24
type Length = Int where 1 <= it <= 12
type DrawnTurn = List<(Position, Length)>

fn in_flight_of(flying: [Position]) -> List<Span> {
  spans.joined(flying.first_items(3).map(packet => Span(packet, packet + 1)))
}

fn turns_of(drawn: [DrawnTurn], in_flight: [Span]) -> List<Turn> {
  drawn.map(turn => turn.flat_map(((start, size)) => Span(start, start + size).without(in_flight)))
}

fn numbers_in(runs: [Span]) -> List<Int> {
  runs.flat_map(run => List.filled_by(run.size(), at => run.start + at))
}

test "a packet is left out only if there's no room for it, and reach knows which" (
  drawn: List<DrawnTurn>,
  flying: List<Position>,
  capacity: Position,
  commands: Commands,
) {
  in_flight = in_flight_of(flying)
  turns = turns_of(drawn, in_flight)

  var selection = selection_of(capacity, commands, in_flight)
  for gaps in turns {
    selection.fill_in_best_order(gaps)
    reach = selection.reach()
    for packet in numbers_in(Span(0, 40).without(in_flight)) {
      expect reach.any(part => part.has(packet))
        == selection.has_room_for([Span(packet, packet + 1)])
    }
  }

  check_turns(turns.map(gaps => numbers_in(gaps)), Set.of(numbers_in(selection.ranges)), Room {
    capacity,
    commands,
    in_flight: Set.of(numbers_in(in_flight)),
  })
}

test "taking turns together gives what taking them one by one does" (
  seed: Int,
  flying: List<Position>,
  capacity: Position,
  commands: Commands,
) {
  // Many short gaps make for bridges of all lengths.
  var luck = random.new(seed)
  drawn: List<DrawnTurn> = List.filled_by(12, _ => {
    List.filled_by(luck.below(3), _ => (luck.below(24), 1 + luck.below(2)))
  })

  in_flight = in_flight_of(flying)
  turns = turns_of(drawn, in_flight)
  open = Span(0, 40).without(in_flight)
  empty = selection_of(capacity, commands, in_flight)

  var whole = copy empty, partial = copy empty, added = List<Turn>()
  for turn in turns {
    if whole.add_all(turn) { added.push(turn) }
    partial.fill_in_best_order(turn)
  }

  var together = copy empty
  expect add_whole_turns(edit together, turns, open) == added and together == whole

  together = empty
  fill_turn_by_turn(edit together, turns, open)
  expect together == partial
}
