fn selection_of(capacity: Int, commands: Int, in_flight: [Span] = []) -> Selection {
  Selection(Budget { capacity, commands, in_flight })
}

test "the closest gaps share a command" {
  var selection = selection_of(100, 2)
  expect selection.add_all([Span(0, 1), Span(10, 11), Span(13, 14)])
  expect selection.ranges == [Span(0, 1), Span(10, 14)]
}

test "a command doesn't reach across a packet that's in flight" {
  var selection = selection_of(100, 2, [Span(12, 13)])
  expect selection.add_all([Span(0, 1), Span(10, 11), Span(13, 14)])
  expect selection.ranges == [Span(0, 11), Span(13, 14)]
}

test "a gap that's too long gives up the end that's farther from a command" {
  var selection = selection_of(10, 1)
  selection.add_what_fits([Span(50, 53)])
  (gap, expected) = each((Span(0, 48), Span(43, 53)), (Span(55, 90), Span(50, 60)))
  selection.add_what_fits([gap])
  expect selection.ranges == [expected]
}

type Kind = needed | spare | in_flight

fn spans_of(kinds: [Kind], kind: Kind) -> List<Span> {
  var found = List<Span>()
  for at, other in kinds {
    if other == kind { found.push(Span(at, at + 1)) }
  }

  found
}

fn is_allowed(kinds: [Kind], asked: [Bool], commands: Int) -> Bool {
  var runs = 0
  for at, kind in kinds {
    if kind == (if asked[at] { Kind.in_flight } else { Kind.needed }) { return false }
    if asked[at] and (at == 0 or not asked[at - 1]) { runs += 1 }
  }

  runs <= commands
}

type Capacity = Int where 0 <= it <= 10
type Commands = Int where 0 <= it <= 4

test "merging does as well as trying every set of packets" (
  kinds: [Kind; 10],
  capacity: Capacity,
  commands: Commands,
) {
  var sizes = List<Int>()
  for bits in 0..1024 {
    asked = List.filled_by(10, at => ((bits >> at) & 1) == 1)
    size = asked.count(is_asked => is_asked)
    if size <= capacity and is_allowed(kinds, asked, commands) { sizes.push(size) }
  }

  var selection = selection_of(capacity, commands, spans_of(kinds, :in_flight))
  expect selection.add_all(spans_of(kinds, :needed)) == not sizes.is_empty()
  if sizes.min() is some(smallest) {
    chosen = List.filled_by(10, at => selection.ranges.any(range => range.has(at)))
    expect is_allowed(kinds, chosen, commands) and selection.ranges.size <= commands
    expect spans.total_size(selection.ranges) == smallest
  } else {
    expect selection.ranges.is_empty()
  }
}
