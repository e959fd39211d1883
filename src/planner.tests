import ./mission { Calibration }
import ./samples { discarded, mission_with, observation, period }

const dark = Calibration { name: "dark", packets: Span(90, 95) }

fn first_plan(mission: Mission) -> List<Span> {
  plan(mission, 0, 0, Inventory(mission), Ledger(mission.light_time, mission.periods)).ranges
}

test "an observation that can be completed goes before a more important one that can't" {
  observations = [observation("large", Span(0, 30), 9), observation("small", Span(50, 65), 1)]
  expect first_plan(mission_with(observations, [period(1000, 20, 3)])) == [Span(0, 5), Span(50, 65)]
}

test "calibration counts toward what it takes to complete an observation" {
  observations = [observation("map", Span(0, 16), 9, [dark]), observation("dust", Span(50, 70), 1)]
  expect first_plan(mission_with(observations, [period(1000, 20, 3)])) == [Span(50, 70)]
  expect first_plan(mission_with(observations, [period(1000, 21, 3)]))
    == [Span(0, 16), Span(90, 95)]
  expect first_plan(mission_with(observations, [period(1000, 21, 1)])) == [Span(50, 70)]
}

test "an observation may be completed over several periods, if they allow commands" {
  observations = [observation("large", Span(0, 30), 9), observation("small", Span(50, 70), 1)]
  first = period(1000, 20, 3)
  expect first_plan(mission_with(observations, [first, period(1100, 10, 1)])) == [Span(0, 20)]
  expect first_plan(mission_with(observations, [first, period(1100, 10, 0)])) == [Span(50, 70)]
}

test "a shared calibration is paid for once" {
  observations = [
    observation("a", Span(0, 5), 3, [dark]),
    observation("b", Span(20, 25), 2, [dark]),
    observation("c", Span(40, 45), 1),
  ]

  expect first_plan(mission_with(observations, [period(1000, 15, 3)]))
    == [Span(0, 5), Span(20, 25), Span(90, 95)]
}

test "a tie in priority goes to the smaller observation, and then to the one listed first" {
  observations = [
    observation("a", Span(0, 10)),
    observation("b", Span(60, 68)),
    observation("c", Span(30, 38)),
  ]
  expect first_plan(mission_with(observations, [period(1000, 10, 1)])) == [Span(60, 68)]
}

test "a calibration that nothing uses gets what's left" {
  mission = mission_with([observation("a", Span(0, 8))], [period(1000, 10, 2)])
  expect first_plan(Mission { ..mission, calibrations: [dark] }) == [Span(0, 8), Span(90, 92)]
}

test "a discarded observation gets nothing, and its calibration gets only what's left" {
  (capacity, end) = each((10, 92), (95, 95))
  observations = [
    discarded(observation("bad", Span(20, 22), 9, [dark])),
    observation("a", Span(0, 8)),
  ]
  expect first_plan(mission_with(observations, [period(1000, capacity, 3)]))
    == [Span(0, 8), Span(90, end)]
}

test "a discarded observation's packets are asked for if they're shared, or as a bridge" {
  observations = [
    observation("a", Span(5, 12)),
    discarded(observation("bad", Span(0, 30), 9)),
    observation("b", Span(20, 22)),
  ]

  expect first_plan(mission_with(observations, [period(1000, 95, 2)]))
    == [Span(5, 12), Span(20, 22)]
  expect first_plan(mission_with(observations, [period(1000, 95, 1)])) == [Span(5, 22)]
}

test "a packet is left alone while it's in flight, and asked for again if it never came" {
  periods = [period(1000, 10, 2), period(2099, 10, 2), period(2199, 10, 2)]
  mission = mission_with([observation("a", Span(0, 15))], periods)
  var inventory = Inventory(mission), ledger = Ledger(mission.light_time, periods)
  _ = ledger.book_all(0, [Span(0, 10)], 0, ledger.in_flight(0))
  expect plan(mission, 1, 1099, inventory, ledger).ranges == [Span(10, 15)]

  _ = ledger.book_all(1, [Span(10, 15)], 1099, ledger.in_flight(1099))
  for packet in [0, 2, 4, 5, 6, 7, 8] { inventory.mark_archived(packet) }
  expect plan(mission, 2, 1199, inventory, ledger).ranges == [Span(1, 4), Span(9, 10)]
}

test "packets in flight put an observation out of reach only if they outlast the last uplink" {
  (last_start, expected) = each((2049, Span(50, 58)), (2050, Span(12, 20)))
  periods = [period(1000, 4, 2), period(1100, 8, 1), period(last_start, 60, 1)]
  mission = mission_with(
    [observation("split", Span(5, 27), 9), observation("other", Span(50, 58))],
    periods,
  )

  // These leave three gaps for two commands. The first is due at 1050, and the second at 1100.
  var ledger = Ledger(mission.light_time, periods)
  _ = ledger.book_all(0, [Span(10, 12), Span(20, 22)], 0, ledger.in_flight(0))
  expect plan(mission, 1, 100, Inventory(mission), ledger).ranges == [expected]
}

test "a long period's only command isn't wasted on a short calibration" {
  periods = [period(1000, 20, 1), period(1100, 5, 1)]
  expect first_plan(mission_with([observation("map", Span(0, 20), 0, [dark])], periods))
    == [Span(0, 20)]
}

test "a bridge moves to where it completes an observation, even in a period that's used up" {
  observations = [
    observation("ends", Span(0, 3), 3, [Calibration { name: "flat", packets: Span(4, 6) }]),
    observation("spot", Span(7, 8), 2),
    observation("between", Span(6, 7), 1),
  ]

  expect first_plan(mission_with(observations, [period(1000, 7, 2)])) == [Span(0, 3), Span(4, 8)]
}

test "an observation that surrounds a chosen one goes before one that can't be completed" {
  observations = [
    observation("detail", Span(30, 35), 3),
    observation("spot", Span(75, 76), 2),
    observation("map", Span(10, 55), 1),
    observation("endless", Span(76, 95), 0),
  ]

  expect first_plan(mission_with(observations, [period(1000, 16, 2), period(1100, 40, 2)]))
    == [Span(20, 35), Span(75, 76)]
}

type Position = Int where 0 <= it < 80
type Capacity = Int where 1 <= it <= 95

test "the only period completes an observation of the highest priority that it can" (
  drawn: List<(Position, Position, i32, Bool)>,
  capacity: Capacity,
  has_two_commands: Bool,
) {
  observations = drawn.map(((a, b, priority, needs_dark)) => {
    calibrations: List<Calibration> = if needs_dark { [dark] } else { [] }
    observation("any", Span(min(a, b), max(a, b) + 1), priority, calibrations)
  })

  possible = observations.filter(one => {
    if one.calibrations.is_empty() { return one.packets.size() <= capacity }
    if has_two_commands {
      one.packets.size() + 5 <= capacity
    } else {
      95 - one.packets.start <= capacity
    }
  })

  ranges = first_plan(mission_with(observations, [
    period(1000, capacity, if has_two_commands { 2 } else { 1 }),
  ]))
  completed = observations.filter(one => {
    asks_for(ranges, one.packets)
      and (one.calibrations.is_empty() or asks_for(ranges, dark.packets))
  })

  expect completed.map(one => one.priority).max() == possible.map(one => one.priority).max()
}

fn asks_for(ranges: [Span], packets: Span) -> Bool {
  ranges.any(range => range.start <= packets.start and packets.end <= range.end)
}
