import ./mission { Calibration }
import ./samples { discarded, mission_with, observation }

fn sample() -> Inventory {
  dark = Calibration { name: "dark", packets: Span(94, 95) }
  Inventory(mission_with([observation("map", Span(19, 31), calibrations: [dark])]))
}

test "a block is kept if one packet is missing, or if none is listed" {
  var inventory = sample()
  expect inventory.erasable_blocks() == []

  for packet in 19..29 { inventory.mark_archived(packet) }
  expect inventory.erasable_blocks() == [1]

  inventory.mark_archived(29)
  inventory.mark_archived(94)
  expect inventory.erasable_blocks() == [1, 2, 9]
}

test "a discarded observation's blocks wait only for what others want in them" {
  dark = Calibration { name: "dark", packets: Span(45, 46) }
  var inventory = Inventory(mission_with([
    observation("inside", Span(25, 26)),
    discarded(observation("bad", Span(15, 52), calibrations: [dark])),
    observation("beside", Span(10, 11)),
  ]))

  expect inventory.erasable_blocks() == [3, 5]

  for packet in [10, 25, 45] { inventory.mark_archived(packet) }
  expect inventory.erasable_blocks() == [1, 2, 3, 4, 5]
}

test "gaps are the runs of listed packets that aren't archived" {
  var inventory = sample()
  for packet in [20, 25, 26] { inventory.mark_archived(packet) }
  expect inventory.gaps(Span(0, 95)) == [Span(19, 20), Span(21, 25), Span(27, 31), Span(94, 95)]
  expect inventory.gaps(Span(22, 28)) == [Span(22, 25), Span(27, 28)]
}

test "an observation's calibration is wanted, even if the mission doesn't list it on its own" {
  dark = Calibration { name: "dark", packets: Span(94, 95) }
  mission = mission_with([observation("map", Span(19, 31), calibrations: [dark])])
  expect Inventory(Mission { ..mission, calibrations: [] }).gaps(Span(0, 95))
    == [Span(19, 31), Span(94, 95)]
}
