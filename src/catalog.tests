import ./mission { Calibration }
import ./samples { discarded, mission_with, observation }

fn sample() -> Catalog {
  dark = Calibration { name: "dark", packets: Span(0, 2) }
  flat = Calibration { name: "flat", packets: Span(2, 4) }
  mission = mission_with([
    observation("unheard", Span(10, 13), calibrations: [dark]),
    observation("holes", Span(20, 25)),
    observation("raw", Span(30, 32), calibrations: [dark, flat]),
    observation("whole", Span(40, 42), calibrations: [dark]),
  ])

  var inventory = Inventory(mission)
  for packet in [0, 1, 2, 21, 24, 30, 31, 40, 41] { inventory.mark_archived(packet) }
  Catalog(mission, inventory)
}

test "an observation is complete only with all of its calibration" {
  expect sample().summary() == """
    OBSERVATION  STATUS       PACKETS  LACKS CALIBRATION
    whole        complete         2/2
    holes        partial          2/5
    raw          partial          2/2  flat
    unheard      unretrieved      0/3

    1 complete, 2 partial, 1 unretrieved

    """
}

test "the catalog says which packets are missing, of calibrations too" {
  catalog = sample()
  expect catalog.observations[1].missing
    == [Gap { first: 20, last: 20 }, Gap { first: 22, last: 23 }]
  expect catalog.calibrations.map(item => item.status) == [:complete, :partial]
  expect catalog.calibrations[1].missing == [Gap { first: 3, last: 3 }]
}

test "discarded observations come last, in the file's order, and say what's archived and lacking" {
  dark = Calibration { name: "dark", packets: Span(0, 2) }
  mission = mission_with([
    discarded(observation("unheard", Span(10, 13), calibrations: [dark])),
    discarded(observation("whole", Span(40, 42), 9)),
    discarded(observation("holes", Span(20, 25))),
    observation("kept", Span(22, 24)),
  ])

  var inventory = Inventory(mission)
  for packet in [21, 24, 40, 41] { inventory.mark_archived(packet) }
  catalog = Catalog(mission, inventory)
  expect catalog.observations[2].missing
    == [Gap { first: 20, last: 20 }, Gap { first: 22, last: 23 }]
  expect catalog.summary() == """
    OBSERVATION  STATUS       PACKETS  LACKS CALIBRATION
    kept         unretrieved      0/2
    unheard      discarded        0/3  dark
    whole        discarded        2/2
    holes        discarded        2/5

    0 complete, 0 partial, 1 unretrieved, 3 discarded

    """
}
