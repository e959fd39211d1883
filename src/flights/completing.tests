// Which observations are completed on a perfect link.
import system { FakeDisk, FakeStdout }
import /src/mission { Calibration, Mission, Period, Recorder }
import /src/playback { fly }
import /src/samples { mission_with, observation, period }
import /src/spans { Span }
import ./missions { Capacity, Drawn, Few, Pass, calibrations, observations_of, periods_of }

with Fs, Disk, FileInfo, FileControl = FakeDisk.new(), Stdout = FakeStdout.new()

type Slots = Int where 5 <= it <= 20

// Flies a mission in clear weather, and returns which observations it completed.
fn completed(mission: Mission, folder: Path) -> List<Bool> {
  fly(mission, folder).catalog.observations.map(item => item.status is :complete)
}

test "a calibration gets a command while the later periods can still carry the rest" {
  // The second period is the last chance to spend a command on the calibration.
  periods = [period(1000, 20, 1), period(1100, 15, 1), period(1200, 30, 1)]
  map = observation("map", Span(50, 94), 0, [Calibration { name: "dark", packets: Span(0, 3) }])
  expect completed(mission_with([map], periods), "out") == [true]
}

test "two calibrations can go in different periods" {
  periods: List<Period> = each(
    [period(1000, 20, 2), period(1100, 20, 2)],
    [period(1000, 10, 1), period(1100, 30, 1), period(1200, 5, 1)],
  )

  map = observation("map", Span(10, 35), 0, calibrations[1..])
  expect completed(mission_with([map], periods), "out") == [true]
}

test "the top observation is completed if asking for its parts one after another would do it" (
  passes: [Pass; 4],
  parts: Few,
  size: Capacity,
  others: List<Drawn>,
) {
  // Drawn capacities are scaled down, so that the observation needs most of the periods.
  periods = periods_of(passes.map(pass => Pass { ..pass, capacity: 1 + pass.capacity % 20 }))
  top = observation("top", Span(5, 6 + size % 40), 9, calibrations[..parts])

  // A request takes the next packets, up to the end of a part or of the period.
  wanted = top.calibrations.map(calibration => calibration.packets) + [top.packets]
  var queue = wanted.flat_map(part => List.filled_by(part.size(), at => at + 1 == part.size()))
  for one in periods {
    var requests = 0
    for _ in 0..one.capacity {
      if requests < one.commands and not queue.is_empty() { requests += Int(queue.remove(0)) }
    }
  }

  is_complete = completed(mission_with([top] + observations_of(others), periods), "out")[0]
  expect is_complete or not queue.is_empty()
}

test "a calibration can have any period that its observation doesn't need" (
  capacities: [Slots; 4],
  spared: Few,
) {
  periods = periods_of(capacities.map(capacity => Pass { pause: :short, capacity, commands: 1 }))
  size = capacities.sum() - capacities[spared]
  map = observation("map", Span(0, size), 0, [Calibration { name: "dark", packets: Span(90, 95) }])
  expect completed(mission_with([map], periods), "out") == [true]
}

test "two periods can each take a calibration and fill up with the observation" (
  capacities: [Slots; 2],
) {
  periods = periods_of(capacities.map(capacity => Pass { pause: :short, capacity, commands: 2 }))
  size = capacities.sum() - calibrations[1..].sum(calibration => calibration.packets.size())
  map = observation("map", Span(0, size), 0, calibrations[1..])
  expect completed(mission_with([map], periods), "out") == [true]
}

// Over several periods, "can be finished" is a guess, and this doesn't hold. See README.md.
test "in the only period, a hopeless observation costs no other one its completion" (
  drawn: List<Drawn>,
  pass: Pass,
) {
  observations = observations_of(drawn)
  mission = mission_with(observations, periods_of([pass]))
  recorder = Recorder { ..mission.recorder, packets: 250 }
  alone = completed(Mission { ..mission, recorder }, "alone")

  hopeless = observation("hopeless", Span(95, 250), 9)
  beside =
    completed(Mission { ..mission, recorder, observations: observations + [hopeless] }, "beside")
  expect beside == alone + [false]
}
