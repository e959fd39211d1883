// Compares the timeline, the archive and the catalog of an unbroken run with the rules.
import io
import system { FakeDisk, FakeStdout }
import /src/audit { blocks_of, discarded_packets, wanted_packets }
import /src/journal { Entry }
import /src/ledger { Request }
import /src/mission { Mission }
import /src/playback { Outcome, fly, fly_and_check, timeline }
import /src/samples { mission_with, observation, period }
import /src/spans { Span }
import ./missions {
  Drawn, Pass, Pause, Weather, crowded_mission, faults, observations_of, periods_of, with_discards,
}

with Fs, Disk, FileInfo, FileControl = FakeDisk.new(), Stdout = FakeStdout.new()

// It leaves out the counts of what wasn't needed, since an erased block's slots are silent.
fn requests_and_answers(outcome: Outcome) -> Text {
  outcome.timeline.lines()
    .filter(line => not line.contains("erasure"))
    .map(line => line.cut('(').0)
    .join("\n")
}

test "every mission keeps the rules" (
  drawn: List<Drawn>,
  passes: List<Pass>,
  weather: Weather,
  seed: Int,
) {
  var mission = mission_with(observations_of(drawn), periods_of(passes))
  if each(false, true) { mission = with_discards(mission, seed) }
  _ = fly_and_check(Mission { ..mission, simulation: faults(seed, weather) })
}

test "a crowded mission keeps the rules" (seed: Int, weather: Weather) {
  mission = crowded_mission(seed, weather)
  _ = fly_and_check(each(mission, with_discards(mission, seed)))
}

test "with time to spare, all that's wanted is retrieved and just its blocks are freed" (
  drawn: List<Drawn>,
  seed: Int,
) {
  passes = List.filled(60, Pass { pause: :tight, capacity: 40, commands: 3 })
  var mission = mission_with(observations_of(drawn), periods_of(passes))
  if each(false, true) { mission = with_discards(mission, seed) }
  findings = fly_and_check(Mission { ..mission, simulation: faults(seed, :noisy) })
  expect findings.archived.sorted() == wanted_packets(mission)
  expect findings.erased_blocks
    == blocks_of(mission, wanted_packets(mission) + discarded_packets(mission))
}

// The link is perfect, since a bridge across an erased block changes where losses fall.
test "a discarded observation costs no more listening time than one that's left out" (seed: Int) {
  marked = with_discards(crowded_mission(seed, :clear), seed)
  left_out = Mission {
    ..marked,
    observations: marked.observations.filter(one => not one.is_discarded),
  }

  expect requests_and_answers(fly(marked, "marked"))
    == requests_and_answers(fly(left_out, "left-out"))
  expect io.read("marked/packets.bin") == io.read("left-out/packets.bin")
}

test "several periods have requests in flight at once, however their tasks are scheduled" {
  passes =
    [Pause.zero, :zero, :short, :exact].map(pause => Pass { pause, capacity: 10, commands: 1 })
  mission = mission_with([observation("map", Span(0, 95))], periods_of(passes))
  _ = simulate(only: [], () => fly_and_check(mission))
  expect timeline().lines().map(line => line.trim()).join("\n") == """
    0h00m00s  period 1  requested 0-9, due 0h18m20s
    0h01m40s  period 2  requested 10-19, due 0h20m00s
    0h08m20s  period 3  requested 20-29, due 0h26m40s
    0h18m20s  period 1  archived 0-9 (0 damaged, 0 not needed)
    0h18m20s  period 1  ordered erasure of blocks 0
    0h20m00s  period 2  archived 10-19 (0 damaged, 0 not needed)
    0h20m00s  period 2  ordered erasure of blocks 0-1
    0h26m40s  period 3  archived 20-29 (0 damaged, 0 not needed)
    0h26m40s  period 3  ordered erasure of blocks 0-2
    0h26m40s  period 4  requested 30-39, due 0h45m00s
    0h45m00s  period 4  archived 30-39 (0 damaged, 0 not needed)
    0h45m00s  period 4  ordered erasure of blocks 0-3
    """
}

test "the journal has each step, and each erased block once" {
  mission =
    mission_with([observation("map", Span(0, 20))], [period(1000, 10, 1), period(1100, 10, 1)])
  _ = fly_and_check(mission)
  first = Request { packets: Span(0, 10), period: 0, first_slot: 0, sent: 0, due: 1100 }
  second = Request { packets: Span(10, 20), period: 1, first_slot: 0, sent: 100, due: 1200 }
  expect journal.parse(io.read("out/journal")) == [
    Entry { time: 0, event: :run_began(journal.Terms(mission)) },
    Entry { time: 0, event: :requested([first]) },
    Entry { time: 100, event: :requested([second]) },
    Entry { time: 1100, event: :answered([Span(0, 10)]) },
    Entry { time: 1100, event: :period_ended([Span(0, 1)]) },
    Entry { time: 1200, event: :answered([Span(10, 20)]) },
    Entry { time: 1200, event: :period_ended([Span(1, 2)]) },
    Entry { time: 1200, event: :run_ended },
  ]
}
