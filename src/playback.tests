// Flies generated missions, and compares the timeline, the archive and the catalog with the rules.
import random
import system { FakeDisk, FakeStdout }
import ./audit {
  blocks_of, check_choices, check_order_times, check_timeline, discarded_packets, wanted_packets,
}
import ./catalog { Catalog, Status }
import ./ground { Records }
import ./mission { Calibration, Chance, Observation, Period, Recorder, Simulation }
import ./samples { mission_with, observation, period }
import ./spans { Span }
import ./spacecraft

with Fs, Disk, FileInfo, FileControl = FakeDisk.new(), Stdout = FakeStdout.new()

type Position = Int where 0 <= it < 95
type Few = Int where 0 <= it <= 3
type Capacity = Int where 1 <= it <= 150

// A round trip takes 1,000 seconds, so periods may or may not hear how the one before went.
table Pause | seconds: Int {
  zero      | 0
  short     | 300
  tight     | 950
  exact     | 1000
  long      | 5000
}

table Weather | chance: Chance {
  clear       | 0.0
  noisy       | 0.1
  stormy      | 0.4
}

data Drawn { a: Position, b: Position, priority: Few, calibrations: Few }
data Pass { pause: Pause, capacity: Capacity, commands: Few }

const calibrations: List<Calibration> = [
  Calibration { name: "dark", packets: Span(0, 3) },
  Calibration { name: "flat", packets: Span(48, 52) },
  Calibration { name: "lamp", packets: Span(94, 95) },
]

fn observations_of(drawn: [Drawn]) -> List<Observation> {
  drawn.map(one => {
    span = Span(min(one.a, one.b), max(one.a, one.b) + 1)
    observation("{span}", span, i32(one.priority), calibrations[..one.calibrations])
  })
}

fn periods_of(passes: [Pass]) -> List<Period> {
  var periods = List<Period>()
  for pass in passes {
    start = (periods.last()?.end else 1000) + pass.pause.seconds
    periods.push(period(start, pass.capacity, u32(pass.commands)))
  }

  periods
}

fn faults(seed: Int, weather: Weather) -> Simulation {
  chance = weather.chance
  Simulation { seed, command_loss: chance, packet_loss: chance, packet_damage: chance }
}

// Marks each observation afresh, as discarded or not.
fn with_discards(take mission: Mission, seed: Int) -> Mission {
  var luck = random.stream(seed, 1)
  for edit one in mission.observations { one.is_discarded = luck.chance(0.4) }
  mission
}

data Outcome { timeline: Text, catalog: Catalog }

// Runs the folder's playback, and starts one if there's none.
fn fly(mission: Mission, folder: Path, until: Seconds? = none) -> Outcome {
  (archive, past) = if io.exists(folder) {
    var (resumed, earlier) = Archive.resume(folder, mission, until)
    resumed.begin_run(earlier, mission)
    (resumed, earlier)
  } else {
    (Archive.create(folder, mission), History([]))
  }

  printed = timeline().size
  playback = Playback { mission, archive, past, until, speed: none, shows_timeline: true }
  with Ground = Records(mission, playback.past) {
    playback.run()
    Outcome { timeline: timeline()[printed..], catalog: Ground.catalog() }
  }
}

// Flies the whole mission, and holds all that it did against the rules.
fn fly_and_check(mission: Mission) -> audit.Findings {
  outcome = fly(mission, "out")
  findings = check_timeline(mission, outcome.timeline)
  check_order_times(mission, findings)
  check_choices(mission, findings)
  expect io.read("out/packets.bin") == frames_of(mission, findings.archived)
  check_catalog(mission, outcome.catalog, findings.archived)
  findings
}

fn frames_of(mission: Mission, numbers: [Int]) -> List<u8> {
  numbers.flat_map(number => spacecraft.recorded_packet(mission.recorder, u32(number)).frame())
}

fn timeline() -> Text { Stdout.out.utf8_lossy() }

fn check_catalog(mission: Mission, catalog: Catalog, archived: [Int]) {
  for at, wanted in mission.observations {
    count = archived.count(packet => wanted.packets.has(packet))
    is_calibrated = wanted.calibrations.all(calibration => {
      archived.count(packet => calibration.packets.has(packet)) == calibration.packets.size()
    })

    entry = catalog.observations[at]
    expect entry.archived == count
    expect entry.incomplete_calibrations.is_empty() == is_calibrated
    expect (entry.status is :discarded) == wanted.is_discarded
    if wanted.is_discarded { continue }
    expect (entry.status is :unretrieved) == (count == 0)
    expect (entry.status is :complete) == (count == wanted.packets.size() and is_calibrated)
  }
}

test "every mission keeps the rules" (
  drawn: List<Drawn>,
  passes: List<Pass>,
  weather: Weather,
  seed: Int,
) {
  var mission = mission_with(observations_of(drawn), periods_of(passes))
  if each(false, true) { mission = with_discards(mission, seed) }
  _ = fly_and_check(Mission { ..mission, simulation: faults(seed, weather) })
}

// Generated lists are mostly short, and generated periods roomy, which leaves little to choose.
fn crowded_mission(seed: Int, weather: Weather) -> Mission {
  var luck = random.new(seed)
  drawn = List.filled_by(6, _ => {
    a = luck.below(70)
    Drawn { a, b: a + luck.below(25), priority: luck.below(4), calibrations: luck.below(4) }
  })

  passes = List.filled_by(6, _ => Pass {
    pause: Pause.all[luck.below(Pause.all.size)],
    capacity: 1 + luck.below(25),
    commands: luck.below(4),
  })

  mission = mission_with(observations_of(drawn), periods_of(passes))
  Mission { ..mission, simulation: faults(seed, weather) }
}

test "a crowded mission keeps the rules" (seed: Int, weather: Weather) {
  mission = crowded_mission(seed, weather)
  _ = fly_and_check(each(mission, with_discards(mission, seed)))
}

test "with time to spare, all that's wanted is retrieved and just its blocks are freed" (
  drawn: List<Drawn>,
  seed: Int,
) {
  passes = List.filled(60, Pass { pause: :tight, capacity: 40, commands: 3 })
  var mission = mission_with(observations_of(drawn), periods_of(passes))
  if each(false, true) { mission = with_discards(mission, seed) }
  findings = fly_and_check(Mission { ..mission, simulation: faults(seed, :noisy) })
  expect findings.archived.sorted() == wanted_packets(mission)
  expect findings.erased_blocks
    == blocks_of(mission, wanted_packets(mission) + discarded_packets(mission))
}

// Flies a mission in clear weather, and returns which observations it completed.
fn completed(mission: Mission, folder: Path) -> List<Bool> {
  fly(mission, folder).catalog.observations.map(entry => entry.status is :complete)
}

test "a calibration gets a command while the later periods can still carry the rest" {
  // The second period is the last chance to spend a command on the calibration.
  periods = [period(1000, 20, 1), period(1100, 15, 1), period(1200, 30, 1)]
  map = observation("map", Span(50, 94), 0, [Calibration { name: "dark", packets: Span(0, 3) }])
  expect completed(mission_with([map], periods), "out") == [true]
}

test "two calibrations can go in different periods" {
  periods: List<Period> = each(
    [period(1000, 20, 2), period(1100, 20, 2)],
    [period(1000, 10, 1), period(1100, 30, 1), period(1200, 5, 1)],
  )

  map = observation("map", Span(10, 35), 0, calibrations[1..])
  expect completed(mission_with([map], periods), "out") == [true]
}

test "the top observation is completed if asking for its parts one after another would do it" (
  passes: [Pass; 4],
  parts: Few,
  size: Capacity,
  others: List<Drawn>,
) {
  // Drawn capacities are scaled down, so that the observation needs most of the periods.
  periods = periods_of(passes.map(pass => Pass { ..pass, capacity: 1 + pass.capacity % 20 }))
  top = observation("top", Span(5, 6 + size % 40), 9, calibrations[..parts])

  // A request takes the next packets, up to the end of a part or of the period.
  wanted = top.calibrations.map(calibration => calibration.packets) + [top.packets]
  var queue = wanted.flat_map(part => List.filled_by(part.size(), at => at + 1 == part.size()))
  for one in periods {
    var requests = 0
    for _ in 0..one.capacity {
      if requests < one.commands and not queue.is_empty() { requests += Int(queue.remove(0)) }
    }
  }

  is_complete = completed(mission_with([top] + observations_of(others), periods), "out")[0]
  expect is_complete or not queue.is_empty()
}

type Slots = Int where 5 <= it <= 20

test "a calibration can have any period that its observation doesn't need" (
  capacities: [Slots; 4],
  spared: Few,
) {
  periods = periods_of(capacities.map(capacity => Pass { pause: :short, capacity, commands: 1 }))
  size = capacities.sum() - capacities[spared]
  map = observation("map", Span(0, size), 0, [Calibration { name: "dark", packets: Span(90, 95) }])
  expect completed(mission_with([map], periods), "out") == [true]
}

test "two periods can each take a calibration and fill up with the observation" (
  capacities: [Slots; 2],
) {
  periods = periods_of(capacities.map(capacity => Pass { pause: :short, capacity, commands: 2 }))
  size = capacities.sum() - calibrations[1..].sum(calibration => calibration.packets.size())
  map = observation("map", Span(0, size), 0, calibrations[1..])
  expect completed(mission_with([map], periods), "out") == [true]
}

// Over several periods, "can be finished" is a guess, and this doesn't hold. See README.md.
test "in the only period, a hopeless observation costs no other one its completion" (
  drawn: List<Drawn>,
  pass: Pass,
) {
  observations = observations_of(drawn)
  mission = mission_with(observations, periods_of([pass]))
  recorder = Recorder { ..mission.recorder, packets: 250 }
  alone = completed(Mission { ..mission, recorder }, "alone")

  hopeless = observation("hopeless", Span(95, 250), 9)
  beside =
    completed(Mission { ..mission, recorder, observations: observations + [hopeless] }, "beside")
  expect beside == alone + [false]
}

test "several periods have requests in flight at once, however their tasks are scheduled" {
  passes =
    [Pause.zero, :zero, :short, :exact].map(pause => Pass { pause, capacity: 10, commands: 1 })
  mission = mission_with([observation("map", Span(0, 95))], periods_of(passes))
  _ = simulate(only: [], () => fly_and_check(mission))
  expect timeline().lines().map(line => line.trim()).join("\n") == """
    0h00m00s  period 1  requested 0-9, due 0h18m20s
    0h01m40s  period 2  requested 10-19, due 0h20m00s
    0h08m20s  period 3  requested 20-29, due 0h26m40s
    0h18m20s  period 1  archived 0-9 (0 damaged, 0 not needed)
    0h18m20s  period 1  ordered erasure of blocks 0
    0h20m00s  period 2  archived 10-19 (0 damaged, 0 not needed)
    0h20m00s  period 2  ordered erasure of blocks 0-1
    0h26m40s  period 3  archived 20-29 (0 damaged, 0 not needed)
    0h26m40s  period 3  ordered erasure of blocks 0-2
    0h26m40s  period 4  requested 30-39, due 0h45m00s
    0h45m00s  period 4  archived 30-39 (0 damaged, 0 not needed)
    0h45m00s  period 4  ordered erasure of blocks 0-3
    """
}

test "the journal has each step, and each erased block once" {
  mission =
    mission_with([observation("map", Span(0, 20))], [period(1000, 10, 1), period(1100, 10, 1)])
  _ = fly_and_check(mission)
  first = Request { packets: Span(0, 10), period: 0, first_slot: 0, sent: 0, due: 1100 }
  second = Request { packets: Span(10, 20), period: 1, first_slot: 0, sent: 100, due: 1200 }
  expect journal.parse(io.read("out/journal")) == [
    Entry { time: 0, event: :run_began(journal.Terms(mission)) },
    Entry { time: 0, event: :requested([first]) },
    Entry { time: 100, event: :requested([second]) },
    Entry { time: 1100, event: :answered([Span(0, 10)]) },
    Entry { time: 1100, event: :period_ended([Span(0, 1)]) },
    Entry { time: 1200, event: :answered([Span(10, 20)]) },
    Entry { time: 1200, event: :period_ended([Span(1, 2)]) },
    Entry { time: 1200, event: :run_ended },
  ]
}

// Several packets share each second, so one answer's first frames come in with the one before.
fn with_brief_periods(mission: Mission) -> Mission {
  Mission { ..mission, periods: mission.periods.map(one => Period { ..one, end: one.start + 4 }) }
}

test "a playback that's paused at every event, or between them, is the same as an unbroken one" (
  seed: Int,
  weather: Weather,
  is_brief: Bool,
  is_near: Bool,
  has_small_blocks: Bool,
) {
  var mission = crowded_mission(seed, weather), luck = random.new(seed)
  if is_brief { mission = with_brief_periods(mission) }
  if is_near { mission.light_time = 0 }
  if has_small_blocks { mission.recorder.packets_per_block = 2 }
  if each(false, true) { mission = with_discards(mission, seed) }
  unbroken = fly(mission, "unbroken")

  var pieces = ""
  entries = journal.parse(io.read("unbroken/journal"))
  for time in entries.map(entry => entry.time + luck.below(2)).sorted() {
    pieces.add(fly(mission, "paused", time).timeline)
  }

  last = fly(mission, "paused")
  expect pieces + last.timeline == unbroken.timeline and last.catalog == unbroken.catalog
  expect io.read("paused/packets.bin") == io.read("unbroken/packets.bin")
}

fn is_given_up(span: Span, findings: audit.Findings) -> Bool {
  List
    .filled_by(span.size(), at => span.start + at)
    .any(packet => findings.erased_blocks.has(packet / 10) and not findings.archived.has(packet))
}

// Keeps the periods whose requests have left by `time`, and takes all else from the draft.
fn replanned(mission: Mission, time: Seconds, draft: Mission) -> Mission {
  begun = mission.periods.filter(one => one.start - 1000 <= time)
  delay = max(time + 1, (begun.last()?.end else 0) - 1000)
  added = draft.periods.map(one => Period { ..one, start: one.start + delay, end: one.end + delay })
  Mission { ..draft, periods: begun + added, simulation: mission.simulation }
}

fn trimmed(take mission: Mission, findings: audit.Findings) -> Mission {
  mission.observations.retain(one => one.is_discarded or not is_given_up(one.packets, findings))
  mission.calibrations.retain(one => not is_given_up(one.packets, findings))
  for edit listed in mission.observations {
    listed.calibrations.retain(one => not is_given_up(one.packets, findings))
  }

  mission
}

type Edits = new_observations | new_discards | both

test "the rules hold across all of a playback's runs, whatever is edited between them" (
  seed: Int,
  weather: Weather,
  is_brief: Bool,
) {
  var mission = crowded_mission(seed, weather), luck = random.new(seed)
  var findings = audit.Findings {}, first = 0
  edits = each(Edits.all)
  for _ in 0..5 {
    until = first + luck.below(3000)
    run = audit.Run { first, last: min(until, mission.end()) }
    outcome = fly(mission, "out", until)
    findings = check_timeline(mission, outcome.timeline, findings)
    check_order_times(mission, findings, run)
    check_choices(mission, findings, run)
    check_catalog(mission, outcome.catalog, findings.archived)
    expect io.read("out/packets.bin") == frames_of(mission, findings.archived)

    // An answer is stored just if it's wanted when it's due, whatever it was asked for.
    due = findings.asked
      .filter(request => run.has(request.due))
      .flat_map(request => request.packets)
    wanted = wanted_packets(mission)
    expect findings.archived_at.all((packet, time) => time < first or wanted.has(packet))
    if weather is :clear {
      expect due.all(packet => not wanted.has(packet) or findings.archived.has(packet))
    }

    next_seed = luck.below(1 << 60)
    drawn = match edits {
      :new_observations => crowded_mission(next_seed, weather)
      :new_discards => with_discards(crowded_mission(seed, weather), next_seed)
      :both => with_discards(crowded_mission(next_seed, weather), next_seed)
    }

    edited = replanned(mission, run.last, if is_brief { with_brief_periods(drawn) } else { drawn })
    mission = trimmed(edited, findings)
    if mission != edited { expect fly(edited, "out") fails history.CannotResume { .. } }

    first = run.last + 1
  }
}

// The link is perfect, since a bridge across an erased block changes where losses fall.
test "a discarded observation costs no more listening time than one that's left out" (seed: Int) {
  marked = with_discards(crowded_mission(seed, :clear), seed)
  left_out = Mission {
    ..marked,
    observations: marked.observations.filter(one => not one.is_discarded),
  }

  expect requests_and_answers(fly(marked, "marked"))
    == requests_and_answers(fly(left_out, "left-out"))
  expect io.read("marked/packets.bin") == io.read("left-out/packets.bin")
}

// It leaves out the counts of what wasn't needed, since an erased block's slots are silent.
fn requests_and_answers(outcome: Outcome) -> Text {
  outcome.timeline.lines()
    .filter(line => not line.contains("erasure"))
    .map(line => line.cut('(').0)
    .join("\n")
}

test "a bridge is stored if it's wanted when its answer is due, even if it was heard earlier" {
  // Packets 0, 20 and 21 all come in the first second, though their answers are due a second apart.
  periods = [Period { start: 1000, end: 1002, capacity: 6, commands: 2 }]
  listed = [0, 20, 24].map(packet => observation("{packet}", Span(packet, packet + 1)))
  expect fly(mission_with(listed, periods), "out", 1001).timeline
    .ends_with("archived 0,20 (0 damaged, 1 not needed)\n")

  resumed = fly(mission_with([observation("bridge", Span(21, 24))], periods), "out")
  expect resumed.timeline.contains("archived 21-23 (0 damaged, 1 not needed)")
}

test "a playback stays where it stood if its last periods are removed" {
  mission = mission_with([], [period(1000, 1, 1), period(9000, 1, 1)])
  _ = fly(mission, "out", 5000)
  _ = fly(mission_with([], mission.periods[..1]), "out")
  expect fly(mission, "out", 4999) fails history.CannotResume { .. }
  _ = fly(mission, "out", 5000)
}

fn archived_count(entries: [Entry]) -> Int { spans.total_size(History(entries).archived()) }

// How many uncounted frames a resume may cut off after these entries, worked out packet by packet.
fn most_uncounted(mission: Mission, entries: [Entry]) -> Int {
  var in_flight = List<Request>(), archived = List<Span>()
  for entry in entries {
    if entry.event is :requested(requests) { in_flight.extend(requests) }
    if entry.event is :answered(stored) {
      in_flight.retain(request => request.due > entry.time)
      archived.extend(stored)
    }
  }

  if entries.last()?.event is some(:run_ended) { return 0 }
  moment = in_flight.map(request => request.due).min() else return 0
  var due = 0, storable = 0
  for request in in_flight {
    for at in 0..request.packets.size() {
      arrival = mission.periods[request.period].time_after(request.first_slot + at + 1)
      is_new = not archived.any(span => span.has(request.packets.start + at))
      due += Int(request.due == moment)
      storable += Int(arrival <= moment and is_new)
    }
  }

  max(due, storable)
}

// Leaves a folder with these files, and returns what a resume leaves in its packets.bin.
fn frames_after_resume(mission: Mission, entries: [Entry], frames: [u8]) -> List<u8>? {
  io.make_folders("cut")
  io.save("cut/journal", journal.text_of(entries))
  io.save("cut/packets.bin", frames)
  _ = fly(mission, "cut", History(entries).time()) catch e {
    expect "{e}".contains("journal") and io.read("cut/packets.bin") == frames
    return none
  }

  io.read("cut/packets.bin")
}

test "wherever the journal ends, a resume cuts off what a crash could leave there, and no more" (
  seed: Int,
  weather: Weather,
  is_brief: Bool,
) {
  var mission = crowded_mission(seed, weather)
  if is_brief { mission = with_brief_periods(mission) }
  _ = fly(mission, "out", random.new(seed).below(mission.end()))
  _ = fly(mission, "out")
  (entries, frames) = (journal.parse(io.read("out/journal")), io.read("out/packets.bin"))
  frame_size = mission.recorder.packet_bytes + 8

  for count in 1..=entries.size {
    kept = entries[..count]
    counted = frames[..archived_count(kept) * frame_size]
    longest = counted + List.filled(most_uncounted(mission, kept) * frame_size, u8(0))
    expect frames_after_resume(mission, kept, longest + [0]) is none

    // A real crash leaves the frames of the next entry.
    crashed = frames[..archived_count(entries.first_items(count + 1)) * frame_size]
    for accepted in [copy crashed, longest] {
      expect frames_after_resume(mission, kept, accepted) is some(left)
        and left.starts_with(counted)
        and frames.starts_with(left)
    }
  }
}

test "a crash is resumed even if a later answer's first frames were stored with the one that's due" {
  // Only packet 0 is due in the first second, but 20 and 21 come in with it.
  periods = [Period { start: 1000, end: 1002, capacity: 6, commands: 2 }]
  mission = mission_with([observation("a", Span(0, 1)), observation("b", Span(20, 25))], periods)
  _ = fly(mission, "out", 1001)
  in_flight = copy journal.parse(io.read("out/journal"))[..2]

  expect io.read("out/packets.bin") == frames_of(mission, [0, 20, 21])
  expect frames_after_resume(mission, in_flight, frames_of(mission, [0, 20, 21]))?.size == 0
  expect frames_after_resume(mission, in_flight, frames_of(mission, [0, 20, 21, 22])) is none
}
