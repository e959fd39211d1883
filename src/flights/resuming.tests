// Playbacks that are paused and resumed, with the same mission or an edited one.
import io
import random
import system { FakeDisk, FakeStdout }
import /src/audit { check_choices, check_order_times, check_timeline, wanted_packets }
import /src/history
import /src/journal
import /src/mission { Mission, Period, Seconds }
import /src/playback { check_catalog, fly, frames_of }
import /src/samples { mission_with, observation, period }
import /src/spans { Span }
import ./missions { Weather, crowded_mission, with_brief_periods, with_discards }

with Fs, Disk, FileInfo, FileControl = FakeDisk.new(), Stdout = FakeStdout.new()

type Edits = new_observations | new_discards | both

fn is_given_up(span: Span, findings: audit.Findings) -> Bool {
  List
    .filled_by(span.size(), at => span.start + at)
    .any(packet => findings.erased_blocks.has(packet / 10) and not findings.archived.has(packet))
}

// Keeps the periods whose requests have left by `time`, and takes all else from the draft.
fn replanned(mission: Mission, time: Seconds, draft: Mission) -> Mission {
  begun = mission.periods.filter(one => one.start - 1000 <= time)
  delay = max(time + 1, (begun.last()?.end else 0) - 1000)
  added = draft.periods.map(one => Period { ..one, start: one.start + delay, end: one.end + delay })
  Mission { ..draft, periods: begun + added, simulation: mission.simulation }
}

fn trimmed(take mission: Mission, findings: audit.Findings) -> Mission {
  mission.observations.retain(one => one.is_discarded or not is_given_up(one.packets, findings))
  mission.calibrations.retain(one => not is_given_up(one.packets, findings))
  for edit listed in mission.observations {
    listed.calibrations.retain(one => not is_given_up(one.packets, findings))
  }

  mission
}

test "a playback that's paused at every event, or between them, is the same as an unbroken one" (
  seed: Int,
  weather: Weather,
  is_brief: Bool,
  is_near: Bool,
  has_small_blocks: Bool,
) {
  var mission = crowded_mission(seed, weather), luck = random.new(seed)
  if is_brief { mission = with_brief_periods(mission) }
  if is_near { mission.light_time = 0 }
  if has_small_blocks { mission.recorder.packets_per_block = 2 }
  if each(false, true) { mission = with_discards(mission, seed) }
  unbroken = fly(mission, "unbroken")

  var pieces = ""
  entries = journal.parse(io.read("unbroken/journal"))
  for time in entries.map(entry => entry.time + luck.below(2)).sorted() {
    pieces.add(fly(mission, "paused", time).timeline)
  }

  last = fly(mission, "paused")
  expect pieces + last.timeline == unbroken.timeline and last.catalog == unbroken.catalog
  expect io.read("paused/packets.bin") == io.read("unbroken/packets.bin")
}

test "the rules hold across all of a playback's runs, whatever is edited between them" (
  seed: Int,
  weather: Weather,
  is_brief: Bool,
) {
  var mission = crowded_mission(seed, weather), luck = random.new(seed)
  var findings = audit.Findings {}, first = 0
  edits = each(Edits.all)
  for _ in 0..5 {
    until = first + luck.below(3000)
    run = audit.Run { first, last: min(until, mission.end()) }
    outcome = fly(mission, "out", until)
    findings = check_timeline(mission, outcome.timeline, findings)
    check_order_times(mission, findings, run)
    check_choices(mission, findings, run)
    check_catalog(mission, outcome.catalog, findings.archived)
    expect io.read("out/packets.bin") == frames_of(mission, findings.archived)

    // An answer is stored just if it's wanted when it's due, whatever it was asked for.
    due = findings.asked
      .filter(request => run.has(request.due))
      .flat_map(request => request.packets)
    wanted = wanted_packets(mission)
    expect findings.archived_at.all((packet, time) => time < first or wanted.has(packet))
    if weather is :clear {
      expect due.all(packet => not wanted.has(packet) or findings.archived.has(packet))
    }

    next_seed = luck.below(1 << 60)
    drawn = match edits {
      :new_observations => crowded_mission(next_seed, weather)
      :new_discards => with_discards(crowded_mission(seed, weather), next_seed)
      :both => with_discards(crowded_mission(next_seed, weather), next_seed)
    }

    edited = replanned(mission, run.last, if is_brief { with_brief_periods(drawn) } else { drawn })
    mission = trimmed(edited, findings)
    if mission != edited { expect fly(edited, "out") fails history.CannotResume { .. } }

    first = run.last + 1
  }
}

test "a bridge is stored if it's wanted when its answer is due, even if it was heard earlier" {
  // Packets 0, 20 and 21 all come in the first second, though their answers are due a second apart.
  periods = [Period { start: 1000, end: 1002, capacity: 6, commands: 2 }]
  listed = [0, 20, 24].map(packet => observation("{packet}", Span(packet, packet + 1)))
  expect fly(mission_with(listed, periods), "out", 1001).timeline
    .ends_with("archived 0,20 (0 damaged, 1 not needed)\n")

  resumed = fly(mission_with([observation("bridge", Span(21, 24))], periods), "out")
  expect resumed.timeline.contains("archived 21-23 (0 damaged, 1 not needed)")
}

test "a playback stays where it stood if its last periods are removed" {
  mission = mission_with([], [period(1000, 1, 1), period(9000, 1, 1)])
  _ = fly(mission, "out", 5000)
  _ = fly(mission_with([], mission.periods[..1]), "out")
  expect fly(mission, "out", 4999) fails history.CannotResume { .. }
  _ = fly(mission, "out", 5000)
}
