// How much of packets.bin a resume may cut off after a crash.
import io
import random
import system { FakeDisk, FakeStdout }
import /src/history { History }
import /src/journal { Entry }
import /src/ledger { Request }
import /src/mission { Mission, Period }
import /src/playback { fly, frames_of }
import /src/samples { mission_with, observation }
import /src/spans { Span }
import ./missions { Weather, crowded_mission, with_brief_periods }

with Fs, Disk, FileInfo, FileControl = FakeDisk.new(), Stdout = FakeStdout.new()

fn archived_count(entries: [Entry]) -> Int { spans.total_size(History(entries).archived()) }

// How many uncounted frames a resume may cut off after these entries, worked out packet by packet.
fn most_uncounted(mission: Mission, entries: [Entry]) -> Int {
  var in_flight = List<Request>(), archived = List<Span>()
  for entry in entries {
    if entry.event is :requested(requests) { in_flight.extend(requests) }
    if entry.event is :answered(stored) {
      in_flight.retain(request => request.due > entry.time)
      archived.extend(stored)
    }
  }

  if entries.last()?.event is some(:run_ended) { return 0 }
  moment = in_flight.map(request => request.due).min() else return 0
  var due = 0, storable = 0
  for request in in_flight {
    for at in 0..request.packets.size() {
      arrival = mission.periods[request.period].time_after(request.first_slot + at + 1)
      is_new = not archived.any(span => span.has(request.packets.start + at))
      due += Int(request.due == moment)
      storable += Int(arrival <= moment and is_new)
    }
  }

  max(due, storable)
}

// Leaves a folder with these files, and returns what a resume leaves in its packets.bin.
fn frames_after_resume(mission: Mission, entries: [Entry], frames: [u8]) -> List<u8>? {
  io.make_folders("cut")
  io.save("cut/journal", journal.text_of(entries))
  io.save("cut/packets.bin", frames)
  _ = fly(mission, "cut", History(entries).time()) catch e {
    expect "{e}".contains("journal") and io.read("cut/packets.bin") == frames
    return none
  }

  io.read("cut/packets.bin")
}

test "wherever the journal ends, a resume cuts off what a crash could leave there, and no more" (
  seed: Int,
  weather: Weather,
  is_brief: Bool,
) {
  var mission = crowded_mission(seed, weather)
  if is_brief { mission = with_brief_periods(mission) }
  _ = fly(mission, "out", random.new(seed).below(mission.end()))
  _ = fly(mission, "out")
  (entries, frames) = (journal.parse(io.read("out/journal")), io.read("out/packets.bin"))
  frame_size = mission.recorder.packet_bytes + 8

  for count in 1..=entries.size {
    kept = entries[..count]
    counted = frames[..archived_count(kept) * frame_size]
    longest = counted + List.filled(most_uncounted(mission, kept) * frame_size, u8(0))
    expect frames_after_resume(mission, kept, longest + [0]) is none

    // A real crash leaves the frames of the next entry.
    crashed = frames[..archived_count(entries.first_items(count + 1)) * frame_size]
    for accepted in [copy crashed, longest] {
      expect frames_after_resume(mission, kept, accepted) is some(left)
        and left.starts_with(counted)
        and frames.starts_with(left)
    }
  }
}

test "a crash is resumed even if a later answer's first frames were stored with the one that's due" {
  // Only packet 0 is due in the first second, but 20 and 21 come in with it.
  periods = [Period { start: 1000, end: 1002, capacity: 6, commands: 2 }]
  mission = mission_with([observation("a", Span(0, 1)), observation("b", Span(20, 25))], periods)
  _ = fly(mission, "out", 1001)
  in_flight = copy journal.parse(io.read("out/journal"))[..2]

  expect io.read("out/packets.bin") == frames_of(mission, [0, 20, 21])
  expect frames_after_resume(mission, in_flight, frames_of(mission, [0, 20, 21]))?.size == 0
  expect frames_after_resume(mission, in_flight, frames_of(mission, [0, 20, 21, 22])) is none
}
