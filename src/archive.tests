import system { FakeDisk }
import ./guarded_file { FileStates, StatesByName }
import ./ledger { Ledger }
import ./samples { mission_with, period }
import ./spans { Span }

with Fs, Disk, FileInfo, FileControl = FakeDisk.new(), FileStates = StatesByName()

const first = Packet { number: 7, payload: [1, 2] }
const second = Packet { number: 3, payload: [3, 4] }

const sample = Mission {
  ..mission_with([], [period(1000, 10, 2)]),
  recorder: Recorder { packets: 95, packets_per_block: 10, packet_bytes: 2 },
}

test "stored packets and entries survive a power cut, and a second playback" {
  var folder = LockedFolder.create("out/pluto")
  folder.begin_run(History([]), sample)
  archive = folder.archive()
  archive.store([first])
  archive.store([second])
  archive.record(Entry { time: 9, event: :run_ended })
  _ = take folder
  Disk.restart(each(0..9))

  expect LockedFolder.create("out/pluto") fails io.Error { reason: :exists, .. }
  expect io.read("out/pluto/packets.bin") == first.frame() + second.frame()
  expect journal.parse(io.read("out/pluto/journal")).map(entry => entry.time) == [0, 9]
}

test "a file that has one of the archive's names isn't overwritten" {
  name = each("catalog.json", "packets.bin", "journal")
  io.make_folders("out")
  io.save("out/{name}", "mine")
  expect LockedFolder.create("out") fails io.Error { reason: :exists, .. }
  expect io.list_names("out") == [name]
}

test "a folder is locked while its archive is open" {
  var folder = LockedFolder.create("out")
  folder.begin_run(History([]), sample)
  expect LockedFolder.create("out") fails InUse {}
}

// Leaves a playback that has counted `first` as archived, and has three more frames in flight, with
// these bytes in packets.bin.
fn stop_with(frames: [u8]) {
  var folder = LockedFolder.create("out")
  folder.begin_run(History([]), sample)
  archive = folder.archive()
  var booked = Ledger(sample.light_time, sample.periods)
  archive.record(Entry {
    time: 0,
    event: :requested(booked.book_all(0, [Span(7, 8), Span(1, 4)], 0, [])),
  })

  archive.record(Entry { time: 1010, event: :answered([Span(7, 8)]) })
  archive.frames.add(archive.folder, frames)
}

test "a resume cuts off what was never counted, and adds to the rest" {
  tail: List<u8> = each([], [0, 0, 0], List.filled(25, u8(0)), first.frame(), second.frame())
  stop_with(first.frame() + tail)
  io.save("out/journal", io.read("out/journal") + "12ab".bytes)

  var (folder, past) = LockedFolder.resume("out", sample, none)
  folder.begin_run(past, sample)
  archive = folder.archive()
  expect past.time() == 1010 and past.archived() == [Span(7, 8)]
  expect LockedFolder.resume("out", sample, none) fails InUse {}

  archive.store([second])
  archive.record(Entry { time: 1020, event: :run_ended })
  expect io.read("out/packets.bin") == first.frame() + second.frame()
  expect journal.parse(io.read("out/journal")).map(entry => entry.time) == [0, 0, 1010, 1010, 1020]
}

test "a resume is refused if an archived packet is missing or damaged" {
  frames: List<u8> = each([], copy first.frame()[..9], first.frame()[..9] + [0], second.frame())
  stop_with(frames)
  before = copy Fs.files
  expect LockedFolder.resume("out", sample, none) fails CannotResume {
    reason: "packet 7 was archived, but is missing from packets.bin, or damaged",
  }

  expect Fs.files == before
}

test "packets.bin may be missing only if nothing was archived" {
  stop_with([])
  io.remove("out/packets.bin")
  expect LockedFolder.resume("out", sample, none) fails CannotResume {
    reason: "packets.bin is missing",
  }

  expect not io.exists("out/packets.bin")

  var unused = LockedFolder.create("new")
  unused.begin_run(History([]), sample)
  _ = take unused
  io.remove("new/packets.bin")
  var (folder, past) = LockedFolder.resume("new", sample, none)
  folder.begin_run(past, sample)
  expect io.read("new/packets.bin") == []
}
