import system { FakeDisk }
import ./guarded_file { FileStates, StatesByName }
import ./ledger { Ledger }
import ./samples { mission_with, period }
import ./spans { Span }

with Fs, Disk, FileInfo, FileControl = FakeDisk.new(), FileStates = StatesByName()

const first = Packet { number: 7, payload: [1, 2] }
const second = Packet { number: 3, payload: [3, 4] }

const sample = Mission {
  ..mission_with([], [period(1000, 10, 2)]),
  recorder: Recorder { packets: 95, packets_per_block: 10, packet_bytes: 2 },
}

test "stored packets and entries survive a power cut, and a second playback" {
  archive = Archive.create("out/pluto", sample)
  archive.store([first])
  archive.store([second])
  archive.record(Entry { time: 9, event: :run_ended })
  _ = take archive
  Disk.restart(each(0..9))

  expect Archive.create("out/pluto", sample) fails io.Error { reason: :exists, .. }
  expect io.read("out/pluto/packets.bin") == first.frame() + second.frame()
  expect journal.parse(io.read("out/pluto/journal")).map(entry => entry.time) == [0, 9]
}

test "a file that has one of the archive's names isn't overwritten" {
  name = each("catalog.json", "packets.bin", "journal")
  io.make_folders("out")
  io.save("out/{name}", "mine")
  expect Archive.create("out", sample) fails io.Error { reason: :exists, .. }
  expect io.list_names("out") == [name]
}

test "a folder is locked while its archive is open" {
  _archive = Archive.create("out", sample)
  expect Archive.create("out", sample) fails InUse {}
}

// Leaves a playback that has counted `first` as archived, and has three more frames in flight, with
// these bytes in packets.bin.
fn stop_with(frames: [u8]) {
  archive = Archive.create("out", sample)
  var booked = Ledger(sample.light_time, sample.periods)
  archive.record(Entry {
    time: 0,
    event: :requested(booked.book_all(0, [Span(7, 8), Span(1, 4)], 0)),
  })

  archive.record(Entry { time: 1010, event: :answered([Span(7, 8)]) })
  begun(archive.frames).add(archive.folder, frames)
}

test "a resume cuts off what was never counted, and adds to the rest" {
  tail: List<u8> = each([], [0, 0, 0], List.filled(25, u8(0)), first.frame(), second.frame())
  stop_with(first.frame() + tail)
  io.save("out/journal", io.read("out/journal") + "12ab".bytes)

  var (archive, past) = Archive.resume("out", sample, none)
  archive.begin_run(past, sample)
  expect past.time() == 1010 and past.archived() == [Span(7, 8)]
  expect Archive.resume("out", sample, none) fails InUse {}

  archive.store([second])
  archive.record(Entry { time: 1020, event: :run_ended })
  expect io.read("out/packets.bin") == first.frame() + second.frame()
  expect journal.parse(io.read("out/journal")).map(entry => entry.time) == [0, 0, 1010, 1010, 1020]
}

test "a resume is refused if an archived packet is missing or damaged" {
  frames: List<u8> = each([], copy first.frame()[..9], first.frame()[..9] + [0], second.frame())
  stop_with(frames)
  before = copy Fs.files
  expect Archive.resume("out", sample, none) fails CannotResume {
    reason: "packet 7 was archived, but is missing from packets.bin, or damaged",
  }

  expect Fs.files == before
}

test "packets.bin may be missing only if nothing was archived" {
  stop_with([])
  io.remove("out/packets.bin")
  expect Archive.resume("out", sample, none) fails CannotResume { reason: "packets.bin is missing" }
  expect not io.exists("out/packets.bin")

  _ = Archive.create("new", sample)
  io.remove("new/packets.bin")
  var (archive, past) = Archive.resume("new", sample, none)
  archive.begin_run(past, sample)
  expect io.read("new/packets.bin") == []
}
