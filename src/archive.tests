import system { FakeDisk }
import ./samples { mission_with }

with Fs, Disk, FileInfo, FileControl = FakeDisk.new()

const first = Packet { number: 7, payload: [1, 2] }
const second = Packet { number: 3, payload: [3, 4] }

const sample = mission_with([])

test "stored packets and entries survive a power cut, and a second playback" {
  archive = Archive.create("out/pluto", sample)
  archive.store([first])
  archive.store([second])
  archive.record(Entry { time: 9, event: :run_ended })
  _ = take archive
  Disk.restart(each(0..9))

  expect Archive.create("out/pluto", sample) fails io.Error { reason: :exists, .. }
  expect io.read("out/pluto/packets.bin") == first.frame() + second.frame()
  expect journal.parse(io.read("out/pluto/journal")).map(entry => entry.time) == [0, 9]
}

test "a file that has one of the archive's names isn't overwritten" {
  name = each("catalog.json", "packets.bin", "journal")
  io.make_folders("out")
  io.save("out/{name}", "mine")
  expect Archive.create("out", sample) fails io.Error { reason: :exists, .. }
  expect io.list_names("out") == [name]
}

test "a folder is locked while its archive is open" {
  _archive = Archive.create("out", sample)
  expect Archive.create("out", sample) fails InUse {}
}
