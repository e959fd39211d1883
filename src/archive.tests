import system { FakeDisk }

with Fs, Disk, FileInfo, FileControl = FakeDisk.new()

const first = Packet { number: 7, payload: [1, 2] }
const second = Packet { number: 3, payload: [3, 4] }

test "stored packets survive a power cut, and a second playback" {
  archive = Archive.create("out/pluto")
  archive.store([first])
  archive.store([second])
  Disk.restart(each(0..9))

  expect Archive.create("out/pluto") fails io.Error { reason: :exists, .. }
  expect io.read("out/pluto/packets.bin") == first.frame() + second.frame()
}

test "a file that has the catalog's name isn't overwritten" {
  io.make_folders("out")
  io.save("out/catalog.json", "mine")
  expect Archive.create("out") fails io.Error { reason: :exists, .. }
}
