// The folder that a playback fills. packets.bin has the frames, in the order that they arrived, and
// the journal says which of them count as archived.
import io
import json
import ./catalog { Catalog }
import ./journal { Entry, Terms }
import ./mission { Mission }
import ./packets { Packet }

pub type Archive { folder: Path, frames: io.File, journal: io.File, lock: io.Lock }

fn catalog_path(folder: Path) -> Path { "{folder}/catalog.json" }

fn frames_path(folder: Path) -> Path { "{folder}/packets.bin" }

fn journal_path(folder: Path) -> Path { "{folder}/journal" }

pub data InUse {}

pub InUse is Shown {
  fn text(self) -> LogLine { "another run is using the folder" }
}

fn lock_folder(folder: Path) -> io.Lock {
  io.lock("{folder}/", 0s) catch io.Error { reason: :busy, .. } { fail InUse {} }
}

// Fails if the folder has any of an earlier playback's files, which may be the only copy.
pub fn Archive.create(folder: Path, mission: Mission) -> Archive {
  io.make_folders(folder)
  lock = lock_folder(folder)
  for path in [catalog_path(folder), frames_path(folder), journal_path(folder)] {
    if io.exists(path) { fail io.error(path, :exists) }
  }

  // The journal comes first, or a crash could leave a used folder with nothing to resume.
  io.save(journal_path(folder), Entry { time: 0, event: :run_began(Terms(mission)) }.line())
  frames = io.open_to_write(frames_path(folder))
  Archive { folder, frames, journal: io.open_to_write(journal_path(folder), create: false), lock }
}

// Once this returns, the entry survives a power cut. If it fails, nothing more may be recorded.
pub fn Archive.record(self, entry: Entry) {
  claim if succeeds {
    io.File.add returned _ and after io.File.add(_, _) returned _ { io.File.sync returned _ }
  }

  claim io.File.add.calls.size <= 1
  claim before io.File.add(file, bytes) {
    identical(file, @journal) and bytes == entry.line().bytes
  }

  claim before io.File.sync(file) { identical(file, @journal) }
  claim never uses files except [io.File.add, io.File.sync]

  @journal.add(entry.line())
  @journal.sync()
}

// Once this returns, the packets survive a power cut. If it fails, the file may end in part of a
// frame, so nothing more may be stored.
pub fn Archive.store(self, batch: [Packet]) {
  claim if succeeds {
    io.File.add returned _ and after io.File.add(_, _) returned _ { io.File.sync returned _ }
  }

  // The batch's frames are written once, to the archive's file, and it's that file that is synced.
  claim io.File.add.calls.size <= 1
  claim before io.File.add(file, bytes) {
    identical(file, @frames) and bytes == batch.flat_map(packet => packet.frame())
  }

  claim before io.File.sync(file) { identical(file, @frames) }
  claim never uses files except [io.File.add, io.File.sync]

  @frames.add(batch.flat_map(packet => packet.frame()))
  @frames.sync()
}

pub fn Archive.save_catalog(self, catalog: Catalog) {
  claim before io.save(path, text, _) {
    path == catalog_path(@folder) and json.means(text, catalog)
  }

  claim if succeeds { io.save returned _ }

  io.save(catalog_path(@folder), json.pretty(json.encode(catalog)) + "\n")
}
