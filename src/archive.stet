// The folder that a playback fills. packets.bin has the frames, in the order that they arrived, and
// the journal says which of them count as archived.
import io
import json
import ./catalog { Catalog }
import ./history { CannotResume, History, nothing_to_resume }
import ./journal { Entry, Terms }
import ./mission { Mission, Recorder, Seconds }
import ./packets { Packet, frame_overhead, intact_packet }
import ./spans { total_size }

pub type Archive { folder: Path, frames: io.File, journal: io.File, lock: io.Lock }

fn catalog_path(folder: Path) -> Path { "{folder}/catalog.json" }

fn frames_path(folder: Path) -> Path { "{folder}/packets.bin" }

fn journal_path(folder: Path) -> Path { "{folder}/journal" }

pub data InUse {}

pub InUse is Shown {
  fn text(self) -> LogLine { "another run is using the folder" }
}

fn lock_folder(folder: Path) -> io.Lock {
  io.lock("{folder}/", 0s) catch io.Error { reason: :busy, .. } { fail InUse {} }
}

// Fails if the folder has any of an earlier playback's files, which may be the only copy.
pub fn Archive.create(folder: Path, mission: Mission) -> Archive {
  io.make_folders(folder)
  lock = lock_folder(folder)
  for path in [catalog_path(folder), frames_path(folder), journal_path(folder)] {
    if io.exists(path) { fail io.error(path, :exists) }
  }

  begin_run(folder, lock, History([]), mission)
}

// Opens the folder's playback, to carry on with this mission.
pub fn Archive.resume(folder: Path, mission: Mission, until: Seconds?) -> (Archive, History) {
  // Nothing is written unless the plan and the archived packets have passed their checks.
  claim never uses files except [files.read, io.lock, begin_run]
  claim before begin_run(_, _, past, plan) {
    identical(plan, mission)
      and History.check_plan(past, mission, until) returned _
      and check_frames(_, past, mission.recorder) returned _
      and check_uncounted(_, past, mission) returned _
  }

  if not io.exists(journal_path(folder)) { fail nothing_to_resume }
  lock = lock_folder(folder)
  past = History(journal.parse(io.read(journal_path(folder))))
  size = io.stat(frames_path(folder))?.size else 0
  if past.entries.is_empty() and size > 0 {
    fail CannotResume { reason: "nothing to resume: the journal has lost all its entries" }
  }

  past.check_plan(mission, until)
  check_frames(frames_path(folder), past, mission.recorder)
  check_uncounted(size, past, mission)
  (begin_run(folder, lock, past, mission), past)
}

fn frame_size(recorder: Recorder) -> Int { recorder.packet_bytes + frame_overhead }

// Fails unless the file starts with an intact frame for each packet that was counted as archived.
fn check_frames(path: Path, past: History, recorder: Recorder) {
  archived = past.archived()
  if archived.is_empty() { return }  // A crash may have come before the file was made.
  if not io.exists(path) { fail CannotResume { reason: "packets.bin is missing" } }

  size = frame_size(recorder)
  var frames = io.reader(path)
  for span in archived {
    for number in span.start..span.end {
      if frames.fill(size) < size
          or intact_packet(frames.buffered()[..size])?.number != u32(number) {
        fail CannotResume {
          reason: "packet {number} was archived, but is missing from packets.bin, or damaged",
        }
      }

      frames.skip(size)
    }
  }
}

fn counted_size(past: History, recorder: Recorder) -> Int {
  total_size(past.archived()) * frame_size(recorder)
}

// Fails if a packets.bin of this size has more than a crash could have left uncounted.
fn check_uncounted(size: Int, past: History, mission: Mission) {
  claim succeeds
    == (size - counted_size(past, mission.recorder)
      <= past.most_uncounted(mission) * frame_size(mission.recorder))

  uncounted = size - counted_size(past, mission.recorder)
  if uncounted > past.most_uncounted(mission) * frame_size(mission.recorder) {
    fail CannotResume {
      reason: "the journal doesn't count the last {uncounted.with_noun("byte", "bytes")} of"
        + " packets.bin, which is more than a crash could have left",
    }
  }
}

fn begin_run(folder: Path, take lock: io.Lock, past: History, mission: Mission) -> Archive {
  // The journal is written afresh, since its last line may be torn or not yet on the disk. It comes
  // before packets.bin, or a crash could leave a used folder with nothing to resume.
  began = Entry { time: past.time(), event: :run_began(Terms(mission)) }
  io.save(journal_path(folder), journal.text_of(past.entries + [began]))

  // Any further frames were never counted. Their answer is still awaited, and brings them again.
  frames = io.open_to_write(frames_path(folder))
  frames.resize(counted_size(past, mission.recorder))
  frames.sync()

  Archive { folder, frames, journal: io.open_to_write(journal_path(folder), create: false), lock }
}

// Once this returns, the entry survives a power cut. If it fails, nothing more may be recorded.
pub fn Archive.record(self, entry: Entry) {
  claim if succeeds {
    io.File.add returned _ and after io.File.add(_, _) returned _ { io.File.sync returned _ }
  }

  claim io.File.add.calls.size <= 1
  claim before io.File.add(file, bytes) {
    identical(file, @journal) and last Entry.line(entry, _) returned line and bytes == line.bytes
  }

  claim before io.File.sync(file) { identical(file, @journal) }
  claim never uses files except [io.File.size, io.File.add, io.File.sync]

  @journal.add(entry.line(@journal.size()))
  @journal.sync()
}

// Once this returns, the packets survive a power cut. If it fails, the file may end in part of a
// frame, so nothing more may be stored.
pub fn Archive.store(self, batch: [Packet]) {
  claim if succeeds {
    io.File.add returned _ and after io.File.add(_, _) returned _ { io.File.sync returned _ }
  }

  // The batch's frames are written once, to the archive's file, and it's that file that is synced.
  claim io.File.add.calls.size <= 1
  claim before io.File.add(file, bytes) {
    identical(file, @frames) and bytes == batch.flat_map(packet => packet.frame())
  }

  claim before io.File.sync(file) { identical(file, @frames) }
  claim never uses files except [io.File.add, io.File.sync]

  @frames.add(batch.flat_map(packet => packet.frame()))
  @frames.sync()
}

pub fn Archive.save_catalog(self, catalog: Catalog) {
  claim before io.save(path, text, _) {
    path == catalog_path(@folder) and json.means(text, catalog)
  }

  claim if succeeds { io.save returned _ }

  io.save(catalog_path(@folder), json.pretty(json.encode(catalog)) + "\n")
}
