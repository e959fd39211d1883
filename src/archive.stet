// The folder that a playback fills. packets.bin has the frames, in the order that they arrived, and
// the journal says which of them count as archived.
import io
import json
import ./catalog { Catalog }
import ./history { CannotResume, History, nothing_to_resume }
import ./journal { Entry, Terms }
import ./mission { Mission, Recorder, Seconds }
import ./packets { Packet, frame_overhead, intact_packet }
import ./spans { total_size }

// The folder is kept open, since its path may come to lead to another playback's.
pub type Archive { folder: io.Folder, frames: io.File, journal: io.File, lock: io.Lock }

const catalog_name = "catalog.json"
const frames_name = "packets.bin"
const journal_name = "journal"

pub data InUse {}

pub InUse is Shown {
  fn text(self) -> LogLine { "another run is using the folder" }
}

fn lock_folder(folder: io.Folder) -> io.Lock {
  folder.lock(0s) catch io.Error { reason: :busy, .. } { fail InUse {} }
}

// Fails if the folder has any of an earlier playback's files, which may be the only copy.
pub fn Archive.create(path: Path, mission: Mission) -> Archive {
  io.make_folders(path)
  folder = io.Folder.open_to_edit(path)
  lock = lock_folder(folder)
  for name in [catalog_name, frames_name, journal_name] {
    if folder.exists(name) { fail folder.error(name, :exists) }
  }

  begin_run(folder, lock, History([]), mission)
}

// Opens the folder's playback, to carry on with this mission.
pub fn Archive.resume(path: Path, mission: Mission, until: Seconds?) -> (Archive, History) {
  // Nothing is written unless the plan and the archived packets have passed their checks.
  claim never uses files except [files.read, io.Folder.open_to_edit, io.Folder.lock, begin_run]
  claim before begin_run(_, _, past, plan) {
    identical(plan, mission)
      and History.check_plan(past, mission, until) returned _
      and check_frames(_, past, mission.recorder) returned _
      and check_uncounted(_, past, mission) returned _
  }

  if not io.exists("{path}/{journal_name}") { fail nothing_to_resume }
  folder = io.Folder.open_to_edit(path)
  lock = lock_folder(folder)
  past = History(journal.parse(folder.read(journal_name)))
  size = folder.stat(frames_name)?.size else 0
  if past.entries.is_empty() and size > 0 {
    fail CannotResume { reason: "nothing to resume: the journal has lost all its entries" }
  }

  past.check_plan(mission, until)
  check_frames(folder, past, mission.recorder)
  check_uncounted(size, past, mission)
  (begin_run(folder, lock, past, mission), past)
}

fn frame_size(recorder: Recorder) -> Int { recorder.packet_bytes + frame_overhead }

// Fails unless the file starts with an intact frame for each packet that was counted as archived.
fn check_frames(folder: io.Folder, past: History, recorder: Recorder) {
  archived = past.archived()
  if archived.is_empty() { return }  // A crash may have come before the file was made.
  if not folder.exists(frames_name) { fail CannotResume { reason: "packets.bin is missing" } }

  size = frame_size(recorder)
  var frames = folder.open(frames_name).into_reader()
  for span in archived {
    for number in span.start..span.end {
      if frames.fill(size) < size
          or intact_packet(frames.buffered()[..size])?.number != u32(number) {
        fail CannotResume {
          reason: "packet {number} was archived, but is missing from packets.bin, or damaged",
        }
      }

      frames.skip(size)
    }
  }
}

fn counted_size(past: History, recorder: Recorder) -> Int {
  total_size(past.archived()) * frame_size(recorder)
}

// Fails if a packets.bin of this size has more than a crash could have left uncounted.
fn check_uncounted(size: Int, past: History, mission: Mission) {
  claim succeeds
    == (size - counted_size(past, mission.recorder)
      <= past.most_uncounted(mission) * frame_size(mission.recorder))

  uncounted = size - counted_size(past, mission.recorder)
  if uncounted > past.most_uncounted(mission) * frame_size(mission.recorder) {
    fail CannotResume {
      reason: "the journal doesn't count the last {uncounted.with_noun("byte", "bytes")} of"
        + " packets.bin, which is more than a crash could have left",
    }
  }
}

fn begin_run(
  take folder: io.Folder,
  take lock: io.Lock,
  past: History,
  mission: Mission,
) -> Archive {
  // The journal is written afresh, since its last line may be torn or not yet on the disk. It comes
  // before packets.bin, or a crash could leave a used folder with nothing to resume.
  began = Entry { time: past.time(), event: :run_began(Terms(mission)) }
  folder.save(journal_name, journal.text_of(past.entries + [began]))

  // Any further frames were never counted. Their answer is still awaited, and brings them again.
  frames = folder.open_to_write(frames_name)
  frames.resize(counted_size(past, mission.recorder))
  frames.sync()

  Archive { frames, journal: folder.open_to_write(journal_name, create: false), folder, lock }
}

// Once this returns, the entry survives a power cut. If it fails, nothing more may be recorded.
pub fn Archive.record(self, entry: Entry) {
  claim if succeeds {
    io.File.add returned _ and after io.File.add(_, _) returned _ { io.File.sync returned _ }
  }

  claim io.File.add.calls.size <= 1
  claim before io.File.add(file, bytes) {
    identical(file, @journal) and last Entry.line(entry, _) returned line and bytes == line.bytes
  }

  claim before io.File.sync(file) { identical(file, @journal) }
  claim never uses files except [io.File.size, io.File.add, io.File.sync]

  @journal.add(entry.line(@journal.size()))
  @journal.sync()
}

// Once this returns, the packets survive a power cut. If it fails, the file may end in part of a
// frame, so nothing more may be stored.
pub fn Archive.store(self, batch: [Packet]) {
  claim if succeeds {
    io.File.add returned _ and after io.File.add(_, _) returned _ { io.File.sync returned _ }
  }

  // The batch's frames are written once, to the archive's file, and it's that file that is synced.
  claim io.File.add.calls.size <= 1
  claim before io.File.add(file, bytes) {
    identical(file, @frames) and bytes == batch.flat_map(packet => packet.frame())
  }

  claim before io.File.sync(file) { identical(file, @frames) }
  claim never uses files except [io.File.add, io.File.sync]

  @frames.add(batch.flat_map(packet => packet.frame()))
  @frames.sync()
}

pub fn Archive.save_catalog(self, catalog: Catalog) {
  claim before io.Folder.save(folder, name, text, _, _) {
    identical(folder, @folder) and name == catalog_name and json.means(text, catalog)
  }

  claim if succeeds { io.Folder.save returned _ }

  @folder.save(catalog_name, json.pretty(json.encode(catalog)) + "\n")
}
