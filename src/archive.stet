// The folder that a playback fills. packets.bin has the frames, in the order that they arrived, and
// the journal says which of them count as archived.
import io
import json
import ./catalog { Catalog }
import ./guarded_file { GuardedFile }
import ./history { CannotResume, History, nothing_to_resume }
import ./journal { Entry, Terms }
import ./mission { Mission, Recorder, Seconds }
import ./packets { Packet, frame_overhead, intact_packet }
import ./spans { total_size }

// A playback's folder, which this run has to itself. It's kept open, since its path may come to
// lead to another playback's. It has the files that the run has opened so far, so that they can be
// checked for the catalog even if `begin_run` fails partway.
pub type LockedFolder {
  folder: io.Folder,
  lock: io.Lock,
  frames: GuardedFile? = none,
  journal: GuardedFile? = none,
}

// The folder of a run that has begun. It always has both files.
pub type Archive { folder: read io.Folder, frames: read GuardedFile, journal: read GuardedFile }

const catalog_name = "catalog.json"
const frames_name = "packets.bin"
const journal_name = "journal"

pub data InUse {}

pub InUse is Shown {
  fn text(self) -> LogLine { "another run is using the folder" }
}

fn lock_folder(folder: io.Folder) -> io.Lock {
  folder.lock(0s) catch io.Error { reason: :busy, .. } { fail InUse {} }
}

// Fails if the folder has any of an earlier playback's files, which may be the only copy.
pub fn LockedFolder.create(path: Path) -> LockedFolder {
  io.make_folders(path)
  folder = io.Folder.open_to_edit(path)
  lock = lock_folder(folder)
  for name in [catalog_name, frames_name, journal_name] {
    if folder.exists(name) { fail folder.error(name, :exists) }
  }

  LockedFolder { folder, lock }
}

// Opens the folder's playback, if it can carry on with this mission.
pub fn LockedFolder.resume(
  path: Path,
  mission: Mission,
  until: Seconds?,
) -> (LockedFolder, History) {
  // It writes nothing, so the folder of a resume that's refused is as it was.
  claim never uses files except [
    files.read,
    io.Folder.open_to_edit,
    io.Folder.lock,
    GuardedFile.open,
  ]
  claim if succeeds {
    History.check_plan(result.1, mission, until) returned _
      and check_archived(_, result.1, mission.recorder) returned _
      and check_uncounted(_, result.1, mission) returned _
  }

  if not io.exists("{path}/{journal_name}") { fail nothing_to_resume }
  folder = io.Folder.open_to_edit(path)
  lock = lock_folder(folder)
  record = open_existing(folder, journal_name) else fail nothing_to_resume
  frames = open_existing(folder, frames_name)
  past = History(journal.parse(record.file.read_all()))
  size = frames?.size() else 0
  if past.entries.is_empty() and size > 0 {
    fail CannotResume { reason: "nothing to resume: the journal has lost all its entries" }
  }

  past.check_plan(mission, until)
  check_archived(frames, past, mission.recorder)
  check_uncounted(size, past, mission)
  (LockedFolder { folder, lock, frames, journal: record }, past)
}

fn open_existing(folder: io.Folder, name: Str) -> GuardedFile? {
  GuardedFile.open(folder, name, (try folder.stat(name)).size)
}

fn frame_size(recorder: Recorder) -> Int { recorder.packet_bytes + frame_overhead }

// Fails unless the file starts with an intact frame for each packet that was counted as archived.
fn check_archived(stored: GuardedFile?, past: History, recorder: Recorder) {
  archived = past.archived()
  if archived.is_empty() { return }  // A crash may have come before the file was made.
  some(guarded) = stored else fail CannotResume { reason: "packets.bin is missing" }

  size = frame_size(recorder)
  var frames = guarded.file.reader()
  for span in archived {
    for number in span.start..span.end {
      if frames.fill(size) < size
          or intact_packet(frames.buffered()[..size])?.number != u32(number) {
        fail CannotResume {
          reason: "packet {number} was archived, but is missing from packets.bin, or damaged",
        }
      }

      frames.skip(size)
    }
  }
}

fn counted_size(past: History, recorder: Recorder) -> Int {
  total_size(past.archived()) * frame_size(recorder)
}

// Fails if a packets.bin of this size has more than a crash could have left uncounted.
fn check_uncounted(size: Int, past: History, mission: Mission) {
  claim succeeds
    == (size - counted_size(past, mission.recorder)
      <= past.most_uncounted(mission) * frame_size(mission.recorder))

  uncounted = size - counted_size(past, mission.recorder)
  if uncounted > past.most_uncounted(mission) * frame_size(mission.recorder) {
    fail CannotResume {
      reason: "the journal doesn't count the last {uncounted.with_noun("byte", "bytes")} of"
        + " packets.bin, which is more than a crash could have left",
    }
  }
}

// Makes a run's first writes.
pub fn LockedFolder.begin_run(edit self, past: History, mission: Mission) {
  claim if succeeds { has_both_files(self) }

  // All that it cuts off is what the journal doesn't count.
  claim before GuardedFile.cut_to(_, _, size) { size == counted_size(past, mission.recorder) }

  began = Entry { time: past.time(), event: :run_began(Terms(mission)) }
  text = journal.text_of(past.entries + [began])
  @check_frames()
  @check_journal()

  // The journal is written afresh, since its last line may be torn or not yet on the disk. It comes
  // before packets.bin, or a crash could leave a used folder with nothing to resume.
  @journal = none  // Even a save that fails may replace the old file, which isn't tampering.
  @folder.save(journal_name, text)
  @journal = GuardedFile.open(@folder, journal_name, text.size)
  if @frames is none {
    _ = @folder.open_to_write(frames_name)
    @frames = GuardedFile.open(@folder, frames_name, 0)
  }

  // Any further frames were never counted. Their answer is still in flight, and brings them again.
  @archive().frames.cut_to(@folder, counted_size(past, mission.recorder))
}

pub spec fn has_both_files(folder: LockedFolder) -> Bool {
  folder.frames is not none and folder.journal is not none
}

pub fn LockedFolder.archive(self) -> Archive {
  proved require has_both_files(self)

  some(frames) = @frames else panic("every caller proves that the run has begun")
  some(record) = @journal else panic("every caller proves that the run has begun")
  Archive { folder: @folder, frames, journal: record }
}

// These two fail if something else has shortened, lengthened, removed or replaced the file.
pub fn LockedFolder.check_frames(self) {
  claim if succeeds and @frames is some(file) { GuardedFile.check(file, @folder) returned _ }

  if @frames is some(file) { file.check(@folder) }
}

pub fn LockedFolder.check_journal(self) {
  claim if succeeds and @journal is some(file) { GuardedFile.check(file, @folder) returned _ }

  if @journal is some(file) { file.check(@folder) }
}

pub fn LockedFolder.save_catalog(self, catalog: Catalog) {
  claim before io.Folder.save(folder, name, text, _, _) {
    identical(folder, @folder) and name == catalog_name and json.means(text, catalog)
  }

  claim if succeeds { io.Folder.save returned _ }

  @folder.save(catalog_name, json.pretty(json.encode(catalog)) + "\n")
}

// Once this returns, the entry survives a power cut. If it fails, nothing more may be recorded.
pub fn Archive.record(self, entry: Entry) {
  claim if succeeds { GuardedFile.add returned _ }
  claim GuardedFile.add.calls.size <= 1
  claim before GuardedFile.add(file, _, bytes) {
    identical(file, @journal) and last Entry.line(entry, _) returned line and bytes == line.bytes
  }

  claim never uses files except [files.read, GuardedFile.add]

  @frames.check(@folder)
  @journal.add(@folder, entry.line(@journal.size()))
}

// Once this returns, the packets survive a power cut. If it fails, the file may end in part of a
// frame, so nothing more may be stored.
pub fn Archive.store(self, batch: [Packet]) {
  // The batch's frames are written once, to the archive's file.
  claim if succeeds { GuardedFile.add returned _ }
  claim GuardedFile.add.calls.size <= 1
  claim before GuardedFile.add(file, _, bytes) {
    identical(file, @frames) and bytes == batch.flat_map(packet => packet.frame())
  }

  claim never uses files except [files.read, GuardedFile.add]

  @journal.check(@folder)
  @frames.add(@folder, batch.flat_map(packet => packet.frame()))
}

pub fn Archive.check_files(self) {
  claim if succeeds {
    GuardedFile.check(@journal, @folder) returned _
      and GuardedFile.check(@frames, @folder) returned _
  }

  @journal.check(@folder)
  @frames.check(@folder)
}
