// A file that only this run may change. It notices if anything else shortens, lengthens, removes or
// replaces it, but not if its bytes are overwritten in place.
import io
import tasks

pub data Tampered { name: Text }

pub Tampered is Shown {
  fn text(self) -> Text {
    "{@name} was shortened, lengthened, removed or replaced during the run"
  }
}

// An intact file has one size, except that a write which fails may leave it anywhere in a range.
data Extent { least: Size, most: Size }

type FileState = intact(Extent) | tampered

// The periods' tasks share each GuardedFile, so they can't edit it. What changes about a file is
// kept in this port instead, by its name. Each run provides its own, for the files of its folder.
pub shared port FileStates = StatesByName { get, set }

pub type StatesByName { states: Map<Text, FileState> }

pub fn StatesByName.new() -> StatesByName { StatesByName { states: Map() } }

fn StatesByName.get(self, name: Str) -> FileState {
  @states.get(name) else panic("a file is given a state when it's opened")
}

fn StatesByName.set(edit self, name: Str, state: FileState) { @states[name] = state }

pub type GuardedFile { pub readonly file: io.File, name: Text, identity: io.Stat }

// Opens a file that has to be there, and should have this size. Opening it changes nothing.
pub fn GuardedFile.open(folder: io.Folder, name: Str, size: Size) -> GuardedFile {
  claim before io.Folder.open_to_write(_, _, create, _, _) { not create }

  file = folder.open_to_write(name, create: false)
  identity = file.stat()
  FileStates.set(name, :intact(Extent { least: size, most: size }))
  GuardedFile { file, name, identity }
}

fn GuardedFile.extent(self) -> Extent {
  match FileStates.get(@name) {
    :intact(extent) => extent
    :tampered => @fail_tampered()
  }
}

fn GuardedFile.fail_tampered(self) -> never {
  FileStates.set(@name, :tampered)
  fail Tampered { name: @name }
}

pub fn GuardedFile.size(self) -> Size { @extent().least }

// Fails unless the folder has this file as the run left it. Once it's been tampered with, it
// fails for good.
pub fn GuardedFile.check(self, folder: io.Folder) {
  claim if succeeds {
    last io.Folder.stat(within, name) returned some(found)
      and identical(within, folder)
      and name == @name
      and found.is_same_file(@identity)
      and last FileStates.get(@name) returned :intact(extent)
      and extent.least <= found.size <= extent.most
  }

  extent = @extent()
  found = folder.stat(@name) else @fail_tampered()
  if not (found.is_same_file(@identity) and extent.least <= found.size <= extent.most) {
    @fail_tampered()
  }
}

// Once this returns, the bytes survive a power cut. If it fails, nothing more may be added.
pub fn GuardedFile.add(self, folder: io.Folder, bytes: [u8]) {
  claim if succeeds {
    io.File.write_at returned _
      and after io.File.write_at(_, _, _) returned _ { io.File.sync returned _ }
  }

  // The bytes are written once, to this file, and it's this file that is synced.
  claim io.File.write_at.calls.size <= 1
  claim before io.File.write_at(file, _, written) { identical(file, @file) and written == bytes }
  claim before io.File.sync(file) { identical(file, @file) }
  claim never uses files except [files.read, io.File.write_at, io.File.sync]

  size = @size()
  @change(folder, size, size + bytes.size, () => @file.write_at(size, bytes))
}

// Cuts off all but the first `size` bytes, durably.
pub fn GuardedFile.cut_to(self, folder: io.Folder, size: Size) {
  @change(folder, size, size, () => @file.resize(size))
}

// Makes a change that leaves the first `kept` bytes alone, and the file at `size`.
fn GuardedFile.change(self, folder: io.Folder, kept: Size, size: Size, write: fn() fails io.Error) {
  ending = @bytes_before(kept)
  @check(folder)
  FileStates.set(@name, :intact(Extent { least: kept, most: max(size, @size()) }))
  write()

  // If the file was cut just after the check, the write has filled it out with zeros.
  if @bytes_before(kept) != ending { @fail_tampered() }
  FileStates.set(@name, :intact(Extent { least: size, most: size }))
  @file.sync()
}

// Eight bytes hold a frame's checksum, or the end of a line.
fn GuardedFile.bytes_before(self, end: Size) -> List<u8>? {
  count = min(end, 8)
  @file.read_exact(end - count, count)
}
