// A file that only this run may change. It notices if anything else shortens, lengthens, removes or
// replaces it, but not if its bytes are overwritten in place.
import io
import tasks

pub data Tampered { name: Text }

pub Tampered is Shown {
  fn text(self) -> Text {
    "{@name} was shortened, lengthened, removed or replaced during the run"
  }
}

// A write that fails may leave the file at any size between the two.
data Extent { least: Size, most: Size }

// The tasks share each file, so its extent is kept here. One that was tampered with has none.
type Extents { by_key: Map<tasks.Notify, Extent> = Map() }

fn Extents.get(self, key: tasks.Notify) -> Extent? { @by_key.get(key) }

fn Extents.set(edit self, key: tasks.Notify, extent: Extent) { @by_key[key] = extent }

fn Extents.forget(edit self, key: tasks.Notify) { _ = @by_key.swap_remove(key) }

pub shared port Expected = Extents { get, set, forget }

default Expected = Extents {}

pub type GuardedFile {
  pub readonly file: io.File,
  name: Text,
  identity: io.Stat,
  key: tasks.Notify,
}

// Opens a file that has to be there, and should have this size. Opening it changes nothing.
pub fn GuardedFile.open(folder: io.Folder, name: Str, size: Size) -> GuardedFile {
  claim before io.Folder.open_to_write(_, _, create, _, _) { not create }

  file = folder.open_to_write(name, create: false)
  (identity, key) = (file.stat(), tasks.Notify.new())
  Expected.set(key, Extent { least: size, most: size })
  GuardedFile { file, name, identity, key }
}

fn GuardedFile.extent(self) -> Extent { Expected.get(@key) else @fail_tampered() }

fn GuardedFile.fail_tampered(self) -> never {
  Expected.forget(@key)
  fail Tampered { name: @name }
}

pub fn GuardedFile.size(self) -> Size { @extent().least }

// Fails unless the folder has this file as the run left it. Once that's so, it fails for good.
pub fn GuardedFile.check(self, folder: io.Folder) {
  claim if succeeds {
    last io.Folder.stat(within, name) returned some(found)
      and identical(within, folder)
      and name == @name
      and found.is_same_file(@identity)
      and last Expected.get(@key) returned some(extent)
      and extent.least <= found.size <= extent.most
  }

  extent = @extent()
  found = folder.stat(@name) else @fail_tampered()
  if not (found.is_same_file(@identity) and extent.least <= found.size <= extent.most) {
    @fail_tampered()
  }
}

// Once this returns, the bytes survive a power cut. If it fails, nothing more may be added.
pub fn GuardedFile.add(self, folder: io.Folder, bytes: [u8]) {
  claim if succeeds {
    io.File.write_at returned _
      and after io.File.write_at(_, _, _) returned _ { io.File.sync returned _ }
  }

  // The bytes are written once, to this file, and it's this file that is synced.
  claim io.File.write_at.calls.size <= 1
  claim before io.File.write_at(file, _, written) { identical(file, @file) and written == bytes }
  claim before io.File.sync(file) { identical(file, @file) }
  claim never uses files except [files.read, io.File.write_at, io.File.sync]

  size = @size()
  @change(folder, size, size + bytes.size, () => @file.write_at(size, bytes))
}

// Cuts off all but the first `size` bytes, durably.
pub fn GuardedFile.cut_to(self, folder: io.Folder, size: Size) {
  @change(folder, size, size, () => @file.resize(size))
}

// Makes a change that leaves the first `kept` bytes alone, and the file at `size`.
fn GuardedFile.change(self, folder: io.Folder, kept: Size, size: Size, write: fn() fails io.Error) {
  ending = @bytes_before(kept)
  @check(folder)
  Expected.set(@key, Extent { least: kept, most: max(size, @size()) })
  write()

  // If the file was cut just after the check, the write has filled it out with zeros.
  if @bytes_before(kept) != ending { @fail_tampered() }
  Expected.set(@key, Extent { least: size, most: size })
  @file.sync()
}

// Eight bytes hold a frame's checksum, or the end of a line.
fn GuardedFile.bytes_before(self, end: Size) -> List<u8>? {
  count = min(end, 8)
  @file.read_exact(end - count, count)
}
