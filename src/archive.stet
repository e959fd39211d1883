// The folder that a playback fills. packets.bin has the frames, in the order that they arrived.
import io
import json
import ./catalog { Catalog }
import ./packets { Packet }

pub type Archive { folder: Path, frames: io.File }

fn catalog_path(folder: Path) -> Path { "{folder}/catalog.json" }

// Fails if the folder has an earlier playback's packets or catalog, which may be the only copy.
pub fn Archive.create(folder: Path) -> Archive {
  io.make_folders(folder)
  if io.exists(catalog_path(folder)) { fail io.error(catalog_path(folder), :exists) }

  path: Path = "{folder}/packets.bin"
  frames = io.create_new(path, replacing: none)
  io.sync_parent(path)
  Archive { folder, frames }
}

// Once this returns, the packets survive a power cut. If it fails, the file may end in part of a
// frame, so nothing more may be stored.
pub fn Archive.store(self, batch: [Packet]) {
  claim if succeeds {
    io.File.add returned _ and after io.File.add(_, _) returned _ { io.File.sync returned _ }
  }

  // The batch's frames are written once, to the archive's file, and it's that file that is synced.
  claim io.File.add.calls.size <= 1
  claim before io.File.add(file, bytes) {
    identical(file, @frames) and bytes == batch.flat_map(packet => packet.frame())
  }

  claim before io.File.sync(file) { identical(file, @frames) }
  claim never uses files except [io.File.add, io.File.sync]

  @frames.add(batch.flat_map(packet => packet.frame()))
  @frames.sync()
}

pub fn Archive.save_catalog(self, catalog: Catalog) {
  claim before io.save(path, text, _) {
    path == catalog_path(@folder) and json.means(text, catalog)
  }

  claim if succeeds { io.save returned _ }

  io.save(catalog_path(@folder), json.pretty(json.encode(catalog)) + "\n")
}
