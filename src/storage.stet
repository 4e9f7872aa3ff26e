// Opens a tray's file and saves it, without overwriting anybody else's changes.
import io
import ./restoration { Restoration }
import ./tray_file

pub type Storage {
  // What we last read or wrote. It's none after a save has failed, which may still have happened.
  saved: Restoration?,
  // The bytes that we've read or written, and that the file may hold now.
  versions: List<List<u8>>,
  // Whether there's been anything to save since the file was opened.
  has_changes: Bool = false,
}

pub data ChangedElsewhere {}

ChangedElsewhere is Shown {
  fn text(self) -> LogLine { "another program has changed the file" }
}

// A file that doesn't exist yet is an empty tray.
pub fn open(path: Path) -> (Restoration, Storage) {
  contents = io.read(path) catch io.Error { reason: :missing, .. } {
    return (Restoration {}, Storage { saved: Restoration {}, versions: [] })
  }

  work = tray_file.decode(contents)
  (work, Storage { saved: work, versions: [contents] })
}

pub fn Storage.holds(self, work: Restoration) -> Bool { @saved is some(saved) and saved == work }

pub fn Storage.save(edit self, path: Path, work: Restoration) {
  if @holds(work) { return }

  contents = tray_file.encode(work).into_bytes()
  (@saved, @has_changes) = (none, true)
  io.update(path, wait: 1s, found => {
    if found is some(bytes) and not @versions.any(version => version == bytes) {
      fail ChangedElsewhere {}
    }

    @versions.retain(version => found is some(bytes) and version == bytes)
    @versions.push(contents)
    contents
  })

  @saved = work
  @versions = [contents]
}

// The last save. The file may have been removed or replaced since the one before, and no later save
// would notice, so this one doesn't trust what we remember.
pub fn Storage.finish(edit self, path: Path, work: Restoration) {
  if @has_changes and not reopens_as(path, work) { @saved = none }
  @save(path, work)
}

fn reopens_as(path: Path, work: Restoration) -> Bool {
  (found, _) = open(path) catch _ { return false }
  found == work
}
