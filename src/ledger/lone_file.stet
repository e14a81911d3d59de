// Reads a log that has only one of its two files. `wal.read` won't, and opening the log would make
// the other file before it found any damage. So `wal.read` is shown an empty file in its place, and
// finds just what opening would.
import error
import io
import system { At, FileAccess, FileId, OpenFile, OpenMode }
import server/wal

// Returns the batches that opening the log would replay, which is an empty list if it has no file
// at all. It fails as `wal.read` does.
pub fn batches(folder: Path, log_name: Str) -> List<List<u8>> {
  var present = "{log_name}.0", absent = "{log_name}.1", found = List<List<u8>>()
  if not exists(folder, present) { swap(edit present, edit absent) }
  if not exists(folder, present) { return found }

  var disk = EmptyStandIn { absent, present: "{folder}/{present}" }
  var failure: error.Error? = none
  with Disk = edit disk {
    wal.read(folder, log_name, batch => {
      found.push(copy batch)
      true
    }) catch e {
      failure = e
    }
  }

  // A collector makes both files before it changes either, so this shows whether one has started.
  if exists(folder, absent) {
    fail error.new_with_cause(503, "the journal changed while it was being read", :busy)
  }

  if failure is some(e) { fail e }
  found
}

fn exists(folder: Path, name: Str) -> Bool {
  io.exists("{folder}/{name}") catch e { fail e.error() }
}

// The disk, with an empty file at the name `absent`. That file's handle is a second one on
// `present`, since only the real disk can make a handle. Files are only ever opened to read.
type EmptyStandIn { absent: Text, present: Path, handle: FileId? = none }

EmptyStandIn is Disk {
  fn open(edit self, at: At, _mode: OpenMode, access: FileAccess) -> Disk.open {
    // Paths have no `==`, and `wal.read` spells this one itself, so it's known by its ending.
    // That's enough, since this disk serves only that one call. It opens nothing but the log's own
    // files, all in one folder, and no other of their names ends in the same way.
    is_absent = at is :path(path) and "{path}".ends_with(@absent)
    if not is_absent { return Disk.open(at, :read, access) }

    opened = Disk.open(:path(@present), :read, access)
    if opened is :ok(file) { @handle = file.id() }
    opened
  }

  fn size(self, file: OpenFile) -> Disk.size {
    if file.id() == @handle { :ok(0) } else { Disk.size(file) }
  }

  fn read_at(self, file: OpenFile, at: Int, edit into: [u8]) -> Disk.read_at {
    if file.id() == @handle { :ok(0) } else { Disk.read_at(file, at, edit into) }
  }

  forward open_like, open_to_change, open_above, save_target, draft, draft_in_turn, draft_like
  forward create_to_replace, publish, copy_range, read_at_yielding, write_at, sync, sync_yielding
  forward resize, reserve, truncate_and_reopen, stat_file, lock, is_locked, sync_parent, unlink
  forward keep_open, free_space, close, real_path
}
