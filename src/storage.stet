// Keeps a warehouse in a folder. It's all in one file, so a load is saved whole or not at all.
import file_changes { Snapshot }
import io
import ./saved_file
import ./warehouse { Warehouse, differs_only_in_spelling }

pub type Unreadable = missing | damaged

// The warehouse that an update read is no longer the one at its path.
pub data Changed {}

fn file_in(folder: Path) -> Path { "{folder}/warehouse.bin" }

pub fn read(folder: Path) -> Warehouse { warehouse_in(snapshot_of(folder)) }

fn snapshot_of(folder: Path) -> Snapshot {
  claim before io.read(path, _) { path == file_in(folder) }
  claim if succeeds and result.bytes is some(saved) { io.read returned saved }

  // A load starts afresh if the warehouse is missing, so nothing else may be taken for that.
  claim if succeeds and result.bytes is none { io.read failed io.Error { reason: :missing, .. } }

  file_changes.snapshot(file_in(folder))
}

fn warehouse_in(seen: Snapshot) -> Warehouse {
  claim if succeeds {
    seen.bytes is some(saved)
      and saved_file.decode(saved) is some(was)
      and differs_only_in_spelling(result, was)
  }

  claim if fails Unreadable(:missing) { seen.bytes is none }

  saved = seen.bytes else fail Unreadable.missing
  decoded = saved_file.decode(saved) else fail Unreadable.damaged
  warehouse.renormalised(decoded)
}

// Saves the warehouse if `change` succeeds, and starts a new one if the folder has none. Other runs
// wait their turn, or two of them would hand out the same surrogate. The lock doesn't stop a person
// from switching a link or putting a copy back, so then this fails with `Changed`.
pub fn update<T, E>(folder: Path, change: fn(edit Warehouse) -> T fails E) -> T {
  claim before snapshot_of(from) { from == folder and io.Folder.lock returned _ }
  claim snapshot_of.calls.size <= 1
  claim before warehouse_in(seen) { snapshot_of returned seen }

  // It saves only over the bytes that it read, and only if the path still led to the same folder.
  claim before Snapshot.replace_if_unchanged(seen, path, _, _) {
    path == file_in(folder) and snapshot_of returned seen and last leads_to(folder) returned true
  }

  claim if succeeds { Snapshot.replace_if_unchanged returned _ }

  io.make_folders(folder)
  locked = io.Folder.open_to_edit(folder)
  _lock = locked.lock()
  seen = snapshot_of(folder)
  var current = warehouse_in(seen) catch Unreadable(:missing) { Warehouse() }
  outcome = change(edit current)
  encoded = saved_file.encode(current)
  _ = take current  // This makes room, since the save reads the old file again.

  if not leads_to(folder, locked) { fail Changed {} }
  seen.replace_if_unchanged(file_in(folder), encoded) catch e {
    // A save is :missing or :busy if its folder or its temporary file is removed under it.
    if e.reason is :changed | :missing | :busy { fail Changed {} }
    fail e
  }

  outcome
}

fn leads_to(path: Path, folder: io.Folder) -> Bool {
  io.stat(path) is some(named) and folder.stat() is some(opened) and named.is_same_file(opened)
}
