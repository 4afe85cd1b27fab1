// Keeps a warehouse in a folder. It's all in one file, so a load is saved whole or not at all.
import io
import ./saved_file
import ./warehouse { Warehouse, differs_only_in_spelling }

pub type Unreadable = missing | damaged

fn file_in(folder: Path) -> Path { "{folder}/warehouse.bin" }

pub fn read(folder: Path) -> Warehouse {
  claim before io.read(path, _) { path == file_in(folder) }
  claim if succeeds {
    any io.read(_, _) returned saved {
      saved_file.decode(saved) is some(was) and differs_only_in_spelling(result, was)
    }
  }

  // A load starts afresh if the warehouse is missing, so nothing else may be taken for that.
  claim if fails Unreadable(:missing) { io.read failed io.Error { reason: :missing, .. } }

  saved = io.read(file_in(folder)) catch io.Error { reason: :missing, .. } {
    fail Unreadable.missing
  }

  decoded = saved_file.decode(saved) else fail Unreadable.damaged
  warehouse.renormalised(decoded)
}

// Saves the warehouse if `change` succeeds, and starts a new one if the folder has none. Other runs
// wait their turn, or two of them would hand out the same surrogate.
pub fn update<T, E>(folder: Path, change: fn(edit Warehouse) -> T fails E) -> T {
  claim before read(from) { from == folder and io.Folder.lock returned _ }
  claim before io.save(path, _, _) { path == file_in(folder) }
  claim if succeeds { io.save returned _ }

  io.make_folders(folder)
  _lock = io.Folder.open_to_edit(folder).lock()
  var current = read(folder) catch Unreadable(:missing) { Warehouse() }
  outcome = change(edit current)
  io.save(file_in(folder), saved_file.encode(current))
  outcome
}
