// The files that a load takes, and the rule that each of them has to be whole.
import io
import ./csv_rows { BadRow }
import ./timeline { Day }
import ./warehouse { Kind }

pub type Input = partition(Path) | feed(Kind, Path, as_of: Day?)

pub fn Input.path(self) -> Path {
  match self {
    :partition(path) | :feed(_, path, _) => path
  }
}

pub data BadInput { file: Path, row: BadRow }

// A file that's still arriving may stop inside its last cell, and only the missing line ending
// shows that. It may also stop inside a letter, so this looks at the bytes before it takes them as
// text.
pub fn read_whole(file: Path) -> Text {
  claim if succeeds { result.is_empty() or result.ends_with("\n") }
  claim if succeeds {
    any io.read(path, _) returned contents { path == file and contents == result.bytes }
  }

  contents = io.read(file)
  if not contents.is_empty() and not contents.ends_with("\n") {
    line = contents.count(byte => byte == '\n') + 1
    fail BadRow { line, problem: "the last line has no line ending, so the file may be cut off" }
  }

  contents.into_text() else fail io.error(file, :not_utf8)
}
