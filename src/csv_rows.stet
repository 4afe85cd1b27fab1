// Reads a CSV file a row at a time, and finds each cell by the name of its column.
import csv
import ./natural_key { NaturalKey }

pub data BadRow { line: Int, problem: Text }

// Returns whether a header with this cell would have this column.
pub fn is_name_of(cell: Str, column: Str) -> Bool { cell.trim().equals_no_case_ascii(column) }

// The rows of a CSV file whose header names each needed column once. `names` has the needed column
// at each position, or none where it's ignored. `csv.named_reader` wouldn't do, because it also
// refuses a repeated name among the columns that are ignored.
pub type Rows { reader: csv.Reader, names: List<Text?> }

pub fn Rows.new(text: Str, columns: [Text]) -> Rows {
  // It takes the header and no other row.
  claim csv.Reader.next.calls.size <= 1

  var rows = Rows { reader: csv.reader(text, ','), names: [] }
  has_header = rows.reader.next() catch e { fail invalid_csv(e) }
  if has_header {
    rows.names =
      rows.reader.row.map(cell => columns.first_where(column => is_name_of(cell, column)))
  }

  for column in columns {
    match rows.names.count(name => name == column) {
      0 => fail rows.bad("the header has no column named {column}")
      1 => {}
      else => fail rows.bad("the header has more than one column named {column}")
    }
  }

  rows
}

pub fn Rows.next(edit self) -> Bool {
  // It passes on each row that the reader finds, and ends only where the file does.
  claim csv.Reader.next.calls.size <= 1
  claim if succeeds { last csv.Reader.next returned has_row and has_row == result }

  has_row = @reader.next() catch e { fail invalid_csv(e) }
  if has_row and @reader.row.size != @names.size {
    fail @bad("a row has a different number of cells than the header")
  }

  has_row
}

// The line on which the current row starts.
pub fn Rows.line(self) -> Int { @reader.line }

// All of the current row's cells, even those in the columns that are ignored.
pub fn Rows.cells(self) -> [Text] { @reader.row }

pub fn Rows.cell(self, column: Str) -> Str {
  from self
  claim any at, name in @names { name == column and @reader.row.get(at) == result }

  at = @names.find_where(name => name == column) else panic("the header has this column")
  @reader.row[at]
}

pub fn Rows.key(self, column: Str) -> NaturalKey {
  claim if succeeds { natural_key.normalise(@cell(column)) == result }

  natural_key.normalise(@cell(column)) else fail @bad("the {column} is blank")
}

pub fn Rows.bad(self, take problem: Text) -> BadRow { BadRow { line: @line(), problem } }

fn invalid_csv(error: csv.ParseError) -> BadRow {
  BadRow { line: error.line, problem: "{error.kind.message()}" }
}
