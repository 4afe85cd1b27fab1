// Reads the two kinds of CSV file that a load takes: partitions of sales, and dimension feeds.
import csv
import io
import time
import unicode
import ./dimension { Dimension }
import ./history { Refusal }
import ./natural_key { NaturalKey }
import ./owner { FeedRow }
import ./timeline { Attributes, Day }
import ./warehouse { Amount, Kind, SaleId }

pub type Input = partition(Path) | feed(Kind, Path, as_of: Day?)

pub fn Input.path(self) -> Path {
  match self {
    :partition(path) | :feed(_, path, _) => path
  }
}

pub data BadRow { line: Int, problem: Text }
pub data BadInput { file: Path, row: BadRow }

// A file that's still arriving may stop inside its last cell, and only the missing line ending
// shows that. It may also stop inside a letter, so this looks at the bytes before it takes them as
// text.
pub fn read_whole(file: Path) -> Text {
  claim if succeeds { result.is_empty() or result.ends_with("\n") }
  claim if succeeds {
    any io.read(path, _) returned contents { path == file and contents == result.bytes }
  }

  contents = io.read(file)
  if not contents.is_empty() and not contents.ends_with("\n") {
    line = contents.count(byte => byte == '\n') + 1
    fail BadRow { line, problem: "the last line has no line ending, so the file may be cut off" }
  }

  contents.into_text() else fail io.error(file, :not_utf8)
}

// A fact that still names its members by their natural keys.
pub data Sale {
  line: Int,
  id: SaleId,
  date: time.Date,
  customer: NaturalKey,
  product: NaturalKey,
  quantity: Int,
  amount: Amount,
}

const sale_columns: List<Text> = ["sale", "date", "customer", "product", "quantity", "amount"]

// The sales in a partition that haven't been read yet.
pub type Partition { rows: Rows }

pub fn Partition.new(text: Str) -> Partition { Partition { rows: Rows(text, sale_columns) } }

// Returns the next `size` sales in order, or all that are left if that's fewer.
pub fn Partition.next_batch(edit self, size: Size) -> List<Sale> {
  claim if succeeds { result.size == size or Rows.next returned false }
  claim if succeeds {
    every Rows.sale(_) returned sale { result.has(sale) }
  }

  claim if succeeds {
    every sale in result { Rows.sale returned sale }
  }

  // No row is skipped.
  claim never uses csv.Reader.next except [Rows.next]
  claim if succeeds { result.size == Rows.sale.calls.size }
  claim if succeeds {
    result.size == Rows.next.calls.count(call => call.result == true)
  }

  var batch = List<Sale>()
  while batch.size < size and @rows.next() { batch.push(@rows.sale()) }
  batch
}

fn Rows.sale(self) -> Sale {
  claim if succeeds { natural_key.normalise(@cell("customer")) == result.customer }
  claim if succeeds { natural_key.normalise(@cell("product")) == result.product }
  claim if succeeds { unicode.trim(@cell("sale")) == Text(result.id) }
  claim if succeeds { time.Date.read(@cell("date").trim()) == result.date }
  claim if succeeds { @cell("quantity").trim().to_int() == result.quantity }
  claim if succeeds { Amount.read(@cell("amount").trim()) == result.amount }

  id = unicode.trim(@cell("sale"))
  if id.is_empty() { fail @bad("the sale is blank") }
  date = time.Date.read(@cell("date").trim()) else fail @bad("the date isn't like 2027-01-31")
  customer = @key(:customer)
  product = @key(:product)
  quantity = @cell("quantity").trim().to_int() else fail @bad("the quantity isn't a whole number")
  amount = Amount.read(@cell("amount").trim()) else fail @bad("the amount isn't like 12.50")
  Sale { line: @reader.line, id: SaleId(Text(id)), date, customer, product, quantity, amount }
}

// Returns each member that a feed lists, once. A feed says what its members are at one time, so if
// two rows disagree about one, there's no telling which is right. Nor may a real row clash with
// `loaded`.
pub fn read_feed(text: Str, kind: Kind, as_of: Day?, loaded: Dimension) -> List<FeedRow> {
  claim if succeeds {
    every feed_row in result {
      feed_row.as_of == as_of
        and if feed_row.attributes is some(real) {
          loaded.refusal(feed_row.key, real, as_of) is none
        }
    }
  }

  // No row that's all blank is passed on as a real one.
  claim if succeeds {
    every feed_row in result {
      if feed_row.attributes is some(real) { real.any(cell => not natural_key.is_blank(cell)) }
    }
  }

  claim if succeeds { owner.has_each_key_once(result) }
  claim if succeeds {
    every Rows.key(_, _) returned key { result.any(feed_row => feed_row.key == key) }
  }

  // Each row's member is passed on with that row's attributes, so a real row isn't lost to a stub.
  claim if succeeds { Rows.attributes.calls.size == Rows.key.calls.size }
  claim if succeeds {
    every Rows.attributes(row, _) returned attributes {
      result.any(feed_row => {
        natural_key.normalise(row.cell(kind.name)) == feed_row.key
          and feed_row.attributes == attributes
      })
    }
  }

  // No row is skipped.
  claim never uses csv.Reader.next except [Rows.new, Rows.next]
  claim if succeeds {
    Rows.key.calls.size == Rows.next.calls.count(call => call.result == true)
  }

  columns = warehouse.attribute_columns(kind)
  header = [Text(kind.name)] + columns
  var rows = Rows(text, header)
  var feed_rows = List<FeedRow>(), first_rows = Map<NaturalKey, FirstRow>()
  while rows.next() {
    invariant every at, feed_row in feed_rows { first_rows.get(feed_row.key)?.feed_row == at }
    invariant every key, first in first_rows { feed_rows.get(first.feed_row)?.key == key }
    invariant every Rows.key(_, _) returned key { first_rows.has(key) }

    if rows.is_header(header) {
      fail rows.bad("this row is a header, as if two feeds were joined")
    }

    key = rows.key(kind)
    attributes = rows.attributes(columns)
    if first_rows.get(key) is some(first) {
      if feed_rows[first.feed_row].attributes == attributes { continue }
      fail rows.bad("this {kind.name} has other attributes on line {first.line}")
    }

    if attributes is some(real) and loaded.refusal(key, real, as_of) is some(refusal) {
      fail rows.bad("this {kind.name} {problem_of(refusal)}")
    }

    first_rows[key] = FirstRow { line: rows.reader.line, feed_row: feed_rows.size }
    feed_rows.push(FeedRow { key, attributes, as_of })
  }

  feed_rows
}

table problem_of(refusal: Refusal) -> Str {
  :needs_date => "has been in a dated feed, so it needs --as-of"
  :disagrees  => "was already loaded with other attributes for this date"
}

data FirstRow { line: Int, feed_row: Size }

// The rows of a CSV file whose header names each needed column once. It keeps the names itself,
// because `csv.named_reader` also refuses a repeated name among the columns that are ignored.
type Rows { reader: csv.Reader, names: List<Text> }

fn Rows.new(text: Str, columns: [Text]) -> Rows {
  // It takes the header and no other row.
  claim csv.Reader.next.calls.size <= 1

  var rows = Rows { reader: csv.reader(text, ','), names: [] }
  has_header = rows.reader.next() catch e { fail invalid_csv(e) }
  if has_header {
    rows.names = rows.reader.row.map(name => name.trim().lower_ascii())
  }

  for column in columns {
    match rows.names.count(name => name == column) {
      0 => fail rows.bad("the header has no column named {column}")
      1 => {}
      else => fail rows.bad("the header has more than one column named {column}")
    }
  }

  rows
}

fn Rows.next(edit self) -> Bool {
  // It passes on each row that the reader finds, and ends only where the file does.
  claim csv.Reader.next.calls.size <= 1
  claim if succeeds { last csv.Reader.next returned has_row and has_row == result }

  has_row = @reader.next() catch e { fail invalid_csv(e) }
  if has_row and @reader.row.size != @names.size {
    fail @bad("a row has a different number of cells than the header")
  }

  has_row
}

// Returns whether the row names all of these columns, as a header would. One from a file that was
// joined to this one may still have its byte-order mark.
fn Rows.is_header(self, columns: [Text]) -> Bool {
  columns.all(column => {
    @reader.row.any(cell => cell.trim_prefix("\u{feff}").trim().equals_no_case_ascii(column))
  })
}

fn Rows.cell(self, column: Str) -> Str {
  from self
  claim any at, name in @names { name == column and @reader.row.get(at) == result }

  at = @names.find_where(name => name == column) else panic("the header has this column")
  @reader.row[at]
}

fn Rows.key(self, kind: Kind) -> NaturalKey {
  claim if succeeds { natural_key.normalise(@cell(kind.name)) == result }

  natural_key.normalise(@cell(kind.name)) else fail @bad("the {kind.name} is blank")
}

// Returns none if the row is a stub.
fn Rows.attributes(self, columns: [Text]) -> Attributes? {
  claim (result is none) == every column in columns { natural_key.is_blank(@cell(column)) }
  claim if result is some(real) {
    real.size == columns.size and every at, column in columns { real[at] == @cell(column) }
  }

  cells = columns.map(column => Text(@cell(column)))
  if cells.all(cell => natural_key.is_blank(cell)) { none } else { cells }
}

fn Rows.bad(self, take problem: Text) -> BadRow { BadRow { line: @reader.line, problem } }

fn invalid_csv(error: csv.ParseError) -> BadRow {
  BadRow { line: error.line, problem: "{error.kind.message()}" }
}
