// Reads a feed of customers or products.
import csv
import ./csv_rows { Rows }
import ./dimension { Dimension }
import ./history { Refusal }
import ./natural_key { NaturalKey }
import ./owner { FeedRow }
import ./timeline { Attributes, Day }
import ./warehouse { Kind }

// Returns each member that a feed lists, once. A feed says what its members are at one time, so if
// two rows disagree about one, there's no telling which is right. Nor may a real row clash with
// `loaded`.
pub fn read(text: Str, kind: Kind, as_of: Day?, loaded: Dimension) -> List<FeedRow> {
  claim if succeeds {
    every feed_row in result {
      feed_row.as_of == as_of
        and if feed_row.attributes is some(real) {
          loaded.refusal(feed_row.key, real, as_of) is none
        }
    }
  }

  // No row that's all blank is passed on as a real one.
  claim if succeeds {
    every feed_row in result {
      if feed_row.attributes is some(real) { real.any(cell => not natural_key.is_blank(cell)) }
    }
  }

  claim if succeeds { owner.has_each_key_once(result) }
  claim if succeeds {
    every Rows.key(_, _) returned key { result.any(feed_row => feed_row.key == key) }
  }

  // Each row's member is passed on with that row's attributes, so a real row isn't lost to a stub.
  claim if succeeds { attributes_in.calls.size == Rows.key.calls.size }
  claim if succeeds {
    every attributes_in(row, _) returned attributes {
      result.any(feed_row => {
        natural_key.normalise(row.cell(kind.name)) == feed_row.key
          and feed_row.attributes == attributes
      })
    }
  }

  // No row is skipped.
  claim never uses csv.Reader.next except [Rows.new, Rows.next]
  claim if succeeds {
    Rows.key.calls.size == Rows.next.calls.count(call => call.result == true)
  }

  columns = warehouse.attribute_columns(kind)
  header = [Text(kind.name)] + columns
  var rows = Rows(text, header)
  var feed_rows = List<FeedRow>(), first_rows = Map<NaturalKey, FirstRow>()
  while rows.next() {
    invariant every at, feed_row in feed_rows { first_rows.get(feed_row.key)?.feed_row == at }
    invariant every key, first in first_rows { feed_rows.get(first.feed_row)?.key == key }
    invariant every Rows.key(_, _) returned key { first_rows.has(key) }

    if is_header(rows, header) {
      fail rows.bad("this row is a header, as if two feeds were joined")
    }

    key = rows.key(kind.name)
    attributes = attributes_in(rows, columns)
    if first_rows.get(key) is some(first) {
      if feed_rows[first.feed_row].attributes == attributes { continue }
      fail rows.bad("this {kind.name} has other attributes on line {first.line}")
    }

    if attributes is some(real) and loaded.refusal(key, real, as_of) is some(refusal) {
      fail rows.bad("this {kind.name} {problem_of(refusal)}")
    }

    first_rows[key] = FirstRow { line: rows.line(), feed_row: feed_rows.size }
    feed_rows.push(FeedRow { key, attributes, as_of })
  }

  feed_rows
}

table problem_of(refusal: Refusal) -> Str {
  :needs_date => "has been in a dated feed, so it needs --as-of"
  :disagrees  => "was already loaded with other attributes for this date"
}

data FirstRow { line: Int, feed_row: Size }

// Returns whether the row names all of these columns, as a header would. One from a file that was
// joined to this one may still have its byte-order mark.
fn is_header(row: Rows, columns: [Text]) -> Bool {
  columns.all(column => {
    row.cells().any(cell => csv_rows.is_name_of(cell.trim_prefix("\u{feff}"), column))
  })
}

// Returns none if the row is a stub.
fn attributes_in(row: Rows, columns: [Text]) -> Attributes? {
  claim (result is none) == every column in columns { natural_key.is_blank(row.cell(column)) }
  claim if result is some(real) {
    real.size == columns.size and every at, column in columns { real[at] == row.cell(column) }
  }

  cells = columns.map(column => Text(row.cell(column)))
  if cells.all(cell => natural_key.is_blank(cell)) { none } else { cells }
}
