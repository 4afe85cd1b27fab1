// Reads a feed of customers or products.
import csv
import ./csv_rows { Rows }
import ./dimension { Dimension }
import ./natural_key { NaturalKey }
import ./owner { FeedRow }
import ./timeline { Attributes, Day }
import ./warehouse { Kind }

// Returns one row for each member that a feed lists, in the feed's order. None of them clashes with
// `loaded`.
pub fn read(text: Str, kind: Kind, as_of: Day?, loaded: Dimension) -> List<FeedRow> {
  claim if succeeds {
    every row in result {
      row.as_of == as_of
        and if row.attributes is some(real) { loaded.refusal(row.key, real, as_of) is none }
    }
  }

  // No row that's all blank is passed on as a real one.
  claim if succeeds {
    every row in result {
      if row.attributes is some(real) { real.any(cell => not natural_key.is_blank(cell)) }
    }
  }

  claim if succeeds { owner.has_each_key_once(result) }
  claim if succeeds {
    every Rows.key(_, _) returned key { result.any(row => row.key == key) }
  }

  // Each row's member is passed on with that row's attributes, so a real row isn't lost to a stub.
  claim if succeeds { attributes_in.calls.size == Rows.key.calls.size }
  claim if succeeds {
    every attributes_in(source, _) returned attributes {
      result.any(row => {
        natural_key.normalise(source.cell(kind.name)) == row.key and row.attributes == attributes
      })
    }
  }

  // No row is skipped.
  claim never uses csv.Reader.next except [Rows.new, Rows.next]
  claim if succeeds {
    Rows.key.calls.size == Rows.next.calls.count(call => call.result == true)
  }

  header = [Text(kind.name)] + warehouse.attribute_columns(kind)
  var rows = Rows(text, header), listings = Map<NaturalKey, Listing>()
  while rows.next() {
    invariant every key, listing in listings {
      if listing.attributes is some(real) {
        loaded.refusal(key, real, as_of) is none
          and real.any(cell => not natural_key.is_blank(cell))
      }
    }

    invariant every Rows.key(_, _) returned key { listings.has(key) }
    invariant every attributes_in(source, _) returned attributes {
      natural_key.normalise(source.cell(kind.name)) is some(key)
        and listings.get(key) is some(listing)
        and listing.attributes == attributes
    }

    row = feed_row_in(rows, header, as_of)
    earlier: read Listing? = listings.get(row.key)
    if clash_of(row, earlier, loaded) is some(clash) { fail rows.bad("this {kind.name} {clash}") }
    if earlier is none {
      listings[row.key] = Listing { line: rows.line(), attributes: row.attributes }
    }
  }

  into_rows(listings, as_of)
}

// The first row that a feed has for a member.
data Listing { line: Int, attributes: Attributes? }

// The listings are moved and not copied, since a feed may have millions.
fn into_rows(take listings: Map<NaturalKey, Listing>, as_of: Day?) -> List<FeedRow> {
  claim owner.has_each_key_once(result)
  claim every row in result {
    row.as_of == as_of
      and (old listings).get(row.key) is some(listing)
      and listing.attributes == row.attributes
  }

  claim every key, _ in old listings { result.any(row => row.key == key) }

  var rows = List<FeedRow>()
  rows.reserve(listings.size)
  for key, listing in take listings {
    rows.push(FeedRow { key, attributes: listing.attributes, as_of })
  }

  rows
}

// Says how a row clashes with its member's earlier one in this feed, or else with what's loaded. A
// feed says what its members are at one time, so if two rows disagree, there's no telling which is
// right.
fn clash_of(row: FeedRow, earlier: read Listing?, loaded: Dimension) -> Text? {
  if earlier is some(first) {
    if first.attributes == row.attributes { return none }
    return "has other attributes on line {first.line}"
  }

  real = try row.attributes
  match try loaded.refusal(row.key, real, row.as_of) {
    :needs_date => "has been in a dated feed, so it needs --as-of"
    :disagrees => "was already loaded with other attributes for this date"
  }
}

// `header` has the key's column, and then those of the attributes.
fn feed_row_in(row: Rows, header: [Text], as_of: Day?) -> FeedRow {
  if is_header(row, header) {
    fail row.bad("this row is a header, as if two feeds were joined")
  }

  FeedRow { key: row.key(header[0]), attributes: attributes_in(row, header[1..]), as_of }
}

// Returns whether the row names all of these columns, as a header would. One from a file that was
// joined to this one may still have its byte-order mark.
fn is_header(row: Rows, columns: [Text]) -> Bool {
  columns.all(column => {
    row.cells().any(cell => csv_rows.is_name_of(cell.trim_prefix("\u{feff}"), column))
  })
}

// Returns none if the row is a stub.
fn attributes_in(row: Rows, columns: [Text]) -> Attributes? {
  claim (result is none) == every column in columns { natural_key.is_blank(row.cell(column)) }
  claim if result is some(real) {
    real.size == columns.size and every at, column in columns { real[at] == row.cell(column) }
  }

  if columns.all(column => natural_key.is_blank(row.cell(column))) { return none }
  columns.map(column => Text(row.cell(column)))
}
