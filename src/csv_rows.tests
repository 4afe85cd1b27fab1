// These read through both kinds of file, so that they test what a load would see.
import ./feeds { first_feed }
import ./owner { FeedRow }
import ./partitions { batches, first_sale, header, read_row }

test "columns are found by name, and other ones are ignored" {
  text =
    "\u{feff}Amount, Quantity,till,PRODUCT,customer,date,sale\r\n3,1,7,tea,ann,2027-01-04,S1\r\n"
  expect first_sale(text) == "S1|2027-01-04|ann|tea|1|3.00"
  expect first_sale("sale,date\n") == "line 1: the header has no column named customer"
  expect first_sale("") == "line 1: the header has no column named sale"
}

test "a header that's malformed or names a needed column twice is refused" {
  expect batches("\"sale,date\n", 1) fails BadRow { line: 1, problem: "a quote isn't closed" }
  expect first_sale("SALE,{header}") == "line 1: the header has more than one column named sale"
}

// An unquoted comma would shift the later cells into other columns.
test "a row with too many cells or too few is refused" {
  row = each("S2,2027-01-04,Lee,Ann,tea,2,9", "S2,2027-01-04,ann,tea,2", " ")
  expect read_row("S1,2027-01-04,ann,tea,2,9\n\n{row}\n")
    == "line 4: a row has a different number of cells than the header"
}

test "an extra column is ignored, even if another has its name" {
  text = "note,sale,date,customer,product,quantity,amount,note\na,S1,2027-01-04,ann,tea,1,3,b\n"
  expect first_sale(text) == "S1|2027-01-04|ann|tea|1|3.00"
}

// With so few names, extra columns often share one.
table ExtraName | text: Str {
  note          | "note"
  note_loud     | " NOTE"
  blank         | ""
  longer        | "customer id"
}

data Extra { name: ExtraName, position: u8, cell: Text }

// Writes a header and a row from (name, cell) pairs, with the extra columns among them.
fn file_with(columns: [(Text, Text)], extras: [Extra]) -> Text {
  var all = copy columns
  for extra in extras {
    all.insert(Int(extra.position) % (all.size + 1), (Text(extra.name.text), extra.cell))
  }

  var text = ""
  csv.add_exact_row(edit text, all.map(column => column.0), ',')
  csv.add_exact_row(edit text, all.map(column => column.1), ',')
  text
}

test "no extra columns change what's read, unless they make the row a header" (
  extras: List<Extra>,
) {
  sale: List<(Text, Text)> = [
    ("sale", "S1"),
    ("date", "2027-01-04"),
    ("customer", "ann"),
    ("product", "tea"),
    ("quantity", "2"),
    ("amount", "3"),
  ]
  expect first_sale(file_with(sale, extras)) == "S1|2027-01-04|ann|tea|2|3.00"

  member: List<(Text, Text)> = [
    ("customer", "c1"),
    ("name", "Ann"),
    ("city", "Leeds"),
    ("country", "UK"),
  ]

  // Generated cells seldom have all four names, so half of the runs add them.
  names = member.map(column => Extra { name: :note, position: 0, cell: column.0 })
  all_extras = if each(false, true) { extras + names } else { extras }
  feed = file_with(member, all_extras)
  cells = all_extras.map(extra => extra.cell.trim_prefix("\u{feff}").trim().lower_ascii())
  if member.all(column => cells.has(column.0)) {
    expect first_feed(feed, :customer) fails BadRow { line: 2, .. }
  } else {
    expect first_feed(feed, :customer)
      == [FeedRow { key: NaturalKey("c1"), attributes: ["Ann", "Leeds", "UK"] }]
  }
}
