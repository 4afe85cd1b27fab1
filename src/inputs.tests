const header = "sale,date,customer,product,quantity,amount\n"

fn batches(text: Str, batch_size: Size) -> List<List<Sale>> {
  var partition = Partition(text), all = List<List<Sale>>()
  loop {
    batch = partition.next_batch(batch_size)
    if batch.is_empty() { return all }
    all.push(batch)
  }
}

// Returns the first sale's fields, or what's wrong with the file.
fn first_sale(text: Str) -> Text {
  all = batches(text, 10) catch e { return "line {e.line}: {e.problem}" }
  sale = all[0][0]
  "{sale.id}|{sale.date}|{sale.customer}|{sale.product}|{sale.quantity}|{sale.amount}"
}

fn read_row(row: Str) -> Text { first_sale(header + row) }

test read_row {
  "S1,2027-01-04,Ann,TEA,2,9.5"                  => "S1|2027-01-04|ann|tea|2|9.50"
  ` S1 , 2027-01-04 ," Lee, Bo ",tea, -1 , -4 `  => "S1|2027-01-04|lee, bo|tea|-1|-4.00"
  " ,2027-01-04,ann,tea,2,9.50"                  => "line 2: the sale is blank"
  "S1,2027-02-30,ann,tea,2,9.50"                 => "line 2: the date isn't like 2027-01-31"
  "S1,01/02/2027,ann,tea,2,9.50"                 => "line 2: the date isn't like 2027-01-31"
  "S1,2027-01-04, ,tea,2,9.50"                   => "line 2: the customer is blank"
  "S1,2027-01-04,ann,,2,9.50"                    => "line 2: the product is blank"
  "S1,2027-01-04,ann,tea,1.5,9.50"               => "line 2: the quantity isn't a whole number"
  "S1,2027-01-04,ann,tea,2,9.505"                => "line 2: the amount isn't like 12.50"
  "S1,2027-01-04,ann,tea,2,99999999999999999999" => "line 2: the amount isn't like 12.50"
  "S1,2027-01-04,ann,tea,2,"                     => "line 2: the amount isn't like 12.50"
  "\nS1,2027-01-04,\"ann,tea,2,9.50"             => "line 3: a quote isn't closed"
}

test "columns are found by name, and other ones are ignored" {
  text =
    "\u{feff}Amount, Quantity,till,PRODUCT,customer,date,sale\r\n3,1,7,tea,ann,2027-01-04,S1\r\n"
  expect first_sale(text) == "S1|2027-01-04|ann|tea|1|3.00"
  expect first_sale("sale,date\n") == "line 1: the header has no column named customer"
  expect first_sale("") == "line 1: the header has no column named sale"
}

test "batches hold every sale once, in order" {
  count = each(0..6)
  var text = Text(header)
  for n in 0..count { text.add("{n},2027-01-04,ann,tea,1,1\n") }
  all = batches(text, 2)
  expect all.all(batch => 1 <= batch.size <= 2)
  expect all.flat_map(batch => batch.map(sale => "{sale.id}")) == List.filled_by(count, n => "{n}")
}

fn first_feed(text: Str, kind: Kind) -> List<FeedRow> { read_feed(text, kind, none, Dimension([])) }

test "a feed may repeat a member, but not disagree with itself" {
  feed = "customer,name,city,country\nC1,Ann,Leeds,\n c1,Ann,Leeds,\n"
  expect first_feed(feed, :customer)
    == [FeedRow { key: NaturalKey("c1"), attributes: ["Ann", "Leeds", ""] }]
  expect first_feed(feed + "C1,Ann,York,\n", :customer) fails BadRow {
    line: 4,
    problem: "this customer has other attributes on line 2",
  }

  expect first_feed(feed, :product) fails BadRow {
    line: 1,
    problem: "the header has no column named product",
  }
}

const feed_header = "customer,name,city,country,note\n"

// Returns what's read from a feed with these rows, or what's wrong with it.
fn read_members(rows: Str) -> Text {
  feed = first_feed(feed_header + rows, :customer) catch e { return "line {e.line}: {e.problem}" }

  feed.map(row => "{row.key} {row.attributes?.join("|") else "stub"}").join(", ")
}

test read_members {
  "C7,,,,"                          => "c7 stub"
  "C7,,,,coming soon"               => "c7 stub"
  "C7, \t,\"\r\n\",\u{a0}\u{3000}," => "c7 stub"
  "C7,Ann, ,,"                      => "c7 Ann| |"
  "C7,,Unknown,,"                   => "c7 |Unknown|"
  "C7,,,\u{200b},"                  => "c7 ||\u{200b}"  // Keys don't ignore a zero-width space.
  "C7,,,,\nC8,Bo,,,\n c7 , ,\t,,x"  => "c7 stub, c8 Bo||"
  "C7,,,,\nC7,Ann,,,"               => "line 3: this customer has other attributes on line 2"
  "C7,Ann,,,\nC7,,,,"               => "line 3: this customer has other attributes on line 2"
  " ,,,,"                           => "line 2: the customer is blank"
}

test "a header that's malformed or names a needed column twice is refused" {
  expect batches("\"sale,date\n", 1) fails BadRow { line: 1, problem: "a quote isn't closed" }
  expect first_sale("SALE,{header}") == "line 1: the header has more than one column named sale"
}

// An unquoted comma would shift the later cells into other columns.
test "a row with too many cells or too few is refused" {
  row = each("S2,2027-01-04,Lee,Ann,tea,2,9", "S2,2027-01-04,ann,tea,2", " ")
  expect read_row("S1,2027-01-04,ann,tea,2,9\n\n{row}\n")
    == "line 4: a row has a different number of cells than the header"
}

test "an extra column is ignored, even if another has its name" {
  text = "note,sale,date,customer,product,quantity,amount,note\na,S1,2027-01-04,ann,tea,1,3,b\n"
  expect first_sale(text) == "S1|2027-01-04|ann|tea|1|3.00"
}

// With so few names, extra columns often share one.
table ExtraName | text: Str {
  note          | "note"
  note_loud     | " NOTE"
  blank         | ""
  longer        | "customer id"
}

data Extra { name: ExtraName, position: u8, cell: Text }

// Writes a header and a row from (name, cell) pairs, with the extra columns among them.
fn file_with(columns: [(Text, Text)], extras: [Extra]) -> Text {
  var all = copy columns
  for extra in extras {
    all.insert(Int(extra.position) % (all.size + 1), (Text(extra.name.text), extra.cell))
  }

  var text = ""
  csv.add_exact_row(edit text, all.map(column => column.0), ',')
  csv.add_exact_row(edit text, all.map(column => column.1), ',')
  text
}

test "no extra columns change what's read, unless they make the row a header" (
  extras: List<Extra>,
) {
  sale: List<(Text, Text)> = [
    ("sale", "S1"),
    ("date", "2027-01-04"),
    ("customer", "ann"),
    ("product", "tea"),
    ("quantity", "2"),
    ("amount", "3"),
  ]
  expect first_sale(file_with(sale, extras)) == "S1|2027-01-04|ann|tea|2|3.00"

  member: List<(Text, Text)> = [
    ("customer", "c1"),
    ("name", "Ann"),
    ("city", "Leeds"),
    ("country", "UK"),
  ]
  feed = file_with(member, extras)
  cells = extras.map(extra => extra.cell.trim_prefix("\u{feff}").trim().lower_ascii())
  if member.all(column => cells.has(column.0)) {
    expect first_feed(feed, :customer) fails BadRow { line: 2, .. }
  } else {
    expect first_feed(feed, :customer)
      == [FeedRow { key: NaturalKey("c1"), attributes: ["Ann", "Leeds", "UK"] }]
  }
}

test "a row is a header even if the names are all in ignored columns" {
  feed = "customer,name,city,country,,,,\nc1,Ann,Leeds,UK,country,city,name,customer\n"
  expect first_feed(feed, :customer) fails BadRow { line: 2, .. }
}

// Ways to write a column's name. A header matches only the first four.
type Style = plain | loud | padded | quoted | longer | wide_space

fn Style.cell(self, name: Str) -> Text {
  match self {
    :plain => Text(name)
    :loud => name.upper_ascii()
    :padded => " {name}\t"
    :quoted => "\"{name}\""
    :longer => "{name}s"
    :wide_space => "\u{a0}{name}"
  }
}

data Written { style: Style, position: u8 }

test "a feed's row is refused just if it would do as the header" (cells: [Written; 4]) {
  kind = each(Kind.all)
  names = [Text(kind.name)] + warehouse.attribute_columns(kind)
  var row: List<Text> = ["note"]
  for at, cell in cells {
    row.insert(Int(cell.position) % (row.size + 1), cell.style.cell(names[at]))
  }

  line = "{each("", "\u{feff}")}{row.join(",")}\n"
  joined = "{names.join(",")},note\nk1,a,b,c,\n{line}k2,a,b,c,\n"

  // A mark in front of a quote isn't valid CSV, except at the start of a file.
  if is_header(line, kind) or line.starts_with("\u{feff}\"") {
    expect first_feed(joined, kind) fails BadRow { line: 3, .. }
  } else {
    expect first_feed(joined, kind).size == 3
  }
}

fn is_header(line: Str, kind: Kind) -> Bool {
  _ = first_feed(line, kind) catch _ { return false }
  true
}
