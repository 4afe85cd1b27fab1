import ./csv_rows { BadRow }

pub fn first_feed(text: Str, kind: Kind) -> List<FeedRow> { read(text, kind, none, Dimension([])) }

test "a feed may repeat a member, but not disagree with itself" {
  feed = "customer,name,city,country\nC1,Ann,Leeds,\n c1,Ann,Leeds,\n"
  expect first_feed(feed, :customer)
    == [FeedRow { key: NaturalKey("c1"), attributes: ["Ann", "Leeds", ""] }]
  expect first_feed(feed + "C1,Ann,York,\n", :customer) fails BadRow {
    line: 4,
    problem: "this customer has other attributes on line 2",
  }

  expect first_feed(feed, :product) fails BadRow {
    line: 1,
    problem: "the header has no column named product",
  }
}

test "a feed is refused at its first bad row, whatever is wrong with later ones" {
  var loaded = Dimension([])
  _ = loaded.apply(NaturalKey("c1"), ["Ann", "Leeds", "UK"], as_of: 5)
  faults = [
    ("c1,Ann,York,UK", "this customer was already loaded with other attributes for this date"),
    ("c2,,,", "this customer has other attributes on line 2"),
    ("customer,name,city,country", "this row is a header, as if two feeds were joined"),
    (" ,Cy,Bath,UK", "the customer is blank"),
  ]
  (first, problem) = each(faults)
  (later, _) = each(faults)
  feed = "customer,name,city,country\nc2,Bo,Hull,UK\n{first}\n{later}\n"
  _ = read(feed, :customer, 5, loaded) catch bad {
    expect bad == BadRow { line: 3, problem }
    return
  }

  panic("the feed is refused")
}

const feed_header = "customer,name,city,country,note\n"

// Returns what's read from a feed with these rows, or what's wrong with it.
fn read_members(rows: Str) -> Text {
  feed = first_feed(feed_header + rows, :customer) catch e { return "line {e.line}: {e.problem}" }

  feed.map(row => "{row.key} {row.attributes?.join("|") else "stub"}").join(", ")
}

test read_members {
  "C7,,,,"                          => "c7 stub"
  "C7,,,,coming soon"               => "c7 stub"
  "C7, \t,\"\r\n\",\u{a0}\u{3000}," => "c7 stub"
  "C7,Ann, ,,"                      => "c7 Ann| |"
  "C7,,Unknown,,"                   => "c7 |Unknown|"
  "C7,,,\u{200b},"                  => "c7 ||\u{200b}"  // Keys don't ignore a zero-width space.
  "C7,,,,\nC8,Bo,,,\n c7 , ,\t,,x"  => "c7 stub, c8 Bo||"
  "C7,,,,\nC7,Ann,,,"               => "line 3: this customer has other attributes on line 2"
  "C7,Ann,,,\nC7,,,,"               => "line 3: this customer has other attributes on line 2"
  " ,,,,"                           => "line 2: the customer is blank"
}

test "a feed's row is a header even if the names are all in ignored columns" {
  feed = "customer,name,city,country,,,,\nc1,Ann,Leeds,UK,country,city,name,customer\n"
  expect first_feed(feed, :customer) fails BadRow { line: 2, .. }
}

// Ways to write a column's name. A header matches only the first four.
type Style = plain | loud | padded | quoted | longer | wide_space

fn Style.cell(self, name: Str) -> Text {
  match self {
    :plain => Text(name)
    :loud => name.upper_ascii()
    :padded => " {name}\t"
    :quoted => "\"{name}\""
    :longer => "{name}s"
    :wide_space => "\u{a0}{name}"
  }
}

data Written { style: Style, position: u8 }

test "a feed's row is refused just if it would do as the header" (cells: [Written; 4]) {
  kind = each(Kind.all)
  names = [Text(kind.name)] + warehouse.attribute_columns(kind)
  var row: List<Text> = ["note"]
  for at, cell in cells {
    row.insert(Int(cell.position) % (row.size + 1), cell.style.cell(names[at]))
  }

  line = "{each("", "\u{feff}")}{row.join(",")}\n"
  joined = "{names.join(",")},note\nk1,a,b,c,\n{line}k2,a,b,c,\n"

  // A mark in front of a quote isn't valid CSV, except at the start of a file.
  if would_do_as_header(line, kind) or line.starts_with("\u{feff}\"") {
    expect first_feed(joined, kind) fails BadRow { line: 3, .. }
  } else {
    expect first_feed(joined, kind).size == 3
  }
}

fn would_do_as_header(line: Str, kind: Kind) -> Bool {
  _ = first_feed(line, kind) catch _ { return false }
  true
}
