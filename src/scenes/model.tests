// Generated series of loads, compared with a simple model in the summary, the five tables and the
// totals. The model calls none of the program's code, so that a slip there can't change both.
import server/scenarios { CommandResult, read_file_bytes, write_file }
import ./tool { customers_header, latefacts, rows, sales_header, summary, with_tool }

// Generated rows use only a few keys, in several spellings, so that they often meet. Customers and
// products use the same ones, so that a mix-up of the two dimensions shows.
table Spelling | text: Str | key: Str {
  ann          | "ann"     | "ann"
  ann_loud     | " ANN"    | "ann"
  bo           | "Bo "     | "bo"
  street       | "Straße"  | "strasse"
  street_loud  | "STRASSE" | "strasse"
}

// A row's three attributes. One set is the defaults, the next three differ from it in one column,
// and the last two are stubs.
table Attributes | cells: Str {
  defaults       | "Unknown,Unknown,Unknown"
  first          | `"Lee, Ann",Unknown,Unknown`
  second         | "Unknown,unknown ,Unknown"
  third          | "Unknown,Unknown,"
  empty          | ",,"
  spaces         | " ,\t,\u{a0}"
}

fn Attributes.is_stub(self) -> Bool { self is :empty | :spaces }

// A sale's date, quantity and amount.
table Terms | date: Str    | measures: Str {
  usual     | "2027-01-04" | "1,2.00"
  earlier   | "2026-12-31" | "2,1.10"
  next_day  | "2027-01-05" | "5,0.99"
  later     | "9999-12-31" | "1,2.00"
  returned  | "2027-01-04" | "-3,2.00"
  refunded  | "2027-01-04" | "1,-0.05"
}

// Most of these dates are next to another, or are the date of a sale.
table AsOf | date: Str {
  third    | "2027-01-03"
  fourth   | "2027-01-04"
  fifth    | "2027-01-05"
  sixth    | "2027-01-06"
  march    | "2027-03-01"
}

data Sale { customer: Spelling, product: Spelling, terms: Terms }

// A row has a new sale, or has the id of the latest one, with the same details or with these.
type SaleRow = new(Sale) | repeat | reuse(Sale)
type Partition = List<SaleRow> where it.size <= 3
type Feed = List<(Spelling, Attributes)> where it.size <= 3

data Load {
  north: Partition,
  south: Partition,
  customers: Feed,
  products: Feed,
  as_of: AsOf? = none,
}

type Loads = List<Load> where it.size <= 4

// Every real row that a member has had, in the order of the loads. A placeholder has none.
type Said = List<(AsOf?, Attributes)>
type Histories = Map<Text, Said>

// `from` is blank for the first version in force, and none for one that's in force on no date.
data Version { from: Text?, attributes: Attributes }

fn versions_of(said: Said) -> List<Version> {
  var versions = List<Version>()
  for (as_of, attributes) in said.sorted_by(row => date_of(row.0)) {
    if versions.last()?.attributes == attributes { continue }
    if as_of is none {
      for edit version in versions { version.from = none }
    }

    versions.push(Version {
      from: if versions.is_empty() { "" } else { date_of(as_of) },
      attributes,
    })
  }

  if versions.is_empty() { [Version { from: "", attributes: :defaults }] } else { versions }
}

fn date_of(as_of: AsOf?) -> Text { as_of?.date else "" }

// A sale's id is its position.
data Model { sales: List<Sale> = [], customers: Histories = Map(), products: Histories = Map() }

fn Sale.joined(self) -> Text {
  "{@terms.date},{@customer.key},{@product.key},{@terms.measures}"
}

// Writes a load's files, and takes them into the model. Returns the summary that the load should
// print, or none if it should be refused.
fn Model.write_load(edit self, load: Load) -> CommandResult? {
  was = copy self
  var repeated = 0, is_refused = false
  for (name, partition) in [("part0", load.north), ("part1", load.south)] {
    var text = Text(sales_header)
    for row in partition {
      sale = match row {
        :new(sale) | :reuse(sale) => sale
        :repeat => @sales.last() else continue
      }

      if row is :new(_) or @sales.is_empty() { @sales.push(sale) } else { repeated += 1 }
      id = @sales.size - 1
      if @sales[id].joined() != sale.joined() { is_refused = true }
      _ = @customers.get_or_insert(sale.customer.key, [])
      _ = @products.get_or_insert(sale.product.key, [])
      text.add(
        "{id},{sale.terms.date},{sale.customer.text},{sale.product.text},{sale.terms.measures}\n"
      )
    }

    write_file(name, text)
  }

  write_feed(edit @customers, "customers", customers_header, load.customers, load.as_of)
  write_feed(edit @products, "products", "product,name,brand,category\n", load.products, load.as_of)
  if is_refused
      or good_rows(load.customers, load.as_of, was.customers) != load.customers
      or good_rows(load.products, load.as_of, was.products) != load.products {
    self = was
    return none
  }

  summary(
    sales: "{@sales.size - was.sales.size} new, {repeated} already loaded",
    customers: changes(was.customers, @customers),
    products: changes(was.products, @products),
  )
}

fn write_feed(edit histories: Histories, name: Str, header: Str, feed: Feed, as_of: AsOf?) {
  var text = Text(header)
  for (member, attributes) in feed {
    text.add("{member.text},{attributes.cells}\n")
    edit said = histories.get_or_insert(member.key, [])
    if not attributes.is_stub() { said.push((as_of, attributes)) }
  }

  write_file(name, text)
}

// Leaves out each row that disagrees with an earlier one, or that clashes with a loaded one.
fn good_rows(feed: Feed, as_of: AsOf?, loaded: Histories) -> Feed {
  feed.filter(((member, attributes)) => {
    said = loaded.get(member.key) else []
    earliest =
      feed.first_where(row => row.0.key == member.key)?.1 else panic("this row has the key")
    if attributes.is_stub() { return earliest.is_stub() }
    earliest == attributes
      and if as_of is none {
        said.all(row => row.0 is none)
      } else {
        said.all(row => row.0 != as_of or row.1 == attributes)
      }
  })
}

fn starts(said: Said) -> List<Text?> { versions_of(said).map(version => version.from) }

fn changes(was: Histories, now: Histories) -> Text {
  filled = was.count((key, history) => history.is_empty() and not now[key].is_empty())
  changed =
    was.count((key, history) => not history.is_empty() and starts(now[key]) != starts(history))
  waiting = now.count((_, history) => history.is_empty()).with_noun("placeholder", "placeholders")
  "{now.size - was.size} new, {filled} filled, {changed} changed, {waiting} left"
}

// A member's rows, without their surrogate.
fn version_rows(key: Str, said: Said) -> List<Text> {
  if said.is_empty() { return ["{key},1,placeholder,Unknown,Unknown,Unknown"] }
  versions = versions_of(said)
  List.filled_by(versions.size, at => {
    status = if at == versions.size - 1 { "complete" } else { "superseded" }
    "{key},{at + 1},{status},{versions[at].attributes.cells}"
  })
}

// `keys` has the key of each surrogate, in order.
fn history_rows(histories: Histories, keys: Map<Text, Text>) -> List<Text> {
  var lines = List<Text>()
  for surrogate, key in keys {
    versions = versions_of(histories[key])
    for at, version in versions {
      from = version.from else continue
      until = versions.get(at + 1)?.from else ""
      lines.push("{surrogate},{key},{at + 1},{from},{until},{version.attributes.cells}")
    }
  }

  lines
}

// Returns the member's key, and the last two of the attributes that were in force on this date.
fn described_on(histories: Histories, key: Str, date: Str) -> List<Text> {
  version = versions_of(histories[key])
      .last_where(each => each.from is some(from) and from[..] <= date)
    else panic("the first version covers all earlier dates")
  [Text(key)] + version.attributes.cells.split(',').map(cell => Text(cell)).last_items(2)
}

const all_fields: List<Text> = [
  "month", "customer", "city", "country", "product", "brand", "category",
]

type Money = Decimal(2)

fn Sale.quantity(self) -> Int { @terms.measures.cut(',').0.to_int() else panic("it's whole") }

fn Sale.amount(self) -> Money {
  Money.read(@terms.measures.cut(',').1 else "") else panic("it's an amount")
}

fn Model.cells_of(self, sale: Sale, fields: Str) -> List<Text> {
  cells = [Text(sale.terms.date[..7])]
    + described_on(@customers, sale.customer.key, sale.terms.date)
    + described_on(@products, sale.product.key, sale.terms.date)
  fields.split(',')
    .map(field => cells[all_fields.find_where(name => name == field) else panic("it's a field")])
}

fn Model.totals(self, fields: Str) -> Text {
  var text = "{fields},sales,quantity,amount,waiting\n"
  for cells in Set.of(@sales.map(sale => @cells_of(sale, fields))).keys().sorted() {
    sales = @sales.filter(sale => @cells_of(sale, fields) == cells)
    quantity = sales.sum(sale => sale.quantity())
    amount = sales.sum(sale => sale.amount())
    waiting = sales.count(
      sale => @customers[sale.customer.key].is_empty() or @products[sale.product.key].is_empty()
    )
    text.add("{cells.join(",")},{sales.size},{quantity},{amount},{waiting}\n")
  }

  text
}

// Compares a dimension with the model's. `keys` has the key of each surrogate that's been shown.
fn check_dimension(table: Str, histories: Histories, edit keys: Map<Text, Text>) {
  shown = rows(table)
  expect shown.map(row => Text(row.cut(',').1 else "")).sorted()
    == histories.map((key, history) => version_rows(key, history)).flatten().sorted()

  for row in shown {
    cells = row.split(',').list()
    expect keys.get_or_insert(cells[0], cells[1]) == cells[1]
  }

  expect keys.keys() == List.filled_by(histories.size, at => "{at + 1}")
  expect Set.of(keys.values()).size == keys.size
}

// Returns the load without the rows that would have it refused.
fn Load.mended(self, model: Model) -> Load {
  Load {
    north: @north.map(row => if row is :reuse(sale) { SaleRow.new(sale) } else { row }),
    south: @south.map(row => if row is :reuse(sale) { SaleRow.new(sale) } else { row }),
    customers: good_rows(@customers, @as_of, model.customers),
    products: good_rows(@products, @as_of, model.products),
    as_of: @as_of,
  }
}

// A load that's refused is mended and run again.
fn check_against_model(loads: [Load]) {
  with_tool(() => {
    var model = Model {}
    var customers = Map<Text, Text>()
    var products = Map<Text, Text>()
    var shown = List<Text>()
    for load in loads {
      var command = "load part0 part1 --customers customers --products products"
      if load.as_of is some(as_of) { command.add(" --as-of {as_of.date}") }
      var expected = model.write_load(load)
      if expected is none {
        saved = read_file_bytes("dw/warehouse.bin")
        expect latefacts(command).exit_code == 1
        expect read_file_bytes("dw/warehouse.bin") == saved
        expected = model.write_load(load.mended(model))
      }

      expect latefacts(command) == expected
      check_dimension("customers", model.customers, edit customers)
      check_dimension("products", model.products, edit products)
      expect rows("customer-history") == history_rows(model.customers, customers)
      expect rows("product-history") == history_rows(model.products, products)
      for fields in ["category,brand,product,country,city,customer,month", "city,category"] {
        expect latefacts("totals --by {fields}").stdout == model.totals(fields)
      }

      // Earlier sales are as they were, and every sale joins to the members that it named.
      sales = rows("sales")
      expect sales.first_items(shown.size) == shown
      shown = sales
      expect shown.map(row => {
        [id, date, customer, product, quantity, amount] =
          row.split(',').list() else panic("a sale has six cells")
        "{id},{date},{customers[customer]},{products[product]},{quantity},{amount}"
      }) == List.filled_by(model.sales.size, id => "{id},{model.sales[id].joined()}")
    }
  })
}

test "any series of loads matches a simple model" (loads: Loads) with scenarios {
  check_against_model(loads)
}

// One dated feed ends a member's undated ones, so the test above seldom has many of those.
test "any series of undated loads matches the model" (loads: Loads) with scenarios {
  check_against_model(loads.map(load => Load { ..load, as_of: none }))
}

// The date and the attributes of each feed in a series, all of which list just one member.
type FeedSeries = List<(AsOf?, Attributes)> where it.size <= 7

// Each load has one row, and they're all for one customer, who has a sale on each date.
test "a member's history matches the model, however its feeds are dated" (series: FeedSeries)
    with scenarios {
  nothing = Load { north: [], south: [], customers: [], products: [] }
  sales = Terms.all.map(terms => SaleRow.new(Sale { customer: :ann, product: :bo, terms }))
  feeds =
    series.map(((as_of, attributes)) => Load { ..nothing, customers: [(:ann, attributes)], as_of })
  check_against_model([Load { ..nothing, north: copy sales[..3], south: copy sales[3..] }] + feeds)
}

// Generated loads seldom take one member through all of these steps.
test "a fill and then a change to any one attribute match the model" with scenarios {
  attributes = each(Attributes.first, :second, :third)
  sale = Sale { customer: :ann, product: :street, terms: :usual }
  nothing = Load { north: [], south: [], customers: [], products: [] }
  check_against_model([
    Load { ..nothing, north: [:new(sale)], south: [:repeat] },
    Load { ..nothing, customers: [(:ann_loud, :defaults)], products: [(:street_loud, attributes)] },
    Load { ..nothing, customers: [(:ann, attributes)], products: [(:street, :defaults)] },
    Load {
      ..nothing,
      north: [:reuse(Sale { ..sale, terms: :refunded })],
      products: [(:bo, :first)],
    },
  ])
}
