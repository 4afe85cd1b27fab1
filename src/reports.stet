// What the program prints: the warehouse's tables and totals as CSV, and the summary of a load.
import csv
import time
import ./dimension { Dimension }
import ./timeline { Day }
import ./totals { Field }
import ./warehouse { Dimensions, Kind, Warehouse }

pub type Table = customers | products | sales | customer_history | product_history

// Passes the table to `add` a line at a time.
pub fn write_table<E>(warehouse: Warehouse, table: Table, add: fn([u8]) fails E) {
  match table {
    :customers => write_members(warehouse.dimensions.customers, :customer, add)
    :products => write_members(warehouse.dimensions.products, :product, add)
    :sales => write_sales(warehouse, add)
    :customer_history => write_history(warehouse.dimensions.customers, :customer, add)
    :product_history => write_history(warehouse.dimensions.products, :product, add)
  }
}

fn write_members<E>(dimension: Dimension, kind: Kind, add: fn([u8]) fails E) {
  header: List<Text> = ["surrogate", kind.name, "version", "status"]
  add(csv_line(header + warehouse.attribute_columns(kind)))
  for surrogate in 1..=dimension.members.size {
    member = dimension.member(surrogate)
    versions = member.history.version_rows(dimension.defaults)
    for version in versions {
      status = status_of(member, is_last: version.number == versions.size)
      cells: List<Text> = ["{surrogate}", "{member.key}", "{version.number}", status]
      add(csv_line(cells + version.attributes))
    }
  }
}

fn status_of(member: dimension.Member, is_last: Bool) -> Str {
  if not is_last { return "superseded" }
  if member.history.is_complete() { "complete" } else { "placeholder" }
}

fn write_history<E>(dimension: Dimension, kind: Kind, add: fn([u8]) fails E) {
  header: List<Text> = ["surrogate", kind.name, "version", "from", "until"]
  add(csv_line(header + warehouse.attribute_columns(kind)))
  for surrogate in 1..=dimension.members.size {
    member = dimension.member(surrogate)
    for version in member.history.version_rows(dimension.defaults) {
      period = version.period else continue
      cells: List<Text> = [
        "{surrogate}",
        "{member.key}",
        "{version.number}",
        date_cell(period.from),
        date_cell(period.until),
      ]
      add(csv_line(cells + version.attributes))
    }
  }
}

fn date_cell(day: Day?) -> Text {
  if day is some(number) { "{time.Date.from_day_number(number)}" } else { "" }
}

fn write_sales<E>(warehouse: Warehouse, add: fn([u8]) fails E) {
  add("sale,date,customer_surrogate,product_surrogate,quantity,amount\n")
  for id, fact in warehouse.sales {
    add(csv_line([
      "{id}",
      "{fact.date}",
      "{fact.customer}",
      "{fact.product}",
      "{fact.quantity}",
      "{fact.amount}",
    ]))
  }
}

// Passes the totals to `add` a line at a time.
pub fn write_totals<E>(warehouse: Warehouse, fields: [Field], add: fn([u8]) fails E) {
  sum_names: List<Text> = ["sales", "quantity", "amount", "waiting"]
  add(csv_line(fields.map(field => Text(field.name)) + sum_names))
  for row in totals.rows(warehouse, fields) {
    sums = row.value
    cells: List<Text> = [
      "{sums.sales}",
      "{sums.quantity}",
      amount_cell(sums.cents),
      "{sums.waiting}",
    ]
    add(csv_line(row.key + cells))
  }
}

// A sum may be too large for an Amount, so it can't be printed as one.
fn amount_cell(cents: i128) -> Text {
  sign = if cents < 0 { "-" } else { "" }
  "{sign}{cents.abs() / 100}.{Int(cents.abs() % 100).zero_pad(2)}"
}

fn csv_line(cells: [Text]) -> Text {
  var line = ""
  csv.add_exact_row(edit line, cells, ',', line_ending: :lf)
  line
}

// Returns the summary of a load, without its last line ending.
pub fn describe_load(was: Dimensions, now: Dimensions, new_sales: Int, repeated: Int) -> Text {
  """
    sales: {new_sales} new, {repeated} already loaded
    customers: {describe_changes(was.customers, now.customers)}
    products: {describe_changes(was.products, now.products)}
    """
}

// Says what a load did to a dimension. It compares before with after, and doesn't count events,
// because whether a member beat its first sale to the owner depends on the race.
fn describe_changes(was: Dimension, now: Dimension) -> Text {
  var filled = 0, changed = 0
  for at, member in was.members {
    before = member.history
    after = now.members[at].history
    if after == before { continue }
    if not before.is_complete() {
      filled += 1
    } else if after.versions_in_force(now.defaults) != before.versions_in_force(was.defaults) {
      changed += 1
    }
  }

  added = now.members.size - was.members.size
  waiting = now.members.count(member => not member.history.is_complete())
  noun = if waiting == 1 { "placeholder" } else { "placeholders" }
  "{added} new, {filled} filled, {changed} changed, {waiting} {noun} left"
}
