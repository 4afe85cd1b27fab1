// Reads the sales in a partition.
import csv
import time
import unicode
import ./csv_rows { Rows }
import ./natural_key { NaturalKey }
import ./warehouse { Amount, SaleId }

// A fact that still names its members by their natural keys.
pub data SaleRow {
  line: Int,
  id: SaleId,
  date: time.Date,
  customer: NaturalKey,
  product: NaturalKey,
  quantity: Int,
  amount: Amount,
}

const sale_columns: List<Text> = ["sale", "date", "customer", "product", "quantity", "amount"]

// The sales in a partition that haven't been read yet.
pub type Partition { rows: Rows }

pub fn Partition.new(text: Str) -> Partition { Partition { rows: Rows(text, sale_columns) } }

// Returns the next `size` sales in order, or all that are left if that's fewer.
pub fn Partition.next_batch(edit self, size: Size) -> List<SaleRow> {
  claim if succeeds { result.size == size or Rows.next returned false }
  claim if succeeds {
    every sale_in(_) returned sale { result.has(sale) }
  }

  claim if succeeds {
    every sale in result { sale_in returned sale }
  }

  // No row is skipped.
  claim never uses csv.Reader.next except [Rows.next]
  claim if succeeds { result.size == sale_in.calls.size }
  claim if succeeds {
    result.size == Rows.next.calls.count(call => call.result == true)
  }

  var batch = List<SaleRow>()
  while batch.size < size and @rows.next() { batch.push(sale_in(@rows)) }
  batch
}

fn sale_in(row: Rows) -> SaleRow {
  claim if succeeds {
    natural_key.normalise(row.cell("customer")) == result.customer
  }

  claim if succeeds { natural_key.normalise(row.cell("product")) == result.product }
  claim if succeeds { unicode.trim(row.cell("sale")) == Text(result.id) }
  claim if succeeds { time.Date.read(row.cell("date").trim()) == result.date }
  claim if succeeds { row.cell("quantity").trim().to_int() == result.quantity }
  claim if succeeds { Amount.read(row.cell("amount").trim()) == result.amount }

  id = unicode.trim(row.cell("sale"))
  if id.is_empty() { fail row.bad("the sale is blank") }
  date = time.Date.read(row.cell("date").trim()) else fail row.bad("the date isn't like 2027-01-31")
  customer = row.key("customer")
  product = row.key("product")
  quantity =
    row.cell("quantity").trim().to_int() else fail row.bad("the quantity isn't a whole number")
  amount = Amount.read(row.cell("amount").trim()) else fail row.bad("the amount isn't like 12.50")
  SaleRow { line: row.line(), id: SaleId(Text(id)), date, customer, product, quantity, amount }
}
