pub const header = "sale,date,customer,product,quantity,amount\n"

pub fn batches(text: Str, batch_size: Size) -> List<List<SaleRow>> {
  var partition = Partition(text), all = List<List<SaleRow>>()
  loop {
    batch = partition.next_batch(batch_size)
    if batch.is_empty() { return all }
    all.push(batch)
  }
}

// Returns the first sale's fields, or what's wrong with the file.
pub fn first_sale(text: Str) -> Text {
  all = batches(text, 10) catch e { return "line {e.line}: {e.problem}" }
  sale = all[0][0]
  "{sale.id}|{sale.date}|{sale.customer}|{sale.product}|{sale.quantity}|{sale.amount}"
}

pub fn read_row(row: Str) -> Text { first_sale(header + row) }

test read_row {
  "S1,2027-01-04,Ann,TEA,2,9.5"                  => "S1|2027-01-04|ann|tea|2|9.50"
  ` S1 , 2027-01-04 ," Lee, Bo ",tea, -1 , -4 `  => "S1|2027-01-04|lee, bo|tea|-1|-4.00"
  " ,2027-01-04,ann,tea,2,9.50"                  => "line 2: the sale is blank"
  "S1,2027-02-30,ann,tea,2,9.50"                 => "line 2: the date isn't like 2027-01-31"
  "S1,01/02/2027,ann,tea,2,9.50"                 => "line 2: the date isn't like 2027-01-31"
  "S1,2027-01-04, ,tea,2,9.50"                   => "line 2: the customer is blank"
  "S1,2027-01-04,ann,,2,9.50"                    => "line 2: the product is blank"
  "S1,2027-01-04,ann,tea,1.5,9.50"               => "line 2: the quantity isn't a whole number"
  "S1,2027-01-04,ann,tea,2,9.505"                => "line 2: the amount isn't like 12.50"
  "S1,2027-01-04,ann,tea,2,99999999999999999999" => "line 2: the amount isn't like 12.50"
  "S1,2027-01-04,ann,tea,2,"                     => "line 2: the amount isn't like 12.50"
  "\nS1,2027-01-04,\"ann,tea,2,9.50"             => "line 3: a quote isn't closed"
}

test "batches hold every sale once, in order" {
  count = each(0..6)
  var text = Text(header)
  for n in 0..count { text.add("{n},2027-01-04,ann,tea,1,1\n") }
  all = batches(text, 2)
  expect all.all(batch => 1 <= batch.size <= 2)
  expect all.flat_map(batch => batch.map(sale => "{sale.id}")) == List.filled_by(count, n => "{n}")
}
