import time
import ./natural_key { NaturalKey }
import ./warehouse { Amount, Dimensions, Fact, SaleId }

fn printed(warehouse: Warehouse, table: Table) -> Text {
  var text = ""
  write_table(warehouse, table, line => text.add(line.utf8_lossy()))
  text
}

test "the tables of members have a row for each version, and that of sales one for each sale" {
  var dimensions = Dimensions(), loaded = Warehouse()
  customer = dimensions.customers.apply(NaturalKey("c1"), ["Lee, Ann", "Leeds", "UK"])
  loaded.update_dimensions(dimensions)
  _ = dimensions.customers.apply(NaturalKey("c1"), ["Lee, Ann", "York", "UK"])
  _ = dimensions.products.apply(NaturalKey("tea"), ["Tea", "Acme", "Drinks"])
  product = dimensions.products.look_up(NaturalKey("jam"))
  date = time.Date.of(2027, 1, 4) else panic("that's a date")
  loaded.update_dimensions(dimensions)
  _ = loaded.add_sale(SaleId("S,1"), Fact { date, customer, product, quantity: 3, amount: 9.5 })

  expect printed(loaded, :customers).lines() == [
    "surrogate,customer,version,status,name,city,country",
    `1,c1,1,superseded,"Lee, Ann",Leeds,UK`,
    `1,c1,2,complete,"Lee, Ann",York,UK`,
  ]
  expect printed(loaded, :products).lines() == [
    "surrogate,product,version,status,name,brand,category",
    "1,tea,1,complete,Tea,Acme,Drinks",
    "2,jam,1,placeholder,Unknown,Unknown,Unknown",
  ]
  expect printed(loaded, :sales).lines() == [
    "sale,date,customer_surrogate,product_surrogate,quantity,amount",
    `"S,1",2027-01-04,1,2,3,9.50`,
  ]
}

test "a summary tells a fill from a change" {
  var was = Dimension(["Unknown"])
  for key in ["a", "b", "c"] { _ = was.look_up(NaturalKey(Text(key))) }
  _ = was.apply(NaturalKey("d"), ["Leeds"])

  var now = copy was
  for key in ["a", "b", "d", "e", "f", "g"] { _ = now.apply(NaturalKey(Text(key)), ["York"]) }
  expect describe_changes(was, now) == "3 new, 2 filled, 1 changed, 1 placeholder left"
}

test "a summary's large numbers are all written alike" {
  var now = Dimension(["Unknown"])
  for n in 0..1000 { _ = now.look_up(NaturalKey("{n}")) }
  expect describe_changes(Dimension(["Unknown"]), now)
    == "1000 new, 0 filled, 0 changed, 1000 placeholders left"
}

test "a sum is printed as an amount of that size would be" (amount: Amount) {
  expect amount_cell(amount.units) == "{amount}"
}
