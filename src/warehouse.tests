import ./natural_key { NaturalKey }

fn fact(customer: Surrogate) -> Fact {
  date = time.Date.of(2027, 1, 4) else panic("that's a date")
  Fact { date, customer, product: 1, quantity: 2, amount: 9.50 }
}

fn dimensions_with(customers: [Text]) -> Dimensions {
  var dimensions = Dimensions()
  for customer in customers { _ = dimensions.of(:customer).look_up(NaturalKey(customer)) }
  _ = dimensions.of(:product).look_up(NaturalKey("tea"))
  dimensions
}

test "a sale is loaded once, and can't be moved to another customer" {
  var warehouse = Warehouse()
  warehouse.update_dimensions(dimensions_with(["ann", "bo"]))
  expect warehouse.add_sale(SaleId("s1"), fact(1)) == :added
  expect warehouse.add_sale(SaleId("s1"), fact(1)) == :already_loaded
  expect warehouse.add_sale(SaleId("s1"), fact(2)) == :conflicts
  expect warehouse.add_sale(SaleId("s2"), fact(1)) == :added
  expect warehouse.sales.values() == [fact(1), fact(1)]
}
