with Fs, Disk, FileInfo, FileControl = inputs.disk_with_inputs()

// Returns the name in each of the member's versions.
fn names(member: dimension.Member) -> Text {
  dimension.versions_of(member).map(attributes => attributes[0]).join(", ")
}

// Joins each sale to its members.
fn joined(warehouse: Warehouse) -> List<Text> {
  warehouse.sales.map((id, fact) => {
    customer = warehouse.dimensions.customers.member(fact.customer)
    product = warehouse.dimensions.products.member(fact.product)
    "{id} {customer.key} {names(customer)} {product.key}"
  })
}

test "however partitions and a feed race, each sale joins to its one member" {
  // Both feeds have Ann's real row. The second also has stubs for Bo, and for Cy, who has no sale.
  (name, members) = each(
    ("customers", "ann (Ann Lee), bo waiting (Unknown)"),
    ("stubs", "ann (Ann Lee), bo waiting (Unknown), cy waiting (Unknown)"),
  )
  feed = Input.feed(:customer, "./{name}", each(none, 5))
  files: List<Input> = [:partition("north"), :partition("south"), feed]
  batch_size = each(1, 2, 3)
  var warehouse = Warehouse()
  expect simulate(only: [], () => load(edit warehouse, files, batch_size)) == 0
  expect joined(warehouse) == [
    "ann-1 ann Ann Lee tea",
    "bo-1 bo Unknown jam",
    "bo-2 bo Unknown jam",
    "ann-2 ann Ann Lee tea",
  ]
  customers = warehouse.dimensions.customers.members.map(member => {
    "{member.key}{if member.history.is_complete() { "" } else { " waiting" }} ({names(member)})"
  })

  expect customers.sorted().join(", ") == members
  expect warehouse.dimensions.products.members.size == 2
}

test "a repeated sale is skipped, and a different one with its id is refused" {
  var warehouse = Warehouse()
  expect load(edit warehouse, [:partition("north"), :partition("north")]) == 2
  expect warehouse.sales.size == 2
  expect load(edit warehouse, [:partition("moved")]) fails BadInput {
    row: BadRow { line: 2, .. },
    ..,
  }
}

test "a worker that fails stops the load, and leaves nobody waiting" {
  files: List<Input> = [:partition("north"), :partition("customers"), :partition("south")]
  var warehouse = Warehouse()
  expect simulate(only: [], () => load(edit warehouse, files)) fails BadInput {
    row: BadRow { line: 1, .. },
    ..,
  }
}

test "a feed fills each of its placeholders, however it's cut into batches" {
  batch_size = each(1, 2, 3, 4)
  var warehouse = Warehouse()
  _ = load(edit warehouse, [:partition("north")])
  _ = load(edit warehouse, [:feed(:product, "products", none)], batch_size)
  expect warehouse.dimensions.products.members.map(member => "{member.key} {names(member)}")
    == ["tea Tea", "jam Jam", "fig Fig"]
}
