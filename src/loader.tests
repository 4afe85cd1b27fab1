import system { FakeDisk }
import ./natural_key { NaturalKey }

const header = "sale,date,customer,product,quantity,amount\n"
const north = header + "n1,2027-01-04,Ann,tea,1,3\nn2,2027-01-04,bo,jam,1,4\n"
const south = header + "s1,2027-01-04,BO ,JAM,1,4\ns2,2027-01-04, ann,Tea,1,3\n"

fn disk_with_inputs() -> FakeDisk {
  var disk = FakeDisk.new()
  disk.files["north"] = copy north.bytes
  disk.files["south"] = copy south.bytes
  disk.files["moved"] = concat([header, "n1,2027-01-04,bo,tea,1,3\n"])
  disk.files["customers"] = concat(["customer,name,city,country\nANN,Ann Lee,Leeds,UK\n"])
  disk.files["stubs"] = concat(["customer,name,city,country\ncy,,,\nANN,Ann Lee,Leeds,UK\nBo,,,\n"])
  disk.files["products"] =
    concat(["product,name,brand,category\nJam,Jam,,\nfig,Fig,,\ntea,Tea,,\n"])
  disk
}

with Fs, Disk, FileInfo, FileControl = disk_with_inputs()

// Returns the name in each of the member's versions.
fn names(member: dimension.Member) -> Text {
  dimension.versions_of(member).map(attributes => attributes[0]).join(", ")
}

// Joins each sale to its members.
fn joined(warehouse: Warehouse) -> List<Text> {
  warehouse.sales.map((id, fact) => {
    customer = warehouse.dimensions.customers.member(fact.customer)
    product = warehouse.dimensions.products.member(fact.product)
    "{id} {customer.key} {names(customer)} {product.key}"
  })
}

test "however partitions and a feed race, each sale joins to its one member" {
  feed = Input.feed(:customer, "customers", each(none, 5))
  files: List<Input> = [:partition("north"), :partition("south"), feed]
  batch_size = each(1, 2, 3)
  var warehouse = Warehouse()
  expect simulate(only: [], () => load(edit warehouse, files, batch_size)) == 0
  expect joined(warehouse)
    == ["n1 ann Ann Lee tea", "n2 bo Unknown jam", "s1 bo Unknown jam", "s2 ann Ann Lee tea"]
  expect warehouse.dimensions.customers.members.map(member => names(member)).sorted()
    == ["Ann Lee", "Unknown"]
  expect warehouse.dimensions.products.members.size == 2
}

test "however stubs and sales race, each key gets one placeholder" {
  feed = Input.feed(:customer, "stubs", each(none, 5))
  files: List<Input> = [:partition("north"), :partition("south"), feed]
  batch_size = each(1, 2, 3)
  var warehouse = Warehouse()
  expect simulate(only: [], () => load(edit warehouse, files, batch_size)) == 0
  expect joined(warehouse)
    == ["n1 ann Ann Lee tea", "n2 bo Unknown jam", "s1 bo Unknown jam", "s2 ann Ann Lee tea"]
  expect warehouse.dimensions.customers.members
      .map(member => "{member.key} {member.history.is_complete()}")
      .sorted()
    == ["ann true", "bo false", "cy false"]
}

test "a repeated sale is skipped, and a different one with its id is refused" {
  var warehouse = Warehouse()
  expect load(edit warehouse, [:partition("north"), :partition("north")]) == 2
  expect warehouse.sales.size == 2
  expect load(edit warehouse, [:partition("moved")]) fails BadInput {
    row: BadRow { line: 2, .. },
    ..,
  }
}

test "a worker that fails stops the load, and leaves nobody waiting" {
  files: List<Input> = [:partition("north"), :partition("customers"), :partition("south")]
  var warehouse = Warehouse()
  expect simulate(only: [], () => load(edit warehouse, files)) fails BadInput {
    row: BadRow { line: 1, .. },
    ..,
  }
}

test "a feed fills each of its placeholders, however it's cut into batches" {
  batch_size = each(1, 2, 3, 4)
  var warehouse = Warehouse()
  _ = load(edit warehouse, [:partition("north")])
  _ = load(edit warehouse, [:feed(:product, "products", none)], batch_size)
  expect warehouse.dimensions.products.members.map(member => "{member.key} {names(member)}")
    == ["tea Tea", "jam Jam", "fig Fig"]
}

// Every surrogate that any worker has been given, or has put on a sale.
locked port Sightings = SeenSurrogates { add, is_one_to_one, count }

data Sighting { kind: Kind, key: NaturalKey, surrogate: Surrogate }
type SeenSurrogates { all: List<Sighting> = [] }

fn SeenSurrogates.add(edit self, kind: Kind, key: NaturalKey, surrogate: Surrogate) {
  @all.push(Sighting { kind, key, surrogate })
}

fn SeenSurrogates.count(self) -> Int { @all.size }

fn SeenSurrogates.is_one_to_one(self) -> Bool {
  @all.all(a => @all.all(b => a.kind != b.kind or (a.key == b.key) == (a.surrogate == b.surrogate)))
}

// Carries requests from the workers' mailbox to the owner's.
locked port Tap = mailbox.Mailbox<Request, List<Surrogate>>

// Passes a worker's request on, and records the reply.
fn relay(request: Request) -> List<Surrogate> {
  reply = mailbox.call(Tap, request) catch e { panic("the tap answers every call: {e}") }
  match request {
    :look_up(kind, keys) => for at, key in keys { Sightings.add(kind, key, reply[at]) }
    :apply(kind, rows) => for at, row in rows { Sightings.add(kind, row.key, reply[at]) }
  }

  reply
}

table keys_of_sale(id: Str) -> (Text, Text) {
  "n1" or "s2" => ("ann", "tea")
  else         => ("bo", "jam")
}

// Runs the worker that `load` runs, and records the surrogates on the sales that it returns.
fn watch_worker(file: Input, batch_size: BatchSize) {
  for sale in work_through(file, Dimensions(), batch_size) {
    (customer, product) = keys_of_sale(Text(sale.id))
    Sightings.add(:customer, NaturalKey(customer), sale.fact.customer)
    Sightings.add(:product, NaturalKey(product), sale.fact.product)
  }
}

fn race_workers(files: [Input], batch_size: BatchSize) {
  with Owner = mailbox.new() {
    tasks.cancel_when(
      () => { _ = cores.map(files, file => watch_worker(file, batch_size)) },
      () => mailbox.serve_each(Owner, request => relay(request)),
    )
  }
}

fn serve_behind_tap() {
  with Owner = mailbox.new() {
    tasks.cancel_when(
      () => mailbox.serve_each(Tap, request => mailbox.call(Owner, request) catch e {
        panic("the owner answers every call: {e}")
      }),
      () => { _ = owner.serve(Dimensions()) },
    )
  }
}

test "at every moment of a race, each key has one surrogate of its own"
    with Sightings = SeenSurrogates {}, Tap = mailbox.new() {
  files: List<Input> = [
    :partition("north"),
    :partition("south"),
    :feed(:customer, "customers", none),
    :feed(:product, "products", none),
  ]
  batch_size = each(1, 2)
  always(
    () => Sightings.is_one_to_one(),
    () => simulate(
      only: [],
      () => tasks.cancel_when(() => race_workers(files, batch_size), () => serve_behind_tap()),
    ),
  )

  // Four sales have two keys, each seen in a reply and on the sale. The feeds have four more.
  expect Sightings.count() == 4 * 2 * 2 + 4
}
