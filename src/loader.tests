import system { FakeDisk }
import ./owner { Arrival }

const header = "sale,date,customer,product,quantity,amount\n"
const north = header + "n1,2027-01-04,Ann,tea,1,3\nn2,2027-01-04,bo,jam,1,4\n"
const south = header + "s1,2027-01-04,BO ,JAM,1,4\ns2,2027-01-04, ann,Tea,1,3\n"

fn disk_with_inputs() -> FakeDisk {
  var disk = FakeDisk.new()
  disk.files["north"] = copy north.bytes
  disk.files["south"] = copy south.bytes
  disk.files["moved"] = concat([header, "n1,2027-01-04,bo,tea,1,3\n"])
  disk.files["customers"] = concat(["customer,name,city,country\nANN,Ann Lee,Leeds,UK\n"])
  disk
}

with Fs, Disk, FileInfo, FileControl = disk_with_inputs()

// Joins each sale to its members.
fn joined(warehouse: Warehouse) -> List<Text> {
  warehouse.sales.map((id, fact) => {
    customer = warehouse.dimensions.customers.members[fact.customer - 1]
    product = warehouse.dimensions.products.members[fact.product - 1]
    "{id} {customer.key} {customer.attributes[0]} {product.key}"
  })
}

test "however partitions and a feed race, each sale joins to its one member" {
  files: List<Input> = [:partition("north"), :partition("south"), :feed(:customer, "customers")]
  var warehouse = Warehouse()
  expect simulate(only: [], () => load(edit warehouse, files)) == 0
  expect joined(warehouse)
    == ["n1 ann Ann Lee tea", "n2 bo Unknown jam", "s1 bo Unknown jam", "s2 ann Ann Lee tea"]
  expect warehouse.dimensions.customers.members.map(member => member.earlier.size) == [0, 0]
  expect warehouse.dimensions.products.members.size == 2
}

test "a repeated sale is skipped, and a different one with its id is refused" {
  var warehouse = Warehouse()
  expect load(edit warehouse, [:partition("north"), :partition("north")]) == 2
  expect warehouse.sales.size == 2
  expect load(edit warehouse, [:partition("moved")]) fails BadInput {
    row: BadRow { line: 2, .. },
    ..,
  }
}

test "a worker that fails stops the load, and leaves nobody waiting" {
  files: List<Input> = [:partition("north"), :partition("customers"), :partition("south")]
  var warehouse = Warehouse()
  expect simulate(only: [], () => load(edit warehouse, files)) fails BadInput {
    row: BadRow { line: 1, .. },
    ..,
  }
}

// Every pair of a customer's key and a surrogate that any worker has been given.
locked port Sightings = SeenPairs { add, is_one_to_one, count }

type SeenPairs { pairs: List<(NaturalKey, Surrogate)> = [] }

fn SeenPairs.add(edit self, key: NaturalKey, surrogate: Surrogate) { @pairs.push((key, surrogate)) }

fn SeenPairs.count(self) -> Int { @pairs.size }

fn SeenPairs.is_one_to_one(self) -> Bool {
  @pairs.all(a => @pairs.all(b => (a.0 == b.0) == (a.1 == b.1)))
}

// Works as `work_through` does, but a row at a time, and records each surrogate as it comes.
fn work_in_view(file: Input) {
  text = io.read_text(file.path())
  match file {
    :partition(_) => for sale in inputs.Partition(text).next_batch(9) {
      Sightings.add(sale.customer, with_surrogates([sale])[0].fact.customer)
    }
    :feed(kind, _) => for arrival in inputs.read_feed(text, kind) {
      Sightings.add(arrival.key, owner.deliver(kind, [arrival])[0])
    }
  }
}

test "at every moment of a race, each key has one surrogate of its own"
    with Sightings = SeenPairs {}, Owner = mailbox.new() {
  files: List<Input> = [:partition("north"), :partition("south"), :feed(:customer, "customers")]
  always(
    () => Sightings.is_one_to_one(),
    () => simulate(
      only: [],
      () => tasks.cancel_when(
        () => { _ = cores.map(files, file => work_in_view(file)) },
        () => { _ = owner.serve(Dimensions()) },
      ),
    ),
  )
  expect Sightings.count() == 5
}
