import cores
import tasks
import ./natural_key { NaturalKey }
import ./owner { Owner }

with Fs, Disk, FileInfo, FileControl = inputs.disk_with_inputs()

// Every surrogate that any worker has been given, or has put on a sale.
locked port Sightings = SeenSurrogates { add, is_one_to_one, count }

data Sighting { kind: Kind, key: NaturalKey, surrogate: Surrogate }
type SeenSurrogates { all: List<Sighting> = [] }

fn SeenSurrogates.add(edit self, kind: Kind, key: NaturalKey, surrogate: Surrogate) {
  @all.push(Sighting { kind, key, surrogate })
}

fn SeenSurrogates.count(self) -> Int { @all.size }

fn SeenSurrogates.is_one_to_one(self) -> Bool {
  @all.all(a => @all.all(b => a.kind != b.kind or (a.key == b.key) == (a.surrogate == b.surrogate)))
}

// Carries requests from the workers' mailbox to the owner's.
locked port Tap = mailbox.Mailbox<Request, List<Surrogate>>

// Passes a worker's request on, and records the reply.
fn relay(request: Request) -> List<Surrogate> {
  reply = mailbox.call(Tap, request) catch e { panic("the tap answers every call: {e}") }
  match request {
    :look_up(kind, keys) => for at, key in keys { Sightings.add(kind, key, reply[at]) }
    :apply(kind, rows) => for at, row in rows { Sightings.add(kind, row.key, reply[at]) }
  }

  reply
}

table keys_of_sale(id: Str) -> (Text, Text) {
  "ann-1" or "ann-2" => ("ann", "tea")
  else               => ("bo", "jam")
}

// Runs the worker that `load` runs, and records the surrogates on the sales that it returns.
fn watch_worker(file: Input, batch_size: BatchSize) {
  for sale in work_through(file, Dimensions(), batch_size) {
    (customer, product) = keys_of_sale(Text(sale.id))
    Sightings.add(:customer, NaturalKey(customer), sale.fact.customer)
    Sightings.add(:product, NaturalKey(product), sale.fact.product)
  }
}

fn race_workers(files: [Input], batch_size: BatchSize) {
  with Owner = mailbox.new() {
    tasks.cancel_when(
      () => { _ = cores.map(files, file => watch_worker(file, batch_size)) },
      () => mailbox.serve_each(Owner, request => relay(request)),
    )
  }
}

fn serve_behind_tap() {
  with Owner = mailbox.new() {
    tasks.cancel_when(
      () => mailbox.serve_each(Tap, request => mailbox.call(Owner, request) catch e {
        panic("the owner answers every call: {e}")
      }),
      () => { _ = owner.serve(Dimensions()) },
    )
  }
}

test "at every moment of a race, each key has one surrogate of its own"
    with Sightings = SeenSurrogates {}, Tap = mailbox.new() {
  files: List<Input> = [
    :partition("north"),
    :partition("south"),
    :feed(:customer, "customers", none),
    :feed(:product, "products", none),
  ]
  batch_size = each(1, 2)
  always(
    () => Sightings.is_one_to_one(),
    () => simulate(
      only: [],
      () => tasks.cancel_when(() => race_workers(files, batch_size), () => serve_behind_tap()),
    ),
  )

  // Four sales have two keys, each seen in a reply and on the sale. The feeds have four more.
  expect Sightings.count() == 4 * 2 * 2 + 4
}
