// Runs one load in memory. Workers race through the files on all cores, and ask the owner for
// surrogates as they go.
import cores
import tasks
import server/mailbox
import ./dimension { Dimension, Surrogate }
import ./inputs { BadRow, Sale }
import ./owner { Arrival, Owner, Request }
import ./timeline { Day }
import ./warehouse { Dimensions, Fact, Kind, SaleId, Warehouse, keeps_all }

// How many rows a worker sends to the owner in one request.
pub type BatchSize = Size where it > 0

pub type Input = partition(Path) | feed(Kind, Path, as_of: Day?)
pub data BadInput { file: Path, row: BadRow }

// A sale whose natural keys have been replaced by surrogates.
data KeyedSale { line: Int, id: SaleId, fact: Fact }

// Returns how many sales were skipped because they'd been loaded already. After a failure, the
// warehouse may hold part of the load, and mustn't be saved.
pub fn load(edit warehouse: Warehouse, files: [Input], batch_size: BatchSize = 4096) -> Int {
  // With two feeds for one dimension, the order of a member's versions would depend on the race,
  // and neither feed would be checked against the other.
  require Kind.all.all(kind => files.count(file => file is :feed(fed, _, _) and fed == kind) <= 1)

  claim keeps_all(old warehouse, warehouse)

  // Every file is worked through, and each sale in them is loaded, with the surrogates of the keys
  // that its row named.
  claim if succeeds {
    every file in files { work_through(file) returned _ }
  }

  claim if succeeds { is_any_reply_misdelivered() or are_all_loaded(warehouse) }

  // Each row counts once, as new or as skipped, so there's no sale that wasn't in a file.
  claim if succeeds {
    warehouse.sales.size + result == old warehouse.sales.size + inputs.Rows.sale.calls.size
  }

  claim if succeeds {
    every id, _ in warehouse.sales {
      (old warehouse.sales).has(id) or any inputs.Rows.sale(_) returned sale { sale.id == id }
    }
  }

  // Each member in a feed has a surrogate. None with a real row is left as a placeholder, and each
  // such row that's dated is remembered.
  claim if succeeds {
    is_any_reply_misdelivered() or have_all_arrived(warehouse.dimensions)
  }

  (sales_by_file, dimensions) = run_workers(warehouse.dimensions, files, batch_size)

  // allow(slow-guard): checking what became of each member takes one pass for each load.
  warehouse.update_dimensions(dimensions)

  // Sales are added in the order of their files, so that their order doesn't depend on the race.
  var repeated_sales = 0
  spec all = sales_by_file
  spec was = warehouse
  for at, sales in take sales_by_file {
    invariant every done in 0..at {
      every sale in all[done] { warehouse.sales.get(sale.id) == sale.fact }
    }

    invariant warehouse.sales.size + repeated_sales
      == was.sales.size + all[..at].sum(done => done.size)

    repeated_sales += add_sales(edit warehouse, sales, files[at])
  }

  repeated_sales
}

// Returns how many of them had been loaded already.
fn add_sales(edit warehouse: Warehouse, take sales: List<KeyedSale>, file: Input) -> Int {
  claim identical(warehouse.dimensions, old warehouse.dimensions)
  claim every id, fact in old warehouse.sales { warehouse.sales.get(id) == fact }
  claim if succeeds {
    every sale in old sales { warehouse.sales.get(sale.id) == sale.fact }
  }

  claim if succeeds {
    warehouse.sales.size + result == old warehouse.sales.size + (old sales).size
  }

  claim every id, _ in warehouse.sales {
    (old warehouse.sales).has(id) or any sale in old sales { sale.id == id }
  }

  var repeated_sales = 0
  for sale in take sales {
    match warehouse.add_sale(sale.id, sale.fact) {
      :added => {}
      :already_loaded => repeated_sales += 1
      :conflicts => {
        row = BadRow { line: sale.line, problem: "there's already a different sale with this id" }
        fail BadInput { file: file.path(), row }
      }
    }
  }

  repeated_sales
}

fn Input.path(self) -> Path {
  match self {
    :partition(path) | :feed(_, path, _) => path
  }
}

fn run_workers(
  dimensions: Dimensions,
  files: [Input],
  batch_size: BatchSize,
) -> (List<List<KeyedSale>>, Dimensions) {
  claim if succeeds {
    every file in files { work_through(file) returned _ }
  }

  claim if succeeds { is_any_reply_misdelivered() or replies_fit(result.1) }
  claim if succeeds and replies_fit(result.1) {
    every inputs.Rows.sale(_) returned sale {
      any sales in result.0 {
        any keyed in sales { stands_for(keyed, sale, result.1) }
      }
    }
  }

  claim if succeeds {
    every sales in result.0 { were_all_read(sales) }
  }

  claim if succeeds {
    result.0.sum(sales => sales.size) == inputs.Rows.sale.calls.size
  }

  claim if succeeds and replies_fit(result.1) { have_all_arrived(result.1) }

  with Owner = mailbox.new() {
    // The workers have to come first, since only main's own task can start cores. If one of them
    // fails, the others and the owner are canceled.
    tasks.all(
      () => {
        sales_by_file = cores.map(files, file => work_through(file, dimensions, batch_size))
        Owner.close()
        sales_by_file
      },
      () => owner.serve(dimensions),
    )
  }
}

// Returns a partition's sales. A feed has none, and its members go straight to the owner, once
// they've been checked against the dimensions as they were before this load.
fn work_through(file: Input, loaded: Dimensions, batch_size: BatchSize) -> List<KeyedSale> {
  // The file is read to its end, as the kind of file that it was given as.
  claim if succeeds {
    any inputs.read_whole(path) returned text {
      match file {
        :partition(named) => path == named and keyed_sales(text) returned _
        :feed(kind, named, as_of) =>
          path == named and inputs.read_feed(text, kind, as_of) returned _
      }
    }
  }

  claim if succeeds { inputs.Rows.next returned false }
  claim if succeeds {
    were_all_read(result) and result.size == inputs.Rows.sale.calls.size
  }

  claim every dimensions: Dimensions {
    if succeeds and replies_fit(dimensions) { has_all_that_were_read(result, dimensions) }
  }

  claim every dimensions: Dimensions {
    if succeeds and replies_fit(dimensions) { have_all_arrived(dimensions) }
  }

  match file {
    :partition(path) => keyed_sales(inputs.read_whole(path), batch_size)
    :feed(kind, path, as_of) => {
      deliver_feed(inputs.read_whole(path), kind, as_of, loaded.of(kind), batch_size)
      []
    }
  } catch BadRow(row) {
    fail BadInput { file: file.path(), row }
  }
}

fn keyed_sales(text: Str, batch_size: BatchSize) -> List<KeyedSale> {
  claim if succeeds { inputs.Rows.next returned false }
  claim if succeeds {
    were_all_read(result) and result.size == inputs.Rows.sale.calls.size
  }

  claim every dimensions: Dimensions {
    if succeeds and replies_fit(dimensions) { has_all_that_were_read(result, dimensions) }
  }

  var partition = inputs.Partition(text), sales = List<KeyedSale>()
  loop {
    batch = partition.next_batch(batch_size)
    if batch.is_empty() { return sales }
    sales.append(with_surrogates(batch))
  }
}

fn with_surrogates(sales: [Sale]) -> List<KeyedSale> {
  claim if succeeds {
    result.size == sales.size and every at, sale in sales { result[at].id == sale.id }
  }

  claim every dimensions: Dimensions {
    if succeeds and replies_fit(dimensions) {
      every at, sale in sales { stands_for(result[at], sale, dimensions) }
    }
  }

  customers = owner.look_up(:customer, sales.map(sale => sale.customer))
  products = owner.look_up(:product, sales.map(sale => sale.product))
  List.filled_by(sales.size, at => {
    Sale { line, id, date, quantity, amount, .. } = sales[at]
    fact = Fact { date, customer: customers[at], product: products[at], quantity, amount }
    KeyedSale { line, id, fact }
  })
}

fn deliver_feed(text: Str, kind: Kind, as_of: Day?, loaded: Dimension, batch_size: BatchSize) {
  claim every dimensions: Dimensions {
    if succeeds and replies_fit(dimensions) { have_all_arrived(dimensions) }
  }

  arrivals = inputs.read_feed(text, kind, as_of, loaded)
  var delivered = 0
  while delivered < arrivals.size {
    invariant every dimensions: Dimensions {
      if replies_fit(dimensions) {
        every at in 0..delivered { has_arrived(dimensions, kind, arrivals[at]) }
      }
    }

    end = min(delivered + batch_size, arrivals.size)
    _ = owner.deliver(kind, copy arrivals[delivered..end])
    delivered = end
  }
}

// Whether a worker got a reply that the owner never gave to that request. A proof can't follow a
// message from one task to another, so ruling this out is left to the tests of races.
spec fn is_any_reply_misdelivered() -> Bool {
  any mailbox.call<Request, List<Surrogate>>(_, request, _) returned reply {
    every owner.answer(_, asked) returned given { asked != request or given != reply }
  }
}

// A worker never sees the dimensions, so its claims are about any that its replies are true of.
spec fn replies_fit(dimensions: Dimensions) -> Bool {
  every mailbox.call<Request, List<Surrogate>>(_, request, _) returned reply {
    owner.is_true_of(dimensions, request, reply)
  }
}

spec fn are_all_loaded(warehouse: Warehouse) -> Bool {
  every inputs.Rows.sale(_) returned sale {
    warehouse.sales.get(sale.id) is some(fact) and records(fact, sale, warehouse.dimensions)
  }
}

// Whether the fact is the row's, and its surrogates lead to the members that the row named.
spec fn records(fact: Fact, sale: Sale, dimensions: Dimensions) -> Bool {
  opaque

  dimensions.customers.members.get(fact.customer - 1)?.key == sale.customer
    and dimensions.products.members.get(fact.product - 1)?.key == sale.product
    and fact.date == sale.date
    and fact.quantity == sale.quantity
    and fact.amount == sale.amount
}

spec fn stands_for(keyed: KeyedSale, sale: Sale, dimensions: Dimensions) -> Bool {
  keyed.id == sale.id and keyed.line == sale.line and records(keyed.fact, sale, dimensions)
}

spec fn has_all_that_were_read(sales: [KeyedSale], dimensions: Dimensions) -> Bool {
  every inputs.Rows.sale(_) returned sale {
    any keyed in sales { stands_for(keyed, sale, dimensions) }
  }
}

spec fn were_all_read(sales: [KeyedSale]) -> Bool {
  every keyed in sales {
    any inputs.Rows.sale(_) returned sale { sale.id == keyed.id }
  }
}

spec fn have_all_arrived(dimensions: Dimensions) -> Bool {
  every inputs.read_feed(_, kind, _, _) returned arrivals {
    every arrival in arrivals { has_arrived(dimensions, kind, arrival) }
  }
}

spec fn has_arrived(dimensions: Dimensions, kind: Kind, arrival: Arrival) -> Bool {
  opaque

  dimensions.of(kind).surrogates.get(arrival.key) is some(surrogate)
    and owner.is_taken_in(arrival, dimensions.of(kind).members[surrogate - 1].history)
}
