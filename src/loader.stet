// Runs one load in memory. It races a worker for each file against the owner, on all cores, and
// then adds what they found to the warehouse.
import cores
import tasks
import server/mailbox
import ./csv_rows { BadRow }
import ./dimension { Surrogate }
import ./inputs { BadInput, Input }
import ./owner { Owner, Request }
import ./partitions
import ./warehouse { Dimensions, Kind, Warehouse, keeps_all }
import ./worker {
  BatchSize, KeyedSale, invents_no_sale, loses_no_feed_row, records, replies_fit, stands_for,
  work_through,
}

// Returns how many sales were skipped because they'd been loaded already. After a failure, the
// warehouse may hold part of the load, and mustn't be saved.
pub fn load(edit warehouse: Warehouse, files: [Input], batch_size: BatchSize = 4096) -> Int {
  // With two feeds for one dimension, the order of a member's versions would depend on the race,
  // and neither feed would be checked against the other.
  require Kind.all.all(kind => files.count(file => file is :feed(fed, _, _) and fed == kind) <= 1)

  claim keeps_all(old warehouse, warehouse)

  // Every file is worked through, and each sale in them is loaded, with the surrogates of the keys
  // that its row named.
  claim if succeeds {
    every file in files { work_through(file) returned _ }
  }

  claim if succeeds { is_any_reply_misdelivered() or stores_every_sale(warehouse) }

  // Each row counts once, as new or as skipped, so there's no sale that wasn't in a file.
  claim if succeeds {
    warehouse.sales.size + result == old warehouse.sales.size + partitions.sale_in.calls.size
  }

  claim if succeeds {
    every id, _ in warehouse.sales {
      (old warehouse.sales).has(id) or any partitions.sale_in(_) returned sale { sale.id == id }
    }
  }

  // Each member in a feed has a surrogate. None with a real row is left as a placeholder, and each
  // such row that's dated is remembered.
  claim if succeeds {
    is_any_reply_misdelivered() or loses_no_feed_row(warehouse.dimensions)
  }

  (sales_by_file, dimensions) = run_workers(warehouse.dimensions, files, batch_size)

  // allow(slow-guard): checking what became of each member takes one pass for each load.
  warehouse.update_dimensions(dimensions)

  // Sales are added in the order of their files, so that their order doesn't depend on the race.
  var repeated_sales = 0
  spec all = sales_by_file
  spec was = warehouse
  for at, sales in take sales_by_file {
    invariant every done in 0..at {
      every sale in all[done] { warehouse.sales.get(sale.id) == sale.fact }
    }

    invariant warehouse.sales.size + repeated_sales
      == was.sales.size + all[..at].sum(done => done.size)

    repeated_sales += add_sales(edit warehouse, sales, files[at])
  }

  repeated_sales
}

// Returns how many of them had been loaded already.
fn add_sales(edit warehouse: Warehouse, take sales: List<KeyedSale>, file: Input) -> Int {
  claim identical(warehouse.dimensions, old warehouse.dimensions)
  claim every id, fact in old warehouse.sales { warehouse.sales.get(id) == fact }
  claim if succeeds {
    every sale in old sales { warehouse.sales.get(sale.id) == sale.fact }
  }

  claim if succeeds {
    warehouse.sales.size + result == old warehouse.sales.size + (old sales).size
  }

  claim every id, _ in warehouse.sales {
    (old warehouse.sales).has(id) or any sale in old sales { sale.id == id }
  }

  var repeated_sales = 0
  for sale in take sales {
    match warehouse.add_sale(sale.id, sale.fact) {
      :added => {}
      :already_loaded => repeated_sales += 1
      :conflicts => {
        row = BadRow { line: sale.line, problem: "there's already a different sale with this id" }
        fail BadInput { file: file.path(), row }
      }
    }
  }

  repeated_sales
}

fn run_workers(
  dimensions: Dimensions,
  files: [Input],
  batch_size: BatchSize,
) -> (List<List<KeyedSale>>, Dimensions) {
  claim if succeeds {
    every file in files { work_through(file) returned _ }
  }

  claim if succeeds { is_any_reply_misdelivered() or replies_fit(result.1) }
  claim if succeeds and replies_fit(result.1) {
    every partitions.sale_in(_) returned sale {
      any sales in result.0 {
        any keyed in sales { stands_for(keyed, sale, result.1) }
      }
    }
  }

  claim if succeeds {
    every sales in result.0 { invents_no_sale(sales) }
  }

  claim if succeeds {
    result.0.sum(sales => sales.size) == partitions.sale_in.calls.size
  }

  claim if succeeds and replies_fit(result.1) { loses_no_feed_row(result.1) }

  with Owner = mailbox.new() {
    // The workers have to come first, since only main's own task can start cores. If one of them
    // fails, the others and the owner are canceled.
    tasks.all(
      () => {
        sales_by_file = cores.map(files, file => work_through(file, dimensions, batch_size))
        Owner.close()
        sales_by_file
      },
      () => owner.serve(dimensions),
    )
  }
}

// Whether a worker got a reply that the owner never gave to that request. A proof can't follow a
// message from one task to another, so ruling this out is left to the tests of races.
spec fn is_any_reply_misdelivered() -> Bool {
  any mailbox.call<Request, List<Surrogate>>(_, request, _) returned reply {
    every owner.answer(_, asked) returned given { asked != request or given != reply }
  }
}

spec fn stores_every_sale(warehouse: Warehouse) -> Bool {
  every partitions.sale_in(_) returned sale {
    warehouse.sales.get(sale.id) is some(fact) and records(fact, sale, warehouse.dimensions)
  }
}
