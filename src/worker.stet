// What a worker does with one of a load's files. It reads the rows, and asks the owner for their
// surrogates a batch at a time.
import server/mailbox
import ./csv_rows { BadRow }
import ./dimension { Dimension, Surrogate }
import ./feeds
import ./inputs { BadInput, Input }
import ./owner { Request }
import ./partitions { Partition, SaleRow }
import ./timeline { Day }
import ./warehouse { Dimensions, Fact, Kind, SaleId }

// How many rows a worker sends to the owner in one request.
pub type BatchSize = Size where it > 0

// A sale whose natural keys have been replaced by surrogates.
pub data KeyedSale { line: Int, id: SaleId, fact: Fact }

// Returns a partition's sales. A feed has none, and its rows go straight to the owner, once they've
// been checked against the dimensions as they were before this load.
pub fn work_through(file: Input, loaded: Dimensions, batch_size: BatchSize) -> List<KeyedSale> {
  // The file is read to its end, as the kind of file that it was given as.
  claim if succeeds {
    any inputs.read_whole(path) returned text {
      match file {
        :partition(named) => path == named and keyed_sales(text) returned _
        :feed(kind, named, as_of) => path == named and feeds.read(text, kind, as_of) returned _
      }
    }
  }

  claim if succeeds { csv_rows.Rows.next returned false }
  claim if succeeds {
    invents_no_sale(result) and result.size == partitions.sale_in.calls.size
  }

  claim every dimensions: Dimensions {
    if succeeds and replies_fit(dimensions) { loses_no_sale(result, dimensions) }
  }

  claim every dimensions: Dimensions {
    if succeeds and replies_fit(dimensions) { loses_no_feed_row(dimensions) }
  }

  match file {
    :partition(path) => keyed_sales(inputs.read_whole(path), batch_size)
    :feed(kind, path, as_of) => {
      apply_feed(inputs.read_whole(path), kind, as_of, loaded.of(kind), batch_size)
      []
    }
  } catch BadRow(row) {
    fail BadInput { file: file.path(), row }
  }
}

fn keyed_sales(text: Str, batch_size: BatchSize) -> List<KeyedSale> {
  claim if succeeds { csv_rows.Rows.next returned false }
  claim if succeeds {
    invents_no_sale(result) and result.size == partitions.sale_in.calls.size
  }

  claim every dimensions: Dimensions {
    if succeeds and replies_fit(dimensions) { loses_no_sale(result, dimensions) }
  }

  var partition = Partition(text), sales = List<KeyedSale>()
  loop {
    batch = partition.next_batch(batch_size)
    if batch.is_empty() { return sales }
    sales.append(with_surrogates(batch))
  }
}

fn with_surrogates(sales: [SaleRow]) -> List<KeyedSale> {
  claim if succeeds {
    result.size == sales.size and every at, sale in sales { result[at].id == sale.id }
  }

  claim every dimensions: Dimensions {
    if succeeds and replies_fit(dimensions) {
      every at, sale in sales { stands_for(result[at], sale, dimensions) }
    }
  }

  customers = owner.look_up(:customer, sales.map(sale => sale.customer))
  products = owner.look_up(:product, sales.map(sale => sale.product))
  List.filled_by(sales.size, at => {
    SaleRow { line, id, date, quantity, amount, .. } = sales[at]
    fact = Fact { date, customer: customers[at], product: products[at], quantity, amount }
    KeyedSale { line, id, fact }
  })
}

fn apply_feed(text: Str, kind: Kind, as_of: Day?, loaded: Dimension, batch_size: BatchSize) {
  claim every dimensions: Dimensions {
    if succeeds and replies_fit(dimensions) { loses_no_feed_row(dimensions) }
  }

  rows = feeds.read(text, kind, as_of, loaded)
  var applied = 0
  while applied < rows.size {
    invariant every dimensions: Dimensions {
      if replies_fit(dimensions) {
        every at in 0..applied { owner.is_applied(rows[at], dimensions.of(kind)) }
      }
    }

    end = min(applied + batch_size, rows.size)
    _ = owner.apply(kind, copy rows[applied..end])
    applied = end
  }
}

// A worker never sees the dimensions, so its claims are about any that its replies are true of.
pub spec fn replies_fit(dimensions: Dimensions) -> Bool {
  every mailbox.call<Request, List<Surrogate>>(_, request, _) returned reply {
    owner.is_true_of(dimensions, request, reply)
  }
}

// Whether the fact is the row's, and its surrogates are those of the keys that the row named.
pub spec fn records(fact: Fact, sale: SaleRow, dimensions: Dimensions) -> Bool {
  opaque

  dimensions.customers.surrogates.get(sale.customer) == fact.customer
    and dimensions.products.surrogates.get(sale.product) == fact.product
    and fact.date == sale.date
    and fact.quantity == sale.quantity
    and fact.amount == sale.amount
}

pub spec fn stands_for(keyed: KeyedSale, sale: SaleRow, dimensions: Dimensions) -> Bool {
  keyed.id == sale.id and keyed.line == sale.line and records(keyed.fact, sale, dimensions)
}

// Every sale that was read is among these.
spec fn loses_no_sale(sales: [KeyedSale], dimensions: Dimensions) -> Bool {
  every partitions.sale_in(_) returned sale {
    any keyed in sales { stands_for(keyed, sale, dimensions) }
  }
}

// Each of these has the id of a sale that was read.
pub spec fn invents_no_sale(sales: [KeyedSale]) -> Bool {
  every keyed in sales {
    any partitions.sale_in(_) returned sale { sale.id == keyed.id }
  }
}

// Every row that was read from a feed has been applied.
pub spec fn loses_no_feed_row(dimensions: Dimensions) -> Bool {
  every feeds.read(_, kind, _, _) returned rows {
    every row in rows { owner.is_applied(row, dimensions.of(kind)) }
  }
}
