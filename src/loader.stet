// Runs one load in memory. Workers race through the files on all cores, and ask the owner for
// surrogates as they go.
import cores
import io
import tasks
import server/mailbox
import ./inputs { BadRow, Sale }
import ./owner { Owner }
import ./warehouse { Dimensions, Fact, Kind, SaleId, Warehouse }

// How many rows a worker sends to the owner in one request.
const batch_size = 4096

pub type Input = partition(Path) | feed(Kind, Path)
pub data BadInput { file: Path, row: BadRow }

// A sale whose natural keys have been replaced by surrogates.
data KeyedSale { line: Int, id: SaleId, fact: Fact }

// Returns how many sales were skipped because they'd been loaded already. After a failure, the
// warehouse may hold part of the load, and mustn't be saved.
pub fn load(edit warehouse: Warehouse, files: [Input]) -> Int {
  // With two feeds for one dimension, the order of a member's versions would depend on the race.
  require Kind.all.all(kind => files.count(file => file is :feed(fed, _) and fed == kind) <= 1)

  (sales_by_file, dimensions) = run_workers(warehouse.dimensions, files)

  // allow(slow-guard): checking what became of each member takes one pass for each load.
  warehouse.update_dimensions(dimensions)

  // Sales are added in the order of their files, so that their order doesn't depend on the race.
  var repeated_sales = 0
  for at, sales in take sales_by_file {
    for sale in take sales {
      match warehouse.add_sale(sale.id, sale.fact) {
        :added => {}
        :already_loaded => repeated_sales += 1
        :conflicts => {
          row = BadRow { line: sale.line, problem: "there's already a different sale with this id" }
          fail BadInput { file: files[at].path(), row }
        }
      }
    }
  }

  repeated_sales
}

fn Input.path(self) -> Path {
  match self {
    :partition(path) | :feed(_, path) => path
  }
}

fn run_workers(dimensions: Dimensions, files: [Input]) -> (List<List<KeyedSale>>, Dimensions) {
  with Owner = mailbox.new() {
    // The workers have to come first, since only main's own task can start cores. If one of them
    // fails, the others and the owner are canceled.
    tasks.all(
      () => {
        sales_by_file = cores.map(files, file => work_through(file))
        Owner.close()
        sales_by_file
      },
      () => owner.serve(dimensions),
    )
  }
}

// Returns a partition's sales. A feed has none, and its members go straight to the owner.
fn work_through(file: Input) -> List<KeyedSale> {
  text = io.read_text(file.path())
  var sales = List<KeyedSale>()
  match file {
    :partition(_) =>
      inputs.each_batch_of_sales(text, batch_size, batch => sales.append(with_surrogates(batch)))
    :feed(kind, _) => for batch in inputs.read_feed(text, kind).chunks(batch_size) {
      _ = owner.deliver(kind, copy batch)
    }
  } catch BadRow(row) {
    fail BadInput { file: file.path(), row }
  }

  sales
}

fn with_surrogates(sales: [Sale]) -> List<KeyedSale> {
  customers = owner.look_up(:customer, sales.map(sale => sale.customer))
  products = owner.look_up(:product, sales.map(sale => sale.product))
  List.filled_by(sales.size, at => {
    Sale { line, id, date, quantity, amount, .. } = sales[at]
    fact = Fact { date, customer: customers[at], product: products[at], quantity, amount }
    KeyedSale { line, id, fact }
  })
}
