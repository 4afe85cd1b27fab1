// The latefacts command, which loads sales into a warehouse and prints its tables and totals.
import cli
import csv
import error
import file_changes { Snapshot }
import io
import system
import time
import ./inputs { BadInput, Input }
import ./loader
import ./reports { Table }
import ./saved_file
import ./storage { Changed, Unreadable }
import ./totals
import ./warehouse { Warehouse, keeps_all }

// What a tool exits with, quietly, when its reader has gone, as after `| head`.
const closed_pipe_code = 141

// A run writes one file at most, and only after it has taken the lock and finished a load.
claim never uses files except [
  files.read,
  io.make_folders,
  io.Folder.open_to_edit,
  io.Folder.lock,
  Snapshot.replace_if_unchanged,
]

claim never uses Snapshot.replace_if_unchanged except [storage.update]

claim before Snapshot.replace_if_unchanged(_, _, file, _) {
  not Snapshot.replace_if_unchanged called
    and io.Folder.lock returned _
    and last saved_file.encode returned encoded
    and encoded == file
}

claim before saved_file.encode(now) {
  last loader.load(loaded) returned _ and identical(loaded, now)
}

// What's saved keeps all that was there. So a warehouse that can't be read is never replaced.
claim before saved_file.encode(now) {
  storage.warehouse_in failed Unreadable(:missing)
    or (last storage.warehouse_in returned was and keeps_all(was, now))
}

// No row is taken from a file that stops inside a line, since its last cell may be cut short.
claim before csv.reader(text, _) { text.is_empty() or text.ends_with("\n") }

// Loads sales in parallel, with placeholders for customers and products that haven't arrived.
data Options {
  warehouse: cli.File,  // the folder that holds the warehouse
  command: Command,
}

type Command =
  // load CSV files of sales, customers and products
  | load(partitions: List<cli.File>, Feeds)
  // print customers, products, sales, customer-history or product-history as CSV
  | show(table: Table)
  // print totals of sales as CSV, as things stood on each sale's date
  | totals(Grouping)

data Feeds {
  customers: cli.File?,  // a feed with the columns customer, name, city and country
  products: cli.File?,   // a feed with the columns product, name, brand and category
  as_of: time.Date?,     // the date on which the feeds describe their members
} where as_of is none or customers is not none or products is not none, "--as-of needs a feed"

data Grouping {
  by: Text,  // a list from month, customer, city, country, product, brand and category
}

Options is cli.Cli { warehouse as "--warehouse DIR", command as "COMMAND" }
Feeds is cli.Cli { as_of as "--as-of YYYY-MM-DD" }
Grouping is cli.Cli { by as "--by FIELD,..." }

fn input_files(partitions: [cli.File], feeds: Feeds) -> List<Input> {
  var files = partitions.map(file => Input.partition(file.path()))
  as_of = feeds.as_of?.day_number()
  if feeds.customers is some(file) { files.push(:feed(:customer, file.path(), as_of)) }
  if feeds.products is some(file) { files.push(:feed(:product, file.path(), as_of)) }
  files
}

// Returns the summary of the load.
fn load_and_describe(edit current: Warehouse, files: [Input]) -> Text {
  was = copy current.dimensions
  sales_before = current.sales.size
  repeated = loader.load(edit current, files)
  reports.describe_load(was, current.dimensions, current.sales.size - sales_before, repeated)
}

fn run(options: Options) -> u8 {
  folder = options.warehouse.path()
  match options.command {
    :load(partitions, feeds) => {
      files = input_files(partitions, feeds)
      if files.is_empty() {
        return cli.report(cli.invalid("latefacts", "there's nothing to load"))
      }

      summary = storage.update(folder, (edit current) => load_and_describe(edit current, files))
      io.write_stdout("{summary}\n") catch e {
        if e.reason is :closed { return closed_pipe_code }
        return report_error(2, "the load was saved, but its summary was lost: {e.unquoted()}")
      }
    }
    :show(table) => {
      current = storage.read(folder)
      io.with_stdout(add => reports.write_table(current, table, add))
    }
    :totals(grouping) => {
      fields = totals.parse_fields(grouping.by) else {
        problem: LogLine = "--by takes known fields, each once, with commas between them"
        return cli.report(cli.invalid("latefacts", problem))
      }

      current = storage.read(folder)
      io.with_stdout(add => reports.write_totals(current, fields, add))
    }
  }

  0
}

fn report_error(exit_code: u8, message: Str) -> u8 {
  io.report(exit_code, "latefacts: {system.unquoted_line(message)}")
}

fn main() -> u8 {
  // Without `reject_repeats`, a second --customers would silently take the place of the first.
  options = cli.read<Options>("latefacts", reject_repeats: true) catch e { return cli.report(e) }
  folder = options.warehouse.path()
  run(options) catch failure {
    match failure {
      BadInput(bad) => report_error(1, "{bad.file}: line {bad.row.line}: {bad.row.problem}")
      Unreadable(:missing) => report_error(2, "{folder}: nothing has been loaded here")
      Unreadable(:damaged) => report_error(2, "{folder}: the warehouse is damaged")
      Changed(_) =>
        report_error(2, "{folder}: the warehouse changed while this load ran, so nothing was saved")
      io.Error(e) => report_error(2, "{e.unquoted()}")
      error.Error(e) => report_error(2, "the load was interrupted: {e}")
    }
  }
}
