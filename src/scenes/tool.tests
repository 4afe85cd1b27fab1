// What the scenes in this folder share. They run the real main on a simulated machine.
import server/scenarios { CommandResult, run_command, write_file }
import ../main

pub const sales_header = "sale,date,customer,product,quantity,amount\n"
pub const customers_header = "customer,name,city,country\n"
pub const north = sales_header + "n1,2027-01-04,C1,tea,2,7.00\nn2,2027-01-04,c2,TEA,1,3.50\n"
pub const south = sales_header + "s1,2027-01-05, c1 ,Tea,1,3.50\n"
pub const ann_in_leeds = customers_header + "C1,Ann Lee,Leeds,UK\n"

pub const show_all: List<Text> = [
  "--warehouse dw show customers",
  "--warehouse dw show products",
  "--warehouse dw show sales",
  "--warehouse dw show customer-history",
  "--warehouse dw show product-history",
]

// Runs a test's commands on a machine that starts with these files.
pub fn with_tool(scene: fn()) {
  files: [(Str, [u8])] = [("north", north), ("south", south), ("customers", ann_in_leeds)]
  scenarios.run(main.main, autostart: false, files: files, scene)
}

pub fn latefacts(arguments: Str) -> CommandResult { run_command("--warehouse dw {arguments}") }

// Loads a feed in which Ann Lee lives in this city.
pub fn load_ann(city: Str, as_of: Str) -> CommandResult {
  write_file("ann", customers_header + "c1,Ann Lee,{city},UK\n")
  latefacts("load --as-of {as_of} --customers ann")
}

// Returns a table's rows, without its header.
pub fn rows(table: Str) -> List<Text> {
  shown = latefacts("show {table}")
  expect shown.exit_code == 0
  shown.stdout.lines()[1..].map(line => Text(line))
}

// The whole result of a load that succeeds. A line that's left out has only zeros.
pub fn summary(
  sales: Str = "0 new, 0 already loaded",
  customers: Str = "0 new, 0 filled, 0 changed, 0 placeholders left",
  products: Str = "0 new, 0 filled, 0 changed, 0 placeholders left",
) -> CommandResult {
  CommandResult {
    exit_code: 0,
    stdout: "sales: {sales}\ncustomers: {customers}\nproducts: {products}\n",
  }
}

// The whole result of a command that fails.
pub fn failure(exit_code: u8, message: Str) -> CommandResult {
  CommandResult { exit_code, stderr: "latefacts: {message}\n" }
}
