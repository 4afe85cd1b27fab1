// These tests run the real main on a simulated machine.
import server/scenarios {
  CommandResult, check_all_or_nothing, check_concurrent, read_file_bytes, run_command,
  start_command, write_file,
}

const sales_header = "sale,date,customer,product,quantity,amount\n"
const customers_header = "customer,name,city,country\n"
const north = sales_header + "n1,2027-01-04,C1,tea,2,7.00\nn2,2027-01-04,c2,TEA,1,3.50\n"
const south = sales_header + "s1,2027-01-05, c1 ,Tea,1,3.50\n"
const ann_in_leeds = customers_header + "C1,Ann Lee,Leeds,UK\n"

const show_all: List<Text> = [
  "--warehouse dw show customers",
  "--warehouse dw show products",
  "--warehouse dw show sales",
]

// Runs a test's commands on a machine that starts with these files.
fn with_tool(scene: fn()) {
  files: [(Str, [u8])] = [("north", north), ("south", south), ("customers", ann_in_leeds)]
  scenarios.run(main, autostart: false, files: files, scene)
}

fn latefacts(arguments: Str) -> CommandResult { run_command("--warehouse dw {arguments}") }

// Returns a table's rows, without its header.
fn rows(table: Str) -> List<Text> {
  shown = latefacts("show {table}")
  expect shown.exit_code == 0
  shown.stdout.lines()[1..].map(line => Text(line))
}

fn failure(exit_code: u8, message: Str) -> CommandResult {
  CommandResult { exit_code, stderr: "latefacts: {message}\n" }
}

test "early facts load at once, and keep their surrogates as members arrive and change"
    with scenarios {
  with_tool(() => {
    expect latefacts("load north south").stdout.lines() == [
      "sales: 3 new, 0 already loaded",
      "customers: 2 new, 0 filled, 0 changed, 2 placeholders left",
      "products: 1 new, 0 filled, 0 changed, 1 placeholder left",
    ]
    sales = rows("sales")
    expect sales
      == ["n1,2027-01-04,1,1,2,7.00", "n2,2027-01-04,2,1,1,3.50", "s1,2027-01-05,1,1,1,3.50"]

    waiting = "2,c2,1,placeholder,Unknown,Unknown,Unknown"
    expect latefacts("load --customers customers").stdout.contains("customers: 0 new, 1 filled")
    expect rows("customers") == ["1,c1,1,complete,Ann Lee,Leeds,UK", waiting]

    write_file("moved", customers_header + "c1,Ann Lee,York,UK\n")
    write_file("products", "product,name,brand,category\nTEA,Green tea,Acme,Drinks\n")
    expect latefacts("load north --customers moved --products products").stdout.lines() == [
      "sales: 0 new, 2 already loaded",
      "customers: 0 new, 0 filled, 1 changed, 1 placeholder left",
      "products: 0 new, 1 filled, 0 changed, 0 placeholders left",
    ]
    expect rows("customers")
      == ["1,c1,1,superseded,Ann Lee,Leeds,UK", "1,c1,2,complete,Ann Lee,York,UK", waiting]
    expect rows("products") == ["1,tea,1,complete,Green tea,Acme,Drinks"]
    expect rows("sales") == sales
  })
}

test "a load with a bad file says where, and saves nothing" with scenarios {
  with_tool(() => {
    expect latefacts("load north").exit_code == 0
    saved = read_file_bytes("dw/warehouse.bin")
    write_file("blank", sales_header + "x1,2027-01-04,c9,tea,1,1\nx2,2027-01-04,,tea,1,1\n")
    write_file("reused", sales_header + "n1,2027-01-04,c9,tea,2,7.00\n")

    expect latefacts("load south blank --customers customers")
      == failure(1, "blank: line 3: the customer is blank")
    expect latefacts("load south reused")
      == failure(1, "reused: line 2: there's already a different sale with this id")
    expect latefacts("load south west") == failure(2, "west: no such file or folder")
    expect read_file_bytes("dw/warehouse.bin") == saved
  })
}

test "a damaged warehouse is reported, and never replaced" with scenarios {
  with_tool(() => {
    expect latefacts("show sales") == failure(2, "dw: nothing has been loaded here")
    expect latefacts("load north").exit_code == 0
    saved = read_file_bytes("dw/warehouse.bin") else panic("the load saved it")

    // Nothing but the checksum can tell that a sale's id has changed.
    damaged =
      each(saved[..0], saved[..saved.size / 2], saved[..saved.size - 1], saved.replace("n1", "n3"))
    write_file("dw/warehouse.bin", damaged)

    expect latefacts("load south") == failure(2, "dw: the warehouse is damaged")
    expect latefacts("show sales") == failure(2, "dw: the warehouse is damaged")
    expect read_file_bytes("dw/warehouse.bin") == damaged
  })
}

test "a wrong command line exits with 2" with scenarios {
  with_tool(() => {
    expect run_command("--help").stdout.contains("usage")
    expect run_command("load north").exit_code == 2
    expect latefacts("load").exit_code == 2
    expect latefacts("show stores").exit_code == 2
    expect latefacts("load --customers customers --customers customers").exit_code == 2
  })
}

test "a reader that goes away ends the tool with 141" with scenarios {
  with_tool(() => {
    expect latefacts("load north").exit_code == 0
    process = start_command("--warehouse dw show sales")
    process.close_output()
    expect process.wait_for_exit(1m) == 141
  })
}

test "two loads at once act as if one ran after the other" with scenarios {
  first = each("load north", "load --customers customers")
  second = each("load south", "show customers")
  with_tool(() => {
    if each(false, true) { expect latefacts("load south").exit_code == 0 }
    check_concurrent("--warehouse dw {first}", "--warehouse dw {second}", reads: show_all)
  })
}

test "whatever fails, a load is saved whole or not at all" with scenarios {
  with_tool(() => {
    if each(false, true) { expect latefacts("load south").exit_code == 0 }
    check_all_or_nothing("--warehouse dw load north --customers customers", reads: show_all)
  })
}

// Generated rows use only a few keys, in several spellings, so that they often meet.
table Spelling | text: Str | key: Str {
  ann          | "ann"     | "ann"
  ann_loud     | " ANN"    | "ann"
  bo           | "Bo "     | "bo"
  street       | "Straße"  | "strasse"
  street_loud  | "STRASSE" | "strasse"
}

type City = leeds | york | unknown
type Partition = List<(Spelling, Spelling)> where it.size <= 3
data Load { north: Partition, south: Partition, feed: List<(Spelling, City)> } where feed.size <= 3
type Loads = List<Load> where it.size <= 4

// Maps each surrogate in a dimension to its key.
fn keys_by_surrogate(table: Str) -> Map<Text, Text> {
  var keys = Map<Text, Text>()
  for row in rows(table) {
    cells = row.split(',').list()
    expect keys.get_or_insert(cells[0], cells[1]) == cells[1]
  }

  expect Set.of(keys.values()).size == keys.size
  keys
}

// The model has each sale's keys, and each customer's cities so far. A placeholder has none.
test "any series of loads matches a simple model" (loads: Loads) with scenarios {
  with_tool(() => {
    var sales = List<(Text, Text)>(), cities = Map<Text, List<Text>>(), shown = List<Text>()
    for load in loads {
      var next_id = sales.size
      for at, partition in [load.north, load.south] {
        var text = Text(sales_header)
        for (customer, product) in partition {
          text.add("{next_id},2027-01-04,{customer.text},{product.text},1,2\n")
          next_id += 1
        }

        write_file("part{at}", text)
      }

      feed = load.feed.map(((who, city)) => "{who.text},Unknown,{city.text()},Unknown\n")
      write_file("feed", customers_header + feed.join(""))
      disagrees = load.feed.any(a => load.feed.any(b => a.0.key == b.0.key and a.1 != b.1))
      expect latefacts("load part0 part1 --customers feed").exit_code
        == if disagrees { 1 } else { 0 }
      if disagrees { continue }

      for (customer, product) in load.north + load.south {
        sales.push((customer.key, product.key))
        _ = cities.get_or_insert(customer.key, [])
      }

      for (who, city) in load.feed {
        edit history = cities.get_or_insert(who.key, [])
        if history.last() != city.text() { history.push(city.text()) }
      }

      expect rows("customers").map(row => Text(row.cut(',').1 else "")).sorted()
        == cities.map((key, history) => version_rows(key, history)).flatten().sorted()

      // Earlier sales are as they were, and every sale joins to the members that it named.
      expect rows("sales").first_items(shown.size) == shown
      shown = rows("sales")
      customers = keys_by_surrogate("customers")
      products = keys_by_surrogate("products")
      expect sales == shown.map(row => {
        cells = row.split(',').list()
        (customers[cells[2]], products[cells[3]])
      })
    }
  })
}

fn City.text(self) -> Text {
  if self == :unknown { "Unknown" } else { @name }
}

// A customer's rows, without their surrogate.
fn version_rows(key: Str, cities: [Text]) -> List<Text> {
  if cities.is_empty() { return ["{key},1,placeholder,Unknown,Unknown,Unknown"] }
  List.filled_by(cities.size, at => {
    status = if at == cities.size - 1 { "complete" } else { "superseded" }
    "{key},{at + 1},{status},Unknown,{cities[at]},Unknown"
  })
}
