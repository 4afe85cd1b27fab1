// These tests run the real main on a simulated machine.
import server/scenarios {
  CommandResult, check_all_or_nothing, check_concurrent, read_file_bytes, run_command,
  start_command, write_file,
}
import ./scenes/tool {
  ann_in_leeds, customers_header, failure, latefacts, load_ann, rows, sales_header, show_all,
  summary, with_tool,
}

test "--as-of needs a real date and a feed" with scenarios {
  with_tool(() => {
    for date in ["2027-02-29", "2027-1-10", "20270110", "2027-01-10T00:00:00Z", "+027-01-10", ""] {
      expect latefacts("load --as-of={date} --customers customers").exit_code == 2
    }

    expect latefacts("load --as-of 2027-01-10").exit_code == 2
    expect latefacts("load --as-of 2027-01-10 north").exit_code == 2
    expect latefacts("load --as-of 2027-01-10 --as-of 2027-01-11 --customers customers").exit_code
      == 2
    expect read_file_bytes("dw/warehouse.bin") is none
  })
}

test "two dated loads at once act as if one ran after the other" with scenarios {
  date = each("2027-01-10", "2027-01-11")
  with_tool(() => {
    write_file("moved", customers_header + "c1,Ann Lee,York,UK\n")
    check_concurrent(
      "--warehouse dw load --as-of 2027-01-10 --customers customers",
      "--warehouse dw load --as-of {date} --customers moved",
      reads: show_all,
    )
  })
}

test "sales are totaled under the city of their date, though the feeds came out of order"
    with scenarios {
  with_tool(() => {
    write_file(
      "sales",
      sales_header + """
        s1,2027-01-04,C1,tea,2,7.00
        s2,2027-01-31, c1 ,TEA,1,3.50
        s3,2027-02-01,c1,tea,4,14.00
        s4,2027-02-28,c1,jam,1,2.25
        s5,2027-03-01,c1,tea,3,10.50
        s6,2027-02-14,C2,tea,1,3.50
        s7,2027-03-02,c1,tea,-1,-3.50

        """,
    )
    write_file("products", "product,name,brand,category\nTea,Black tea,Acme,Drinks\n")
    write_file("other", customers_header + "c2,Bo Chan,Hull,UK\nc1,Ann Lee,Hull,UK\n")
    added = "2 new, 0 filled, 0 changed, 2 placeholders left"
    filled = "0 new, 1 filled, 0 changed, 1 placeholder left"
    changed = "0 new, 0 filled, 1 changed, 1 placeholder left"
    same = "0 new, 0 filled, 0 changed, 1 placeholder left"

    expect latefacts("load sales")
      == summary(sales: "7 new, 0 already loaded", customers: added, products: added)
    expect latefacts("load --as-of 2027-03-01 --customers customers --products products")
      == summary(customers: filled, products: filled)
    expect load_ann("Leeds", "2027-01-10") == summary(customers: same, products: same)
    expect load_ann("York", "2027-02-01") == summary(customers: changed, products: same)
    expect latefacts("load --as-of 2027-01-10 --customers other") == failure(
      1,
      "other: line 3: this customer was already loaded with other attributes for this date",
    )
    expect latefacts("load --customers customers") == failure(
      1,
      "customers: line 2: this customer has been in a dated feed, so it needs --as-of",
    )

    expect rows("customer-history") == [
      "1,c1,1,,2027-02-01,Ann Lee,Leeds,UK",
      "1,c1,2,2027-02-01,2027-03-01,Ann Lee,York,UK",
      "1,c1,3,2027-03-01,,Ann Lee,Leeds,UK",
      "2,c2,1,,,Unknown,Unknown,Unknown",
    ]
    expect latefacts("totals --by city,month").stdout.lines() == [
      "city,month,sales,quantity,amount,waiting",
      "Leeds,2027-01,2,3,10.50,0",
      "Leeds,2027-03,2,2,7.00,0",
      "Unknown,2027-02,1,1,3.50,1",
      "York,2027-02,2,5,16.25,1",
    ]
  })
}

test "totals are exact, even when no single sale could be so large" with scenarios {
  with_tool(() => {
    var sales = Text(sales_header)
    for n in 0..3 {
      sales.add("a{n},0000-01-01,c1,tea,9223372036854775807,92233720368547758.07\n")
      sales.add("b{n},9999-12-31,c1,tea,-9223372036854775808,-92233720368547758.07\n")
    }

    write_file("large", sales)
    expect latefacts("load large").exit_code == 0
    expect latefacts("totals --by month").stdout.lines()[1..] == [
      "0000-01,3,27670116110564327421,276701161105643274.21,3",
      "9999-12,3,-27670116110564327424,-276701161105643274.21,3",
    ]
    expect latefacts("totals --by product").stdout.lines()[1..] == ["tea,6,-3,0.00,6"]
  })
}

test "totals are sorted field by field, by code point" with scenarios {
  places = [
    ",UK",
    "A,b",
    "A,z",
    "A ,a",
    `"A,b",a`,
    "Z,a",
    "a,a",
    "É,a",
    "\u{ff21},a",
    "\u{1f600},a",
  ]
  with_tool(() => {
    var sales = Text(sales_header), customers = Text(customers_header)
    for n, place in reverse places {
      sales.add("{n},2027-01-04,{n},tea,1,1\n")
      customers.add("{n},Ann,{place}\n")
    }

    write_file("sales", sales)
    write_file("places", customers)
    expect latefacts("load sales --customers places").exit_code == 0
    expect latefacts("totals --by city,country").stdout.lines()[1..].join("\n")
      == places.map(place => "{place},1,1,1.00,1").join("\n")
  })
}

test "totals need a warehouse and a list of fields, but no sales" with scenarios {
  with_tool(() => {
    expect latefacts("totals --by city") == failure(2, "dw: nothing has been loaded here")
    expect latefacts("load --customers customers").exit_code == 0
    expect latefacts("totals --by city").stdout == "city,sales,quantity,amount,waiting\n"
    for wrong in ["", " --by", " --by=", " --by name", " --by city,city", " --by city --by month"] {
      refused = latefacts("totals{wrong}")
      expect refused.exit_code == 2 and refused.stdout == ""
    }
  })
}

test "a load with a bad file says where, and saves nothing" with scenarios {
  with_tool(() => {
    expect latefacts("load north").exit_code == 0
    saved = read_file_bytes("dw/warehouse.bin")
    write_file("blank", sales_header + "x1,2027-01-04,c9,tea,1,1\nx2,2027-01-04,,tea,1,1\n")
    write_file("reused", sales_header + "n1,2027-01-04,c9,tea,2,7.00\n")

    expect latefacts("load south blank --customers customers")
      == failure(1, "blank: line 3: the customer is blank")
    expect latefacts("load south reused")
      == failure(1, "reused: line 2: there's already a different sale with this id")
    write_file("latin", concat([sales_header, "x1,2027-01-04,Zo", [u8(0xeb)], ",tea,1,1\n"]))
    expect latefacts("load south latin") == failure(2, "latin: it isn't UTF-8 text")
    expect latefacts("load south west") == failure(2, "west: no such file or folder")
    expect read_file_bytes("dw/warehouse.bin") == saved
  })
}

fn cut_off(file: Str, line: Int) -> CommandResult {
  failure(1, "{file}: line {line}: the last line has no line ending, so the file may be cut off")
}

test "a file that's cut off in its last cell is refused, and loads once it's whole" with scenarios {
  with_tool(() => {
    cut = sales_header + "s1,2027-01-04,C1,tea,2,7.00\ns2,2027-01-05,c2,tea,1,1"
    write_file("sales", cut)
    expect latefacts("load sales") == cut_off("sales", 3)
    write_file("sales", cut + "2.50\ns3,2027-01-06,c1,TEA,1,3.50\n")
    expect latefacts("load sales") == summary(
      sales: "3 new, 0 already loaded",
      customers: "2 new, 0 filled, 0 changed, 2 placeholders left",
      products: "1 new, 0 filled, 0 changed, 1 placeholder left",
    )

    write_file("feed", "customer,name,city,country\r\nC1,Ann Lee,Leeds,U")
    expect latefacts("load --as-of 2027-01-04 --customers feed") == cut_off("feed", 2)
    write_file("feed", "customer,name,city,country\r\nC1,Ann Lee,Leeds,UK\r\n")
    expect latefacts("load --as-of 2027-01-04 --customers feed").exit_code == 0
    expect latefacts("totals --by country,city,brand").stdout.lines()[1..]
      == ["UK,Leeds,Unknown,2,3,10.50,2", "Unknown,Unknown,Unknown,1,1,12.50,1"]
  })
}

// These have a byte-order mark, both line endings, letters of several bytes and a quoted line
// break.
table Whole | option: Str    | text: Str {
  sales     | ""             | "sale,date,customer,product,quantity,amount\ns1,2027-01-04,Zoë,tea,1,12.50\n"
  customers | "--customers " | "\u{feff}customer,name,city,country\r\nC1,Ann,Köln,UK\r\nC2,,,日本\r\n"
  products  | "--products "  | "product,name,brand,category\n\ntea,\"Green\ntea\",Acme,\"Drinks\"\n"
}

test "wherever a file is cut inside a line, nothing is loaded" with scenarios {
  whole = each(Whole.all)
  with_tool(() => {
    for size in 1..whole.text.size {
      kept = whole.text.bytes[..size]
      is_quoted = kept.count(byte => byte == '"') % 2 == 1
      if kept.ends_with("\n") and not is_quoted { continue }

      write_file("cut", kept)
      line = kept.count(byte => byte == '\n')
      expect latefacts("load north {whole.option}cut")
        == if kept.ends_with("\n") {
          failure(1, "cut: line {line}: a quote isn't closed")
        } else {
          cut_off("cut", line + 1)
        }

      expect read_file_bytes("dw/warehouse.bin") is none
    }

    write_file("cut", whole.text)
    expect latefacts("load north {whole.option}cut").exit_code == 0
  })
}

test "feeds that were joined are refused at the second header" with scenarios {
  with_tool(() => {
    problem = "this row is a header, as if two feeds were joined"
    write_file("joined", ann_in_leeds + customers_header + "C2,Bo Chan,York,UK\n")
    expect latefacts("load --as-of 2027-01-04 --customers joined")
      == failure(1, "joined: line 3: {problem}")

    write_file(
      "mixed",
      """
        product,name,brand,category,note
        Tea,Black tea,Acme,Drinks,
        Fig,Dried figs,Acme,Fruit,
        \u{feff}Category,note, Name ,PRODUCT,brand
        Spreads,,Plum jam,Jam,Acme

        """,
    )
    expect latefacts("load --products mixed") == failure(1, "mixed: line 4: {problem}")
    expect read_file_bytes("dw/warehouse.bin") is none

    write_file("alike", ann_in_leeds + "Customer,Name,City,UK\n")
    expect latefacts("load --as-of 2027-01-04 --customers alike").exit_code == 0
    expect rows("customers")
      == ["1,c1,1,complete,Ann Lee,Leeds,UK", "2,customer,1,complete,Name,City,UK"]
  })
}

test "a damaged warehouse is reported, and never replaced" with scenarios {
  with_tool(() => {
    expect latefacts("show sales") == failure(2, "dw: nothing has been loaded here")
    expect latefacts("load north").exit_code == 0
    saved = read_file_bytes("dw/warehouse.bin") else panic("the load saved it")

    // Nothing but the checksum can tell that a sale's id has changed.
    damaged =
      each(saved[..0], saved[..saved.size / 2], saved[..saved.size - 1], saved.replace("n1", "n3"))
    write_file("dw/warehouse.bin", damaged)

    expect latefacts("load south") == failure(2, "dw: the warehouse is damaged")
    expect latefacts("show sales") == failure(2, "dw: the warehouse is damaged")
    expect latefacts("totals --by city") == failure(2, "dw: the warehouse is damaged")
    expect read_file_bytes("dw/warehouse.bin") == damaged
  })
}

test "a folder is the same warehouse however its path ends, even if it's new" with scenarios {
  folder = each("dw", "years/2027")
  ending = each("/.", "/", "/./", "//.", "/./.")
  with_tool(() => {
    if each(false, true) {
      expect run_command("--warehouse {folder} load north").exit_code == 0
    }

    loaded = run_command("--warehouse {folder}{ending} load north south")
    expect loaded.stderr == "" and loaded.exit_code == 0

    expect run_command("--warehouse plain load north").exit_code == 0
    expect run_command("--warehouse plain load south").exit_code == 0
    expect read_file_bytes("{folder}/warehouse.bin") == read_file_bytes("plain/warehouse.bin")
  })
}

test "a wrong command line exits with 2" with scenarios {
  with_tool(() => {
    expect run_command("--help").stdout.contains("usage")
    expect run_command("load north").exit_code == 2
    expect latefacts("load").exit_code == 2
    expect latefacts("show stores").exit_code == 2
    expect latefacts("load --customers customers --customers customers").exit_code == 2
  })
}

test "a reader that goes away ends the tool with 141" with scenarios {
  with_tool(() => {
    expect latefacts("load north").exit_code == 0
    command = each("show sales", "totals --by city", "load south")
    process = start_command("--warehouse dw {command}")
    process.close_output()
    expect process.wait_for_exit(1m) == 141
  })
}

test "two loads at once act as if one ran after the other" with scenarios {
  first = each("load north", "load --customers customers")
  second = each("load south", "show customers")
  with_tool(() => {
    if each(false, true) { expect latefacts("load south").exit_code == 0 }
    check_concurrent("--warehouse dw {first}", "--warehouse dw {second}", reads: show_all)
  })
}

test "whatever fails, a load is saved whole or not at all" with scenarios {
  with_tool(() => {
    if each(false, true) { expect latefacts("load south").exit_code == 0 }
    check_all_or_nothing("--warehouse dw load north --customers customers", reads: show_all)
  })
}
