// Partitions and feeds that refuse the whole load.
import server/scenarios { CommandResult, read_file_bytes, write_file }
import ./tool {
  ann_in_leeds, customers_header, failure, latefacts, rows, sales_header, summary, with_tool,
}

test "a load with a bad file says where, and saves nothing" with scenarios {
  with_tool(() => {
    expect latefacts("load north").exit_code == 0
    saved = read_file_bytes("dw/warehouse.bin")
    write_file("blank", sales_header + "x1,2027-01-04,c9,tea,1,1\nx2,2027-01-04,,tea,1,1\n")
    write_file("reused", sales_header + "n1,2027-01-04,c9,tea,2,7.00\n")

    expect latefacts("load south blank --customers customers")
      == failure(1, "blank: line 3: the customer is blank")
    expect latefacts("load south reused")
      == failure(1, "reused: line 2: there's already a different sale with this id")
    write_file("latin", concat([sales_header, "x1,2027-01-04,Zo", [u8(0xeb)], ",tea,1,1\n"]))
    expect latefacts("load south latin") == failure(2, "latin: it isn't UTF-8 text")
    expect latefacts("load south west") == failure(2, "west: no such file or folder")
    expect read_file_bytes("dw/warehouse.bin") == saved
  })
}

fn cut_off(file: Str, line: Int) -> CommandResult {
  failure(1, "{file}: line {line}: the last line has no line ending, so the file may be cut off")
}

test "a file that's cut off in its last cell is refused, and loads once it's whole" with scenarios {
  with_tool(() => {
    cut = sales_header + "s1,2027-01-04,C1,tea,2,7.00\ns2,2027-01-05,c2,tea,1,1"
    write_file("sales", cut)
    expect latefacts("load sales") == cut_off("sales", 3)
    write_file("sales", cut + "2.50\ns3,2027-01-06,c1,TEA,1,3.50\n")
    expect latefacts("load sales") == summary(
      sales: "3 new, 0 already loaded",
      customers: "2 new, 0 filled, 0 changed, 2 placeholders left",
      products: "1 new, 0 filled, 0 changed, 1 placeholder left",
    )

    write_file("feed", "customer,name,city,country\r\nC1,Ann Lee,Leeds,U")
    expect latefacts("load --as-of 2027-01-04 --customers feed") == cut_off("feed", 2)
    write_file("feed", "customer,name,city,country\r\nC1,Ann Lee,Leeds,UK\r\n")
    expect latefacts("load --as-of 2027-01-04 --customers feed").exit_code == 0
    expect latefacts("totals --by country,city,brand").stdout.lines()[1..]
      == ["UK,Leeds,Unknown,2,3,10.50,2", "Unknown,Unknown,Unknown,1,1,12.50,1"]
  })
}

// These have a byte-order mark, both line endings, letters of several bytes and a quoted line
// break.
table Whole | option: Str    | text: Str {
  sales     | ""             | "sale,date,customer,product,quantity,amount\ns1,2027-01-04,Zoë,tea,1,12.50\n"
  customers | "--customers " | "\u{feff}customer,name,city,country\r\nC1,Ann,Köln,UK\r\nC2,,,日本\r\n"
  products  | "--products "  | "product,name,brand,category\n\ntea,\"Green\ntea\",Acme,\"Drinks\"\n"
}

test "wherever a file is cut inside a line, nothing is loaded" with scenarios {
  whole = each(Whole.all)
  with_tool(() => {
    for size in 1..whole.text.size {
      kept = whole.text.bytes[..size]
      is_quoted = kept.count(byte => byte == '"') % 2 == 1
      if kept.ends_with("\n") and not is_quoted { continue }

      write_file("cut", kept)
      line = kept.count(byte => byte == '\n')
      expect latefacts("load north {whole.option}cut")
        == if kept.ends_with("\n") {
          failure(1, "cut: line {line}: a quote isn't closed")
        } else {
          cut_off("cut", line + 1)
        }

      expect read_file_bytes("dw/warehouse.bin") is none
    }

    write_file("cut", whole.text)
    expect latefacts("load north {whole.option}cut").exit_code == 0
  })
}

test "feeds that were joined are refused at the second header" with scenarios {
  with_tool(() => {
    problem = "this row is a header, as if two feeds were joined"
    write_file("joined", ann_in_leeds + customers_header + "C2,Bo Chan,York,UK\n")
    expect latefacts("load --as-of 2027-01-04 --customers joined")
      == failure(1, "joined: line 3: {problem}")

    write_file(
      "mixed",
      """
        product,name,brand,category,note
        Tea,Black tea,Acme,Drinks,
        Fig,Dried figs,Acme,Fruit,
        \u{feff}Category,note, Name ,PRODUCT,brand
        Spreads,,Plum jam,Jam,Acme

        """,
    )
    expect latefacts("load --products mixed") == failure(1, "mixed: line 4: {problem}")
    expect read_file_bytes("dw/warehouse.bin") is none

    write_file("alike", ann_in_leeds + "Customer,Name,City,UK\n")
    expect latefacts("load --as-of 2027-01-04 --customers alike").exit_code == 0
    expect rows("customers")
      == ["1,c1,1,complete,Ann Lee,Leeds,UK", "2,customer,1,complete,Name,City,UK"]
  })
}
