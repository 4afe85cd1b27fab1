// Feeds' rows that only name their members.
import server/scenarios { read_file_bytes, run_command, write_file }
import ./tool { customers_header, failure, latefacts, rows, sales_header, summary, with_tool }

test "a stub's member waits as a placeholder, until its real row fills it in place" with scenarios {
  with_tool(() => {
    write_file(
      "opened",
      customers_header + "C1,,,\nC2, ,\t,\n c1 ,  ,,\nC3,,,\nC4,\"\",\"\",\"\"\n",
    )
    expect latefacts("load --as-of 2027-01-04 --customers opened")
      == summary(customers: "4 new, 0 filled, 0 changed, 4 placeholders left")

    write_file(
      "sales",
      sales_header + """
        s1,2027-01-04,C1,tea,2,7.00
        s2,2027-01-05,c2,TEA,1,3.50
        s3,2027-01-09,c1,tea,4,14.00

        """,
    )
    write_file("listed", "product,name,brand,category,note\nTea,,,,coming soon\n")
    expect latefacts("load sales --products listed") == summary(
      sales: "3 new, 0 already loaded",
      customers: "0 new, 0 filled, 0 changed, 4 placeholders left",
      products: "1 new, 0 filled, 0 changed, 1 placeholder left",
    )

    write_file("later", customers_header + "C1,Ann Lee,Leeds,UK\nC2,,,\nC5,,Unknown,\n")
    write_file("products", "product,name,brand,category\nTea,Black tea,Acme,Drinks\n")
    expect latefacts("load --as-of 2027-01-08 --customers later --products products") == summary(
      customers: "1 new, 1 filled, 0 changed, 3 placeholders left",
      products: "0 new, 1 filled, 0 changed, 0 placeholders left",
    )
    expect latefacts("totals --by city,brand").stdout.lines() == [
      "city,brand,sales,quantity,amount,waiting",
      "Leeds,Acme,2,6,21.00,0",
      "Unknown,Acme,1,1,3.50,1",
    ]

    write_file("both", customers_header + "C4,,,\nc4,Di Fox,Bath,UK\n")
    expect latefacts("load --as-of 2027-01-09 --customers both")
      == failure(1, "both: line 3: this customer has other attributes on line 2")

    // A real row may have its stub's own date, or none.
    write_file("same-day", customers_header + "C2,Bo Chan,Hull,UK\n")
    expect latefacts("load --as-of 2027-01-04 --customers same-day")
      == summary(customers: "0 new, 1 filled, 0 changed, 2 placeholders left")
    write_file("undated", customers_header + "C3,Cy Day,York,UK\nC4,,,\n")
    expect latefacts("load --customers undated")
      == summary(customers: "0 new, 1 filled, 0 changed, 1 placeholder left")
    expect rows("customers") == [
      "1,c1,1,complete,Ann Lee,Leeds,UK",
      "2,c2,1,complete,Bo Chan,Hull,UK",
      "3,c3,1,complete,Cy Day,York,UK",
      "4,c4,1,placeholder,Unknown,Unknown,Unknown",
      "5,c5,1,complete,,Unknown,",
    ]
  })
}

test "a stub and its real row save the same in either order, whatever their dates" with scenarios {
  stub = each("", " --as-of 2027-01-03", " --as-of 2027-01-04", " --as-of 2027-01-05")
  real = each("", " --as-of 2027-01-04")
  with_tool(() => {
    write_file("stub", customers_header + "c1,,,\n")
    expect run_command("--warehouse other load --customers stub{stub}").exit_code == 0
    expect run_command("--warehouse other load --customers customers{real}").exit_code == 0

    expect latefacts("load --customers customers{real}").exit_code == 0
    expect latefacts("load --customers stub{stub}") == summary()
    expect rows("customers") == ["1,c1,1,complete,Ann Lee,Leeds,UK"]
    expect read_file_bytes("dw/warehouse.bin") == read_file_bytes("other/warehouse.bin")
  })
}
