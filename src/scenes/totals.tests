// The totals command.
import server/scenarios { write_file }
import ./tool {
  customers_header, failure, latefacts, load_ann, rows, sales_header, summary, with_tool,
}

test "sales are totaled under the city of their date, though the feeds came out of order"
    with scenarios {
  with_tool(() => {
    write_file(
      "sales",
      sales_header + """
        s1,2027-01-04,C1,tea,2,7.00
        s2,2027-01-31, c1 ,TEA,1,3.50
        s3,2027-02-01,c1,tea,4,14.00
        s4,2027-02-28,c1,jam,1,2.25
        s5,2027-03-01,c1,tea,3,10.50
        s6,2027-02-14,C2,tea,1,3.50
        s7,2027-03-02,c1,tea,-1,-3.50

        """,
    )
    write_file("products", "product,name,brand,category\nTea,Black tea,Acme,Drinks\n")
    write_file("other", customers_header + "c2,Bo Chan,Hull,UK\nc1,Ann Lee,Hull,UK\n")
    added = "2 new, 0 filled, 0 changed, 2 placeholders left"
    filled = "0 new, 1 filled, 0 changed, 1 placeholder left"
    changed = "0 new, 0 filled, 1 changed, 1 placeholder left"
    same = "0 new, 0 filled, 0 changed, 1 placeholder left"

    expect latefacts("load sales")
      == summary(sales: "7 new, 0 already loaded", customers: added, products: added)
    expect latefacts("load --as-of 2027-03-01 --customers customers --products products")
      == summary(customers: filled, products: filled)
    expect load_ann("Leeds", "2027-01-10") == summary(customers: same, products: same)
    expect load_ann("York", "2027-02-01") == summary(customers: changed, products: same)
    expect latefacts("load --as-of 2027-01-10 --customers other") == failure(
      1,
      "other: line 3: this customer was already loaded with other attributes for this date",
    )
    expect latefacts("load --customers customers") == failure(
      1,
      "customers: line 2: this customer has been in a dated feed, so it needs --as-of",
    )

    expect rows("customer-history") == [
      "1,c1,1,,2027-02-01,Ann Lee,Leeds,UK",
      "1,c1,2,2027-02-01,2027-03-01,Ann Lee,York,UK",
      "1,c1,3,2027-03-01,,Ann Lee,Leeds,UK",
      "2,c2,1,,,Unknown,Unknown,Unknown",
    ]
    expect latefacts("totals --by city,month").stdout.lines() == [
      "city,month,sales,quantity,amount,waiting",
      "Leeds,2027-01,2,3,10.50,0",
      "Leeds,2027-03,2,2,7.00,0",
      "Unknown,2027-02,1,1,3.50,1",
      "York,2027-02,2,5,16.25,1",
    ]
  })
}

test "totals are exact, even when no single sale could be so large" with scenarios {
  with_tool(() => {
    var sales = Text(sales_header)
    for n in 0..3 {
      sales.add("a{n},0000-01-01,c1,tea,9223372036854775807,92233720368547758.07\n")
      sales.add("b{n},9999-12-31,c1,tea,-9223372036854775808,-92233720368547758.07\n")
    }

    write_file("large", sales)
    expect latefacts("load large").exit_code == 0
    expect latefacts("totals --by month").stdout.lines()[1..] == [
      "0000-01,3,27670116110564327421,276701161105643274.21,3",
      "9999-12,3,-27670116110564327424,-276701161105643274.21,3",
    ]
    expect latefacts("totals --by product").stdout.lines()[1..] == ["tea,6,-3,0.00,6"]
  })
}

test "totals are sorted field by field, by code point" with scenarios {
  places = [
    ",UK",
    "A,b",
    "A,z",
    "A ,a",
    `"A,b",a`,
    "Z,a",
    "a,a",
    "É,a",
    "\u{ff21},a",
    "\u{1f600},a",
  ]
  with_tool(() => {
    var sales = Text(sales_header), customers = Text(customers_header)
    for n, place in reverse places {
      sales.add("{n},2027-01-04,{n},tea,1,1\n")
      customers.add("{n},Ann,{place}\n")
    }

    write_file("sales", sales)
    write_file("places", customers)
    expect latefacts("load sales --customers places").exit_code == 0
    expect latefacts("totals --by city,country").stdout.lines()[1..].join("\n")
      == places.map(place => "{place},1,1,1.00,1").join("\n")
  })
}

test "totals need a warehouse and a list of fields, but no sales" with scenarios {
  with_tool(() => {
    expect latefacts("totals --by city") == failure(2, "dw: nothing has been loaded here")
    expect latefacts("load --customers customers").exit_code == 0
    expect latefacts("totals --by city").stdout == "city,sales,quantity,amount,waiting\n"
    for wrong in ["", " --by", " --by=", " --by name", " --by city,city", " --by city --by month"] {
      refused = latefacts("totals{wrong}")
      expect refused.exit_code == 2 and refused.stdout == ""
    }
  })
}
