// Placeholders, and the feeds that fill and change them.
import server/scenarios { write_file }
import ./tool { customers_header, failure, latefacts, rows, sales_header, summary, with_tool }

test "early facts load at once, and keep their surrogates as members arrive and change"
    with scenarios {
  with_tool(() => {
    expect latefacts("load north south") == summary(
      sales: "3 new, 0 already loaded",
      customers: "2 new, 0 filled, 0 changed, 2 placeholders left",
      products: "1 new, 0 filled, 0 changed, 1 placeholder left",
    )
    sales = rows("sales")
    expect sales
      == ["n1,2027-01-04,1,1,2,7.00", "n2,2027-01-04,2,1,1,3.50", "s1,2027-01-05,1,1,1,3.50"]

    waiting = "2,c2,1,placeholder,Unknown,Unknown,Unknown"
    expect latefacts("load --customers customers") == summary(
      customers: "0 new, 1 filled, 0 changed, 1 placeholder left",
      products: "0 new, 0 filled, 0 changed, 1 placeholder left",
    )
    expect rows("customers") == ["1,c1,1,complete,Ann Lee,Leeds,UK", waiting]

    write_file("moved", customers_header + "c1,Ann Lee,York,UK\n")
    write_file("products", "product,name,brand,category\nTEA,Green tea,Acme,Drinks\n")
    expect latefacts("load north --customers moved --products products") == summary(
      sales: "0 new, 2 already loaded",
      customers: "0 new, 0 filled, 1 changed, 1 placeholder left",
      products: "0 new, 1 filled, 0 changed, 0 placeholders left",
    )
    expect rows("customers")
      == ["1,c1,1,superseded,Ann Lee,Leeds,UK", "1,c1,2,complete,Ann Lee,York,UK", waiting]
    expect rows("products") == ["1,tea,1,complete,Green tea,Acme,Drinks"]
    expect rows("sales") == sales
  })
}

test "a Turkish name fills the placeholder that its capitals made" with scenarios {
  with_tool(() => {
    write_file("loud", sales_header + "t1,2027-01-04,YILDIZ,tea,1,1\nt2,2027-01-04,İPEK,tea,1,1\n")
    write_file("named", customers_header + "Yıldız,Ay,Bursa,TR\nipek,Can,Van,TR\n")
    expect latefacts("load loud").exit_code == 0
    expect latefacts("load --customers named").exit_code == 0
    expect rows("customers") == ["1,yildiz,1,complete,Ay,Bursa,TR", "2,ipek,1,complete,Can,Van,TR"]
  })
}

test "sales in any spelling follow their product through a fill, a change and a dated change"
    with scenarios {
  with_tool(() => {
    write_file(
      "north",
      """
        Amount, quantity,PRODUCT,customer,date,sale,till
        1.500,1,Tea,Straße,2027-01-04,"A,1",7
        1e2,10,jam,"Lee, Bo",2027-02-10,a2,7
        -0.05,0,TEA, STRASSE ,2027-02-11,A2,7

        """,
    )
    write_file(
      "south",
      sales_header + "\"A,1\",2027-01-04,strasse,tea,1,1.5\nb1,2026-12-31,straße,tea,2,3\n",
    )
    added = "2 new, 0 filled, 0 changed, 2 placeholders left"
    expect latefacts("load north south")
      == summary(sales: "4 new, 1 already loaded", customers: added, products: added)

    write_file(
      "reused",
      sales_header + "b2,2027-01-05,c9,fig,1,1\n a2 ,2027-02-10,\"lee, bo\",jam,11,100\n",
    )
    expect latefacts("load reused")
      == failure(1, "reused: line 3: there's already a different sale with this id")

    for (option, row, counts) in [
      ("", "Tea,Black tea,Acme,Drinks", "1 filled, 0 changed"),
      ("", "tea,Green tea,Birch,Drinks", "0 filled, 1 changed"),
      (" --as-of 2027-02-11", `TEA,Green tea,"Cole, Ltd",Gifts`, "0 filled, 1 changed"),
    ] {
      write_file("products", "product,name,brand,category\n{row}\n")
      expect latefacts("load{option} --products products") == summary(
        customers: "0 new, 0 filled, 0 changed, 2 placeholders left",
        products: "0 new, {counts}, 1 placeholder left",
      )
    }

    expect rows("product-history") == [
      "1,tea,2,,2027-02-11,Green tea,Birch,Drinks",
      `1,tea,3,2027-02-11,,Green tea,"Cole, Ltd",Gifts`,
      "2,jam,1,,,Unknown,Unknown,Unknown",
    ]
    expect rows("sales") == [
      `"A,1",2027-01-04,1,1,1,1.50`,
      "a2,2027-02-10,2,2,10,100.00",
      "A2,2027-02-11,1,1,0,-0.05",
      "b1,2026-12-31,1,1,2,3.00",
    ]
    expect latefacts("totals --by category,brand,customer,product").stdout.lines() == [
      "category,brand,customer,product,sales,quantity,amount,waiting",
      "Drinks,Birch,strasse,tea,2,3,4.50,2",
      `Gifts,"Cole, Ltd",strasse,tea,1,0,-0.05,1`,
      `Unknown,Unknown,"lee, bo",jam,1,10,100.00,1`,
    ]
  })
}
