// Placeholders, and the undated feeds that fill and change them.
import server/scenarios { write_file }
import ./tool { customers_header, latefacts, rows, sales_header, summary, with_tool }

test "early facts load at once, and keep their surrogates as members arrive and change"
    with scenarios {
  with_tool(() => {
    expect latefacts("load north south") == summary(
      sales: "3 new, 0 already loaded",
      customers: "2 new, 0 filled, 0 changed, 2 placeholders left",
      products: "1 new, 0 filled, 0 changed, 1 placeholder left",
    )
    sales = rows("sales")
    expect sales
      == ["n1,2027-01-04,1,1,2,7.00", "n2,2027-01-04,2,1,1,3.50", "s1,2027-01-05,1,1,1,3.50"]

    waiting = "2,c2,1,placeholder,Unknown,Unknown,Unknown"
    expect latefacts("load --customers customers") == summary(
      customers: "0 new, 1 filled, 0 changed, 1 placeholder left",
      products: "0 new, 0 filled, 0 changed, 1 placeholder left",
    )
    expect rows("customers") == ["1,c1,1,complete,Ann Lee,Leeds,UK", waiting]

    write_file("moved", customers_header + "c1,Ann Lee,York,UK\n")
    write_file("products", "product,name,brand,category\nTEA,Green tea,Acme,Drinks\n")
    expect latefacts("load north --customers moved --products products") == summary(
      sales: "0 new, 2 already loaded",
      customers: "0 new, 0 filled, 1 changed, 1 placeholder left",
      products: "0 new, 1 filled, 0 changed, 0 placeholders left",
    )
    expect rows("customers")
      == ["1,c1,1,superseded,Ann Lee,Leeds,UK", "1,c1,2,complete,Ann Lee,York,UK", waiting]
    expect rows("products") == ["1,tea,1,complete,Green tea,Acme,Drinks"]
    expect rows("sales") == sales
  })
}

test "a Turkish name fills the placeholder that its capitals made" with scenarios {
  with_tool(() => {
    write_file("loud", sales_header + "t1,2027-01-04,YILDIZ,tea,1,1\nt2,2027-01-04,İPEK,tea,1,1\n")
    write_file("named", customers_header + "Yıldız,Ay,Bursa,TR\nipek,Can,Van,TR\n")
    expect latefacts("load loud").exit_code == 0
    expect latefacts("load --customers named").exit_code == 0
    expect rows("customers") == ["1,yildiz,1,complete,Ay,Bursa,TR", "2,ipek,1,complete,Can,Van,TR"]
  })
}
