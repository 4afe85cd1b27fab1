// The samples in golden/, which earlier releases saved. Every later release has to read them.
import server/scenarios { read_file_bytes, write_file }
import ../saved_file { decode, encode }
import ./tool {
  customers_header, failure, latefacts, load_ann, rows, sales_header, summary, with_tool,
}

// These two hold the same three sales, for three customers, from before versions had dates. Ann's
// version 1 is in Leeds, and her version 2 in York. Only the first release saved no checksum.
const first_release: [u8] = embed "../golden/first_release.bin"
const with_checksum: [u8] = embed "../golden/with_checksum.bin"

// This was saved when ı and İ were letters of their own. Its sales t1 to t4 are of the product
// ılık, to the customers Yıldız, İpek, kır and kir.
const turkish_keys: [u8] = embed "../golden/turkish_keys.bin"

// This is in today's format. The first test has the loads that made it.
const with_dates: [u8] = embed "../golden/with_dates.bin"

// This was saved before there were stubs, from "c1,,," undated and "c2, ,," as of 2027-01-04.
const blank_versions: [u8] = embed "../golden/blank_versions.bin"

// If the format has to change, keep this sample to test that it's still read, and add a new one.
test "what's saved matches the sample with dates, byte for byte" with scenarios {
  with_tool(() => {
    expect latefacts("load north").exit_code == 0
    for city in ["Hull", "Leeds"] {
      write_file("ann", customers_header + "c1,Ann Lee,{city},UK\n")
      expect latefacts("load --customers ann").exit_code == 0
    }

    // These are out of order, join two days into a run, and return to an earlier city.
    expect load_ann("York", "2027-01-06").exit_code == 0
    expect load_ann("York", "2027-01-05").exit_code == 0
    expect load_ann("Bath", "2027-02-01").exit_code == 0
    expect load_ann("York", "2027-03-01").exit_code == 0
    write_file("products", "product,name,brand,category\nTea,Thé vert,Acme,Drinks\n")
    expect latefacts("load --as-of 2027-01-04 --products products").exit_code == 0
    expect read_file_bytes("dw/warehouse.bin") == with_dates
  })
}

test "the sample with dates is read with its history" with scenarios {
  with_tool(() => {
    write_file("dw/warehouse.bin", with_dates)
    expect rows("customer-history") == [
      "1,c1,2,,2027-01-05,Ann Lee,Leeds,UK",
      "1,c1,3,2027-01-05,2027-02-01,Ann Lee,York,UK",
      "1,c1,4,2027-02-01,2027-03-01,Ann Lee,Bath,UK",
      "1,c1,5,2027-03-01,,Ann Lee,York,UK",
      "2,c2,1,,,Unknown,Unknown,Unknown",
    ]
    expect rows("products") == ["1,tea,1,complete,Thé vert,Acme,Drinks"]
    expect rows("sales") == ["n1,2027-01-04,1,1,2,7.00", "n2,2027-01-04,2,1,1,3.50"]
  })
}

test "the last saved undated version comes before dated ones, and keeps its number" with scenarios {
  with_tool(() => {
    write_file("dw/warehouse.bin", with_checksum)
    expect rows("customer-history")[0] == "1,ann,2,,,Ann,York,UK"

    write_file("moved", customers_header + "ann,Ann,Hull,UK\nbo,Bo,Bath,UK\n")
    expect latefacts("load --as-of 0000-01-01 --customers moved") == summary(
      customers: "0 new, 1 filled, 1 changed, 1 placeholder left",
      products: "0 new, 0 filled, 0 changed, 2 placeholders left",
    )
    expect rows("customer-history") == [
      "1,ann,2,,0000-01-01,Ann,York,UK",
      "1,ann,3,0000-01-01,,Ann,Hull,UK",
      "2,bo,1,,,Bo,Bath,UK",
      "3,cy,1,,,Unknown,Unknown,Unknown",
    ]
    expect rows("customers")[..3] == [
      "1,ann,1,superseded,Ann,Leeds,UK",
      "1,ann,2,superseded,Ann,York,UK",
      "1,ann,3,complete,Ann,Hull,UK",
    ]
  })
}

test "members that were saved under older keys keep their surrogates" with scenarios {
  with_tool(() => {
    write_file("dw/warehouse.bin", turkish_keys)
    write_file(
      "again",
      sales_header + "t1,2027-01-04,Yıldız,ılık,1,1\nt5,2027-01-04,kır,ILIK,1,1\n",
    )
    write_file("named", customers_header + "İpek,Can,Van,TR\n")
    expect latefacts("load again --customers named").exit_code == 0
    expect rows("customers") == [
      "1,yildiz,1,placeholder,Unknown,Unknown,Unknown",
      "2,ipek,1,complete,Can,Van,TR",
      "3,kır,1,placeholder,Unknown,Unknown,Unknown",
      "4,kir,1,placeholder,Unknown,Unknown,Unknown",
    ]
    expect rows("products") == ["1,ilik,1,placeholder,Unknown,Unknown,Unknown"]
    expect rows("sales") == [
      "t1,2027-01-04,1,1,1,1.00",
      "t2,2027-01-04,2,1,1,1.00",
      "t3,2027-01-04,3,1,1,1.00",
      "t4,2027-01-04,4,1,1,1.00",
      "t5,2027-01-04,4,1,1,1.00",
    ]

    // t3 stays with the member that kept its old key, so its row now names another.
    write_file("split", sales_header + "t3,2027-01-04,kır,ılık,1,1\n")
    expect latefacts("load split")
      == failure(1, "split: line 2: there's already a different sale with this id")
  })
}

test "blank versions that were already saved stay as they are" with scenarios {
  with_tool(() => {
    write_file("dw/warehouse.bin", blank_versions)
    write_file("stubs", customers_header + "c1,,,\nc2,,,\n")
    expect latefacts("load --as-of 2027-01-04 --customers stubs").exit_code == 0
    expect read_file_bytes("dw/warehouse.bin") == blank_versions

    write_file("real", customers_header + "c1,Ann,Leeds,UK\nc2,Bo,Hull,UK\n")
    expect latefacts("load --as-of 2027-01-04 --customers real") == failure(
      1,
      "real: line 3: this customer was already loaded with other attributes for this date",
    )
    expect latefacts("load --as-of 2027-01-08 --customers real")
      == summary(customers: "0 new, 0 filled, 2 changed, 0 placeholders left")
    expect rows("customers") == [
      "1,c1,1,superseded,,,",
      "1,c1,2,complete,Ann,Leeds,UK",
      "2,c2,1,superseded, ,,",
      "2,c2,2,complete,Bo,Hull,UK",
    ]
  })
}

test "the first two releases' samples are read with all their sales and versions" {
  saved = decode(each(first_release, with_checksum)) else panic("it isn't damaged")
  expect saved.sales.map((id, fact) => "{id} {fact.customer} {fact.product} {fact.amount}")
    == ["s1 1 1 1.00", "s2 2 1 2.00", "s3 3 2 3.00"]
  customers = saved.dimensions.customers
  expect customers.members.map(member => "{member.key}") == ["ann", "bo", "cy"]
  expect customers.members.map(member => member.history.undated)
    == [[["Ann", "Leeds", "UK"], ["Ann", "York", "UK"]], [], []]

  // It's written back with a checksum, whichever it was.
  expect encode(saved).starts_with("latefacts 2\n")
  expect decode(encode(saved)) == decode(with_checksum)
}

// With no checksum, only the member's own fields can show this damage.
test "damage to a first-release file doesn't make a complete member a placeholder" {
  for at in 0..first_release.size {
    for bit in 0..8 {
      var damaged = copy first_release
      damaged[at] ^= u8(1) << bit
      saved = decode(damaged) else continue
      expect saved.dimensions.customers.members[0].history.is_complete()
    }
  }
}

test "a sample that has a checksum is refused with any bit flipped" {
  file = each(with_checksum, turkish_keys, with_dates, blank_versions)
  for at in 0..file.size {
    for bit in 0..8 {
      var damaged = copy file
      damaged[at] ^= u8(1) << bit
      expect decode(damaged) is none
    }
  }
}

test "each sample is read whole, and refused if it's cut short or has more bytes" {
  file = each(first_release, with_checksum, turkish_keys, with_dates, blank_versions)
  expect decode(file) is not none
  for size in 0..file.size { expect decode(file[..size]) is none }
  expect decode(concat([file, [0]])) is none
}
