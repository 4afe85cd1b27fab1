// Feeds that are loaded with --as-of, and the history that they give.
import server/scenarios { read_file_bytes }
import ./tool { failure, latefacts, load_ann, rows, summary, with_tool }

test "a late feed splits a version or moves its start, and only that counts as a change"
    with scenarios {
  with_tool(() => {
    expect latefacts("load south").exit_code == 0
    for (city, as_of, counts) in [
      ("Leeds", "2027-03-01", "1 filled, 0 changed"),
      ("Leeds", "2027-01-10", "0 filled, 0 changed"),
      ("York", "2027-02-01", "0 filled, 1 changed"),
      ("York", "2027-02-10", "0 filled, 0 changed"),
      ("York", "2027-01-20", "0 filled, 1 changed"),
    ] {
      expect load_ann(city, as_of) == summary(
        customers: "0 new, {counts}, 0 placeholders left",
        products: "0 new, 0 filled, 0 changed, 1 placeholder left",
      )
    }

    expect rows("customers") == [
      "1,c1,1,superseded,Ann Lee,Leeds,UK",
      "1,c1,2,superseded,Ann Lee,York,UK",
      "1,c1,3,complete,Ann Lee,Leeds,UK",
    ]
    expect latefacts("show customer-history").stdout.lines() == [
      "surrogate,customer,version,from,until,name,city,country",
      "1,c1,1,,2027-01-20,Ann Lee,Leeds,UK",
      "1,c1,2,2027-01-20,2027-03-01,Ann Lee,York,UK",
      "1,c1,3,2027-03-01,,Ann Lee,Leeds,UK",
    ]
    expect latefacts("show product-history").stdout.lines() == [
      "surrogate,product,version,from,until,name,brand,category",
      "1,tea,1,,,Unknown,Unknown,Unknown",
    ]
  })
}

test "a real row for a loaded date changes nothing, and is bad if it disagrees or has no date"
    with scenarios {
  with_tool(() => {
    for day in 1..=3 { expect load_ann("Leeds", "2027-01-0{day}").exit_code == 0 }
    saved = read_file_bytes("dw/warehouse.bin")
    expect load_ann("Leeds", "2027-01-02").exit_code == 0
    expect load_ann("York", "2027-01-02") == failure(
      1,
      "ann: line 2: this customer was already loaded with other attributes for this date",
    )
    expect latefacts("load north --customers customers") == failure(
      1,
      "customers: line 2: this customer has been in a dated feed, so it needs --as-of",
    )
    expect read_file_bytes("dw/warehouse.bin") == saved
  })
}
