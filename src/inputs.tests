// The files that the tests of loads, workers and storage share.
import system { FakeDisk }

// Each sale's id is its customer's key and a number, so a wrong surrogate shows. Only the sale in
// `moved` isn't so, since it has the id of one in `north` with another customer.
pub fn disk_with_inputs() -> FakeDisk {
  sales = "sale,date,customer,product,quantity,amount\n"
  customers = "customer,name,city,country\n"
  var disk = FakeDisk.new()
  for (name, header, rows) in [
    ("north", sales, "ann-1,2027-01-04,Ann,tea,1,3\nbo-1,2027-01-04,bo,jam,1,4\n"),
    ("south", sales, "bo-2,2027-01-04,BO ,JAM,1,4\nann-2,2027-01-04, ann,Tea,1,3\n"),
    ("east", sales, "cy-1,2027-01-03,cy,tea,1,3\n"),
    ("moved", sales, "ann-1,2027-01-04,bo,tea,1,3\n"),
    ("customers", customers, "ANN,Ann Lee,Leeds,UK\n"),
    ("stubs", customers, "cy,,,\nANN,Ann Lee,Leeds,UK\nBo,,,\n"),
    ("products", "product,name,brand,category\n", "Jam,Jam,,\nfig,Fig,,\ntea,Tea,,\n"),
  ] {
    disk.files[name] = concat([header, rows])
  }

  disk
}
