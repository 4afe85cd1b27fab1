// The star schema: two dimensions, and the sales that point into them.
import bytes { Bytes }
import time
import ./dimension { Dimension, Surrogate, is_renormalised, loses_nothing }

const default_attribute = "Unknown"

// A kind's name is also the name of the column that holds its natural key.
pub type Kind = customer | product

pub table attribute_columns(kind: Kind) -> List<Text> {
  :customer => ["name", "city", "country"]
  :product  => ["name", "brand", "category"]
}

// Returns where a member's attributes have this column's value.
pub fn attribute_position(kind: Kind, column: Str) -> Size {
  attribute_columns(kind).find_where(name => name == column) else panic("the kind has this column")
}

pub data Dimensions { customers: Dimension, products: Dimension }

pub fn Dimensions.new() -> Dimensions {
  Dimensions { customers: empty_dimension(:customer), products: empty_dimension(:product) }
}

fn empty_dimension(kind: Kind) -> Dimension {
  Dimension(attribute_columns(kind).map(_ => Text(default_attribute)))
}

pub fn Dimensions.of(self, kind: Kind) -> edit Dimension {
  match kind {
    :customer => @customers
    :product => @products
  }
}

pub type SaleId = distinct Text
pub type Amount = Decimal(2)

pub data Fact {
  date: time.Date,
  customer: Surrogate,
  product: Surrogate,
  quantity: Int,
  amount: Amount,
}

pub type Warehouse { pub readonly dimensions: Dimensions, pub readonly sales: Map<SaleId, Fact> }
  // Every sale joins to a customer and a product.
  claim every _, fact in @sales { has_members_for(@dimensions, fact) }

  claim every method { keeps_all(old self, self) }

pub Warehouse is Bytes { is_saved = true }

// A loaded sale is never changed or removed, and its surrogates go on naming the same members.
// Neither dimension loses a member or a version.
pub spec fn keeps_all(was: Warehouse, now: Warehouse) -> Bool {
  loses_nothing(was.dimensions.customers, now.dimensions.customers)
    and loses_nothing(was.dimensions.products, now.dimensions.products)
    and every id, fact in was.sales {
      now.sales.get(id) == fact
        and now.dimensions.customers.member(fact.customer).key
          == was.dimensions.customers.member(fact.customer).key
        and now.dimensions.products.member(fact.product).key
          == was.dimensions.products.member(fact.product).key
    }
}

fn has_members_for(dimensions: Dimensions, fact: Fact) -> Bool {
  fact.customer <= dimensions.customers.members.size
    and fact.product <= dimensions.products.members.size
}

pub fn Warehouse.new() -> Warehouse { Warehouse { dimensions: Dimensions(), sales: Map() } }

// Returns a saved warehouse with its natural keys as they're normalised today.
pub fn renormalised(take saved: Warehouse) -> Warehouse {
  claim differs_only_in_spelling(result, old saved)

  dimensions = Dimensions {
    customers: dimension.renormalised(take saved.dimensions.customers),
    products: dimension.renormalised(take saved.dimensions.products),
  }

  Warehouse { dimensions, sales: take saved.sales }
}

pub spec fn differs_only_in_spelling(now: Warehouse, was: Warehouse) -> Bool {
  identical(now.sales, was.sales)
    and is_renormalised(now.dimensions.customers, was.dimensions.customers)
    and is_renormalised(now.dimensions.products, was.dimensions.products)
}

// Takes back the dimensions after one load has worked on a copy of them.
pub fn Warehouse.update_dimensions(edit self, take newer: Dimensions) {
  require newer.customers.follows(@dimensions.customers)
  require newer.products.follows(@dimensions.products)
  claim identical(@dimensions, old newer) and identical(@sales, old @sales)

  @dimensions = newer
}

pub type Addition = added | already_loaded | conflicts

// Adds a sale, unless there's already one with this id.
pub fn Warehouse.add_sale(edit self, take id: SaleId, fact: Fact) -> Addition {
  require has_members_for(@dimensions, fact)
  claim identical(@dimensions, old @dimensions)
  claim match (old @sales).get(old id) {
    none => result == :added and @sales.get(old id) == fact and @sales.size == (old @sales).size + 1
    some(loaded) => identical(@sales, old @sales)
      and result == if loaded == fact { :already_loaded } else { :conflicts }
  }

  if @sales.get(id) is some(loaded) {
    return if loaded == fact { :already_loaded } else { :conflicts }
  }

  @sales[id] = fact
  :added
}
