// Adds up sales, each under the attributes that its customer and product had on its date.
import ./warehouse { Dimensions, Fact, SaleId, Warehouse }

pub type Field = month | customer | city | country | product | brand | category

// Reads a list such as "city,month". Returns none if it's empty, or a field is unknown or repeated.
pub fn parse_fields(list: Str) -> List<Field>? {
  var fields = List<Field>()
  for name in list.split(',') {
    field = try Field.from_name(name)
    if fields.has(field) { return none }
    fields.push(field)
  }

  fields
}

// An i128 holds the sum of as many Ints as fit in memory.
pub data Sums { sales: Int = 0, quantity: i128 = 0, cents: i128 = 0, waiting: Int = 0 }

// A value for each field that was asked for, in the same order.
pub type Combination = List<Text>

pub type Row = MapEntry<Combination, Sums>

// Returns a row for each combination that has sales. UTF-8 sorts in the order of its code points.
pub fn rows(warehouse: Warehouse, fields: [Field]) -> List<Row> {
  // Each sale counts once, so the rows add up to all the sales.
  spec sales = warehouse.sales.entry_list()
  claim add_up_to(result, sales)
  claim every row in result {
    row.value.sales > 0 and are_sums_for(row.value, row.key, sales, warehouse.dimensions, fields)
  }

  groups = sums_by_combination(warehouse, fields)
  spec entries = groups.entry_list()

  // The entries are moved and not copied, since there may be nearly as many as there are sales.
  var sorted = List<Row>()
  for key, value in take groups {
    invariant sorted == entries[..sorted.size]

    sorted.push(Row { key, value })
  }

  sorted.sort_by(row => row.key[..])
  sorted
}

fn sums_by_combination(warehouse: Warehouse, fields: [Field]) -> Map<Combination, Sums> {
  spec sales = warehouse.sales.entry_list()
  claim add_up_to(result.entry_list(), sales)
  claim every key, sums in result {
    sums.sales > 0 and are_sums_for(sums, key, sales, warehouse.dimensions, fields)
  }

  var groups = Map<Combination, Sums>()
  spec var done = 0
  for _, fact in warehouse.sales {
    invariant done == sales.size - _rest.size()
    invariant add_up_to(groups.entry_list(), sales[..done])
    invariant every _, counted in groups { counted.sales > 0 }
    invariant every key: Combination {
      are_sums_for(groups.get(key) else Sums {}, key, sales[..done], warehouse.dimensions, fields)
    }

    prove sales[done].value == fact
    spec was = groups
    edit sums = groups.get_or_insert(combination_of(fact, warehouse.dimensions, fields), Sums {})
    sums.sales += 1
    sums.quantity += fact.quantity
    sums.cents += fact.amount.units
    if is_waiting(fact, warehouse.dimensions) { sums.waiting += 1 }

    prove every key: Combination {
      are_sums_for(
        groups.get(key) else Sums {},
        key,
        sales[..done + 1],
        warehouse.dimensions,
        fields,
      )
    } by {
      one_more_sale(
        was.get(key) else Sums {},
        groups.get(key) else Sums {},
        key,
        sales,
        done,
        warehouse.dimensions,
        fields,
      )
    }

    spec done += 1
  }

  groups
}

type SaleEntry = MapEntry<SaleId, Fact>

spec fn add_up_to(rows: [Row], sales: [SaleEntry]) -> Bool {
  rows.sum(row => row.value.sales) == sales.size
    and rows.sum(row => row.value.quantity) == sales.sum(sale => sale.value.quantity)
    and rows.sum(row => row.value.cents) == sales.sum(sale => sale.value.amount.units)
}

// Whether these are the sums of just the sales that have this combination.
spec fn are_sums_for(
  sums: Sums,
  key: Combination,
  sales: [SaleEntry],
  dimensions: Dimensions,
  fields: [Field],
) -> Bool {
  own = sales.filter(sale => combination_of(sale.value, dimensions, fields) == key)
  sums.sales == own.size
    and sums.quantity == own.sum(sale => sale.value.quantity)
    and sums.cents == own.sum(sale => sale.value.amount.units)
    and sums.waiting == own.count(sale => is_waiting(sale.value, dimensions))
}

// One more sale adds to the sums of its own combination, and leaves any other's as they were.
proof fn one_more_sale(
  was: Sums,
  now: Sums,
  key: Combination,
  sales: [SaleEntry],
  at: Size,
  dimensions: Dimensions,
  fields: [Field],
) {
  require at < sales.size, are_sums_for(was, key, sales[..at], dimensions, fields)
  require if combination_of(sales[at].value, dimensions, fields) == key {
    now.sales == was.sales + 1
      and now.quantity == was.quantity + sales[at].value.quantity
      and now.cents == was.cents + sales[at].value.amount.units
      and now.waiting == was.waiting + if is_waiting(sales[at].value, dimensions) { 1 } else { 0 }
  } else {
    now == was
  }

  claim are_sums_for(now, key, sales[..at + 1], dimensions, fields)
}

const city_at = warehouse.attribute_position(:customer, "city")
const country_at = warehouse.attribute_position(:customer, "country")
const brand_at = warehouse.attribute_position(:product, "brand")
const category_at = warehouse.attribute_position(:product, "category")

fn combination_of(fact: Fact, dimensions: Dimensions, fields: [Field]) -> Combination {
  day = fact.date.day_number()
  customer = dimensions.customers.member(fact.customer)
  product = dimensions.products.member(fact.product)

  fields.map(field => match field {
    :month => "{fact.date.year_month()}"
    :customer => Text(customer.key)
    :city => customer.history.attributes_on(day, dimensions.customers.defaults)[city_at]
    :country => customer.history.attributes_on(day, dimensions.customers.defaults)[country_at]
    :product => Text(product.key)
    :brand => product.history.attributes_on(day, dimensions.products.defaults)[brand_at]
    :category => product.history.attributes_on(day, dimensions.products.defaults)[category_at]
  })
}

fn is_waiting(fact: Fact, dimensions: Dimensions) -> Bool {
  not dimensions.customers.member(fact.customer).history.is_complete()
    or not dimensions.products.member(fact.product).history.is_complete()
}
