// The customers, and the shelf life that each one asks for.
import csv

pub type CustomerNumber = Int where it >= 0
pub type Days = Int where it >= 0

pub type Customers { min_shelf_life: Map<CustomerNumber, Days> }

data Row is csv.Csv { customer: CustomerNumber, min_shelf_life_days: Days }

pub data RepeatedCustomer { number: CustomerNumber }

pub RepeatedCustomer is Shown {
  fn text(self) -> Text { "customer {@number} is listed twice" }
}

pub fn Customers.parse(text: Str) -> Customers {
  var min_shelf_life = Map<CustomerNumber, Days>()
  for row in csv.decode<Row>(text, ',') {
    if min_shelf_life.has(row.customer) { fail RepeatedCustomer { number: row.customer } }
    min_shelf_life[row.customer] = row.min_shelf_life_days
  }

  Customers { min_shelf_life }
}

// Returns none for a customer who isn't on record.
pub fn Customers.min_shelf_life_of(self, number: CustomerNumber) -> Days? {
  @min_shelf_life.get(number)
}
