// The customers, and the shelf life that each one asks for.
import csv
import ./csv_file

pub type CustomerNumber = Int where it >= 0
pub type Days = Int where it >= 0

pub type Customers { min_shelf_life: Map<CustomerNumber, Days> }

data Row is csv.Csv { customer: CustomerNumber, min_shelf_life_days: Days }

pub data RepeatedCustomer { number: CustomerNumber }

pub RepeatedCustomer is Shown {
  fn text(self) -> Text { "customer {@number} is listed twice" }
}

spec fn has_no_repeats(rows: [Row]) -> Bool {
  every later in 0..rows.size {
    every earlier in 0..later { rows[earlier].customer != rows[later].customer }
  }
}

pub fn Customers.parse(text: Str) -> Customers {
  // A customer has the shelf life that's in their row, and is unknown if they have no row.
  claim if succeeds {
    rows = csv_file.decode<Row>(text)
    every number: CustomerNumber {
      result.min_shelf_life_of(number)
        == rows.first_where(row => row.customer == number)?.min_shelf_life_days
    }
  }

  claim if csv_file.decode<Row>(text) returns rows { succeeds == has_no_repeats(rows) }

  rows = csv_file.decode<Row>(text)
  var min_shelf_life = Map<CustomerNumber, Days>()
  for at, row in rows {
    invariant every done in rows[..at] {
      min_shelf_life.get(done.customer) == done.min_shelf_life_days
    }

    invariant every number, _ in min_shelf_life { rows[..at].any(done => done.customer == number) }

    if min_shelf_life.has(row.customer) { fail RepeatedCustomer { number: row.customer } }
    min_shelf_life[row.customer] = row.min_shelf_life_days
  }

  Customers { min_shelf_life }
}

// Returns none for a customer who isn't on record.
pub fn Customers.min_shelf_life_of(self, number: CustomerNumber) -> Days? {
  @min_shelf_life.get(number)
}
