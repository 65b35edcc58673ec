const header = "customer,min_shelf_life_days\n"

test "each customer has a shelf life of their own" {
  customers = Customers.parse("{header}1,0\n002,180\n")
  expect customers.min_shelf_life_of(1) == 0
  expect customers.min_shelf_life_of(2) == 180
  expect customers.min_shelf_life_of(3) is none
}

test "a customer can't be listed twice" {
  expect Customers.parse("{header}7,0\n07,180\n") fails RepeatedCustomer { number: 7 }
}

test "a shelf life can't be missing or negative" {
  expect Customers.parse("{header}7,{each("", "-1", "six months")}\n") fails csv.RecordError {
    line: 2,
    ..,
  }
}
