import ./helpers { date, pack_id, usual_criteria }
import ./label { Code }

fn fault(expiry: Str, min_shelf_life: Days, batch: Code = "B1", delivery: Str? = none) -> Fault? {
  label = Label { id: pack_id("1"), batch, expiry: date(expiry) }
  usual_criteria(min_shelf_life, delivery.map(text => date(text))).fault_of(label)
}

test "a pack is good through the day that it expires" {
  expect fault("2027-03-01", 0) is none
  expect fault("2027-02-28", each(0, 180)) == :expired
}

test "exactly the customer's minimum is enough" {
  expect fault("2027-08-28", 180) is none
  expect fault("2027-08-27", 180) == :short_dated
}

test "the ends of the calendar and a huge minimum are judged like any other" {
  expect fault("9999-12-31", 180) is none
  expect fault("0001-01-01", 180) == :expired
  expect fault("9999-12-31", Int.max_value()) == :short_dated
}

test "a recall is reported whatever the date" {
  expect fault(each("2020-01-01", "2027-03-02", "2030-01-01"), 180, batch: "BAD") == :recalled
}

test "exactly the minimum is enough, counted from the delivery date" {
  expect fault("2027-08-31", 180, delivery: "2027-03-04") is none
  expect fault("2027-08-30", 180, delivery: "2027-03-04") == :short_dated
  expect fault("2028-02-29", 0, delivery: "2028-02-29") is none
}

test "a label that runs out before the delivery is only expired if it already has" {
  delivery = each("2027-03-02", "9999-12-31")
  expect fault("2027-03-01", each(0, 180, Int.max_value()), delivery: delivery) == :short_dated
  expect fault("2027-02-28", 0, delivery: delivery) == :expired
  expect fault("2027-02-28", 0, batch: "BAD", delivery: delivery) == :recalled
}

test "a delivery date that has passed counts as today" {
  delivery = each("2027-03-01", "2027-02-28", "2026-03-01", "0000-01-01")
  expect fault("2027-08-28", 180, delivery: delivery) is none
  expect fault("2027-08-27", 180, delivery: delivery) == :short_dated
  expect fault("2027-02-28", each(0, 180), delivery: delivery) == :expired
}

test "the worse of two faults is the same either way round" (first: Fault?, second: Fault?) {
  expect worse(first, second) == worse(second, first)
  expect worse(first, none) == first
  expect worse(first, :recalled) == :recalled
}
