// The day that shelf life is counted from, which is today or the delivery date.
import tasks
import server/scenarios { checkpoint, move_clock, udp_connect_to }
import /src/helpers { moment, pack_gtin }
import /src/main { with_server }
import ./support/depot { case_barcode, depot_files }
import ./support/sample { c100, c200, sample_files }
import ./support/steps { change_stock, send }

with scenarios

test "a pack expires at midnight while the server runs" {
  with_server(depot_files, () => {
    move_clock(moment("2027-06-30T23:59:00Z") - Moment.from_ms(checkpoint().at))
    expect send("SCAN 1 1001 {case_barcode("summer")}") == "SHIP 1\n"
    move_clock(2m)
    expect send("SCAN 2 1001 {case_barcode("summer")}").starts_with("OPEN 2 1 1\nexpired ")
    expect send("SCAN 3 1001 01{pack_gtin}1727063010B1\u{1d}21p5") == "HOLD 3 expired\n"
  })
}

fn expect_for_c100(order: Str, reply: Str) {
  expect send("SCAN t {order} {c100}") == "{reply}\n"
  expect send("LIST t {order} start {c100}") == "{reply}\n"
}

test "shelf life is counted from a delivery date, for that request alone" {
  with_server(sample_files, () => {
    expect_for_c100("1002@2039-01-01", "SHIP t")
    expect_for_c100("1002@2039-01-02", "HOLD t short-dated")
    expect_for_c100("1002", "SHIP t")
    expect_for_c100("1001@2039-06-30", "SHIP t")
    expect_for_c100("1001@2039-07-01", "HOLD t short-dated")
    expect_for_c100("1001@9999-12-31", "HOLD t short-dated")
  })
}

test "a late delivery doesn't turn a recalled or expired pack into a short-dated one" {
  with_server(sample_files, () => {
    change_stock("C201,MIX9,2039-06-30", "C201,MIX9,2020-01-31")
    expect send("SCAN t 1002@2039-01-01 {c200}").lines() == [
      "OPEN t 2 2",
      "recalled 06118000000013 P5 AX204 2039-08-31 16118000000010 C201",
      "expired 06118000000013 P4 AX117 2039-06-30 16118000000010 C201",
    ]
  })
}

test "an order is held if its date is malformed or its customer is unknown" {
  orders = [
    "1002@",
    "@2039-01-01",
    "1002@2039-02-29",
    "1002@2039-1-1",
    "1002@390101",
    "1002@2039-01-01@2039-01-01",
  ]
  with_server(sample_files, () => {
    for order in orders { expect_for_c100(order, "HOLD t bad-request") }

    expect_for_c100("1003@2039-01-01", "HOLD t unknown-customer")
  })
}

test "a delivery date that has passed clears nothing that today wouldn't" {
  with_server(depot_files, () => {
    scan = "SCAN 1 1002@2026-03-01 {case_barcode("summer")}"
    expect send(scan).starts_with("OPEN 1 1 1\nshort-dated ")
    move_clock(24h * 123)
    expect send(scan).starts_with("OPEN 1 1 1\nexpired ")
    expect send("SCAN 2 1002@2026-03-01 {case_barcode("sound")}") == "SHIP 2\n"
  })
}

test "a barcode's century goes by today, and not by the delivery date" {
  (delivery, reply) = each(("1950-01-01", "SHIP 1\n"), ("2129-01-01", "HOLD 1 short-dated\n"))
  with_server(depot_files, () => {
    expect send("SCAN 1 1001@{delivery} {case_barcode("sound")}") == reply
  })
}

test "packers who scan one carton at once are each answered for their own delivery date" {
  orders = ["1001@2030-01-01", "1001", "1001@2029-12-31", "1001@9999-12-31"]
  with_server(depot_files, () => {
    for packer in 0..4 { udp_connect_to("packer-{packer}", 8090) }

    replies = simulate(only: [], () => tasks.map_index(4, packer => {
      send("SCAN {packer} {orders[packer]} {case_barcode("sound")}", scanner: "packer-{packer}")
    }))

    expect replies == ["HOLD 0 short-dated\n", "SHIP 1\n", "SHIP 2\n", "HOLD 3 short-dated\n"]
  })
}
