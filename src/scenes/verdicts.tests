// What a scan is told, and why.
import tasks
import server/scenarios { remove_file, udp_connect_to, write_file }
import /src/helpers { case_gtin, case_row, pack_gtin, pack_row }
import /src/main { with_server }
import ./support/depot { case_barcode, customers_csv, depot_files }
import ./support/sample { c100, c200, c200_opens, sample_files, scan_c200 }
import ./support/steps { change_stock, contents_of, send, write_rows }

with scenarios

test "a sound case ships" {
  with_server(depot_files, () => {
    expect send("SCAN 1 1002 {case_barcode("sound")}") == "SHIP 1\n"
    expect send("SCAN 2 1002 {case_barcode("sound", expiry: "291200")}\r\n") == "SHIP 2\n"
  })
}

test "which packs have to come out depends on the customer" {
  short_dated = "short-dated {pack_gtin} p2 B1 2027-04-30 {case_gtin} mixed\n"
  recalled = "recalled {pack_gtin} p4 BAD 2029-12-31 {case_gtin} inner\n"
  with_server(depot_files, () => {
    expect send("SCAN 1 1001 {case_barcode("mixed")}") == "OPEN 1 1 1\n{recalled}"
    expect send("SCAN 2 1002 {case_barcode("mixed")}") == "OPEN 2 2 2\n{recalled}{short_dated}"
  })
}

test "a customer may ask for any shelf life, and gets a case that has exactly that much" {
  // From 2027-03-01, the sound case has 1,036 days left.
  (days, reply) = each(
    (365, "SHIP 1\n"),
    (366, "SHIP 1\n"),
    (1036, "SHIP 1\n"),
    (1037, "HOLD 1 short-dated\n"),
    (Int.max_value(), "HOLD 1 short-dated\n"),
  )
  with_server(depot_files, () => {
    write_rows("records/customers.csv", "{customers_csv}7,{days}\n")
    expect send("SCAN 1 7 {case_barcode("sound")}") == reply
  })
}

test "a hold gives its reason" {
  with_server(depot_files, () => {
    expect send("SCAN 1 1001") == "HOLD 1 bad-request\n"
    expect send("SCAN 1 9999 {case_barcode("sound")}") == "HOLD 1 unknown-customer\n"
    cases: List<(Text, Text)> = [
      ("6118000000013", "unreadable unknown-field"),
      ("01{case_gtin}", "unreadable missing batch"),
      (case_barcode(""), "unreadable bad-length serial"),
      (case_barcode("sound", expiry: "291301"), "unreadable bad-value expiry"),
      ("17280101{case_barcode("sound")[3..]}", "unreadable conflicting expiry"),
      (case_barcode("other"), "not-in-stock"),
      (case_barcode("sound", batch: "B2"), "wrong-batch"),
      (case_barcode("sound", expiry: "301231"), "wrong-expiry"),
      (case_barcode("inner"), "inside-case {case_gtin} mixed"),
      (case_barcode("unlisted"), "contents-unknown {case_gtin} unlisted"),
      ("01{pack_gtin}1729123110BAD\u{1d}21p4", "recalled"),
    ]
    for (barcode, reason) in cases {
      for order in ["1001", "1001@2029-12-31"] {
        for request in ["SCAN 1 {order}", "LIST 1 {order} start", "LIST 1 {order} end"] {
          expect send("{request} {barcode}") == "HOLD 1 {reason}\n"
        }
      }
    }
  })
}

// Expects SCAN and LIST to give this reason for holding the carton.
fn expect_hold(order: Str, barcode: Str, reason: Str) {
  expect send("SCAN t {order} {barcode}") == "HOLD t {reason}\n"
  expect send("LIST t {order} start {barcode}") == "HOLD t {reason}\n"
}

test "of two reasons for a hold, the one that README.md lists first is given" {
  with_server(sample_files, () => {
    expect scan_c200() == c200_opens
    fields = contents_of("records/fields.csv")
    remove_file("records/fields.csv")
    expect_hold("x", c200, "bad-request")
    expect_hold("9999", "junk", "records-unavailable")

    write_file("records/fields.csv", fields)
    expect_hold("9999", "junk", "unknown-customer")
    expect_hold("1002", c100.replace("AX117", "AX118").replace("390630", "390629"), "wrong-batch")
    expect_hold("1002", "01{pack_gtin}1739063010AX204\u{1d}21P5", "wrong-expiry")
  })
}

test "a case's own date comes before its missing contents, and either before a recalled pack" {
  with_server(sample_files, () => {
    expect scan_c200() == c200_opens
    expect_hold("1002@2039-01-02", c200, "short-dated")

    change_stock("C200,MIX9,2039-06-30,2", "C200,MIX9,2039-06-30,3")
    expect_hold("1002@2039-01-02", c200, "short-dated")
    expect_hold("1002", c200, "contents-unknown 26118000000017 C200")
  })
}

test "packers who scan at once each get their own answer" {
  with_server(depot_files, () => {
    for packer in 0..4 { udp_connect_to("packer-{packer}", 8090) }

    replies = simulate(only: [], () => tasks.map_index(4, packer => {
      barcode = case_barcode(if packer % 2 == 0 { "sound" } else { "other" })
      send("SCAN {packer} 1001 {barcode}", scanner: "packer-{packer}")
    }))

    expect replies == ["SHIP 0\n", "HOLD 1 not-in-stock\n", "SHIP 2\n", "HOLD 3 not-in-stock\n"]
  })
}

test "an opened case ships once the record shows that its bad pack is out" {
  with_server(depot_files, () => {
    scan = "SCAN 1 1001 {case_barcode("mixed")}"
    expect send(scan).starts_with("OPEN 1 1 1\n")
    change_stock(pack_row("p4", inside: "inner", batch: "BAD"), pack_row("p4", batch: "BAD"))
    change_stock(case_row("inner", 2, inside: "mixed"), case_row("inner", 1, inside: "mixed"))
    expect send(scan) == "SHIP 1\n"
  })
}
