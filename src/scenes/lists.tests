// The unpacking list, and the places that lead from one of its pages to the next.
import tasks
import server/scenarios { move_clock, send_sigterm, start, udp_connect_to, write_file }
import /src/helpers { case_gtin, case_row, pack_gtin, pack_row, stock_header }
import /src/main { with_server }
import ./support/depot { case_barcode, depot_files }
import ./support/sample { c100, c200, c200_page, sample_files, scan_c200 }
import ./support/steps {
  add_rows, change_stock, contents_of, list, next_place, send, set_recalls, write_rows,
}

with scenarios

// ## Which steps a carton has

test "a LIST gets the steps, or else the reply that a scan would get, whatever its place" {
  with_server(depot_files, () => {
    expect send("LIST 1 1001 start {case_barcode("mixed")}").lines() == [
      "PAGE 1 1 0 0 3 1 3 end",
      "open 1 {case_gtin} mixed B1 2029-12-31 - -",
      "open 1 {case_gtin} inner B1 2029-12-31 {case_gtin} mixed",
      "recalled 1 {pack_gtin} p4 BAD 2029-12-31 {case_gtin} inner",
    ]
    expect send("LIST 2 1001 end {case_barcode("mixed")}") == "RESTART 2\n"
    for place in ["start", "end", "9-0"] {
      expect send("LIST 3 1001 {place} {case_barcode("sound")}") == "SHIP 3\n"
      expect send("LIST 4 9999 {place} {case_barcode("sound")}") == "HOLD 4 unknown-customer\n"
    }
  })
}

test "the sample's cartons are listed as README.md shows" {
  with_server(sample_files, () => {
    expect list(c100) == ["SHIP t"]
    expect list(c100.replace("AX117", "AX118")) == ["HOLD t wrong-batch"]
    expect list(c200) == c200_page
  })
}

test "a case whose packs are all recalled is set aside sealed" {
  with_server(sample_files, () => {
    set_recalls("{pack_gtin},AX204\n{pack_gtin},AX117")
    expect send("SCAN t 1002 {c100}").starts_with("OPEN t 2 2\n")
    expect list(c100)
      == ["PAGE t 2 0 0 1 1 1 end", "recalled 2 16118000000010 C100 AX117 2039-06-30 - -"]
    expect list(c200) == [
      "PAGE t 2 0 0 2 1 2 end",
      "open 2 26118000000017 C200 MIX9 2039-06-30 - -",
      "recalled 2 16118000000010 C201 MIX9 2039-06-30 26118000000017 C200",
    ]
  })
}

test "an expired case is opened for the recalled pack that's in it" {
  with_server(sample_files, () => {
    change_stock("C201,MIX9,2039-06-30", "C201,MIX9,2020-01-31")
    expect scan_c200().lines() == [
      "OPEN t 2 2",
      "recalled 06118000000013 P5 AX204 2039-08-31 16118000000010 C201",
      "expired 06118000000013 P4 AX117 2039-06-30 16118000000010 C201",
    ]
    expect list(c200) == [
      "PAGE t 1 1 0 4 1 4 end",
      "open 2 26118000000017 C200 MIX9 2039-06-30 - -",
      "open 2 16118000000010 C201 MIX9 2020-01-31 26118000000017 C200",
      "recalled 1 06118000000013 P5 AX204 2039-08-31 16118000000010 C201",
      "expired 1 06118000000013 P4 AX117 2039-06-30 16118000000010 C201",
    ]
  })
}

test "a malformed LIST is held, and a LIST's reply gets no reply" {
  with_server(sample_files, () => {
    expect send("LIST t 1002 start") == "HOLD t bad-request\n"
    expect list(c100, "x".repeat(41)) == ["HOLD t bad-request"]
    expect send(c200_page.join("\n")) == "" and send("RESTART t\n") == ""
  })
}

// ## A pallet

// The pallet L1 has the cases K01 to K20, with 48 packs in each. K17's packs have the recalled
// batch, as do the first `recalled_in_k09` of K09's. K03's expire on 2027-03-31, in 30 days.
fn add_pallet(recalled_in_k09: Int = 0) {
  var rows = "26118000000017,L1,MIX9,2039-06-30,20,,\n"
  for number in 1..=20 {
    serial = "K{number.zero_pad(2)}"
    expiry = if number == 3 { "2027-03-31" } else { "2039-06-30" }
    rows.add("{case_gtin},{serial},AX117,2039-06-30,48,26118000000017,L1\n")
    for pack in 1..=48 {
      is_recalled = number == 17 or (number == 9 and pack <= recalled_in_k09)
      batch = if is_recalled { "AX204" } else { "AX117" }
      rows.add(pack_row("{serial}-{pack.zero_pad(2)}", serial, batch, expiry))
    }
  }

  add_rows("records/stock.csv", rows)
}

const l1 = "01261180000000171739063010MIX9\u{1d}21L1"
const k17_step = "recalled 48 16118000000010 K17 AX117 2039-06-30 26118000000017 L1"
const k03_step = "short-dated 48 16118000000010 K03 AX117 2039-06-30 26118000000017 L1"

fn l1_step(packs: Int) -> Text { "open {packs} 26118000000017 L1 MIX9 2039-06-30 - -" }

test "a pallet's list has a step for each bad case, where a scan names only ten packs" {
  with_server(sample_files, () => {
    add_pallet()
    scan = send("SCAN t 1002 {l1}")
    expect scan.starts_with("OPEN t 96 10\n") and scan.count("\nrecalled {pack_gtin} K17-") == 10
    expect list(l1) == ["PAGE t 48 0 48 3 1 3 end", l1_step(96), k17_step, k03_step]
    expect list(l1, order: "1001") == ["PAGE t 48 0 0 2 1 2 end", l1_step(48), k17_step]
  })
}

test "packs that run out before the delivery are listed as short-dated" {
  with_server(sample_files, () => {
    add_pallet()
    set_recalls("")
    expect send("SCAN t 1001@2027-03-31 {l1}") == "SHIP t\n"
    scan = send("SCAN t 1001@2027-04-01 {l1}")
    expect scan.lines()[0] == "OPEN t 48 10" and scan.lines().size == 11
    expect scan.lines()[1..].all(line => line.starts_with("short-dated {pack_gtin} K03-"))
    expect list(l1, order: "1001@2027-04-01") == ["PAGE t 0 0 48 2 1 2 end", l1_step(48), k03_step]
  })
}

// ## Places, in a list of two pages

fn six_k09_steps(first_pack: Int) -> List<Text> {
  List.filled_by(6, at => {
    "recalled 1 {pack_gtin} K09-{(first_pack + at).zero_pad(2)} AX204 2039-06-30 {case_gtin} K09"
  })
}

// These two are for a pallet whose K09 has twelve recalled packs, numbered from `first_pack`. This
// one returns the place of the second page.
fn expect_first_page(first_pack: Int = 1, order: Str = "1002") -> Text {
  page = list(l1, order: order)
  place = next_place(page[0])
  expect page[..3] == [
    "PAGE t 60 0 48 16 1 8 {place}",
    l1_step(108),
    "open 12 16118000000010 K09 AX117 2039-06-30 26118000000017 L1",
  ]
  expect page[3..] == six_k09_steps(first_pack)
  place
}

fn expect_second_page(place: Str, first_pack: Int = 1, order: Str = "1002") {
  expect list(l1, place, order)
    == ["PAGE t 60 0 48 16 9 8 end"] + six_k09_steps(first_pack + 6) + [k17_step, k03_step]
}

fn reverse_stock() {
  lines = contents_of("records/stock.csv").lines()
  write_rows("records/stock.csv", stock_header + lines[1..lines.size - 1].reversed().join("\n"))
}

test "a place outlasts its own use, another packer's list, harmless exports and a restart" {
  with_server(sample_files, () => {
    add_pallet(recalled_in_k09: 12)
    place = expect_first_page()
    for _ in 0..2 { expect_second_page(place) }

    udp_connect_to("other", 8090)
    expect send("LIST t 1002 start {c200}", "other") == c200_page.join("\n") + "\n"
    expect_second_page(place)

    reverse_stock()
    expect_second_page(place)

    set_recalls("{pack_gtin},AX204\n06118000000020,KD31")
    expect_second_page(place)

    send_sigterm()
    start([])
    expect_second_page(place)
  })
}

test "a place is good for any customer and delivery date that give the same steps" {
  with_server(sample_files, () => {
    add_pallet(recalled_in_k09: 12)
    place = expect_first_page(order: "1001@2027-04-01")
    for order in ["1001@2027-04-02", "1002"] { expect_second_page(place, order: order) }

    expect list(l1, place, "1001@2027-03-31") == ["RESTART t"]
  })
}

test "a place is lost when an earlier step differs, though the counts are the same" {
  with_server(sample_files, () => {
    add_pallet(recalled_in_k09: 12)
    place = expect_first_page()
    change_stock("K09-01,AX204", "K09-01,AX117")
    change_stock("K09-13,AX117", "K09-13,AX204")
    for stale in [place, "end", "nonsense"] { expect list(l1, stale) == ["RESTART t"] }

    expect_second_page(expect_first_page(first_pack: 2), first_pack: 2)
  })
}

test "a later page is held or cleared, if that's what a scan would now be" {
  with_server(sample_files, () => {
    add_pallet(recalled_in_k09: 12)
    place = expect_first_page()
    write_file("records/recalls.csv", "product,batch\n{pack_gtin},AX204\n")
    expect list(l1, place) == ["HOLD t records-unavailable"]
    set_recalls("")
    expect list(l1, place, order: "1001") == ["SHIP t"]
  })
}

test "packers who page at once each get their own list, and midnight can restart one" {
  var rows: Text = stock_header
  for packer in 0..4 {
    rows.add(case_row("c{packer}", 10) + pack_row("{packer}-x", "c{packer}", expiry: "2027-03-01"))
    for number in 0..9 {
      rows.add(pack_row("{packer}-{number}", "c{packer}", batch: "BAD"))
    }
  }

  with_server(depot_files, () => {
    write_rows("records/stock.csv", rows)
    for packer in 0..4 { udp_connect_to("packer-{packer}", 8090) }

    places = simulate(only: [], () => tasks.map_index(4, packer => {
      (barcode, scanner) = (case_barcode("c{packer}"), "packer-{packer}")
      place = next_place(send("LIST a 1001 start {barcode}", scanner))
      expect send("LIST b 1001 {place} {barcode}", scanner).lines() == [
        "PAGE b 9 0 0 10 9 2 end",
        "recalled 1 {pack_gtin} {packer}-7 BAD 2029-12-31 {case_gtin} c{packer}",
        "recalled 1 {pack_gtin} {packer}-8 BAD 2029-12-31 {case_gtin} c{packer}",
      ]
      place
    }))

    expect send("LIST c 1001 {places[0]} {case_barcode("c1")}") == "RESTART c\n"
    move_clock(24h)
    expect send("LIST d 1001 {places[0]} {case_barcode("c0")}") == "RESTART d\n"
  })
}
