// These tests run the real main on a simulated disk, network and clock.
import net { fake_sender }
import tasks
import server/scenarios {
  checkpoint, main_host, move_clock, remove_file, run_command, send_sigterm, start, udp_connect_to,
  write_file,
}
import ./helpers {
  case_gtin, case_row, date, fields_csv, moment, pack_gtin, pack_row, stock_header,
}
import ./scenes/support/depot {
  case_barcode, customers_csv, depot_files, recalls_csv, scan_sound_case,
}
import ./scenes/support/sample {
  c100, c200, c200_opens, c200_page, expect_unusable, sample_files, scan_c200,
}
import ./scenes/support/steps {
  add_rows, change_stock, contents_of, end_line, list, next_place, send, set_recalls, with_end_row,
  write_rows,
}

with scenarios

const usual_options: List<Str> = ["--listen", "127.0.0.1:8090", "--records", "records"]

// Runs `scenario` against a server that starts with `files` in the folder records/.
pub fn with_server(files: [(Str, [u8])], options: [Str] = [], scenario: fn()) {
  scenarios.run(main, settings: usual_options + options, files: files, () => {
    udp_connect_to("scanner", 8090)
    scenario()
  })
}

test "a LIST gets the steps, or else the reply that a scan would get, whatever its place" {
  with_server(depot_files, () => {
    expect send("LIST 1 1001 start {case_barcode("mixed")}").lines() == [
      "PAGE 1 1 0 0 3 1 3 end",
      "open 1 {case_gtin} mixed B1 2029-12-31 - -",
      "open 1 {case_gtin} inner B1 2029-12-31 {case_gtin} mixed",
      "recalled 1 {pack_gtin} p4 BAD 2029-12-31 {case_gtin} inner",
    ]
    expect send("LIST 2 1001 end {case_barcode("mixed")}") == "RESTART 2\n"
    for place in ["start", "end", "9-0"] {
      expect send("LIST 3 1001 {place} {case_barcode("sound")}") == "SHIP 3\n"
      expect send("LIST 4 9999 {place} {case_barcode("sound")}") == "HOLD 4 unknown-customer\n"
    }
  })
}

test "the date is Morocco's, which was an hour ahead of UTC in the summer of 2026" {
  expect date_in_morocco(moment("2026-06-30T23:30:00Z")) == date("2026-07-01")
}

const unavailable = "HOLD 1 records-unavailable\n"

test "packers who page at once each get their own list, and midnight can restart one" {
  var rows: Text = stock_header
  for packer in 0..4 {
    rows.add(case_row("c{packer}", 10) + pack_row("{packer}-x", "c{packer}", expiry: "2027-03-01"))
    for number in 0..9 {
      rows.add(pack_row("{packer}-{number}", "c{packer}", batch: "BAD"))
    }
  }

  with_server(depot_files, () => {
    write_rows("records/stock.csv", rows)
    for packer in 0..4 { udp_connect_to("packer-{packer}", 8090) }

    places = simulate(only: [], () => tasks.map_index(4, packer => {
      (barcode, scanner) = (case_barcode("c{packer}"), "packer-{packer}")
      place = next_place(send("LIST a 1001 start {barcode}", scanner))
      expect send("LIST b 1001 {place} {barcode}", scanner).lines() == [
        "PAGE b 9 0 0 10 9 2 end",
        "recalled 1 {pack_gtin} {packer}-7 BAD 2029-12-31 {case_gtin} c{packer}",
        "recalled 1 {pack_gtin} {packer}-8 BAD 2029-12-31 {case_gtin} c{packer}",
      ]
      place
    }))

    expect send("LIST c 1001 {places[0]} {case_barcode("c1")}") == "RESTART c\n"
    move_clock(24h)
    expect send("LIST d 1001 {places[0]} {case_barcode("c0")}") == "RESTART d\n"
  })
}

test "a recall counts from the next scan, and so does lifting it" {
  with_server(depot_files, () => {
    expect scan_sound_case() == "SHIP 1\n"
    set_recalls("{pack_gtin},B1")
    expect scan_sound_case().starts_with("OPEN 1 1 1\nrecalled ")

    // This version is the same size as the last.
    set_recalls("{pack_gtin},B2")
    expect scan_sound_case() == "SHIP 1\n"
  })
}

test "a change to a customer's shelf life, or to the field table, counts from the next scan" {
  with_server(depot_files, () => {
    write_rows("records/customers.csv", customers_csv.replace("1001,0", "1001,2000"))
    expect scan_sound_case() == "HOLD 1 short-dated\n"
    write_rows("records/fields.csv", fields_csv.replace("21,serial", "22,serial"))
    expect scan_sound_case() == "HOLD 1 unreadable unknown-field\n"
  })
}

test "nothing ships while a file is missing or damaged, and the log says so once" {
  path = "records/{each("fields", "customers", "recalls", "stock")}.csv"
  damage = each("missing", "empty", "not UTF-8", "a bad row")
  with_server(depot_files, () => {
    good = contents_of(path)
    since = checkpoint()
    match damage {
      "missing" => remove_file(path)
      "empty" => write_file(path, "")
      "not UTF-8" => write_file(path, concat([good, [0xff]]))
      else => add_rows(path, "?")
    }

    for _ in 0..3 { expect scan_sound_case() == unavailable }
    expect since.log_lines().count(line => line.contains("can't use {path}")) == 1

    write_file(path, good)
    expect scan_sound_case() == "SHIP 1\n"
  })
}

test "a row that contradicts another stops every scan, and the log names it" {
  (name, row, problem) = each(
    ("fields", "1,other,1,5", "the identifiers 1 and 10 can't be told apart"),
    ("customers", "1002,0", "customer 1002 is listed twice"),
    ("stock", pack_row("p2")[..], "{pack_gtin} p2 is listed twice"),
    (
      "stock",
      pack_row("p9", inside: "lost")[..],
      "{case_gtin} lost has contents, but isn't listed",
    ),
    ("stock", case_row("ring", 1, inside: "ring")[..], "{case_gtin} ring is inside itself"),
  )
  with_server(depot_files, () => {
    since = checkpoint()
    add_rows("records/{name}.csv", row)
    expect scan_sound_case() == unavailable
    expect since.log_lines().any(line => line.contains(problem))
  })
}

test "a list of recalls that's cut short doesn't clear a recalled pack" {
  with_server(depot_files, () => {
    write_file("records/recalls.csv", each("product,batch\n", "product,batch\n{pack_gtin},BA"))
    expect send("SCAN 1 1001 {case_barcode("mixed")}") == unavailable
  })
}

test "a shelf life that's cut short doesn't clear a short-dated pack" {
  with_server(depot_files, () => {
    write_file("records/customers.csv", "customer,min_shelf_life_days\n1002,18")
    expect send("SCAN 1 1002 {case_barcode("summer")}") == unavailable
  })
}

// Adds a column of notes, of which the first is `first_note`.
fn as_spreadsheet(rows: Str, first_note: Str) -> Text {
  var text = "\u{feff}"
  for number, row in rows.lines() {
    text.add(if number == 1 { "{row},\"{first_note}\"\r\n" } else { "{row},note\r\n" })
  }

  text + "END OF FILE,,\r\n\r\n"
}

test "wherever a file is cut short, a scan gets the whole file's answer, or is held" {
  (name, rows) = each(
    ("fields", "{fields_csv}"),
    ("customers", "{customers_csv}"),
    ("recalls", "{recalls_csv}"),
    (
      "stock",
      stock_header
        + case_row("mixed", 2)
        + pack_row("p2", "mixed", expiry: "2027-04-30")
        + case_row("inner", 1, "mixed")
        + pack_row("p4", "inner", batch: "BAD"),
    ),
  )

  // This could be taken for the end of the file. A list of recalls can't have it on a line by
  // itself.
  note = if name == "recalls" { "see END OF FILE" } else { "see\nEND OF FILE\n" }
  whole = if each(false, true) { as_spreadsheet(rows, note) } else { with_end_row(rows) }

  // The answer depends on the last row of each file.
  scan = "SCAN 1 1002 {case_barcode("mixed")}\u{1d}240{"X".repeat(30)}"
  with_server(depot_files, () => {
    whole_answer = send(scan)
    expect whole_answer.starts_with("OPEN 1 2 2\n")
    for size in 0..whole.size {
      write_file("records/{name}.csv", whole.bytes[..size])
      reply = send(scan)
      if reply != unavailable { expect reply == whole_answer }
    }

    write_file("records/{name}.csv", whole)
    expect send(scan) == whole_answer
  })
}

test "a file that changes while it's being read isn't used" {
  with_server(depot_files, () => {
    set_recalls("")
    (reply, _) = tasks.all(scan_sound_case, () => {
      _ = tasks.sleep(10ms)
      set_recalls("{pack_gtin},B1")
    })

    expect reply == unavailable
    expect scan_sound_case().starts_with("OPEN 1 1 1\nrecalled ")
  })
}

test "a recall that's made while another file loads counts for the scan that's waiting" {
  path = "records/{each("stock", "fields", "customers")}.csv"
  with_server(depot_files, () => {
    write_file(path, contents_of(path))
    (reply, _) = tasks.all(scan_sound_case, () => {
      _ = tasks.sleep(10ms)
      set_recalls("{pack_gtin},B1")
    })

    expect reply.starts_with("OPEN 1 1 1\nrecalled ")
  })
}

test "whatever the disk or the network does, a newly recalled pack doesn't ship" {
  with_server(depot_files, () => {
    set_recalls("{pack_gtin},B1")
    replies = simulate(() => [scan_sound_case(), scan_sound_case()])
    expect not replies.any(reply => reply.contains("SHIP"))
  })
}

test "a datagram that isn't a request, or is too long, gets no reply" {
  with_server(depot_files, () => {
    expect send("HOLD 1 bad-request\n") == ""
    expect send("SCAN 2 9999 ".pad_end(4097, '0')) == ""
    expect send("SCAN 3 9999 ".pad_end(4096, '0')) == "HOLD 3 unknown-customer\n"
  })
}

test "only a sender in one of the scanners' networks is answered" {
  (networks, reply) = each(("10.20.0.0/24", ""), ("10.20.0.0/24,127.0.0.1/32", "SHIP 1\n"))
  with_server(depot_files, ["--scanners", networks], () => {
    expect scan_sound_case() == reply
    expect send("LIST 1 1001 start {case_barcode("sound")}") == reply
  })
}

// A network on which every datagram seems to come from `seeming`.
type Disguise { seeming: net.Peer, real: net.Peer? = none }

Disguise is Udp {
  forward listen,
    connect,
    connect_public,
    write,
    write_all,
    send,
    send_public,
    receive_now,
    reply_all,
    close

  fn receive(edit self, socket: net.Socket, edit into: List<u8>, max_bytes: Int) -> Udp.receive {
    received = Udp.receive(socket, edit into, max_bytes)
    :ok(size, sender) = received else return received
    @real = sender
    :ok(size, @seeming)
  }

  fn reply(self, socket: net.Socket, _to: net.Peer, bytes: [u8]) -> Udp.reply {
    Udp.reply(socket, @real else panic("a reply follows a datagram"), bytes)
  }
}

fn expect_by_default(address: Str, reply: Str) {
  seeming = fake_sender((addr.parse(address) else panic("not an address")).bytes(), 5000)
  scenarios.run(
    () => with Udp = Disguise { seeming } { main() },
    settings: usual_options,
    files: depot_files,
    () => {
      udp_connect_to("scanner", 8090)
      expect scan_sound_case() == reply
    },
  )
}

test "by default, a public address gets no reply" {
  // Most of these are next to a private network.
  address = each(
    "8.8.8.8",
    "9.255.255.255",
    "11.0.0.0",
    "126.255.255.255",
    "128.0.0.0",
    "172.15.255.255",
    "172.32.0.0",
    "192.167.255.255",
    "192.169.0.0",
    "::ffff:8.8.8.8",
    "64:ff9b::10.0.0.1",
    "2001:4860:4860::8888",
    "fbff:ffff::1",
    "fe00::",
  )
  expect_by_default(address, "")
}

test "by default, all of each private network is answered" {
  address = each(
    "10.0.0.0",
    "10.255.255.255",
    "127.255.255.255",
    "172.16.0.0",
    "172.31.255.255",
    "192.168.0.0",
    "192.168.255.255",
    "::ffff:10.0.0.1",
    "::1",
    "fc00::",
    "fdff:ffff::1",
  )
  expect_by_default(address, "SHIP 1\n")
}

test "each default network is loopback or private from end to end" {
  for network in addr.parse_nets(private_networks) {
    expect network.first.scope() is :loopback | :private
    expect network.last().scope() == network.first.scope()
  }
}

test "the server doesn't start with a mistyped network" {
  scenarios.run(main, autostart: false, () => {
    result = run_command("--listen 127.0.0.1:8090 --records records --scanners 10.20.0/24")
    expect result.exit_code == 2 and result.stderr.contains("10.20.0/24")
  })
}

test "the server doesn't start with no network to answer" {
  networks = each("", ",", " ")
  scenarios.run(main, autostart: false, files: depot_files, () => {
    result = run_command("--listen 127.0.0.1:8090 --records records --scanners '{networks}'")
    expect result.exit_code == 2 and result.stderr.contains("--scanners")
  })
}

test "the server doesn't start without its records" {
  scenarios.run(main, autostart: false, () => {
    result = run_command("--listen 127.0.0.1:8090 --records nowhere")
    expect result.exit_code == 2 and result.stderr.contains("fields.csv")
  })
}

test "SIGTERM stops the server at once" {
  with_server(depot_files, () => {
    since = checkpoint()
    send_sigterm()
    expect since.exit_codes() == [0] and checkpoint().at - since.at < 1000
  })
}

// ## On a copy of sample/

test "the sample works, and so does a spreadsheet's end row" {
  with_server(sample_files, () => {
    expect scan_c200() == c200_opens
    good = contents_of("records/recalls.csv")
    for ending in ["END OF FILE,,", "END OF FILE,,\r\n\r\n"] {
      write_file("records/recalls.csv", good.replace(end_line, ending))
      expect scan_c200() == c200_opens
    }
  })
}

test "no beginning of a list of recalls is used" {
  whole = "product,batch\n6118000000013,AX204\nEND OF FILE"
  with_server(sample_files, () => {
    for size in 0..whole.size {
      write_file("records/recalls.csv", whole[..size])
      expect scan_c200() == "HOLD t records-unavailable\n"
    }

    write_file("records/recalls.csv", whole)
    expect scan_c200() == c200_opens
  })
}

test "a list may have no recalls, and one that's added below its end row isn't lost" {
  (path, row) = ("records/recalls.csv", "6118000000013,AX204\n")
  with_server(sample_files, () => {
    write_file(path, "product,batch\n{end_line}")
    expect scan_c200() == "SHIP t\n"
    expect_unusable(path, "product,batch\n{end_line}{row}", "a row after END OF FILE")
    write_file(path, "product,batch\n{row}{end_line}")
    expect scan_c200() == c200_opens
  })
}

test "a file with no end row, or a row after it, holds every scan and stops a server starting" {
  with_server(sample_files, () => {
    for name in ["customers", "stock", "fields", "recalls"] {
      path = "records/{name}.csv"
      good = contents_of(path)
      faults: List<(Text, Text)> = [
        (good.trim_suffix(end_line), "no END OF FILE row"),
        (good + end_line, "a row after END OF FILE"),
      ]
      for (file, problem) in faults {
        expect_unusable(path, file, problem)
        second = run_command("--listen 127.0.0.1:8091 --records records")
        expect second.exit_code == 2 and second.stderr.contains(path)
      }

      write_file(path, good)
      expect scan_c200() == c200_opens
    }
  })
}

test "a recall whose batch is a list, a pattern or NULL holds every scan, and the log says why" {
  advice = "one batch to a row, or none for the whole product, on line 2"
  with_server(sample_files, () => {
    for batch in [`"AX117,AX204"`, "AX117;AX204", "AX*", "*", "NULL", "null"] {
      set_recalls("6118000000013,NULL1")
      expect scan_c200() == "SHIP t\n"

      file = with_end_row("product,batch\n6118000000013,{batch}")
      expect_unusable("records/recalls.csv", file, advice)
    }
  })
}

fn add_loose_pack(serial: Str, batch: Str) {
  add_rows("records/stock.csv", pack_row(serial, "", batch, "2039-06-30"))
}

fn scan_pack(serial: Str, batch: Str) -> Text {
  send("SCAN t 1001 01{pack_gtin}1739063010{batch}\u{1d}21{serial}")
}

test "a batch that a recall can't name may be in stock, and is stopped with its whole product" {
  with_server(sample_files, () => {
    add_loose_pack("P7", "A;1")
    set_recalls("")
    expect scan_pack("P7", "A;1") == "SHIP t\n"
    set_recalls("{pack_gtin},")
    expect scan_pack("P7", "A;1") == "HOLD t recalled\n"
  })
}

test "leading zeros don't matter to a recall, but do to a barcode" {
  (held, ships) = ("HOLD t recalled\n", "SHIP t\n")
  with_server(sample_files, () => {
    add_loose_pack("P6", "0042")
    for (batch, reply) in [("42", held), ("00042", held), ("420", ships), ("0", ships)] {
      set_recalls("{pack_gtin},{batch}")
      expect scan_pack("P6", "0042") == reply
      expect scan_pack("P6", "42") == "HOLD t wrong-batch\n"
    }
  })
}

test "a pack to remove is shown with the stock record's batch" {
  with_server(sample_files, () => {
    change_stock("AX204", "00ax204")
    expect scan_c200() == c200_opens.replace("AX204", "00ax204")
  })
}

// ## The unpacking list, on a copy of sample/

const l1 = "01261180000000171739063010MIX9\u{1d}21L1"

fn reverse_stock() {
  lines = contents_of("records/stock.csv").lines()
  write_rows("records/stock.csv", stock_header + lines[1..lines.size - 1].reversed().join("\n"))
}

const ax204 = "{pack_gtin},AX204\n"

fn list_the_sample() {
  expect list(c100) == ["SHIP t"]
  expect list(c100.replace("AX117", "AX118")) == ["HOLD t wrong-batch"]
  expect list(c200) == c200_page
}

fn list_cases_that_are_all_recalled() {
  set_recalls("{ax204}{pack_gtin},AX117")
  expect send("SCAN t 1002 {c100}").starts_with("OPEN t 2 2\n")
  expect list(c100)
    == ["PAGE t 2 0 0 1 1 1 end", "recalled 2 16118000000010 C100 AX117 2039-06-30 - -"]
  expect list(c200) == [
    "PAGE t 2 0 0 2 1 2 end",
    "open 2 26118000000017 C200 MIX9 2039-06-30 - -",
    "recalled 2 16118000000010 C201 MIX9 2039-06-30 26118000000017 C200",
  ]
}

const expired_c200_page: List<Text> = [
  "PAGE t 1 1 0 4 1 4 end",
  "open 2 26118000000017 C200 MIX9 2039-06-30 - -",
  "open 2 16118000000010 C201 MIX9 2020-01-31 26118000000017 C200",
  "recalled 1 06118000000013 P5 AX204 2039-08-31 16118000000010 C201",
  "expired 1 06118000000013 P4 AX117 2039-06-30 16118000000010 C201",
]

fn list_an_expired_case_with_a_recalled_pack() {
  set_recalls(ax204)
  change_stock("C201,MIX9,2039-06-30", "C201,MIX9,2020-01-31")
  expect scan_c200().lines() == [
    "OPEN t 2 2",
    "recalled 06118000000013 P5 AX204 2039-08-31 16118000000010 C201",
    "expired 06118000000013 P4 AX117 2039-06-30 16118000000010 C201",
  ]
  expect list(c200) == expired_c200_page
}

const k17_step = "recalled 48 16118000000010 K17 AX117 2039-06-30 26118000000017 L1"
const k03_step = "short-dated 48 16118000000010 K03 AX117 2039-06-30 26118000000017 L1"

fn l1_step(packs: Int) -> Text { "open {packs} 26118000000017 L1 MIX9 2039-06-30 - -" }

fn list_a_pallet() {
  var rows = "26118000000017,L1,MIX9,2039-06-30,20,,\n"
  for number in 1..=20 {
    serial = "K{number.zero_pad(2)}"
    batch = if number == 17 { "AX204" } else { "AX117" }
    expiry = if number == 3 { "2027-03-31" } else { "2039-06-30" }
    rows.add("{case_gtin},{serial},AX117,2039-06-30,48,26118000000017,L1\n")
    for pack in 1..=48 {
      rows.add(pack_row("{serial}-{pack.zero_pad(2)}", serial, batch, expiry))
    }
  }

  change_stock(end_line, rows + end_line)
  scan = send("SCAN t 1002 {l1}")
  expect scan.starts_with("OPEN t 96 10\n") and scan.count("\nrecalled {pack_gtin} K17-") == 10
  expect list(l1) == ["PAGE t 48 0 48 3 1 3 end", l1_step(96), k17_step, k03_step]
  expect list(l1, order: "1001") == ["PAGE t 48 0 0 2 1 2 end", l1_step(48), k17_step]
}

fn k09_steps(first: Int, last: Int) -> List<Text> {
  List.filled_by(last - first + 1, at => {
    "recalled 1 {pack_gtin} K09-{(first + at).zero_pad(2)} AX204 2039-06-30 {case_gtin} K09"
  })
}

// Returns the place of the second page.
fn list_first_of_two_pages(first_pack: Int) -> Text {
  page = list(l1)
  place = next_place(page[0])
  expect page[..3] == [
    "PAGE t 60 0 48 16 1 8 {place}",
    l1_step(108),
    "open 12 16118000000010 K09 AX117 2039-06-30 26118000000017 L1",
  ]
  expect page[3..] == k09_steps(first_pack, first_pack + 5)
  place
}

fn expect_second_page(place: Str) {
  expect list(l1, place) == ["PAGE t 60 0 48 16 9 8 end"] + k09_steps(7, 12) + [k17_step, k03_step]
}

fn keep_a_place_while_the_steps_are_the_same(place: Str) {
  expect_second_page(place)
  udp_connect_to("other", 8090)
  expect send("LIST t 1002 start {c200}", "other") == expired_c200_page.join("\n") + "\n"
  expect_second_page(place)
  reverse_stock()
  expect_second_page(place)
  set_recalls("{ax204}06118000000020,KD31")
  expect_second_page(place)
  send_sigterm()
  start([])
  expect_second_page(place)
}

fn lose_a_place_when_an_earlier_step_differs(place: Str) {
  change_stock("K09-01,AX204", "K09-01,AX117")
  change_stock("K09-13,AX117", "K09-13,AX204")
  for stale in [place, "end", "nonsense"] { expect list(l1, stale) == ["RESTART t"] }
  _ = list_first_of_two_pages(2)

  write_file("records/recalls.csv", "product,batch\n{ax204}")
  expect list(l1, place) == ["HOLD t records-unavailable"]
  set_recalls("")
  expect list(l1, place, order: "1001") == ["SHIP t"]
}

fn refuse_what_is_not_a_list_request() {
  expect send("LIST t 1002 start") == "HOLD t bad-request\n"
  expect list(c100, "x".repeat(41)) == ["HOLD t bad-request"]
  expect send(c200_page.join("\n")) == "" and send("RESTART t\n") == ""
}

// K03's packs expire on 2027-03-31, which is 30 days from today.
fn list_packs_that_run_out_before_the_delivery() {
  expect send("SCAN t 1001@2027-03-31 {l1}") == "SHIP t\n"
  scan = send("SCAN t 1001@2027-04-01 {l1}")
  expect scan.lines()[0] == "OPEN t 48 10" and scan.lines().size == 11
  expect scan.lines()[1..].all(line => line.starts_with("short-dated {pack_gtin} K03-"))
  expect list(l1, order: "1001@2027-04-01") == ["PAGE t 0 0 48 2 1 2 end", l1_step(48), k03_step]
}

fn keep_a_place_for_any_date_with_the_same_steps() {
  set_recalls(ax204)
  header = list(l1, order: "1001@2027-04-01")[0]
  place = next_place(header)
  expect header == "PAGE t 60 0 48 16 1 8 {place}"
  for order in ["1001@2027-04-02", "1002"] {
    expect list(l1, place, order)
      == ["PAGE t 60 0 48 16 9 8 end"] + k09_steps(8, 13) + [k17_step, k03_step]
  }

  expect list(l1, place, "1001@2027-03-31") == ["RESTART t"]
}

// ## Exports and damaged lists, each from a fresh copy of sample/

fn put_sample_back() {
  for (path, file) in sample_files { write_file(path, file) }
  expect scan_c200() == c200_opens
}

fn rename_in(name: Str, file: [u8]) {
  main_host().run_function(() => {
    io.save("records/{name}.csv", file, durable: false) catch e { panic("{e}") }
  })
}

// Returns the reply to `request`, which is sent halfway through an export that has no C200 and no
// recalls.
fn send_during_the_later_export(request: Str, pause: Duration) -> Text {
  put_sample_back()
  stock = contents_of("records/stock.csv").lines().filter(row => not row.contains("C20")).join("\n")
  for name in ["customers", "fields"] { rename_in(name, contents_of("records/{name}.csv")) }
  (reply, _) = tasks.all(
    () => send(request),
    () => {
      _ = tasks.sleep(pause)
      rename_in("stock", stock)
      rename_in("recalls", with_end_row("product,batch,notice"))
    },
  )

  reply
}

fn scan_during_an_export() {
  gone = "HOLD t not-in-stock\n"
  for pause in [10ms, 2ms, 30ms] {
    scan = send_during_the_later_export("SCAN t 1002 {c200}", pause)
    expect scan == c200_opens or scan == gone
    expect scan_c200() == gone

    page = send_during_the_later_export("LIST t 1002 start {c200}", pause)
    expect page == c200_page.join("\n") + "\n" or page == gone
    expect send_during_the_later_export("SCAN t 1002 {c100}", pause) == "SHIP t\n"
  }
}

fn hold_a_list_with_a_stray_quote() {
  path = "records/recalls.csv"
  rows = "product,batch,notice\n06118000000020,ZZ1,\"Leaking\n{pack_gtin},AX204,Wrong size 5\""
  put_sample_back()
  expect_unusable(path, with_end_row(rows), "a cell on line 2 has a line break in it")
  expect send("SCAN t 1002 {c100}") == "HOLD t records-unavailable\n"

  unquoted = rows.replace(`"`, "")
  for good in [unquoted, unquoted.replace("Leaking", `"Leaking, size 5"""`)] {
    write_rows(path, good)
    expect scan_c200() == c200_opens
  }

  write_rows("records/customers.csv", "customer,min_shelf_life_days,name\n1002,180,\"Two\nlines\"")
  expect scan_c200() == c200_opens
}

fn hold_a_list_with_a_recall_in_its_header() {
  (path, problem) = ("records/recalls.csv", "a column's name has 8 or more digits in a row")
  row = "{pack_gtin},AX204,Particles"
  put_sample_back()
  expect_unusable(path, with_end_row("product,batch,notice{row}"), problem)
  for name in ["notice", "notice1234567"] {
    write_rows(path, "product,batch,{name}\n{row}")
    expect scan_c200() == c200_opens
  }

  expect_unusable(path, with_end_row("product,batch,notice12345678\n{row}"), problem)

  put_sample_back()
  add_columns("stock", "count20270107")
  expect scan_c200() == c200_opens
}

// Each row has the header's `names` for its new cells too.
fn add_columns(file: Str, names: Str) {
  path = "records/{file}.csv"
  lines = contents_of(path).lines()
  write_rows(path, lines[..lines.size - 1].map(line => "{line},{names}").join("\n"))
}

fn ignore_columns_that_share_a_name() {
  put_sample_back()
  write_rows("records/recalls.csv", "product,batch,note,note\n{pack_gtin},AX204,a,b")
  expect scan_c200() == c200_opens
  for file in ["fields", "customers", "stock"] {
    add_columns(file, "note,note")
    expect scan_c200() == c200_opens
  }

  file = with_end_row("product,batch,batch,note\n{pack_gtin},AX204,a,b")
  expect_unusable("records/recalls.csv", file, "same name")
}

test "a packer lists cartons while the records change, on one server" {
  with_server(sample_files, () => {
    list_the_sample()
    list_cases_that_are_all_recalled()
    list_an_expired_case_with_a_recalled_pack()
    list_a_pallet()
    for pack in 1..=12 {
      change_stock("K09-{pack.zero_pad(2)},AX117", "K09-{pack.zero_pad(2)},AX204")
    }

    place = list_first_of_two_pages(1)
    expect_second_page(place)
    keep_a_place_while_the_steps_are_the_same(place)
    lose_a_place_when_an_earlier_step_differs(place)
    refuse_what_is_not_a_list_request()

    list_packs_that_run_out_before_the_delivery()
    keep_a_place_for_any_date_with_the_same_steps()

    scan_during_an_export()
    hold_a_list_with_a_stray_quote()
    hold_a_list_with_a_recall_in_its_header()
    ignore_columns_that_share_a_name()
  })
}
