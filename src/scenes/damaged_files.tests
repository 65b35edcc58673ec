// Files that are missing, damaged or cut short.
import server/scenarios { checkpoint, remove_file, run_command, write_file }
import /src/helpers { case_gtin, case_row, fields_csv, pack_gtin, pack_row, stock_header }
import /src/main { with_server }
import ./support/depot {
  case_barcode, customers_csv, depot_files, recalls_csv, scan_sound_case, unavailable,
}
import ./support/sample { c200_opens, expect_unusable, sample_files, scan_c200 }
import ./support/steps { add_rows, contents_of, end_line, send, with_end_row }

with scenarios

test "nothing ships while a file is missing or damaged, and the log says so once" {
  path = "records/{each("fields", "customers", "recalls", "stock")}.csv"
  damage = each("missing", "empty", "not UTF-8", "a bad row")
  with_server(depot_files, () => {
    good = contents_of(path)
    since = checkpoint()
    match damage {
      "missing" => remove_file(path)
      "empty" => write_file(path, "")
      "not UTF-8" => write_file(path, concat([good, [0xff]]))
      else => add_rows(path, "?")
    }

    for _ in 0..3 { expect scan_sound_case() == unavailable }
    expect since.log_lines().count(line => line.contains("can't use {path}")) == 1

    write_file(path, good)
    expect scan_sound_case() == "SHIP 1\n"
  })
}

test "a row that contradicts another stops every scan, and the log names it" {
  (name, row, problem) = each(
    ("fields", "1,other,1,5", "the identifiers 1 and 10 can't be told apart"),
    ("customers", "1002,0", "customer 1002 is listed twice"),
    ("stock", pack_row("p2")[..], "{pack_gtin} p2 is listed twice"),
    (
      "stock",
      pack_row("p9", inside: "lost")[..],
      "{case_gtin} lost has contents, but isn't listed",
    ),
    ("stock", case_row("ring", 1, inside: "ring")[..], "{case_gtin} ring is inside itself"),
  )
  with_server(depot_files, () => {
    since = checkpoint()
    add_rows("records/{name}.csv", row)
    expect scan_sound_case() == unavailable
    expect since.log_lines().any(line => line.contains(problem))
  })
}

// ## End rows

test "the sample works, and so does a spreadsheet's end row" {
  with_server(sample_files, () => {
    expect scan_c200() == c200_opens
    good = contents_of("records/recalls.csv")
    for ending in ["END OF FILE,,", "END OF FILE,,\r\n\r\n"] {
      write_file("records/recalls.csv", good.replace(end_line, ending))
      expect scan_c200() == c200_opens
    }
  })
}

test "a list may have no recalls, and one that's added below its end row isn't lost" {
  (path, row) = ("records/recalls.csv", "6118000000013,AX204\n")
  with_server(sample_files, () => {
    write_file(path, "product,batch\n{end_line}")
    expect scan_c200() == "SHIP t\n"
    expect_unusable(path, "product,batch\n{end_line}{row}", "a row after END OF FILE")
    write_file(path, "product,batch\n{row}{end_line}")
    expect scan_c200() == c200_opens
  })
}

test "a file with no end row, or a row after it, holds every scan and stops a server starting" {
  with_server(sample_files, () => {
    for name in ["customers", "stock", "fields", "recalls"] {
      path = "records/{name}.csv"
      good = contents_of(path)
      faults: List<(Text, Text)> = [
        (good.trim_suffix(end_line), "no END OF FILE row"),
        (good + end_line, "a row after END OF FILE"),
      ]
      for (file, problem) in faults {
        expect_unusable(path, file, problem)
        second = run_command("--listen 127.0.0.1:8091 --records records")
        expect second.exit_code == 2 and second.stderr.contains(path)
      }

      write_file(path, good)
      expect scan_c200() == c200_opens
    }
  })
}

// ## Cuts

test "a list of recalls that's cut short doesn't clear a recalled pack" {
  with_server(depot_files, () => {
    write_file("records/recalls.csv", each("product,batch\n", "product,batch\n{pack_gtin},BA"))
    expect send("SCAN 1 1001 {case_barcode("mixed")}") == unavailable
  })
}

test "a shelf life that's cut short doesn't clear a short-dated pack" {
  with_server(depot_files, () => {
    write_file("records/customers.csv", "customer,min_shelf_life_days\n1002,18")
    expect send("SCAN 1 1002 {case_barcode("summer")}") == unavailable
  })
}

test "no beginning of a list of recalls is used" {
  whole = "product,batch\n6118000000013,AX204\nEND OF FILE"
  with_server(sample_files, () => {
    for size in 0..whole.size {
      write_file("records/recalls.csv", whole[..size])
      expect scan_c200() == "HOLD t records-unavailable\n"
    }

    write_file("records/recalls.csv", whole)
    expect scan_c200() == c200_opens
  })
}

// Adds a column of notes, of which the first is `first_note`.
fn as_spreadsheet(rows: Str, first_note: Str) -> Text {
  var text = "\u{feff}"
  for number, row in rows.lines() {
    text.add(if number == 1 { "{row},\"{first_note}\"\r\n" } else { "{row},note\r\n" })
  }

  text + "END OF FILE,,\r\n\r\n"
}

test "wherever a file is cut short, a scan gets the whole file's answer, or is held" {
  (name, rows) = each(
    ("fields", "{fields_csv}"),
    ("customers", "{customers_csv}"),
    ("recalls", "{recalls_csv}"),
    (
      "stock",
      stock_header
        + case_row("mixed", 2)
        + pack_row("p2", "mixed", expiry: "2027-04-30")
        + case_row("inner", 1, "mixed")
        + pack_row("p4", "inner", batch: "BAD"),
    ),
  )

  // This could be taken for the end of the file. A list of recalls can't have it on a line by
  // itself.
  note = if name == "recalls" { "see END OF FILE" } else { "see\nEND OF FILE\n" }
  whole = if each(false, true) { as_spreadsheet(rows, note) } else { with_end_row(rows) }

  // The answer depends on the last row of each file.
  scan = "SCAN 1 1002 {case_barcode("mixed")}\u{1d}240{"X".repeat(30)}"
  with_server(depot_files, () => {
    whole_answer = send(scan)
    expect whole_answer.starts_with("OPEN 1 2 2\n")
    for size in 0..whole.size {
      write_file("records/{name}.csv", whole.bytes[..size])
      reply = send(scan)
      if reply != unavailable { expect reply == whole_answer }
    }

    write_file("records/{name}.csv", whole)
    expect send(scan) == whole_answer
  })
}
