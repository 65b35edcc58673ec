// Which batches a list of recalls stops, and which lists are refused.
import server/scenarios
import /src/helpers { pack_gtin, pack_row }
import /src/main { with_server }
import ./support/sample { c100, c200_opens, expect_unusable, sample_files, scan_c200 }
import ./support/steps {
  add_rows, change_stock, contents_of, send, set_recalls, with_end_row, write_rows,
}

with scenarios

// ## What a recall matches

fn add_loose_pack(serial: Str, batch: Str) {
  add_rows("records/stock.csv", pack_row(serial, "", batch, "2039-06-30"))
}

fn scan_pack(serial: Str, batch: Str) -> Text {
  send("SCAN t 1001 01{pack_gtin}1739063010{batch}\u{1d}21{serial}")
}

test "a batch that a recall can't name may be in stock, and is stopped with its whole product" {
  with_server(sample_files, () => {
    add_loose_pack("P7", "A;1")
    set_recalls("")
    expect scan_pack("P7", "A;1") == "SHIP t\n"
    set_recalls("{pack_gtin},")
    expect scan_pack("P7", "A;1") == "HOLD t recalled\n"
  })
}

test "leading zeros don't matter to a recall, but do to a barcode" {
  (held, ships) = ("HOLD t recalled\n", "SHIP t\n")
  with_server(sample_files, () => {
    add_loose_pack("P6", "0042")
    for (batch, reply) in [("42", held), ("00042", held), ("420", ships), ("0", ships)] {
      set_recalls("{pack_gtin},{batch}")
      expect scan_pack("P6", "0042") == reply
      expect scan_pack("P6", "42") == "HOLD t wrong-batch\n"
    }
  })
}

test "a pack to remove is shown with the stock record's batch" {
  with_server(sample_files, () => {
    change_stock("AX204", "00ax204")
    expect scan_c200() == c200_opens.replace("AX204", "00ax204")
  })
}

test "a case's recall doesn't follow its packs out, and the emptied case counts as a pack" {
  scan_p4 = "SCAN t 1002 01{pack_gtin}1739063010AX117\u{1d}21P4"
  with_server(sample_files, () => {
    expect scan_c200() == c200_opens
    set_recalls("16118000000010,MIX9")
    expect send(scan_p4) == "HOLD t inside-case 16118000000010 C201\n"

    change_stock("P4,AX117,2039-06-30,0,16118000000010,C201", "P4,AX117,2039-06-30,0,,")
    change_stock("P5,AX204,2039-08-31,0,16118000000010,C201", "P5,AX204,2039-08-31,0,,")
    change_stock("C201,MIX9,2039-06-30,2", "C201,MIX9,2039-06-30,0")
    expect send(scan_p4) == "SHIP t\n"
    expect scan_c200()
      == "OPEN t 1 1\nrecalled 16118000000010 C201 MIX9 2039-06-30 26118000000017 C200\n"
  })
}

// ## Lists that could lose a recall

test "a recall's product may have 12 digits, but can't lose a zero to make 11" {
  path = "records/recalls.csv"
  with_server(sample_files, () => {
    expect scan_c200() == c200_opens
    add_rows(path, "036000291452,B1,Leaking")
    expect scan_c200() == c200_opens
    expect_unusable(path, contents_of(path).replace("036000291452", "36000291452"), "line 3")
  })
}

test "a recall whose batch is a list, a pattern or NULL holds every scan, and the log says why" {
  advice = "one batch to a row, or none for the whole product, on line 2"
  with_server(sample_files, () => {
    for batch in [`"AX117,AX204"`, "AX117;AX204", "AX*", "*", "NULL", "null"] {
      set_recalls("6118000000013,NULL1")
      expect scan_c200() == "SHIP t\n"

      file = with_end_row("product,batch\n6118000000013,{batch}")
      expect_unusable("records/recalls.csv", file, advice)
    }
  })
}

test "a list with a stray quote holds every scan, until the quote is mended" {
  path = "records/recalls.csv"
  rows = "product,batch,notice\n06118000000020,ZZ1,\"Leaking\n{pack_gtin},AX204,Wrong size 5\""
  with_server(sample_files, () => {
    expect_unusable(path, with_end_row(rows), "a cell on line 2 has a line break in it")
    expect send("SCAN t 1002 {c100}") == "HOLD t records-unavailable\n"

    unquoted = rows.replace(`"`, "")
    for good in [unquoted, unquoted.replace("Leaking", `"Leaking, size 5"""`)] {
      write_rows(path, good)
      expect scan_c200() == c200_opens
    }
  })
}

test "a list holds every scan if a recall may be joined to its header" {
  (path, problem) = ("records/recalls.csv", "a column's name has 8 or more digits in a row")
  row = "{pack_gtin},AX204,Particles"
  with_server(sample_files, () => {
    expect_unusable(path, with_end_row("product,batch,notice{row}"), problem)
    for name in ["notice", "notice1234567"] {
      write_rows(path, "product,batch,{name}\n{row}")
      expect scan_c200() == c200_opens
    }

    expect_unusable(path, with_end_row("product,batch,notice12345678\n{row}"), problem)
  })
}
