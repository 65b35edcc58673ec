import ./helpers { case_gtin, case_id, date, pack_gtin, pack_id, product }
import ./label { Id }

fn is_recalled(rows: Str, id: Id, batch: Code) -> Bool {
  Recalls.parse("product,batch\n{rows}").covers(Label { id, batch, expiry: date("2029-12-31") })
}

test "a recall is of one batch of one product" {
  expect is_recalled("{pack_gtin},B1", pack_id("1"), "B1")
  expect not is_recalled("{pack_gtin},B1", pack_id("1"), "B11")
  expect not is_recalled("{pack_gtin},B1", case_id("1"), "B1")
  expect not is_recalled("", pack_id("1"), "B1")
}

test "a recall with no batch is of the whole product" {
  expect is_recalled("{case_gtin},", case_id("1"), "anything")
  expect not is_recalled("{case_gtin},", pack_id("1"), "anything")
}

test "a recall matches in either case, and with a 13-digit product" {
  expect is_recalled("{pack_gtin[1..]},{each("ab1", "AB1")}", pack_id("1"), each("aB1", "AB1"))
}

test "a recall that would silently match nothing is refused" {
  row = each("06118000000014,B1", "6.118E+12,B1", ",B1", "{pack_gtin}, B1", "{pack_gtin},B1 ")
  expect Recalls.parse("product,batch\n{row}") fails csv.RecordError { line: 2, .. }
}

test "a file that's empty or lacks its header doesn't mean that nothing is recalled" {
  expect Recalls.parse(each("", "\n", "product,lot\n", "{pack_gtin},B1\n")) fails _
}

test "a batch is refused for a comma, a semicolon or an asterisk, and for no other character" {
  for byte in u8('!')..='~' {
    char = Char(byte)
    for batch in ["{char}", "{char}1", "A{char}1", "NULL{char}"] {
      row = "{pack_gtin},\"{batch.replace(`"`, `""`)}\""
      if byte is ',' | ';' | '*' {
        expect is_recalled(row, pack_id("1"), batch) fails csv.RecordError { line: 2, .. }
      } else {
        expect is_recalled(row, pack_id("1"), batch)
      }
    }
  }
}

test "a list of batches gets the same advice if it has spaces or is long, and so does Null" {
  batch = each(`"B1, B2"`, "B1; B2", "AX117;AX204;AX205;AX206", "Null", "nULL")
  _ = Recalls.parse("product,batch\n{pack_gtin},B1\n{pack_gtin},{batch}") catch e {
    expect "{e}".ends_with("one batch to a row, or none for the whole product, on line 3")
    return
  }

  panic("it was accepted")
}

test "batches of digits match when they're the same number" {
  batches: List<Code> = ["0", "00", "1", "01", "10", "010", "100", "101", "11", "0".repeat(20)]
  for recalled in batches {
    for stocked in batches {
      expect is_recalled("{pack_gtin},{recalled}", pack_id("1"), stocked)
        == (recalled.to_int() == stocked.to_int())
    }
  }
}

test "zeros before a letter don't matter either, and zeros alone aren't the whole product" {
  expect is_recalled("{pack_gtin},{each("a1", "00A1")}", pack_id("1"), each("A1", "0a1"))
  expect not is_recalled("{pack_gtin},{each("A01", "0", "000")}", pack_id("1"), "A1")
}

// Whoever writes a list sees one recall to a line.
fn expect_every_line_counts(text: Str, batches: [Code], id: Id = pack_id("1")) {
  recalls = Recalls.parse(text) catch _ { return }
  for batch in batches {
    expect recalls.covers(Label { id, batch, expiry: date("2029-12-31") })
  }
}

test "wherever the quotes fall, a list that's accepted has the recall on each of its lines" {
  notes = ["a", `"a`, `a"`, `"a"`, `"`, `""`, `"a""`, `a"""`]
  line_break = each("\n", "\r\n")
  heading = each(notes)
  for first in notes {
    for second in notes {
      lines = ["product,batch,{heading}", "{pack_gtin},B1,{first}", "{pack_gtin},B2,{second}"]
      expect_every_line_counts(lines.join(line_break), ["B1", "B2"])
    }
  }
}

test "whichever line breaks are left out, a list that's accepted has every recall" {
  gtin = each("61180000", "611800000000", "6118000000013", pack_gtin)
  var columns: List<List<Text>> = [
    ["product", gtin, gtin],
    ["batch", "B1", "B2"],
    ["notice", "Leaking", each("", "Particles")],
  ]
  for at in 1..columns.size { columns.swap(at, each(0..=at)) }

  lines = List.filled_by(3, row => columns.map(column => column[row]).join(","))
  expect Recalls.parse(lines.join("\n")) succeeds
  for (first, second) in [("", "\n"), ("\n", ""), ("", "")] {
    text = "{lines[0]}{first}{lines[1]}{second}{lines[2]}\n"
    expect_every_line_counts(text, ["B1", "B2"], Id { product: product(gtin), serial: "1" })
  }
}

test "a line break in any cell is refused, by the line where that cell begins" {
  cell = "\"a{each("\n", "\r\n", "\r")}b\""
  (text, line) = each(
    ("product,batch,{cell}\n", 1),
    ("product,batch,notice\n\n{pack_gtin},B1,a\n{pack_gtin},B2,{cell}\n", 4),
    ("product,batch\n{pack_gtin},{cell}\n", 2),
  )
  expect Recalls.parse(text) fails LayoutError.line_break(at) and at == line
}

test "only digits that are in a row, and in a column's name, count toward the eight" {
  expect Recalls.parse("product,batch,1234567-1234567,1234,5678\n{pack_gtin},12345678,,,") succeeds
  name = each("12345678", "a123456789b", `"1,12345678"`)
  expect Recalls.parse("\u{feff}\n{name},product,batch\n") fails LayoutError.product_in_header
}
