import ./helpers { case_gtin, case_id, date, pack_gtin, pack_id }
import ./label { Id }

fn is_recalled(rows: Str, id: Id, batch: Code) -> Bool {
  Recalls.parse("product,batch\n{rows}").covers(Label { id, batch, expiry: date("2029-12-31") })
}

test "a recall is of one batch of one product" {
  expect is_recalled("{pack_gtin},B1", pack_id("1"), "B1")
  expect not is_recalled("{pack_gtin},B1", pack_id("1"), "B11")
  expect not is_recalled("{pack_gtin},B1", case_id("1"), "B1")
  expect not is_recalled("", pack_id("1"), "B1")
}

test "a recall with no batch is of the whole product" {
  expect is_recalled("{case_gtin},", case_id("1"), "anything")
  expect not is_recalled("{case_gtin},", pack_id("1"), "anything")
}

test "a recall matches in either case, and with a 13-digit product" {
  expect is_recalled("{pack_gtin[1..]},{each("ab1", "AB1")}", pack_id("1"), each("aB1", "AB1"))
}

test "a recall that would silently match nothing is refused" {
  row = each("06118000000014,B1", "6.118E+12,B1", ",B1", "{pack_gtin}, B1", "{pack_gtin},B1 ")
  expect Recalls.parse("product,batch\n{row}") fails csv.RecordError { line: 2, .. }
}

test "a file that's empty or lacks its header doesn't mean that nothing is recalled" {
  expect Recalls.parse(each("", "\n", "product,lot\n", "{pack_gtin},B1\n")) fails _
}

test "a batch is refused for a comma, a semicolon or an asterisk, and for no other character" {
  for byte in u8('!')..='~' {
    char = Char(byte)
    for batch in ["{char}", "{char}1", "A{char}1", "NULL{char}"] {
      row = "{pack_gtin},\"{batch.replace(`"`, `""`)}\""
      if byte is ',' | ';' | '*' {
        expect is_recalled(row, pack_id("1"), batch) fails csv.RecordError { line: 2, .. }
      } else {
        expect is_recalled(row, pack_id("1"), batch)
      }
    }
  }
}

test "a list of batches gets the same advice if it has spaces or is long, and so does Null" {
  batch = each(`"B1, B2"`, "B1; B2", "AX117;AX204;AX205;AX206", "Null", "nULL")
  _ = Recalls.parse("product,batch\n{pack_gtin},B1\n{pack_gtin},{batch}") catch e {
    expect "{e}".ends_with("one batch to a row, or none for the whole product, on line 3")
    return
  }

  panic("it was accepted")
}

test "batches of digits match when they're the same number" {
  batches: List<Code> = ["0", "00", "1", "01", "10", "010", "100", "101", "11", "0".repeat(20)]
  for recalled in batches {
    for stocked in batches {
      expect is_recalled("{pack_gtin},{recalled}", pack_id("1"), stocked)
        == (recalled.to_int() == stocked.to_int())
    }
  }
}

test "zeros before a letter don't matter either, and zeros alone aren't the whole product" {
  expect is_recalled("{pack_gtin},{each("a1", "00A1")}", pack_id("1"), each("A1", "0a1"))
  expect not is_recalled("{pack_gtin},{each("A01", "0", "000")}", pack_id("1"), "A1")
}
