import ./helpers { date, pack_gtin, pack_id, product }
import ./label { Code, Id, Label }
import ./recalls { Recalls }

// Whoever writes a list sees one recall to a line.
fn expect_every_line_counts(text: Str, batches: [Code], id: Id = pack_id("1")) {
  recalls = Recalls.parse(text) catch _ { return }
  for batch in batches {
    expect recalls.covers(Label { id, batch, expiry: date("2029-12-31") })
  }
}

test "wherever the quotes fall, a list that's accepted has the recall on each of its lines" {
  notes = ["a", `"a`, `a"`, `"a"`, `"`, `""`, `"a""`, `a"""`]
  line_break = each("\n", "\r\n")
  heading = each(notes)
  for first in notes {
    for second in notes {
      lines = ["product,batch,{heading}", "{pack_gtin},B1,{first}", "{pack_gtin},B2,{second}"]
      expect_every_line_counts(lines.join(line_break), ["B1", "B2"])
    }
  }
}

test "whichever line breaks are left out, a list that's accepted has every recall" {
  gtin = each("61180000", "611800000000", "6118000000013", pack_gtin)
  var columns: List<List<Text>> = [
    ["product", gtin, gtin],
    ["batch", "B1", "B2"],
    ["notice", "Leaking", each("", "Particles")],
  ]
  for at in 1..columns.size { columns.swap(at, each(0..=at)) }

  lines = List.filled_by(3, row => columns.map(column => column[row]).join(","))
  expect Recalls.parse(lines.join("\n")) succeeds
  for (first, second) in [("", "\n"), ("\n", ""), ("", "")] {
    text = "{lines[0]}{first}{lines[1]}{second}{lines[2]}\n"
    expect_every_line_counts(text, ["B1", "B2"], Id { product: product(gtin), serial: "1" })
  }
}

test "a line break in any cell is refused, by the line where that cell begins" {
  cell = "\"a{each("\n", "\r\n", "\r")}b\""
  (text, line) = each(
    ("product,batch,{cell}\n", 1),
    ("product,batch,notice\n\n{pack_gtin},B1,a\n{pack_gtin},B2,{cell}\n", 4),
    ("product,batch\n{pack_gtin},{cell}\n", 2),
  )
  expect Recalls.parse(text) fails LayoutError.line_break(at) and at == line
}

test "only digits that are in a row, and in a column's name, count toward the eight" {
  expect Recalls.parse("product,batch,1234567-1234567,1234,5678\n{pack_gtin},12345678,,,") succeeds
  name = each("12345678", "a123456789b", `"1,12345678"`)
  expect Recalls.parse("\u{feff}\n{name},product,batch\n") fails LayoutError.product_in_header
}
