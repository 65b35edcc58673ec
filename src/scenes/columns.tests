// What the columns that the server ignores may have in them.
import server/scenarios
import /src/helpers { pack_gtin }
import /src/main { with_server }
import ./support/sample { c200_opens, expect_unusable, sample_files, scan_c200 }
import ./support/steps { contents_of, with_end_row, write_rows }

with scenarios

// Each row has the header's `names` for its new cells too.
fn add_columns(file: Str, names: Str) {
  path = "records/{file}.csv"
  lines = contents_of(path).lines()
  write_rows(path, lines[..lines.size - 1].map(line => "{line},{names}").join("\n"))
}

test "outside recalls.csv, a cell may have a line break, and a column's name eight digits" {
  with_server(sample_files, () => {
    write_rows(
      "records/customers.csv",
      "customer,min_shelf_life_days,name\n1002,180,\"Two\nlines\"",
    )
    expect scan_c200() == c200_opens
    add_columns("stock", "count20270107")
    expect scan_c200() == c200_opens
  })
}

test "ignored columns may share a name, in all four files" {
  with_server(sample_files, () => {
    write_rows("records/recalls.csv", "product,batch,note,note\n{pack_gtin},AX204,a,b")
    expect scan_c200() == c200_opens
    for file in ["fields", "customers", "stock"] {
      add_columns(file, "note,note")
      expect scan_c200() == c200_opens
    }
  })
}

test "a column that's used can't be given twice" {
  with_server(sample_files, () => {
    file = with_end_row("product,batch,batch,note\n{pack_gtin},AX204,a,b")
    expect_unusable("records/recalls.csv", file, "same name")
  })
}
