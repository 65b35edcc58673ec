// The rows of a file of records.
import csv
import system

const with_repeats = csv.Options {
  header_rules: csv.HeaderRules { duplicate_names: :first },
  max_row_bytes: system.no_limit,  // Otherwise it's 1 MiB.
}

// Columns that `T` doesn't use are ignored, even if they share a name.
pub fn decode<T: csv.Csv + Owned>(text: Str) -> List<T> {
  // If the library reads the file as it is, these are its rows, with none added, lost or changed.
  claim if csv.decode<T>(text, ',') returns rows { succeeds and identical(result, rows) }

  // Otherwise they're the library's too, and all that it's asked to overlook is a repeated name.
  // The options are spelled out here, so that a slip in `with_repeats` shows.
  claim if succeeds and csv.decode<T>(text, ',') fails _ {
    options = csv.Options {
      header_rules: csv.HeaderRules { duplicate_names: :first },
      max_row_bytes: system.no_limit,
    }

    csv.decode<T>(text, ',') fails csv.ParseError { kind: :duplicate_column, .. }
      and csv.decode_with<T>(text, options) returns rows
      and identical(result, rows)
  }

  // decode_with is slower, so it's only for the files that need it.
  csv.decode<T>(text, ',') catch csv.ParseError { kind: :duplicate_column, line } {
    if repeats_any(text, csv.column_names<T>()) {
      fail csv.ParseError { kind: :duplicate_column, line }
    }

    csv.decode_with<T>(text, with_repeats)
  }
}

fn repeats_any(text: Str, names: [Text]) -> Bool {
  var header = csv.reader(text, ',')
  header.next() and names.any(name => header.row.count(cell => cell == name) > 1)
}
