data Row is csv.Csv { a: Int, b: Text? }

test "a header may repeat any name but one that's used" {
  names = List.filled_by(4, _ => each("a", "b", "note", ""))
  cells = List.filled_by(4, at => "{at}")
  text = "{names.join(",")}\n{cells.join(",")}\n"
  counts = ["a", "b"].map(used => names.count(name => name == used))
  if counts.any(count => count > 1) {
    expect decode<Row>(text) fails csv.ParseError { line: 1, kind: :duplicate_column }
  } else if names.find("a") is some(a) and names.find("b") is some(b) {
    expect decode<Row>(text) == [Row { a, b: cells[b] }]
  } else {
    expect decode<Row>(text) fails csv.RecordError { .. }
  }
}

test "under a repeated name, a row may be longer than the library's usual limit" {
  expect decode<Row>("a,b,note,note\n1,,,{"x".repeat(2 << 20)}\n") == [Row { a: 1, b: none }]
}

fn rows_of(text: Str) -> List<Row>? {
  decode<Row>(text) catch _ { none }
}

test "repeating an ignored name changes nothing about which rows are read or refused" {
  above = each("", "\u{feff}", "\n\r\n")
  start = each("", "1,,", "1,,,\r\n")
  pieces = ["1", ",", `"`, "\n", "\r", " "]
  for size in 0..=4 {
    for drawn in 0..pieces.size.pow(size) {
      rest = List.filled_by(size, at => pieces[drawn / pieces.size.pow(at) % pieces.size]).join("")
      expect rows_of("{above}a,b,note,note\n{start}{rest}")
        == rows_of("{above}a,b,note,other\n{start}{rest}")
    }
  }
}
