const rows = "product,batch\n1,B1\n"

test "the end row's other cells are empty or absent, and blank lines may follow it" {
  first = each("END OF FILE", `"END OF FILE"`)
  others = each("", ",", ",,,,,", `,""`, `,,"",`)
  ending = each("", "\n", "\r\n", "\n\n\n", "\r\n\r\n")
  expect text_above("{rows}{first}{others}{ending}") == rows
}

test "nothing else is an end row" {
  last = each(
    "",
    "END OF FIL",
    "END OF FILES",
    "end of file",
    " END OF FILE",
    "END OF FILE ",
    "END OF FILE;;",
    "END OF FILE, ",
    "END OF FILE,B2",
    "END OF FILE,,B2",
    `END OF FILE,""""`,
    `"END OF FILE,"`,
    ",END OF FILE",
    "2,B2END OF FILE",
  )
  expect text_above("{rows}{last}{each("", "\n")}") fails :missing
}

test "no row may follow an end row" {
  row = each("2,B2", "2,B2\nEND OF FILE", "END OF FILE", ",", " ", `""`, `"`)
  expect text_above("{rows}END OF FILE{each("\n", ",\r\n\r\n")}{row}") fails :followed_by_a_row
}

test "a line inside a quoted cell isn't an end row" {
  noted = "{rows}2,\"a \"\"note\"\"\nEND OF FILE\n\"\n"
  expect text_above("{noted}END OF FILE") == noted
  expect text_above(noted) fails :missing
  expect text_above(noted.trim_suffix("\"\n")) fails csv.ParseError { kind: :unclosed_quote, .. }
}

test "a stray quote is reported by its line, unless the file is cut short" {
  row = each(`2,B"2`, `2,"B2`)
  expect text_above("{rows}{row}\nEND OF FILE\n") fails csv.ParseError { line: 3, .. }
  expect text_above("{rows}{row}") fails :missing
}

// ## Against the rows that the CSV library finds

table Piece | spelling: Str {
  end       | "END OF FILE"
  word      | "x"
  comma     | ","
  quote     | "\""
  quotes    | "\"\""
  lf        | "\n"
  crlf      | "\r\n"
}

fn ends_the_file(cells: [Text]) -> Bool {
  cells[0] == "END OF FILE" and cells[1..].all(cell => cell.is_empty())
}

fn rows_above(text: Str) -> List<List<Text>> { csv.rows(text_above(text), ',') }

fn expect_agreement(pieces: [Piece]) {
  text = pieces.map(piece => piece.spelling).join("")
  all = csv.rows(text, ',') catch _ {
    expect rows_above(text) fails _
    return
  }

  match all.find_where(cells => ends_the_file(cells)) {
    none => expect text_above(text) fails :missing
    some(at) if at < all.size - 1 => expect text_above(text) fails :followed_by_a_row
    some(at) => expect rows_above(text) == all[..at]
  }
}

test "every text of up to six pieces has the end row that the library finds" {
  kinds = Piece.all.size
  for size in 0..=6 {
    for drawn in 0..kinds.pow(size) {
      expect_agreement(List.filled_by(size, at => Piece.all[drawn / kinds.pow(at) % kinds]))
    }
  }
}

test "so does a longer one" (pieces: List<Piece>) { expect_agreement(pieces + [:lf, :end]) }
