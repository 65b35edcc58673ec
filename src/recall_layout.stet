// Checks that each recall in recalls.csv is on a line of its own, below the header.
import csv

// The shortest GTIN.
const min_product_digits = 8

// Ways for a recall to end up where it would be ignored, in a file that's still good CSV.
pub type LayoutError = line_break(line: Size) | product_in_header

pub LayoutError is Shown {
  fn text(self) -> Text {
    match self {
      :line_break(line) => "a cell on line {line} has a line break in it, so look for a stray quote"
      :product_in_header => {
        "a column's name has {min_product_digits} or more digits in a row, "
          + "so a recall may be joined to the header"
      }
    }
  }
}

spec fn is_one_line_each(rows: [List<List<u8>>]) -> Bool {
  every row in rows {
    every cell in row { not cell.has('\n') and not cell.has('\r') }
  }
}

pub fn check_line_breaks(text: Str) {
  spec table = csv.table_of(csv.without_bom(text, true), ',')

  claim if succeeds { is_one_line_each(table) }
  claim if fails LayoutError.line_break(_) { not is_one_line_each(table) }

  var reader = csv.reader(text, ',')
  while reader.next() {
    invariant reader.separator_byte() == ',' and not reader.is_exact()
    invariant is_one_line_each(table) == is_one_line_each(csv.table_of(reader.remaining(), ','))

    if reader.row.any(cell => cell.has('\n') or cell.has('\r')) {
      fail LayoutError.line_break(reader.line)
    }
  }
}

spec fn has_eight_digits(name: [u8]) -> Bool {
  any at in 0..=name.size - 8 {
    every next in at..at + 8 { name[next].is_digit() }
  }
}

fn could_hide_a_product(name: [u8]) -> Bool {
  claim result == has_eight_digits(name)

  for end in min_product_digits..=name.size {
    if name[end - min_product_digits..end].all(byte => byte.is_digit()) { return true }
  }

  false
}

pub fn check_header(text: Str) {
  spec table = csv.table_of(csv.without_bom(text, true), ',')
  spec has_product = table.size > 0 and any name in table[0] { has_eight_digits(name) }

  claim if succeeds { not has_product }
  claim if fails LayoutError.product_in_header { has_product }

  var reader = csv.reader(text, ',')
  if reader.next() and reader.row.any(name => could_hide_a_product(name)) {
    fail LayoutError.product_in_header
  }
}

pub spec fn has_good_layout(text: Str) -> Bool {
  check_line_breaks(text) succeeds and check_header(text) succeeds
}
