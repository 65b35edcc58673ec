// The row that ends each file of records. Without it, the first half of a list of recalls would be
// a valid list.
import csv

const marker = "END OF FILE"
const line_breaks = ascii_set("\r\n")

pub type EndRowError = missing | followed_by_a_row

pub EndRowError is Shown {
  fn text(self) -> Text {
    match self {
      :missing => "it has no {marker} row, so it may have been cut short"
      :followed_by_a_row => "it has a row after {marker}, which has to be the last"
    }
  }
}

// Returns the file's header and records.
pub fn text_above(text: Str) -> Str {
  from text

  var rest = text, is_in_quotes = false
  loop {
    (line, below) = rest.cut('\n')
    if not is_in_quotes and is_end_row(line) {
      if below is some(more) and more.bytes.any(byte => not line_breaks.has(byte)) {
        fail EndRowError.followed_by_a_row
      }

      return text.first_bytes(text.size - rest.size)
    }

    if line.bytes.count(byte => byte == '"') % 2 == 1 { is_in_quotes = not is_in_quotes }
    rest = below else break
  }

  // A stray quote can hide an end row that's there, and then it's the quote that needs mending.
  if text.contains(marker) { check_syntax(text) }
  fail EndRowError.missing
}

// Any cell may be quoted.
fn is_end_row(line: Str) -> Bool {
  rest = line.strip_prefix(marker) else line.strip_prefix("\"{marker}\"") else return false
  (rest_of_first_cell, others) = rest.trim_suffix("\r").cut(',')
  rest_of_first_cell.is_empty() and (others else "").split(',').all(cell => cell is "" | `""`)
}

fn check_syntax(text: Str) {
  var reader = csv.reader(text, ',')
  while reader.next() {}
}
