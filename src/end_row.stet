// The row that ends each file of records. Without it, the first half of a list of recalls would be
// a valid list.
import csv

const marker = "END OF FILE"
const quoted_marker = `"END OF FILE"`
const line_breaks = ascii_set("\r\n")

pub type EndRowError = missing | followed_by_a_row

pub EndRowError is Shown {
  fn text(self) -> Text {
    match self {
      :missing => "it has no {marker} row, so it may have been cut short"
      :followed_by_a_row => "it has a row after {marker}, which has to be the last"
    }
  }
}

// A line break inside quotes is part of a cell.
spec fn begins_row(text: [u8], at: Int) -> Bool {
  0 <= at <= text.size
    and (at == 0 or text[at - 1] == '\n')
    and text[..at].count(byte => byte == '"') % 2 == 0
}

spec fn line_end(text: [u8], at: Int) -> Int { at + text[at..].find_or_end('\n') }

spec fn has_end_row_at(text: Str, at: Int) -> Bool {
  begins_row(text, at) and is_end_row(text.bytes[at..line_end(text, at)])
}

spec fn is_last_row(text: [u8], at: Int) -> Bool {
  every later in line_end(text, at)..text.size { line_breaks.has(text[later]) }
}

// Returns the file's header and records.
pub fn text_above(text: Str) -> Str {
  from text

  // What's used is all that's above the first end row, and no row is left out below it.
  claim if succeeds {
    text.starts_with(result)
      and has_end_row_at(text, result.size)
      and is_last_row(text, result.size)
  }

  claim if succeeds {
    every at in 0..result.size { not has_end_row_at(text, at) }
  }

  // A file is only refused if it has no end row, or has a row after one.
  claim if fails EndRowError.followed_by_a_row {
    any at in 0..=text.size { has_end_row_at(text, at) and not is_last_row(text, at) }
  } else if fails {
    every at in 0..=text.size { not has_end_row_at(text, at) }
  }

  var rest = text, is_in_quotes = false
  loop {
    spec done = text.size - rest.size

    invariant 0 <= done
      and rest.bytes == text.bytes[done..]
      and (done == 0 or text[done - 1] == '\n')
    invariant is_in_quotes == not begins_row(text, done)
    invariant every at in 0..done { not has_end_row_at(text, at) }

    (line, below) = rest.cut('\n')
    if not is_in_quotes and is_end_row(line) {
      if below is some(more) and more.bytes.any(byte => not line_breaks.has(byte)) {
        fail EndRowError.followed_by_a_row
      }

      return text.first_bytes(text.size - rest.size)
    }

    if line.bytes.count(byte => byte == '"') % 2 == 1 { is_in_quotes = not is_in_quotes }
    rest = below else break
  }

  // A stray quote can hide an end row that's there, and then it's the quote that needs mending.
  if text.contains(marker) { check_syntax(text) }
  fail EndRowError.missing
}

spec fn begins_like_end_row(text: [u8]) -> Bool {
  text.starts_with(marker) or text.starts_with(quoted_marker)
}

// Any cell may be quoted.
fn is_end_row(line: [u8]) -> Bool {
  claim if result { begins_like_end_row(line) }

  rest = line.strip_prefix(marker) else line.strip_prefix(quoted_marker) else return false
  (rest_of_first_cell, others) = (rest.strip_suffix("\r") else rest).cut(',')
  rest_of_first_cell.is_empty() and (others else []).split(',').all(cell => cell is "" | `""`)
}

fn check_syntax(text: Str) {
  var reader = csv.reader(text, ',')
  while reader.next() {}
}

// ## Lemmas

// Wherever a good file is cut, what's left is refused or has all of its rows. No reader could tell
// the cut from a whole file if an earlier row began with the end row's words.
pub proof fn a_cut_loses_no_row(whole: Str, cut: Str) {
  require whole.starts_with(cut)
  claim if text_above(whole) returns all and text_above(cut) returns kept {
    kept == all or any at in 0..all.size {
      begins_row(whole, at) and begins_like_end_row(whole.bytes[at..])
    }
  }
}
