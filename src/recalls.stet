// The products and batches that have been recalled.
import csv
import ./csv_file
import ./label { Code, Label, Product, max_code_size }

// The test for a slip comes first, so that a list that's too long for a Code still gets the advice.
pub type RecalledBatch = Text
  where not looks_like_a_slip(it), "give one batch to a row, or none for the whole product",
    Code.of(it) is not none, "must be 1 to 20 ASCII characters, with no spaces"

fn looks_like_a_slip(batch: Str) -> Bool {
  batch.has(',') or batch.has(';') or batch.has('*') or batch.equals_no_case_ascii("NULL")
}

// A recall with no batch is of every batch.
pub data Recall is csv.Csv { product: Product, batch: RecalledBatch? }

pub type Recalls { products: Set<Product> = Set(), batches: Set<(Product, Text)> = Set() }

// A recall is typed in from a notice, and may pass through a spreadsheet. It mustn't miss because
// of its case, or because its leading zeros were dropped.
fn batch_key(batch: Str) -> Text {
  claim is_key_of(result, batch)

  batch.trim_start_chars("0").upper_ascii()
}

spec fn is_key_of(key: [u8], batch: [u8]) -> Bool {
  key.size <= batch.size
    and key.first() != '0'
    and (every at in 0..key.size { key[at] == padded_byte(batch, key.size - 1 - at) })
    and every place in key.size..max_code_size { padded_byte(batch, place) == '0' }
}

// Counts from the right, as if the batch were in upper case and padded with zeros.
spec fn padded_byte(batch: [u8], place: Int) -> u8 {
  if 0 <= place < batch.size { batch[batch.size - 1 - place].upper_ascii() } else { '0' }
}

spec fn is_same_batch(first: [u8], second: [u8]) -> Bool {
  every place in 0..max_code_size { padded_byte(first, place) == padded_byte(second, place) }
}

spec fn Recall.names(self, label: Label) -> Bool {
  @product == label.id.product and if @batch is some(batch) { is_same_batch(batch, label.batch) }
}

// A list of batches, a pattern or a database's NULL would recall nothing that was meant.
spec fn is_one_batch(batch: Str) -> Bool {
  batch.upper_ascii() != "NULL" and every byte in batch.bytes { byte is not ',' | ';' | '*' }
}

pub fn Recalls.of(list: [Recall]) -> Recalls {
  // Every recall in the list counts, and nothing else does.
  claim every label: Label {
    result.covers(label) == list.any(recall => recall.names(label))
  }

  // Whatever else it stops, a recall stops the batch that it spells, in either case.
  claim every label: Label {
    every recall in list {
      if recall.product == label.id.product
          and recall.batch is some(batch)
          and batch.upper_ascii() == label.batch.upper_ascii() {
        result.covers(label)
      }
    }
  }

  var recalls = Recalls {}
  for at, recall in list {
    invariant every label: Label {
      recalls.covers(label) == list[..at].any(done => done.names(label))
    }

    match recall.batch {
      some(batch) => recalls.batches.add((recall.product, batch_key(batch)))
      none => recalls.products.add(recall.product)
    }
  }

  recalls
}

// The shortest GTIN.
const min_product_digits = 8

// Ways for a recall to end up where it would be ignored, in a file that's still good CSV.
pub type LayoutError = line_break(line: Size) | product_in_header

pub LayoutError is Shown {
  fn text(self) -> Text {
    match self {
      :line_break(line) => "a cell on line {line} has a line break in it, so look for a stray quote"
      :product_in_header => {
        "a column's name has {min_product_digits} or more digits in a row, "
          + "so a recall may be joined to the header"
      }
    }
  }
}

spec fn is_one_line_each(rows: [List<List<u8>>]) -> Bool {
  every row in rows {
    every cell in row { not cell.has('\n') and not cell.has('\r') }
  }
}

fn check_line_breaks(text: Str) {
  spec table = csv.table_of(csv.without_bom(text, true), ',')

  claim if succeeds { is_one_line_each(table) }
  claim if fails LayoutError.line_break(_) { not is_one_line_each(table) }

  var reader = csv.reader(text, ',')
  while reader.next() {
    invariant reader.separator_byte() == ',' and not reader.is_exact()
    invariant is_one_line_each(table) == is_one_line_each(csv.table_of(reader.remaining(), ','))

    if reader.row.any(cell => cell.has('\n') or cell.has('\r')) {
      fail LayoutError.line_break(reader.line)
    }
  }
}

spec fn has_eight_digits(name: [u8]) -> Bool {
  any at in 0..=name.size - 8 {
    every next in at..at + 8 { name[next].is_digit() }
  }
}

fn could_hide_a_product(name: [u8]) -> Bool {
  claim result == has_eight_digits(name)

  for end in min_product_digits..=name.size {
    if name[end - min_product_digits..end].all(byte => byte.is_digit()) { return true }
  }

  false
}

fn check_header(text: Str) {
  spec table = csv.table_of(csv.without_bom(text, true), ',')
  spec has_product = table.size > 0 and any name in table[0] { has_eight_digits(name) }

  claim if succeeds { not has_product }
  claim if fails LayoutError.product_in_header { has_product }

  var reader = csv.reader(text, ',')
  if reader.next() and reader.row.any(name => could_hide_a_product(name)) {
    fail LayoutError.product_in_header
  }
}

spec fn has_good_layout(text: Str) -> Bool {
  check_line_breaks(text) succeeds and check_header(text) succeeds
}

pub fn Recalls.parse(text: Str) -> Recalls {
  // The same goes for the rows of the file.
  claim if succeeds {
    has_good_layout(text) and csv_file.decode<Recall>(text) succeeds
  }

  claim if has_good_layout(text) and csv_file.decode<Recall>(text) returns rows {
    succeeds and every label: Label {
      result.covers(label) == rows.any(recall => recall.names(label))
    }
  }

  // A list is only accepted if each row names one batch, or none.
  claim if succeeds {
    every row in csv_file.decode<Recall>(text) {
      if row.batch is some(batch) { is_one_batch(batch) }
    }
  }

  check_line_breaks(text)
  check_header(text)
  Recalls.of(csv_file.decode<Recall>(text))
}

pub fn Recalls.covers(self, label: Label) -> Bool {
  @products.has(label.id.product) or @batches.has((label.id.product, batch_key(label.batch)))
}
