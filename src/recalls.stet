// The products and batches that have been recalled.
import csv
import ./csv_file
import ./label { Code, Label, Product, max_code_size }
import ./recall_layout { check_header, check_line_breaks, has_good_layout }

// The test for a slip comes first, so that a list that's too long for a Code still gets the advice.
pub type RecalledBatch = Text
  where not looks_like_a_slip(it), "give one batch to a row, or none for the whole product",
    Code.of(it) is not none, "must be 1 to 20 ASCII characters, with no spaces"

fn looks_like_a_slip(batch: Str) -> Bool {
  batch.has(',') or batch.has(';') or batch.has('*') or batch.equals_no_case_ascii("NULL")
}

// A recall with no batch is of every batch.
pub data Recall is csv.Csv { product: Product, batch: RecalledBatch? }

pub type Recalls { products: Set<Product> = Set(), batches: Set<(Product, Text)> = Set() }

// A recall is typed in from a notice, and may pass through a spreadsheet. It mustn't miss because
// of its case, or because its leading zeros were dropped.
fn batch_key(batch: Str) -> Text {
  claim is_key_of(result, batch)

  batch.trim_start_chars("0").upper_ascii()
}

spec fn is_key_of(key: [u8], batch: [u8]) -> Bool {
  key.size <= batch.size
    and key.first() != '0'
    and (every at in 0..key.size { key[at] == padded_byte(batch, key.size - 1 - at) })
    and every place in key.size..max_code_size { padded_byte(batch, place) == '0' }
}

// Counts from the right, as if the batch were in upper case and padded with zeros.
spec fn padded_byte(batch: [u8], place: Int) -> u8 {
  if 0 <= place < batch.size { batch[batch.size - 1 - place].upper_ascii() } else { '0' }
}

spec fn is_same_batch(first: [u8], second: [u8]) -> Bool {
  every place in 0..max_code_size { padded_byte(first, place) == padded_byte(second, place) }
}

spec fn Recall.names(self, label: Label) -> Bool {
  @product == label.id.product and if @batch is some(batch) { is_same_batch(batch, label.batch) }
}

// A list of batches, a pattern or a database's NULL would recall nothing that was meant.
spec fn is_one_batch(batch: Str) -> Bool {
  batch.upper_ascii() != "NULL" and every byte in batch.bytes { byte is not ',' | ';' | '*' }
}

pub fn Recalls.of(list: [Recall]) -> Recalls {
  // Every recall in the list counts, and nothing else does.
  claim every label: Label {
    result.covers(label) == list.any(recall => recall.names(label))
  }

  // Whatever else it stops, a recall stops the batch that it spells, in either case.
  claim every label: Label {
    every recall in list {
      if recall.product == label.id.product
          and recall.batch is some(batch)
          and batch.upper_ascii() == label.batch.upper_ascii() {
        result.covers(label)
      }
    }
  }

  var recalls = Recalls {}
  for at, recall in list {
    invariant every label: Label {
      recalls.covers(label) == list[..at].any(done => done.names(label))
    }

    match recall.batch {
      some(batch) => recalls.batches.add((recall.product, batch_key(batch)))
      none => recalls.products.add(recall.product)
    }
  }

  recalls
}

pub fn Recalls.parse(text: Str) -> Recalls {
  // A list is accepted just when its layout is good and its rows can be read. Then every row
  // counts, and nothing else does.
  claim if succeeds {
    has_good_layout(text) and csv_file.decode<Recall>(text) succeeds
  }

  claim if has_good_layout(text) and csv_file.decode<Recall>(text) returns rows {
    succeeds and every label: Label {
      result.covers(label) == rows.any(recall => recall.names(label))
    }
  }

  // A list is only accepted if each row names one batch, or none.
  claim if succeeds {
    every row in csv_file.decode<Recall>(text) {
      if row.batch is some(batch) { is_one_batch(batch) }
    }
  }

  check_line_breaks(text)
  check_header(text)
  Recalls.of(csv_file.decode<Recall>(text))
}

pub fn Recalls.covers(self, label: Label) -> Bool {
  @products.has(label.id.product) or @batches.has((label.id.product, batch_key(label.batch)))
}
