// The field table, which says what each identifier in a barcode stands for.
import csv
import ./csv_file

// A field that means `other` is skipped.
pub type Meaning = product | batch | expiry | serial | other

pub type Identifier = Text where not it.is_empty()

pub data Field is csv.Csv {
  identifier: Identifier,
  meaning: Meaning,
  min_length: Size,
  max_length: Size,
} where 1 <= min_length <= max_length, "needs a min_length from 1 to its max_length"

pub type FieldTable { pub readonly fields: List<Field> }
  // No identifier begins with another, so there's only one way to split a barcode.
  claim every later in 0..@fields.size {
    every earlier in 0..later {
      are_distinct(@fields[earlier].identifier, @fields[later].identifier)
    }
  }

spec fn are_distinct(first: [u8], second: [u8]) -> Bool {
  not first.starts_with(second) and not second.starts_with(first)
}

pub type TableError = ambiguous(first: Text, second: Text) | missing(Meaning)

pub TableError is Shown {
  fn text(self) -> Text {
    match self {
      :ambiguous(first, second) => "the identifiers {first} and {second} can't be told apart"
      :missing(meaning) => "no field means {meaning.name}"
    }
  }
}

pub fn FieldTable.parse(text: Str) -> FieldTable {
  // The table has the file's rows, and no others.
  claim if succeeds { is_permutation(result.fields, csv_file.decode<Field>(text)) }

  // Once they're sorted, an identifier that begins any other begins the next.
  fields = csv_file.decode<Field>(text).sorted_by(field => field.identifier[..])
  for at in 1..fields.size {
    invariant every done in 1..at {
      not fields[done].identifier.starts_with(fields[done - 1].identifier)
    }

    (first, second) = (fields[at - 1].identifier, fields[at].identifier)
    if second.starts_with(first) { fail TableError.ambiguous(first, second) }
  }

  for meaning in Meaning.all {
    if meaning is not :other and not fields.any(field => field.meaning == meaning) {
      fail TableError.missing(meaning)
    }
  }

  prove every later in 0..fields.size {
    every earlier in 0..later {
      are_distinct(fields[earlier].identifier, fields[later].identifier)
    }
  } by {
    prefix_of_all_between(
      fields[earlier].identifier,
      fields[earlier + 1].identifier,
      fields[later].identifier,
    )
  }

  FieldTable { fields }
}

// Returns the field whose identifier `bytes` begins with.
pub fn FieldTable.field_at_start(self, bytes: [u8]) -> read Field? {
  claim if result is some(field) { @fields.has(field) and bytes.starts_with(field.identifier) }
  claim every field in @fields {
    if bytes.starts_with(field.identifier) { result == field }
  }

  @fields.first_where(field => bytes.starts_with(field.identifier))
}

// ## Lemmas

proof fn prefix_of_all_between(first: [u8], middle: [u8], last: [u8]) {
  require first <= middle, middle <= last
  claim if last.starts_with(first) or first.starts_with(last) { middle.starts_with(first) }
  decreases first.size

  if first.size > 0 and middle.size > 0 and last.size > 0 and first[0] == last[0] {
    prefix_of_all_between(first[1..], middle[1..], last[1..])
  }
}
