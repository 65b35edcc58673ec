// The field table, which says what each identifier in a barcode stands for.
import csv

// A field that means `other` is skipped.
pub type Meaning = product | batch | expiry | serial | other

pub type Identifier = Text where not it.is_empty()

pub data Field is csv.Csv {
  identifier: Identifier,
  meaning: Meaning,
  min_length: Size,
  max_length: Size,
} where 1 <= min_length <= max_length, "needs a min_length from 1 to its max_length"

// No identifier begins with another, so there's only one way to split a barcode.
pub type FieldTable { fields: List<Field> }

pub type TableError = ambiguous(first: Text, second: Text) | missing(Meaning)

pub TableError is Shown {
  fn text(self) -> Text {
    match self {
      :ambiguous(first, second) => "the identifiers {first} and {second} can't be told apart"
      :missing(meaning) => "no field means {meaning.name}"
    }
  }
}

pub fn FieldTable.parse(text: Str) -> FieldTable {
  // Once they're sorted, an identifier that begins any other begins the next.
  fields = csv.decode<Field>(text, ',').sorted_by(field => field.identifier[..])
  for at in 1..fields.size {
    (first, second) = (fields[at - 1].identifier, fields[at].identifier)
    if second.starts_with(first) { fail TableError.ambiguous(first, second) }
  }

  for meaning in Meaning.all {
    if meaning is not :other and not fields.any(field => field.meaning == meaning) {
      fail TableError.missing(meaning)
    }
  }

  FieldTable { fields }
}

// Returns the field whose identifier `bytes` begins with.
pub fn FieldTable.field_at_start(self, bytes: [u8]) -> read Field? {
  @fields.first_where(field => bytes.starts_with(field.identifier))
}
