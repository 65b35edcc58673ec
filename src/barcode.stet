// Reads a label from the raw text of a GS1 barcode.
import time
import ./fields { FieldTable, Meaning }
import ./label { Code, Id, Label, Product }

// What a scanner sends for FNC1, which ends a field of variable length.
const separator: u8 = 0x1d

pub type Unreadable =
  | unknown_field
  | bad_length(Meaning)
  | bad_value(Meaning)
  | conflicting(Meaning)
  | missing(Meaning)

data Value { meaning: Meaning, bytes: [u8] }

// `today` settles the century of the expiry date.
pub fn parse(table: FieldTable, barcode: [u8], today: time.Date) -> Label fails Unreadable {
  values = split(table, without_symbology(barcode))
  product = Product.parse(value_of(values, :product)) else fail :bad_value(:product)
  batch = parse_code(value_of(values, :batch)) else fail :bad_value(:batch)
  expiry = parse_expiry(value_of(values, :expiry), today) else fail :bad_value(:expiry)
  serial = parse_code(value_of(values, :serial)) else fail :bad_value(:serial)
  Label { id: Id { product, serial }, batch, expiry }
}

// A scanner may first name the kind of symbol that it read, as in ]d2 for a GS1 DataMatrix.
fn without_symbology(barcode: [u8]) -> [u8] {
  if barcode is [']', _, _, ..] { barcode[3..] } else { barcode }
}

// A separator may also begin the barcode, or follow a field of fixed length.
fn split(table: FieldTable, barcode: [u8]) -> List<Value> fails Unreadable {
  var values = List<Value>()
  for run in barcode.split(separator) {
    var rest = run
    while not rest.is_empty() {
      field = table.field_at_start(rest) else fail :unknown_field
      rest = rest[field.identifier.size..]
      is_fixed = field.min_length == field.max_length
      bytes = if is_fixed { rest.first_items(field.max_length) } else { rest }
      if not field.min_length <= bytes.size <= field.max_length { fail :bad_length(field.meaning) }
      values.push(Value { meaning: field.meaning, bytes })
      rest = rest[bytes.size..]
    }
  }

  values
}

// GS1 lets a field repeat, as long as its value is the same.
fn value_of(values: [Value], meaning: Meaning) -> [u8] fails Unreadable {
  first = values.first_where(value => value.meaning == meaning) else fail :missing(meaning)
  if values.any(value => value.meaning == meaning and value.bytes != first.bytes) {
    fail :conflicting(meaning)
  }

  first.bytes
}

fn parse_code(bytes: [u8]) -> Code? { Code.of(try bytes.utf8()) }

// Reads YYMMDD as GS1 does. The year is from 49 before this one to 50 after, and day 00 is the last
// of its month.
fn parse_expiry(digits: [u8], today: time.Date) -> time.Date? {
  if digits.size != 6 { return none }
  number = try Size.of(try digits.parse_digits(10))
  earliest_year = today.year - 49
  year = earliest_year + (number / 10_000 - earliest_year).floor_mod(100)
  (month, day) = (number / 100 % 100, number % 100)
  if day != 0 { return time.Date.of(year, month, day) }
  (try time.Date.of(year, month, 1)).year_month().last_day()
}
