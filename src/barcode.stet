// Reads a label from the raw text of a GS1 barcode.
import time
import ./fields { Field, FieldTable, Meaning }
import ./label { Code, Id, Label, Product }

// What a scanner sends for FNC1, which ends a field of variable length.
const separator: u8 = 0x1d

pub type Unreadable =
  | unknown_field
  | bad_length(Meaning)
  | bad_value(Meaning)
  | conflicting(Meaning)
  | missing(Meaning)

data Value { field: read Field, bytes: [u8] }

// Whether `digits` is YYMMDD for `date`, or is YYMM00 and `date` is the last of its month.
spec fn spells_date(digits: [u8], date: time.Date, today: time.Date) -> Bool {
  year_and_month = date.year % 100 * 10_000 + date.month * 100
  is_last_day = time.Date.of(date.year, date.month, date.day + 1) is none
  digits.size == 6
    and today.year - 49 <= date.year <= today.year + 50
    and digits.parse_digits(10) is some(number)
    and (number == year_and_month + date.day or (is_last_day and number == year_and_month))
}

spec fn Value.agrees_with(self, label: Label, today: time.Date) -> Bool {
  match @field.meaning {
    :product => label.id.product.is_spelled(@bytes)
    :batch => @bytes == label.batch.bytes
    :expiry => spells_date(@bytes, label.expiry, today)
    :serial => @bytes == label.id.serial.bytes
    :other => true
  }
}

// Whether `values` has the label's four fields, and nothing that contradicts them.
spec fn describes(values: [Value], label: Label, today: time.Date) -> Bool {
  (every meaning: Meaning {
    meaning is :other or values.any(value => value.field.meaning == meaning)
  })
    and (every value in values { value.agrees_with(label, today) })
    and every first in values {
      every second in values {
        if first.field.meaning == second.field.meaning and first.field.meaning is not :other {
          first.bytes == second.bytes
        }
      }
    }
}

// `today` settles the century of the expiry date.
pub fn parse(table: FieldTable, barcode: [u8], today: time.Date) -> Label fails Unreadable {
  // A barcode gives the label that its fields describe, and is only refused if there's none.
  claim if succeeds {
    describes(split(table, without_symbology(barcode)), result, today)
  }

  claim if split(table, without_symbology(barcode)) returns values {
    every label: Label {
      if describes(values, label, today) { succeeds and result == label }
    }
  }

  values = split(table, without_symbology(barcode))
  product = Product.parse(value_of(values, :product)) else fail :bad_value(:product)
  batch = parse_code(value_of(values, :batch)) else fail :bad_value(:batch)
  expiry = parse_expiry(value_of(values, :expiry), today) else fail :bad_value(:expiry)
  serial = parse_code(value_of(values, :serial)) else fail :bad_value(:serial)
  Label { id: Id { product, serial }, batch, expiry }
}

// A scanner may first name the kind of symbol that it read, as in ]d2 for a GS1 DataMatrix.
fn without_symbology(barcode: [u8]) -> [u8] {
  if barcode is [']', _, _, ..] { barcode[3..] } else { barcode }
}

// A separator may also begin the barcode, or follow a field of fixed length.
fn split(table: FieldTable, barcode: [u8]) -> List<Value> fails Unreadable {
  from table, barcode

  // The values are those of each run between separators, in order.
  claim succeeds == every run in barcode.parts(separator) { split_run(table, run) succeeds }
  claim if succeeds {
    result == barcode.parts(separator).flat_map(run => split_run(table, run))
  }

  barcode.split(separator).list().flat_map(run => split_run(table, run))
}

// What a label's printer writes for these values.
spec fn printed(values: [Value]) -> [u8] {
  values.flat_map(value => value.field.identifier.bytes + value.bytes)
}

// Whether `run` is these values, each of a length that the table allows. Only the last can have a
// variable length.
spec fn spells(table: FieldTable, run: [u8], values: [Value]) -> Bool {
  run == printed(values) and every at, value in values {
    table.fields.has(value.field)
      and value.field.min_length <= value.bytes.size <= value.field.max_length
      and (value.field.min_length == value.field.max_length or at == values.size - 1)
  }
}

fn split_run(table: FieldTable, run: [u8]) -> List<Value> fails Unreadable {
  from table, run

  // Every byte is accounted for, and whatever could be printed is read back.
  claim if succeeds { spells(table, run, result) }
  claim every sent: List<Value> {
    if spells(table, run, sent) { succeeds and result == sent }
  }

  var values = List<Value>(), rest = run
  while not rest.is_empty() {
    // What has been read, followed by what's left, is the whole run.
    invariant run == printed(values) + rest
    invariant every at, value in values {
      table.fields.has(value.field)
        and value.field.min_length <= value.bytes.size <= value.field.max_length
        and (value.field.min_length == value.field.max_length
          or (at == values.size - 1 and rest.is_empty()))
    }

    invariant every sent: List<Value> {
      if spells(table, run, sent) {
        values.size <= sent.size
          and values == sent[..values.size]
          and rest == printed(sent[values.size..])
      }
    }

    prove every sent: List<Value> {
      if spells(table, run, sent) {
        values.size < sent.size
          and rest
            == sent[values.size].field.identifier.bytes
              + sent[values.size].bytes
              + printed(sent[values.size + 1..])
      }
    }

    field = table.field_at_start(rest) else fail :unknown_field
    rest = rest[field.identifier.size..]
    is_fixed = field.min_length == field.max_length
    bytes = if is_fixed { rest.first_items(field.max_length) } else { rest }
    if not field.min_length <= bytes.size <= field.max_length { fail :bad_length(field.meaning) }
    values.push(Value { field, bytes })
    rest = rest[bytes.size..]
  }

  values
}

// GS1 lets a field repeat, as long as its value is the same.
fn value_of(values: [Value], meaning: Meaning) -> [u8] fails Unreadable {
  first = values.first_where(value => value.field.meaning == meaning) else fail :missing(meaning)
  if values.any(value => value.field.meaning == meaning and value.bytes != first.bytes) {
    fail :conflicting(meaning)
  }

  first.bytes
}

fn parse_code(bytes: [u8]) -> Code? {
  claim every code: Code { (result == code) == (bytes == code.bytes) }

  Code.of(try bytes.utf8())
}

// Reads YYMMDD as GS1 does. The year is from 49 before this one to 50 after, and day 00 is the last
// of its month.
fn parse_expiry(digits: [u8], today: time.Date) -> time.Date? {
  claim every date: time.Date { (result == date) == spells_date(digits, date, today) }

  if digits.size != 6 { return none }
  number = try Size.of(try digits.parse_digits(10))
  earliest_year = today.year - 49
  year = earliest_year + (number / 10_000 - earliest_year).floor_mod(100)
  (month, day) = (number / 100 % 100, number % 100)
  if day != 0 { return time.Date.of(year, month, day) }
  (try time.Date.of(year, month, 1)).year_month().last_day()
}
