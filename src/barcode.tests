import ./helpers { date, fields_csv, pack_gtin, product }

// In these barcodes, | stands for the separator.
fn scan(barcode: Str, table: Str = fields_csv) -> Label {
  parse(FieldTable.parse(table), barcode.replace("|", "\u{1d}"), date("2027-03-01"))
}

fn label_with(batch: Code, serial: Code) -> Label {
  Label { id: Id { product: product(pack_gtin), serial }, batch, expiry: date("2028-06-30") }
}

test "the fields may come in any order, with spare separators and fields that don't matter" {
  barcode = each(
    "01{pack_gtin}1728063010B7|21S1",
    "21S1|10B7|1728063001{pack_gtin}",
    "|01{pack_gtin}|17280630|10B7|21S1|",
    "]d201{pack_gtin}11260101240XYZ|1728063010B7|21S1",
    "01{pack_gtin}1728063010B7|21S1|10B7",
  )
  expect scan(barcode) == label_with("B7", "S1")
}

test "a value that looks like an identifier stays a value" {
  expect scan("01{pack_gtin}1728063010172901|2110B7") == label_with("172901", "10B7")
}

test "the table decides what each identifier means" {
  table = """
    identifier,meaning,min_length,max_length
    P,product,13,13
    1T,batch,2,2
    D,expiry,6,6
    S,serial,1,9
    """
  expect scan("P61180000000131TB7D280630SS1", table) == label_with("B7", "S1")
}

test "an unreadable barcode says what's wrong" {
  start = "01{pack_gtin}17280630"
  expect scan("{start}99X|10B7|21S1") fails :unknown_field
  expect scan("(01){pack_gtin}") fails :unknown_field
  expect scan("01{pack_gtin}172806|10B7|21S1") fails :bad_length(:expiry)
  expect scan("{start}10|21S1") fails :bad_length(:batch)
  expect scan("{start}10B7|21{"9".repeat(21)}") fails :bad_length(:serial)
  expect scan("01061180000000181728063010B7|21S1") fails :bad_value(:product)
  expect scan("{start}10B 7|21S1") fails :bad_value(:batch)
  expect scan("{start}10B7|21S 1") fails :bad_value(:serial)
  expect scan("{start}10B7|21S1|10B8") fails :conflicting(:batch)
  expect scan("") fails Unreadable.missing(:product)
}

test "a scanner that drops the separator isn't guessed at" {
  expect scan("01{pack_gtin}1728063010B721S1") fails Unreadable.missing(:serial)
}

test "an expiry date is read as GS1 says" {
  today = date("2027-03-01")
  expect parse_expiry("280200", today) == date("2028-02-29")
  expect parse_expiry("771231", today) == date("2077-12-31")
  expect parse_expiry("780101", today) == date("1978-01-01")
  expect parse_expiry("010101", date("2099-06-01")) == date("2101-01-01")
  expect parse_expiry(each("270229", "271300", "270000", "27013", "+70101"), today) is none
}

test "any batch and serial number read back" (batch_bytes: List<u8>, serial_bytes: List<u8>) {
  (batch, serial) = (code_from(batch_bytes), code_from(serial_bytes))
  barcode = "10{batch}\u{1d}01{pack_gtin}1728063021{serial}"
  expect parse(FieldTable.parse(fields_csv), barcode, date("2027-03-01"))
    == label_with(batch, serial)
}

fn code_from(bytes: [u8]) -> Code {
  (bytes + [0]).first_items(20).map(byte => '!' + byte % 94).utf8_lossy()
}
