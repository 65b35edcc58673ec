// A small set of records, with cases that are named for what they show. The batch BAD is recalled.
import /src/helpers { case_gtin, case_row, fields_csv, pack_gtin, pack_row, stock_header }
import ./steps { send, with_end_row }

pub const customers_csv = "customer,min_shelf_life_days\n1001,0\n1002,180\n"
pub const recalls_csv = "product,batch\n{pack_gtin},BAD\n"

// A scene begins on 2027-03-01, just after 09:00 UTC.
fn stock_csv() -> Text {
  rows: List<Text> = [
    case_row("sound", 1),
    pack_row("p1", inside: "sound"),
    case_row("mixed", 2),
    pack_row("p2", inside: "mixed", expiry: "2027-04-30"),
    case_row("inner", 2, inside: "mixed"),
    pack_row("p3", inside: "inner"),
    pack_row("p4", inside: "inner", batch: "BAD"),
    case_row("summer", 1),
    pack_row("p5", inside: "summer", expiry: "2027-06-30"),
    case_row("unlisted", 24),
  ]
  stock_header + rows.join("")
}

const fields_file = with_end_row(fields_csv)
const customers_file = with_end_row(customers_csv)
const recalls_file = with_end_row(recalls_csv)
const stock_file = with_end_row(stock_csv())

pub const depot_files: List<(Str, [u8])> = [
  ("records/fields.csv", fields_file),
  ("records/customers.csv", customers_file),
  ("records/recalls.csv", recalls_file),
  ("records/stock.csv", stock_file),
]

pub fn case_barcode(serial: Str, batch: Str = "B1", expiry: Str = "291231") -> Text {
  "]d201{case_gtin}17{expiry}10{batch}\u{1d}21{serial}"
}

pub const unavailable = "HOLD 1 records-unavailable\n"

pub fn scan_sound_case() -> Text { send("SCAN 1 1001 {case_barcode("sound")}") }
