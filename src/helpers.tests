// What the tests of several modules share.
import time
import ./customers { Days }
import ./fitness { Criteria }
import ./label { Code, Id, Product }
import ./recalls { Recalls }
import ./stock { Stock }
import ./verdict { Verdict, judge }

pub const fields_csv = """
  identifier,meaning,min_length,max_length
  01,product,14,14
  10,batch,1,20
  11,other,6,6
  17,expiry,6,6
  21,serial,1,20
  240,other,1,30
  """

pub const pack_gtin = "06118000000013"
pub const case_gtin = "16118000000010"

pub fn date(text: Str) -> time.Date { time.Date.parse(text) else panic("not a date") }

pub fn moment(text: Str) -> Moment { time.parse(text) else panic("not a time") }

pub fn product(gtin: Str) -> Product { Product.parse(gtin) else panic("not a GTIN") }

pub fn pack_id(serial: Code) -> Id { Id { product: product(pack_gtin), serial } }

pub fn case_id(serial: Code) -> Id { Id { product: product(case_gtin), serial } }

pub const stock_header = "product,serial,batch,expiry,holds,case_product,case_serial\n"

// These return a row of stock.csv. `inside` is the serial number of a case, or is empty.
pub fn pack_row(
  serial: Str,
  inside: Str = "",
  batch: Str = "B1",
  expiry: Str = "2029-12-31",
) -> Text {
  "{pack_gtin},{serial},{batch},{expiry},0,{case_cells(inside)}\n"
}

pub fn case_row(
  serial: Str,
  holds: Int,
  inside: Str = "",
  batch: Str = "B1",
  expiry: Str = "2029-12-31",
) -> Text {
  "{case_gtin},{serial},{batch},{expiry},{holds},{case_cells(inside)}\n"
}

fn case_cells(serial: Str) -> Text {
  if serial.is_empty() { "," } else { "{case_gtin},{serial}" }
}

pub fn stock_of(rows: [Text]) -> Stock { Stock.parse(stock_header + rows.join("")) }

const bad_batches: Recalls = Recalls.parse("product,batch\n{pack_gtin},BAD\n{case_gtin},BAD")

// The batch BAD is recalled, and it's 2027-03-01.
pub fn usual_criteria(min_shelf_life: Days = 180, delivery: time.Date? = none) -> Criteria {
  Criteria { recalls: bad_batches, today: date("2027-03-01"), min_shelf_life, delivery }
}

pub fn verdict_on_case(stock: Stock, serial: Code) -> Verdict {
  from stock

  entry = stock.entry(case_id(serial)) else panic("not in stock")
  judge(stock, entry.label, usual_criteria())
}
