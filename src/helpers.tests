// What the tests of several modules share.
import time
import ./label { Product }

pub const fields_csv = """
  identifier,meaning,min_length,max_length
  01,product,14,14
  10,batch,1,20
  11,other,6,6
  17,expiry,6,6
  21,serial,1,20
  240,other,1,30
  """

pub const pack_gtin = "06118000000013"

pub fn date(text: Str) -> time.Date { time.Date.parse(text) else panic("not a date") }

pub fn product(gtin: Str) -> Product { Product.parse(gtin) else panic("not a GTIN") }
