// The four things that are printed on every pack and case.
import time

// A GTIN. It's kept as a number, so that its 13-digit and 14-digit spellings are the same product.
pub type Product { number: Int } where number >= 0

pub Product is Ordered

pub Product is Shown, FromText {
  misfit = "must be a GTIN of 8, 12, 13 or 14 digits, with the right check digit"

  fn text(self) -> Text { @number.zero_pad(14) }
  fn read(text: Str) -> Product? { Product.parse(text) }
}

// From the right, GS1 weights the digits by 1, 3, 1, 3 and so on.
spec fn weighted_sum(digits: [u8], count: Int) -> Int {
  range_list(0, count).sum(place => (digits[digits.size - 1 - place] - '0') * (1 + place % 2 * 2))
}

pub spec fn Product.is_spelled(self, digits: [u8]) -> Bool {
  digits.size is 8 | 12 | 13 | 14
    and digits.parse_digits(10) == @number
    and weighted_sum(digits, digits.size) % 10 == 0
}

// The check digit matters most in a recall, where a mistyped product would match nothing.
pub fn Product.parse(digits: [u8]) -> Product? {
  claim every product: Product { (result == product) == product.is_spelled(digits) }

  if digits.size is not 8 | 12 | 13 | 14 { return none }
  number = try Size.of(try digits.parse_digits(10))
  var total = 0
  for place, digit in digits.reversed() {
    invariant total == weighted_sum(digits, place)

    total += (Int(digit) - '0') * if place % 2 == 0 { 1 } else { 3 }
  }

  if total % 10 == 0 { Product { number } } else { none }
}

// GS1 allows 20 characters in a batch or a serial number.
pub const max_code_size = 20

// A batch or a serial number.
pub type Code = Text
  where 1 <= it.size <= max_code_size and it.bytes.all(byte => byte is '!'..='~'),
    "must be 1 to 20 ASCII characters, with no spaces"

// Names one pack or case. A serial number is only unique within its product.
pub data Id { product: Product, serial: Code }

pub Id is Shown {
  fn text(self) -> Text { "{@product} {@serial}" }
}

// `expiry` is the last day on which the medicine may be used.
pub data Label { id: Id, batch: Code, expiry: time.Date }
