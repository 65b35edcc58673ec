test "a product is the same however many zeros it begins with" {
  product = Product.parse("6118000000013") else panic("that's a GTIN")
  expect Product.parse("06118000000013") == product
  expect "{product}" == "06118000000013"
}

test "published GTINs of each length are accepted" {
  expect Product.parse(each("96385074", "036000291452", "4006381333931", "10614141000415"))
    is not none
}

test "any one mistyped digit is refused" {
  var digits = copy "06118000000013".bytes
  at = each(0..14)
  digits[at] = '0' + (digits[at] - '0' + u8(each(1..10))) % 10
  expect Product.parse(digits) is none
}

test "only a GTIN's lengths and digits are accepted" {
  expect Product.parse(each("", "0", "006118000000013", "+6118000000013", "6.118E+12")) is none
}
