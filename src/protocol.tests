test "a request has a tag, a customer and a barcode, and may end with a line break" {
  expect parse_request("SCAN a-1 0042 01\u{1d}x{each("", "\n", "\r\n")}")
    == Request { tag: "a-1", scan: Scan { customer: 42, barcode: copy "01\u{1d}x".bytes } }
}

test "a malformed request keeps its tag" {
  rest = each("", " 42", " 42 ", " -1 01", " x 01", "  42 01", " 99999999999999999999 01")
  expect parse_request("SCAN 7{rest}") == Request { tag: "7", scan: none }
}

test "a datagram with no usable tag isn't a request" {
  expect parse_request(each("", "SCAN", "SCAN  42 01", "SCAN a\nb 42 01", "SHIP 7\n")) is none
  expect parse_request("SCAN {"t".repeat(40)} 42 01") is not none
  expect parse_request("SCAN {"t".repeat(41)} 42 01") is none
}
