import ./helpers { case_gtin, case_row, pack_gtin, pack_row, stock_of, verdict_on_case }

test "a request has a tag, a customer and a barcode, and may end with a line break" {
  expect parse_request("SCAN a-1 0042 01\u{1d}x{each("", "\n", "\r\n")}")
    == Request { tag: "a-1", scan: Scan { customer: 42, barcode: copy "01\u{1d}x".bytes } }
}

test "a malformed request keeps its tag" {
  rest = each("", " 42", " 42 ", " -1 01", " x 01", "  42 01", " 99999999999999999999 01")
  expect parse_request("SCAN 7{rest}") == Request { tag: "7", scan: none }
}

test "a datagram with no usable tag isn't a request" {
  expect parse_request(each("", "SCAN", "SCAN  42 01", "SCAN a\nb 42 01", "SHIP 7\n")) is none
  expect parse_request("SCAN {"t".repeat(40)} 42 01") is not none
  expect parse_request("SCAN {"t".repeat(41)} 42 01") is none
}

// Each of these packs makes the longest line that there can be.
fn open_reply(tag: Tag, count: Size) -> Text {
  code = "X".repeat(20)
  var rows: List<Text> = [case_row(code, count)]
  for number in 0..count {
    rows.push(pack_row(number.zero_pad(20), code, code, "2027-04-01"))
  }

  reply(tag, verdict_on_case(stock_of(rows), code))
}

test "a shortened list still has the exact total" {
  (total, listed) = each((1, 1), (10, 10), (11, 10), (12_345, 10))
  lines = open_reply("7", total).lines()
  expect lines[0] == "OPEN 7 {total} {listed}"
  expect lines.size == 1 + listed
}

test "the lines name the ten worst packs to remove, each with its own fault and case" {
  var rows: List<Text> = [case_row("top", 12)], lines = List<Text>()
  for number in 0..12 {
    (word, batch, expiry) = match number % 3 {
      0 => ("short-dated", "B{number}", "2027-04-01")
      1 => ("expired", "B{number}", "2027-01-01")
      else => ("recalled", "{"0".repeat(number)}BAD", "2027-04-01")
    }

    rows.push(case_row("c{number}", 1, inside: "top"))
    rows.push(pack_row("p{number}", "c{number}", batch, expiry))
    lines.push("{word} {pack_gtin} p{number} {batch} {expiry} {case_gtin} c{number}\n")
  }

  expect reply("7", verdict_on_case(stock_of(rows), "top"))
    == "OPEN 7 12 10\n" + [2, 5, 8, 11, 1, 4, 7, 10, 0, 3].map(number => lines[number]).join("")
}

test "the longest reply fits in one small datagram" {
  expect open_reply("t".repeat(40), 100_000).size <= 1232
}

test "a reply is never a request" (tag: Tag, reason: HoldReason) {
  expect parse_request(reply(tag, each(Verdict.ship, Verdict.hold(reason)))) is none
  expect parse_request(open_reply(tag, 1)) is none
}
