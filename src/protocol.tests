import ./helpers { case_gtin, case_id, date, pack_gtin, pack_id }
import ./label { Label }
import ./stock { Entry }

test "a request has a tag, a customer and a barcode, and may end with a line break" {
  expect parse_request("SCAN a-1 0042 01\u{1d}x{each("", "\n", "\r\n")}")
    == Request { tag: "a-1", scan: Scan { customer: 42, barcode: copy "01\u{1d}x".bytes } }
}

test "a malformed request keeps its tag" {
  rest = each("", " 42", " 42 ", " -1 01", " x 01", "  42 01", " 99999999999999999999 01")
  expect parse_request("SCAN 7{rest}") == Request { tag: "7", scan: none }
}

test "a datagram with no usable tag isn't a request" {
  expect parse_request(each("", "SCAN", "SCAN  42 01", "SCAN a\nb 42 01", "SHIP 7\n")) is none
  expect parse_request("SCAN {"t".repeat(40)} 42 01") is not none
  expect parse_request("SCAN {"t".repeat(41)} 42 01") is none
}

// Each of these packs makes the longest line that there can be.
fn open_reply(tag: Tag, count: Size) -> Text {
  code = "X".repeat(20)
  label = Label { id: pack_id(code), batch: code, expiry: date("2027-04-01") }
  pack = Entry { label, holds: 0, inside: case_id(code) }
  reply(tag, :open(List.filled(count, Removal { pack, fault: :short_dated })))
}

test "a shortened list still has the exact total" {
  (total, listed) = each((1, 1), (10, 10), (11, 10), (12_345, 10))
  lines = open_reply("7", total).lines()
  expect lines[0] == "OPEN 7 {total} {listed}"
  expect lines.size == 1 + listed
}

test "the lines name the first ten packs to remove, each with its own fault and case" {
  var packs = List<Entry>()
  for number in 0..12 {
    label = Label { id: pack_id("p{number}"), batch: "B{number}", expiry: date("2027-04-01") }
    packs.push(Entry { label, holds: 0, inside: case_id("c{number}") })
  }

  var removals = List<Removal>()
  for number, pack in packs {
    removals.push(Removal { pack, fault: Fault.all[number % 3] })
  }

  var expected = "OPEN 7 12 10\n"
  for number in 0..10 {
    word = ["short-dated", "expired", "recalled"][number % 3]
    expected.add("{word} {pack_gtin} p{number} B{number} 2027-04-01 {case_gtin} c{number}\n")
  }

  expect reply("7", :open(removals)) == expected
}

test "the longest reply fits in one small datagram" {
  expect open_reply("t".repeat(40), 100_000).size <= 1232
}

test "a reply is never a request" (tag: Tag, reason: HoldReason) {
  expect parse_request(reply(tag, each(Verdict.ship, Verdict.hold(reason)))) is none
  expect parse_request(open_reply(tag, 1)) is none
}
