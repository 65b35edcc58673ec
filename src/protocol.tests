import ./helpers { case_gtin, case_row, date, pack_gtin, pack_row, stock_of, verdict_on_case }

fn query_for_42(verb: Verb, barcode: Str, delivery: time.Date? = none) -> Query {
  Query { verb, order: Order { customer: 42, delivery }, barcode: copy barcode.bytes }
}

test "a request has a tag, a customer and a barcode, and may end with a line break" {
  expect parse_request("SCAN a-1 0042 01\u{1d}x{each("", "\n", "\r\n")}")
    == Request { tag: "a-1", query: query_for_42(:scan, "01\u{1d}x") }
}

test "a malformed request keeps its tag" {
  rest = each("", " 42", " 42 ", " -1 01", " x 01", "  42 01", " 99999999999999999999 01")
  expect parse_request("SCAN 7{rest}") == Request { tag: "7", query: none }
}

test "a LIST has a place before its barcode" {
  place: Word = each("start", "9-0a", "~".repeat(40))
  expect parse_request("LIST a-1 0042 {place} 01\u{1d}x y{each("", "\r\n")}")
    == Request { tag: "a-1", query: query_for_42(:list(place), "01\u{1d}x y") }
}

test "a LIST with a bad place or no barcode keeps its tag" {
  rest = each(
    "",
    " 42",
    " 42 start",
    " 42 start \n",
    " 42  01",
    " 42 é 01",
    " 42 a\tb 01",
    " x start 01",
  )
  expect parse_request("LIST 7{rest}") == Request { tag: "7", query: none }
  expect parse_request("LIST 7 42 {"x".repeat(41)} 01") == Request { tag: "7", query: none }
}

test "a delivery date may follow the customer's number" {
  text = each("2029-12-31", "2028-02-29", "0000-01-01", "9999-12-31")
  expect parse_request("SCAN 7 0042@{text} 01")?.query == query_for_42(:scan, "01", date(text))
  expect parse_request("LIST 7 0042@{text} start 01")?.query
    == query_for_42(:list("start"), "01", date(text))
}

test "an @ in a tag, a place or a barcode doesn't begin a date" {
  word: Word = "1@2029-12-31"
  expect parse_request("LIST {word} 42 {word} {word}")
    == Request { tag: word, query: query_for_42(:list(word), word) }
}

test "a delivery date has to be a day on the calendar, written in full" {
  text = each(
    "",
    " 2029-12-31",
    "2029-02-29",
    "2100-02-29",
    "2029-04-31",
    "2029-12-00",
    "2029-00-01",
    "2029-13-01",
    "2029-1-01",
    "2029-01-1",
    "29-12-31",
    "10000-01-01",
    "+029-12-31",
    "2029-+1-31",
    "2029/12/31",
    "20291231",
    "2029-12-31T09:00",
    "2029-12-31\t",
    "2029-12-31@",
    "@2029-12-31",
  )
  expect parse_request("SCAN 7 42@{text} 01") == Request { tag: "7", query: none }
  expect parse_request("LIST 7 42@{text} start 01") == Request { tag: "7", query: none }
}

test "a datagram with no usable tag isn't a request" {
  expect parse_request(each("", "SCAN", "SCAN  42 01", "SCAN a\nb 42 01", "SHIP 7\n")) is none
  expect parse_request(each("LIST", "LIST  42 start 01", "LIST7 42 start 01")) is none
  expect parse_request("SCAN {"t".repeat(40)} 42 01") is not none
  expect parse_request("SCAN {"t".repeat(41)} 42 01") is none
}

// Each of these packs makes the longest line that there can be. One more pack stays in the case.
fn open_reply(tag: Tag, count: Size, verb: Verb = :scan) -> Text {
  code = "X".repeat(20)
  var rows: List<Text> = [case_row(code, count + 1, batch: code), pack_row("sound", code)]
  for number in 0..count {
    rows.push(pack_row(number.zero_pad(20), code, code, "2027-04-01"))
  }

  reply(tag, verdict_on_case(stock_of(rows), code), verb)
}

test "a shortened list still has the exact total" {
  (total, listed) = each((1, 1), (10, 10), (11, 10), (12_345, 10))
  lines = open_reply("7", total).lines()
  expect lines[0] == "OPEN 7 {total} {listed}"
  expect lines.size == 1 + listed
}

test "the lines name the ten worst packs to remove, each with its own fault and case" {
  var rows: List<Text> = [case_row("top", 12)], lines = List<Text>()
  for number in 0..12 {
    (word, batch, expiry) = match number % 3 {
      0 => ("short-dated", "B{number}", "2027-04-01")
      1 => ("expired", "B{number}", "2027-01-01")
      else => ("recalled", "{"0".repeat(number)}BAD", "2027-04-01")
    }

    rows.push(case_row("c{number}", 1, inside: "top"))
    rows.push(pack_row("p{number}", "c{number}", batch, expiry))
    lines.push("{word} {pack_gtin} p{number} {batch} {expiry} {case_gtin} c{number}\n")
  }

  expect reply("7", verdict_on_case(stock_of(rows), "top"))
    == "OPEN 7 12 10\n" + [2, 5, 8, 11, 1, 4, 7, 10, 0, 3].map(number => lines[number]).join("")
}

test "the longest reply fits in one small datagram" {
  expect open_reply("t".repeat(40), 100_000).size <= 1232
}

test "the longest page fits too, even if each of its numbers grows to ten digits" {
  tag: Tag = "t".repeat(40)
  place: Word =
    open_reply(tag, 20, :list("start")).lines()[0].words().last() else panic("no header")
  page = open_reply(tag, 20, :list(place))
  expect page.starts_with("PAGE {tag} 0 0 20 21 9 8 17-")

  // The header has six numbers that can grow, and each line has one.
  expect page.size + (6 + 8) * 9 <= 1232
}

test "a reply is never a request" (tag: Tag, reason: HoldReason) {
  expect parse_request(reply(tag, each(Verdict.ship, Verdict.hold(reason)))) is none
  expect parse_request(open_reply(tag, 1)) is none
  expect parse_request(open_reply(tag, 1, Verb.list(each("start", "end")))) is none
}
