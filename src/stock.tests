import ./helpers { case_gtin, case_id, case_row, date, pack_gtin, pack_id, pack_row, stock_of }

test "a carton has all of its contents, whatever order the rows come in" {
  var rows: List<Text> = [
    case_row("outer", 2),
    case_row("inner", 1, inside: "outer"),
    pack_row("deep", inside: "inner"),
    pack_row("shallow", inside: "outer"),
    pack_row("loose"),
  ]
  for at in 1..rows.size { rows.swap(at, each(0..=at)) }

  stock = stock_of(rows)
  carton = stock.carton_of(pack_id("deep")) else panic("it's in stock")
  expect carton.items[0].entry.label.id == case_id("outer")
  expect carton.items.map(item => item.entry.label.id.serial[..]).sorted()
    == ["deep", "inner", "outer", "shallow"]
  expect carton.items.all(item => item.recorded_inside == item.entry.holds)
  expect stock.entry(pack_id("deep"))?.inside == case_id("inner")
  expect stock.carton_of(pack_id("loose"))?.items.size == 1
}

test "two products may share a serial number" {
  stock = stock_of([case_row("1", 1), pack_row("1", inside: "1")])
  expect stock.entry(case_id("1"))?.holds == 1 and stock.entry(pack_id("1"))?.holds == 0
  expect stock.entry(pack_id("2")) is none
}

test "nothing can be listed twice" {
  expect stock_of([pack_row("1"), pack_row("1", batch: "B2")]) fails :repeated(_)
}

test "a pack can't be in a case that isn't listed" {
  expect stock_of([pack_row("1", inside: "lost")]) fails :no_such_case(Id { serial: "lost", .. })
}

test "a case can't be inside itself, however far round" {
  expect stock_of([case_row("a", 1, inside: "a")]) fails :inside_itself(_)
  expect stock_of([
    pack_row("1", inside: "a"),
    case_row("a", 2, inside: "b"),
    case_row("b", 1, inside: "a"),
  ]) fails :inside_itself(Id { serial: "a" | "b", .. })
}

// Whether going outward from `start` ends at something that's listed, and is in no case.
fn has_outermost_case(parents: [Int?], start: Int) -> Bool {
  var at = start
  for _ in parents { at = (parents.get(at) else return false) else return true }

  false
}

test "four rows are accepted exactly when each leads out to a listed case" {
  // There's no row 4.
  choices: List<Int?> = [none, 0, 1, 2, 3, 4]
  for drawn in 0..choices.size.pow(4) {
    parents = List.filled_by(4, row => choices[drawn / choices.size.pow(row) % choices.size])
    rows = List.filled_by(4, row => case_row("{row}", 1, parents[row].map(at => "{at}") else ""))
    if [0, 1, 2, 3].all(row => has_outermost_case(parents, row)) {
      expect stock_of(rows) succeeds
    } else {
      expect stock_of(rows) fails StockError.no_such_case(_) | StockError.inside_itself(_)
    }
  }
}

test "columns are found by their names, and any others are ignored" {
  stock = Stock.parse("""
    note,case_serial,case_product,holds,expiry,batch,serial,product
    x,,,1,2029-01-31,B2,outer,{case_gtin}
    y,outer,{case_gtin},0,2028-02-29,b1,s1,{pack_gtin}
    """)
  label = Label { id: pack_id("s1"), batch: "b1", expiry: date("2028-02-29") }
  expect stock.entry(pack_id("s1")) == Entry { label, holds: 0, inside: case_id("outer") }
}

test "a pack whose case is only half named doesn't pass for a loose one" {
  cells = each("{case_gtin},", ",outer")
  expect stock_of(["{pack_gtin},1,B1,2029-12-31,0,{cells}\n"]) fails :half_a_case(_)
}

test "a bad cell is reported by its column" {
  expect stock_of([pack_row("1", batch: "B 1")]) fails csv.RecordError { column: "batch", .. }
  expect stock_of([
    pack_row("1", expiry: each("", "2029-02-30", "01/02/2029", "291231")),
  ]) fails csv.RecordError { column: "expiry", .. }
}
