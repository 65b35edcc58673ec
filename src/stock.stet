// The stock record: every pack and case, and what's sealed inside what.
import csv
import time
import ./csv_file
import ./label { Code, Id, Label, Product }

// One row of the stock record. `holds` is how many packs or cases belong directly inside this one,
// which is 0 for a pack.
pub data Entry { label: Label, holds: Size, inside: Id? }

// A line of a reply, which has `start`, the item's own label, and the case that it's directly in.
pub fn Entry.line(self, start: Str) -> Text {
  Label { id, batch, expiry } = @label
  around = if @inside is some(case_id) { "{case_id.product} {case_id.serial}" } else { "- -" }
  "{start} {id.product} {id.serial} {batch} {expiry} {around}\n"
}

// An entry in its Carton. `parent` is the position there of the case around it, and
// `recorded_inside` counts the items that have this one as their parent.
pub data Item { entry: Entry, parent: Size, recorded_inside: Size = 0 }

// A pack or case that's inside no other, followed by all that it contains at any depth. Each item
// comes after its parent, so one loop can follow any nesting, with no recursion.
pub type Carton { pub readonly items: List<Item> }
  claim @items.size > 0 and @items[0].entry.inside is none
  claim every at in 1..@items.size {
    @items[at].parent < at and @items[at].entry.inside == @items[@items[at].parent].entry.label.id
  }
  claim every at, item in @items {
    item.recorded_inside == range_list(1, @items.size).count(other => @items[other].parent == at)
  }

fn Carton.new(take entry: Entry) -> Carton {
  proved require entry.inside is none

  Carton { items: [Item { entry, parent: 0 }] }
}

fn Carton.add(edit self, take entry: Entry, parent: Size) {
  proved require parent < @items.size and entry.inside == @items[parent].entry.label.id

  @items[parent].recorded_inside += 1
  @items.push(Item { entry, parent })
}

// Whether the item at `position` is the one at `outer`, or is inside it at any depth.
pub spec fn Carton.is_within(self, position: Int, outer: Int) -> Bool {
  decreases position

  position == outer or (0 < position < @items.size and @is_within(@items[position].parent, outer))
}

data Location { carton: Size, position: Size }

pub type Stock { cartons: List<Carton> = [], locations: Map<Id, Location> = Map() }
  // `locations` has every item, and nothing else.
  claim every id, location in @locations {
    location.carton < @cartons.size
      and location.position < @cartons[location.carton].items.size
      and @cartons[location.carton].items[location.position].entry.label.id == id
  }
  claim every number, carton in @cartons {
    every position, item in carton.items {
      @locations.get(item.entry.label.id) == Location { carton: number, position }
    }
  }

pub fn Stock.entry(self, id: Id) -> read Entry? {
  from self

  location = try @locations.get(id)
  @cartons[location.carton].items[location.position].entry
}

// Returns the outermost carton that `id` is part of, which may be itself.
pub fn Stock.carton_of(self, id: Id) -> read Carton? {
  from self

  @cartons[(try @locations.get(id)).carton]
}

// Whether each of `ids` is recorded as directly inside the one before it.
pub spec fn Stock.is_nested(self, ids: [Id]) -> Bool {
  every at in 1..ids.size {
    @entry(ids[at]) is some(entry) and entry.inside == ids[at - 1]
  }
}

// The first id's carton has the entry of each of the others.
pub proof fn Stock.nested_in_one_carton(self, ids: [Id], at: Int) {
  require @is_nested(ids), 0 <= at < ids.size
  claim if @entry(ids[at]) is some(entry) {
    @carton_of(ids[0]) is some(carton) and carton.items.any(item => item.entry == entry)
  }

  @same_carton(ids, at)
}

proof fn Stock.same_carton(self, ids: [Id], at: Int) {
  require @is_nested(ids), 0 <= at < ids.size
  claim @locations.get(ids[at])?.carton == @locations.get(ids[0])?.carton
  decreases at

  if at > 0 { @same_carton(ids, at - 1) }
}

pub type StockError = repeated(Id) | no_such_case(Id) | inside_itself(Id) | half_a_case(Id)

pub StockError is Shown {
  fn text(self) -> Text {
    match self {
      :repeated(id) => "{id} is listed twice"
      :no_such_case(id) => "the case {id} has contents, but isn't listed"
      :inside_itself(id) => "the case {id} is inside itself"
      :half_a_case(id) => "{id} needs both case_product and case_serial, or neither"
    }
  }
}

// The case around `entry` has to be added first.
fn Stock.add(edit self, entry: Entry) fails StockError {
  claim if succeeds {
    @entry(entry.label.id) == entry and (old self).entry(entry.label.id) is none
  }

  claim every other: Id {
    if other != entry.label.id { @entry(other) == (old self).entry(other) }
  }

  id = entry.label.id
  if @locations.has(id) { fail :repeated(id) }
  if entry.inside is some(case_id) {
    Location { carton, position } = @locations.get(case_id) else fail :no_such_case(case_id)
    @locations[id] = Location { carton, position: @cartons[carton].items.size }
    @cartons[carton].add(entry, position)
  } else {
    @locations[id] = Location { carton: @cartons.size, position: 0 }
    @cartons.push(Carton.new(entry))
  }
}

spec fn Stock.has_only(self, entries: [Entry]) -> Bool {
  every id: Id {
    if @entry(id) is some(entry) { entries.has(entry) }
  }
}

// The entries may be in any order.
pub fn Stock.of(entries: [Entry]) -> Stock fails StockError {
  // No entry is lost or changed, and none is made up.
  claim if succeeds {
    every entry in entries { result.entry(entry.label.id) == entry }
  }

  claim if succeeds { result.has_only(entries) }

  rows = row_of_each_id(entries)
  var stock = Stock {}
  for row, _ in entries {
    invariant stock.has_only(entries)

    missing = missing_rows(stock, entries, rows, row)
    for at, next in reverse missing {
      invariant every done in 0..row { stock.entry(entries[done].label.id) is not none }
      invariant if at == 0 { stock.entry(entries[row].label.id) is not none }

      stock.add(entries[next])
    }
  }

  stock
}

fn row_of_each_id(entries: [Entry]) -> Map<Id, Size> fails StockError {
  claim if succeeds {
    every row, entry in entries { result.get(entry.label.id) == row }
  }

  var rows = Map<Id, Size>()
  for row, entry in entries {
    if rows.has(entry.label.id) { fail :repeated(entry.label.id) }
    rows[entry.label.id] = row
  }

  rows
}

// Returns `first` and the rows of the cases around it, working outward, up to the first that's
// already in `stock`.
fn missing_rows(stock: Stock, entries: [Entry], rows: Map<Id, Size>, first: Size) -> List<Size>
    fails StockError {
  require first < entries.size
  proved require every _, row in rows { row < entries.size }
  claim if succeeds {
    every row in result { row < entries.size }
  }

  claim if succeeds {
    if result.is_empty() {
      stock.locations.has(entries[first].label.id)
    } else {
      result[0] == first
    }
  }

  var missing = List<Size>(), row = first
  while not stock.locations.has(entries[row].label.id) {
    if missing.size == entries.size { fail :inside_itself(entries[row].label.id) }
    missing.push(row)
    case_id = entries[row].inside else break
    row = rows.get(case_id) else fail :no_such_case(case_id)
  }

  missing
}

data Row is csv.Csv {
  product: Product,
  serial: Code,
  batch: Code,
  expiry: time.Date,
  holds: Size,
  case_product: Product?,
  case_serial: Code?,
}

spec fn Row.describes(self, entry: Entry) -> Bool {
  entry.label.id.product == @product
    and entry.label.id.serial == @serial
    and entry.label.batch == @batch
    and entry.label.expiry == @expiry
    and entry.holds == @holds
    and entry.inside?.product == @case_product
    and entry.inside?.serial == @case_serial
}

fn Row.entry(self) -> Entry fails StockError {
  claim succeeds == ((@case_product is none) == (@case_serial is none))
  claim if succeeds { @describes(result) }

  id = Id { product: @product, serial: @serial }
  inside: Id? = match (@case_product, @case_serial) {
    (some(product), some(serial)) => Id { product, serial }
    (none, none) => none
    else => fail :half_a_case(id)
  }

  Entry { label: Label { id, batch: @batch, expiry: @expiry }, holds: @holds, inside }
}

pub fn Stock.parse(text: Str) -> Stock {
  // Each row of the file is on record just as it's written, and nothing else is.
  claim if succeeds {
    every row in csv_file.decode<Row>(text) {
      result.entry(Id { product: row.product, serial: row.serial }) is some(entry)
        and row.describes(entry)
    }
  }

  claim if succeeds {
    every id: Id {
      if result.entry(id) is some(entry) {
        csv_file.decode<Row>(text).any(row => row.describes(entry))
      }
    }
  }

  entries = csv_file.decode<Row>(text).map(row => row.entry())
  Stock.of(entries)
}
