import random
import ./helpers { case_gtin, case_row, pack_gtin, pack_row, stock_of, verdict_on_case }

const too_soon = "2027-08-27"
const past = "2027-02-28"

// Each step of the case `top`, as its action, its count of packs and its serial number.
fn steps_for(rows: [Text]) -> List<Text> {
  stock = stock_of(rows)
  :open(opening) = verdict_on_case(stock, "top") else return []
  Unpacking.of(opening).steps.map(step => {
    action = if step.action is :remove(fault) { fault.word } else { "open" }
    "{action} {step.packs} {step.entry.label.id.serial}"
  })
}

test "a case whose packs all have one fault is set aside sealed, even the scanned one" {
  rows: List<Text> = [
    case_row("inner", 2, inside: "top"),
    pack_row("1", inside: "inner", batch: "BAD"),
    pack_row("2", inside: "inner", batch: "BAD", expiry: past),
  ]
  expect steps_for(rows + [case_row("top", 1)]) == ["recalled 2 top"]
  expect steps_for(rows + [case_row("top", 2), pack_row("3", inside: "top")])
    == ["open 2 top", "recalled 2 inner"]
}

test "a short-dated case is opened if a pack in it has a worse fault" {
  rows: List<Text> = [
    case_row("top", 1),
    case_row("inner", 2, inside: "top", expiry: too_soon),
    pack_row("1", inside: "inner"),
    pack_row("2", inside: "inner", batch: "BAD"),
  ]
  expect steps_for(rows) == ["open 2 top", "open 2 inner", "recalled 1 2", "short-dated 1 1"]
}

test "the worst come first, then the lowest product, then the first serial number by its bytes" {
  rows: List<Text> = [
    case_row("top", 7),
    pack_row("A", inside: "top", expiry: too_soon),
    pack_row("B", inside: "top", expiry: past),
    case_row("C", 2, inside: "top"),
    pack_row("C1", inside: "C", expiry: too_soon),
    pack_row("C2", inside: "C", batch: "BAD"),
    pack_row("p1", inside: "top", batch: "BAD"),
    pack_row("P2", inside: "top", batch: "BAD"),
    pack_row("P10", inside: "top", batch: "BAD"),
    pack_row("sound", inside: "top"),
  ]
  expect steps_for(rows) == [
    "open 7 top",
    "recalled 1 P10",
    "recalled 1 P2",
    "recalled 1 p1",
    "open 2 C",
    "recalled 1 C2",
    "short-dated 1 C1",
    "expired 1 B",
    "short-dated 1 A",
  ]
}

// ## A model, which follows the rules for the steps by recursion

table State   | batch: Str | expiry: Str  | harm: Int {
  sound       | "B1"       | "2029-12-31" | 0
  short_dated | "B1"       | "2027-08-27" | 1
  expired     | "B1"       | "2027-02-28" | 2
  recalled    | "BAD"      | "2029-12-31" | 3
}

const harm_words = ["", "short-dated", "expired", "recalled"]

data ModelBox { gtin: Text, serial: Text, state: State, parent: Size? }

fn boxes_in(boxes: [ModelBox], number: Size) -> List<Size> {
  var inner = List<Size>()
  for other, box in boxes {
    if box.parent == number { inner.push(other) }
  }

  inner
}

// The worst harm of each pack that the box is or contains, given that of the cases around it.
fn pack_harms(boxes: [ModelBox], number: Size, around: Int) -> List<Int> {
  harm = max(around, boxes[number].state.harm)
  inner = boxes_in(boxes, number)
  if inner.is_empty() { [harm] } else { inner.flat_map(other => pack_harms(boxes, other, harm)) }
}

fn model_steps(boxes: [ModelBox], number: Size, around: Int) -> List<Text> {
  harms = pack_harms(boxes, number, around)
  rest = "{harms.count(harm => harm > 0)} {boxes[number].serial}"
  if harms.all(harm => harm == 0) { return [] }
  if harms.all(harm => harm == harms[0]) { return ["{harm_words[harms[0]]} {rest}"] }

  harm = max(around, boxes[number].state.harm)
  inner = boxes_in(boxes, number).sorted_by(other => {
    worst = pack_harms(boxes, other, harm).max() else panic("every box has a pack")
    "{3 - worst} {boxes[other].gtin} {boxes[other].serial}"
  })

  ["open {rest}"] + inner.flat_map(other => model_steps(boxes, other, harm))
}

test "any nesting gets the model's steps, whatever the order of its rows" (
  drawn: List<(State, Bool, u8)>,
  seed: u64,
) {
  var rng = random.new(seed)
  var boxes: List<ModelBox> = [
    ModelBox { gtin: case_gtin, serial: "top", state: :sound, parent: none },
  ]
  for number, (state, is_sound, pick) in drawn {
    boxes.push(ModelBox {
      gtin: if rng.below(2) == 0 { pack_gtin } else { case_gtin },
      serial: "{number}",
      state: if is_sound { :sound } else { state },
      parent: Int(pick) % boxes.size,
    })
  }

  var rows = List<Text>()
  for number, box in boxes {
    holds = boxes_in(boxes, number).size
    inside = box.parent.map(parent => "{boxes[parent].gtin},{boxes[parent].serial}") else ","
    rows.push("{box.gtin},{box.serial},{box.state.batch},{box.state.expiry},{holds},{inside}\n")
  }

  rng.shuffle(edit rows)
  expect steps_for(rows) == model_steps(boxes, 0, 0)
}
