import random
import ./helpers { case_id, case_row, date, pack_id, pack_row, stock_of, usual_criteria }
import ./label { Code }

// With these, a verdict is a plain value that's easy to compare.
type Outcome = ship | hold(HoldReason) | open(List<Text>)

const too_soon = "2027-08-27"

fn outcome(
  rows: [Text],
  id: Id,
  batch: Code = "B1",
  expiry: Str = "2029-12-31",
  delivery: time.Date? = none,
) -> Outcome {
  stock = stock_of(rows)
  match judge(
    stock,
    Label { id, batch, expiry: date(expiry) },
    usual_criteria(delivery: delivery),
  ) {
    :ship => :ship
    :hold(reason) => :hold(reason)
    :open(opening) => {
      removals = opening.removals()
      expect removals.map(removal => removal.fault.rank()).is_sorted()
      :open(removals.map(removal => "{removal.pack.label.id.serial} {removal.fault.word}").sorted())
    }
  }
}

test "a sound pack ships, and so does a sound case" {
  rows: List<Text> = [pack_row("loose"), case_row("c", 1), pack_row("1", inside: "c")]
  expect outcome(rows, each(pack_id("loose"), case_id("c"))) == :ship
}

test "a barcode that disagrees with the record is held" {
  rows: List<Text> = [pack_row("1")]
  expect outcome(rows, each(pack_id("2"), case_id("1"))) == :hold(:not_in_stock)
  expect outcome(rows, pack_id("1"), batch: each("B2", "b1")) == :hold(:wrong_batch)
  expect outcome(rows, pack_id("1"), expiry: each("2029-12-30", "2030-01-01"))
    == :hold(:wrong_expiry)
}

test "a recalled pack can't be relabeled" {
  expect outcome([pack_row("1", batch: "BAD")], pack_id("1")) == :hold(:wrong_batch)
}

test "a carton whose own label is at fault is held whole" {
  rows: List<Text> = [case_row("c", 1, batch: "BAD"), pack_row("1", inside: "c")]
  expect outcome(rows, case_id("c"), batch: "BAD") == :hold(:unfit(:recalled))
  expect outcome([pack_row("1", expiry: too_soon)], pack_id("1"), expiry: too_soon)
    == :hold(:unfit(:short_dated))
}

test "what's recorded inside a case is held, with its own fault if it has one" {
  rows: List<Text> = [
    case_row("c", 2),
    pack_row("1", inside: "c"),
    pack_row("2", inside: "c", batch: "BAD"),
  ]
  expect outcome(rows, pack_id("1")) == :hold(:inside_case(case_id("c")))
  expect outcome(rows, pack_id("2"), batch: "BAD") == :hold(:unfit(:recalled))
}

test "a case is held if any case in it has too few or too many items on record" {
  rows: List<Text> = [
    case_row("outer", 1),
    case_row("inner", each(0, 2), inside: "outer"),
    pack_row("1", inside: "inner"),
  ]
  expect outcome(rows, case_id("outer")) == :hold(:contents_unknown(case_id("inner")))
  expect outcome([case_row("c", 12)], case_id("c")) == :hold(:contents_unknown(case_id("c")))
}

test "every pack in a recalled inner case is removed as recalled" {
  rows: List<Text> = [
    case_row("outer", 2),
    pack_row("1", inside: "outer"),
    case_row("inner", 2, inside: "outer", batch: "BAD"),
    pack_row("2", inside: "inner"),
    pack_row("3", inside: "inner", expiry: too_soon),
  ]
  expect outcome(rows, case_id("outer")) == :open(["2 recalled", "3 recalled"])
}

test "a recalled pack is found two thousand cases down" {
  var rows: List<Text> = [pack_row("1", inside: "2000", batch: "BAD")]
  for depth in reverse 1..=2000 { rows.push(case_row("{depth}", 1, inside: "{depth - 1}")) }

  rows.push(case_row("0", 1))
  expect outcome(rows, case_id("0")) == :open(["1 recalled"])
}

// ## A model, which works from each pack outward

table State   | batch: Str | expiry: Str {
  sound       | "B1"       | "2029-12-31"
  just_enough | "B1"       | "2027-08-28"
  short_dated | "B1"       | "2027-08-27"
  expired     | "B1"       | "2027-02-28"
  recalled    | "BAD"      | "2029-12-31"
}

// Box 0 is the scanned case, box 1 is another, and each later one goes in an earlier one.
data ModelBox { state: State, parent: Size? }

// `delay` is how many days after today the delivery is due.
fn model_outcome(boxes: [ModelBox], delay: Int = 0) -> Outcome {
  var lines = List<Text>()
  for number, _ in boxes {
    if boxes.any(other => other.parent == number) { continue }
    var at = number, states: List<State> = [boxes[at].state]
    while boxes[at].parent is some(parent) {
      at = parent
      states.push(boxes[at].state)
    }

    if at != 0 { continue }
    if states.has(:recalled) {
      lines.push("{number} recalled")
    } else if states.has(:expired) {
      lines.push("{number} expired")
    } else if states.has(:short_dated) or (delay > 0 and states.has(:just_enough)) {
      lines.push("{number} short-dated")
    }
  }

  if lines.is_empty() { :ship } else { :open(lines.sorted()) }
}

test "any nesting gets the model's verdict" (drawn: List<(State, u8)>, seed: u64) {
  var boxes = List.filled(2, ModelBox { state: :sound, parent: none })
  for (state, pick) in drawn {
    boxes.push(ModelBox { state, parent: Int(pick) % boxes.size })
  }

  var rows = List<Text>()
  for number, box in boxes {
    holds = boxes.count(other => other.parent == number)
    inside = box.parent.map(parent => "{parent}") else ""
    rows.push(case_row("{number}", holds, inside, box.state.batch, box.state.expiry))
  }

  var rng = random.new(seed)
  rng.shuffle(edit rows)
  expect outcome(rows, case_id("0")) == model_outcome(boxes)

  // The last of these is after the short-dated boxes run out, and leaves the sound ones enough.
  for delay in [-365, -1, 0, 1, 365] {
    delivery = date("2027-03-01").plus_days(delay)
    expect outcome(rows, case_id("0"), delivery: delivery) == model_outcome(boxes, delay)
  }
}
