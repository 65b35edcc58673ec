// What to open and what to take out of a carton, in the order that a packer does it.
import ./fitness { Fault }
import ./opening { Opening }
import ./stock { Entry }

pub type Action = open | remove(Fault)

// `packs` is how many must come out with the item or from it. `position` is its place in the
// carton.
pub data Step { action: Action, packs: Size, entry: read Entry, position: Size }

pub fn Step.line(self) -> Text {
  word = match @action {
    :open => "open"
    :remove(fault) => fault.word
  }

  label = @entry.label
  around = if @entry.inside is some(case_id) { "{case_id}" } else { "- -" }
  "{word} {@packs} {label.id} {label.batch} {label.expiry} {around}\n"
}

// Counts the packs that an item is or contains, by what becomes of them.
pub data Tally { recalled: Size = 0, expired: Size = 0, short_dated: Size = 0, staying: Size = 0 }

pub data Unpacking { total: Tally, steps: List<Step> }

fn Tally.of_pack(fault: Fault?) -> Tally {
  match fault {
    some(:recalled) => Tally { recalled: 1 }
    some(:expired) => Tally { expired: 1 }
    some(:short_dated) => Tally { short_dated: 1 }
    none => Tally { staying: 1 }
  }
}

fn Tally.plus(self, other: Tally) -> Tally {
  Tally {
    recalled: @recalled + other.recalled,
    expired: @expired + other.expired,
    short_dated: @short_dated + other.short_dated,
    staying: @staying + other.staying,
  }
}

fn Tally.to_remove(self) -> Int { @recalled + @expired + @short_dated }

fn Tally.action(self) -> Action {
  match (@recalled, @expired, @short_dated, @staying) {
    (_, 0, 0, 0) => :remove(:recalled)
    (0, _, 0, 0) => :remove(:expired)
    (0, 0, _, 0) => :remove(:short_dated)
    else => :open
  }
}

// Among the items in one case, the lowest rank comes first.
fn Tally.rank(self) -> Int {
  if @recalled > 0 { 0 } else if @expired > 0 { 1 } else { 2 }
}

pub fn Unpacking.of(opening: Opening) -> Unpacking {
  from opening

  tallies = tally_each_item(opening)
  inner = inner_steps(opening, tallies)

  // Cases can nest too deeply for recursion.
  var steps = List<Step>(), waiting: List<Size> = [0]
  while waiting.pop() is some(position) {
    tally = tallies[position]
    entry = opening.carton.items[position].entry
    steps.push(Step { action: tally.action(), packs: tally.to_remove(), entry, position })
    waiting.append(inner[position].reversed())
  }

  Unpacking { total: tallies[0], steps }
}

fn tally_each_item(opening: Opening) -> List<Tally> {
  items = opening.carton.items
  var tallies = List.filled(items.size, Tally {})

  // An item comes after its case, so its tally is complete by the time that it's passed outward.
  for position, item in reverse items {
    if item.entry.holds == 0 { tallies[position] = Tally.of_pack(opening.faults[position]) }
    if position > 0 {
      tallies[item.parent] = tallies[item.parent].plus(tallies[position])
    }
  }

  tallies
}

// For each item, lists in order those that are directly in it and have a step.
fn inner_steps(opening: Opening, tallies: [Tally]) -> List<List<Size>> {
  items = opening.carton.items
  var inner = List.filled(items.size, List<Size>())
  for position in 1..items.size {
    parent = items[position].parent
    if tallies[position].to_remove() > 0 and tallies[parent].action() is :open {
      inner[parent].push(position)
    }
  }

  for edit positions in inner {
    positions.sort_by(at => {
      id = items[at].entry.label.id
      (tallies[at].rank(), id.product, id.serial[..])
    })
  }

  inner
}
