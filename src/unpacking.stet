// What to open and what to take out of a carton, in the order that a packer does it.
part proofs/unpacking

import ./fitness { Fault }
import ./opening { Opening }
import ./stock { Carton, Entry }

pub type Action = open | remove(Fault)

// `packs` is how many must come out with the item or from it. `position` is its place in the
// carton.
pub data Step { action: Action, packs: Size, entry: read Entry, position: Size }

pub fn Step.line(self) -> Text {
  word = match @action {
    :open => "open"
    :remove(fault) => fault.word
  }

  label = @entry.label
  around = if @entry.inside is some(case_id) { "{case_id}" } else { "- -" }
  "{word} {@packs} {label.id} {label.batch} {label.expiry} {around}\n"
}

// Counts the packs that an item is or contains, by what becomes of them.
pub data Tally { recalled: Size = 0, expired: Size = 0, short_dated: Size = 0, staying: Size = 0 }

pub data Unpacking { total: Tally, steps: List<Step> }

// Whether the item at `position` is a pack with this fault, or with none.
spec fn is_pack_with(opening: Opening, position: Int, fault: Fault?) -> Bool {
  0 <= position < opening.faults.size
    and opening.carton.items[position].entry.holds == 0
    and opening.faults[position] == fault
}

spec fn packs_within(opening: Opening, outer: Int, fault: Fault?) -> Int {
  range_list(0, opening.faults.size)
    .count(at => is_pack_with(opening, at, fault) and opening.carton.is_within(at, outer))
}

spec fn Tally.is_of(self, opening: Opening, outer: Int) -> Bool {
  @recalled == packs_within(opening, outer, :recalled)
    and @expired == packs_within(opening, outer, :expired)
    and @short_dated == packs_within(opening, outer, :short_dated)
    and @staying == packs_within(opening, outer, none)
}

spec fn are_tallies(tallies: [Tally], opening: Opening) -> Bool {
  tallies.size == opening.faults.size and every at, tally in tallies { tally.is_of(opening, at) }
}

fn Tally.of_pack(fault: Fault?) -> Tally {
  match fault {
    some(:recalled) => Tally { recalled: 1 }
    some(:expired) => Tally { expired: 1 }
    some(:short_dated) => Tally { short_dated: 1 }
    none => Tally { staying: 1 }
  }
}

fn Tally.plus(self, other: Tally) -> Tally {
  proved require max(
    max(@recalled + other.recalled, @expired + other.expired),
    max(@short_dated + other.short_dated, @staying + other.staying),
  ) <= 1 << 56

  Tally {
    recalled: @recalled + other.recalled,
    expired: @expired + other.expired,
    short_dated: @short_dated + other.short_dated,
    staying: @staying + other.staying,
  }
}

fn Tally.to_remove(self) -> Int { @recalled + @expired + @short_dated }

fn Tally.action(self) -> Action {
  match (@recalled, @expired, @short_dated, @staying) {
    (_, 0, 0, 0) => :remove(:recalled)
    (0, _, 0, 0) => :remove(:expired)
    (0, 0, _, 0) => :remove(:short_dated)
    else => :open
  }
}

// Among the items in one case, the lowest rank comes first.
fn Tally.rank(self) -> Int {
  if @recalled > 0 { 0 } else if @expired > 0 { 1 } else { 2 }
}

pub fn Unpacking.of(opening: Opening) -> Unpacking {
  from opening

  tallies = tally_each_item(opening)
  inner = inner_steps(opening, tallies)

  // Cases can nest too deeply for recursion.
  var steps = List<Step>(), waiting: List<Size> = [0]
  while waiting.pop() is some(position) {
    tally = tallies[position]
    entry = opening.carton.items[position].entry
    steps.push(Step { action: tally.action(), packs: tally.to_remove(), entry, position })
    waiting.append(inner[position].reversed())
  }

  Unpacking { total: tallies[0], steps }
}

fn tally_each_item(opening: Opening) -> List<Tally> {
  claim are_tallies(result, opening)

  items = opening.carton.items
  var tallies = List.filled_by(items.size, at => {
    if items[at].entry.holds == 0 { Tally.of_pack(opening.faults[at]) } else { Tally {} }
  })

  prove every at in 0..items.size { tallies[at].is_so_far(opening, at, items.size) } by {
    none_passed(opening, at, :recalled)
    none_passed(opening, at, :expired)
    none_passed(opening, at, :short_dated)
    none_passed(opening, at, none)
  }

  // An item comes after its case, so its tally is complete by the time that it's passed outward.
  for position in reverse 1..items.size {
    invariant tallies.size == items.size
    invariant every at in 0..items.size { tallies[at].is_so_far(opening, at, position) }

    parent = items[position].parent
    proof one_more_passed(opening, position)
    tallies[parent] = tallies[parent].plus(tallies[position])
  }

  proof all_passed(opening)
  tallies
}

// For each item, lists in order those that are directly in it and have a step.
fn inner_steps(opening: Opening, tallies: [Tally]) -> List<List<Size>> {
  items = opening.carton.items
  var inner = List.filled(items.size, List<Size>())
  for position in 1..items.size {
    parent = items[position].parent
    if tallies[position].to_remove() > 0 and tallies[parent].action() is :open {
      inner[parent].push(position)
    }
  }

  for edit positions in inner {
    positions.sort_by(at => {
      id = items[at].entry.label.id
      (tallies[at].rank(), id.product, id.serial[..])
    })
  }

  inner
}
