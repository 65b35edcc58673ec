// What to open and what to take out of a carton, in the order that a packer does it.
part proofs/unpacking

import ./fitness { Fault, spelling }
import ./opening { Opening }
import ./stock { Carton, Entry }

pub type Action = open | remove(Fault)

// `packs` is how many must come out with the item or from it. `position` is its index among the
// carton's items.
pub data Step { action: Action, packs: Size, entry: read Entry, position: Size }

// A line has the action, the count of packs, the item's own label, and the case that it's directly
// in.
pub spec fn Step.spelled(self) -> [u8] {
  action = if @action is :remove(fault) { spelling(fault) } else { "open" }
  own = @entry.label
  start = "{action} {@packs} {own.id.product} {own.id.serial} {own.batch} {own.expiry}"
  match @entry.inside {
    some(around) => "{start} {around.product} {around.serial}\n".bytes
    none => "{start} - -\n".bytes
  }
}

pub fn Step.line(self) -> Text {
  claim result.bytes == @spelled()

  word = match @action {
    :open => "open"
    :remove(fault) => fault.word
  }

  @entry.line("{word} {@packs}")
}

// Counts the packs that an item is or contains, by what becomes of them.
pub data Tally { recalled: Size = 0, expired: Size = 0, short_dated: Size = 0, staying: Size = 0 }

pub data Unpacking { total: Tally, steps: List<Step> }

// Whether the item at `position` is a pack with this fault, or with none.
spec fn is_pack_with(opening: Opening, position: Int, fault: Fault?) -> Bool {
  0 <= position < opening.faults.size
    and opening.carton.items[position].entry.holds == 0
    and opening.faults[position] == fault
}

spec fn packs_within(opening: Opening, outer: Int, fault: Fault?) -> Int {
  range_list(0, opening.faults.size)
    .count(at => is_pack_with(opening, at, fault) and opening.carton.is_within(at, outer))
}

spec fn Tally.is_of(self, opening: Opening, outer: Int) -> Bool {
  @recalled == packs_within(opening, outer, :recalled)
    and @expired == packs_within(opening, outer, :expired)
    and @short_dated == packs_within(opening, outer, :short_dated)
    and @staying == packs_within(opening, outer, none)
}

spec fn are_tallies(tallies: [Tally], opening: Opening) -> Bool {
  tallies.size == opening.faults.size and every at, tally in tallies { tally.is_of(opening, at) }
}

fn Tally.of_pack(fault: Fault?) -> Tally {
  match fault {
    some(:recalled) => Tally { recalled: 1 }
    some(:expired) => Tally { expired: 1 }
    some(:short_dated) => Tally { short_dated: 1 }
    none => Tally { staying: 1 }
  }
}

fn Tally.plus(self, other: Tally) -> Tally {
  proved require max(
    max(@recalled + other.recalled, @expired + other.expired),
    max(@short_dated + other.short_dated, @staying + other.staying),
  ) <= 1 << 56

  Tally {
    recalled: @recalled + other.recalled,
    expired: @expired + other.expired,
    short_dated: @short_dated + other.short_dated,
    staying: @staying + other.staying,
  }
}

fn Tally.to_remove(self) -> Int { @recalled + @expired + @short_dated }

fn Tally.action(self) -> Action {
  match (@recalled, @expired, @short_dated, @staying) {
    (_, 0, 0, 0) => :remove(:recalled)
    (0, _, 0, 0) => :remove(:expired)
    (0, 0, _, 0) => :remove(:short_dated)
    else => :open
  }
}

fn Tally.count_of(self, fault: Fault) -> Size {
  match fault {
    :recalled => @recalled
    :expired => @expired
    :short_dated => @short_dated
  }
}

// The rank of the worst fault among the packs. If they have none, it's after every fault's.
fn Tally.rank(self) -> Int {
  claim every fault: Fault {
    if @count_of(fault) > 0 { result <= fault.rank() } else { result != fault.rank() }
  }

  claim 0 <= result <= Fault.all.size

  for fault in Fault.all {
    if @count_of(fault) > 0 { return fault.rank() }
  }

  Fault.all.size
}

spec fn has_pack_with(opening: Opening, outer: Int, fault: Fault?) -> Bool {
  any at in 0..opening.faults.size {
    is_pack_with(opening, at, fault) and opening.carton.is_within(at, outer)
  }
}

spec fn has_pack_to_remove(opening: Opening, outer: Int) -> Bool {
  any at, fault in opening.faults { fault is not none and opening.carton.is_within(at, outer) }
}

// Whether every pack that the item is or contains must come out with this fault.
spec fn is_all(opening: Opening, outer: Int, fault: Fault) -> Bool {
  every at, item in opening.carton.items {
    if item.entry.holds == 0 and opening.carton.is_within(at, outer) { opening.faults[at] == fault }
  }
}

spec fn is_mixed(opening: Opening, outer: Int) -> Bool {
  not (is_all(opening, outer, :recalled)
    or is_all(opening, outer, :expired)
    or is_all(opening, outer, :short_dated))
}

spec fn has_step(opening: Opening, position: Int) -> Bool {
  0 <= position < opening.faults.size
    and has_pack_to_remove(opening, position)
    and (position == 0 or is_mixed(opening, opening.carton.items[position].parent))
}

spec fn Step.is_right(self, opening: Opening) -> Bool {
  has_step(opening, @position)
    and @entry == opening.carton.items[@position].entry
    and @packs
      == packs_within(opening, @position, :recalled)
        + packs_within(opening, @position, :expired)
        + packs_within(opening, @position, :short_dated)
    and match @action {
      :open => is_mixed(opening, @position)
      :remove(fault) => is_all(opening, @position, fault)
    }
}

// Whether a packer who does this step takes out the item at `position`, by itself or in a case.
spec fn Step.takes_out(self, opening: Opening, position: Int) -> Bool {
  @action is :remove(_) and opening.carton.is_within(position, @position)
}

// Whether `position` is directly in a case that `previous` is, or is inside.
spec fn may_follow(carton: Carton, previous: Int, position: Int) -> Bool {
  0 < position < carton.items.size and carton.is_within(previous, carton.items[position].parent)
}

// The claims spell out the order of faults for themselves, so that they check the table's.
spec fn worst_rank(opening: Opening, outer: Int) -> Int {
  if has_pack_with(opening, outer, :recalled) { return 0 }
  if has_pack_with(opening, outer, :expired) { return 1 }
  if has_pack_with(opening, outer, :short_dated) { 2 } else { 3 }
}

// Whether `first` may come before `second`, as far as the order within one case goes.
spec fn is_in_order(opening: Opening, first: Int, second: Int) -> Bool {
  items = opening.carton.items
  if 0 < first < items.size
      and 0 < second < items.size
      and items[first].parent == items[second].parent {
    (one, other) = (items[first].entry.label.id, items[second].entry.label.id)
    if worst_rank(opening, first) != worst_rank(opening, second) {
      worst_rank(opening, first) < worst_rank(opening, second)
    } else if one.product != other.product {
      one.product < other.product
    } else {
      one.serial <= other.serial
    }
  } else {
    true
  }
}

pub fn Unpacking.of(opening: Opening) -> Unpacking {
  from opening

  // Each item that should have a step has one, with its own label, count and action.
  claim every step in result.steps { step.is_right(opening) }
  claim every at in 0..opening.faults.size {
    if has_step(opening, at) {
      any step in result.steps { step.position == at }
    }
  }

  claim every later, second in result.steps {
    every first in result.steps[..later] { first.position != second.position }
  }

  // The carton comes first, and the steps for what's in a case follow its own at once, in order.
  claim result.steps.size > 0 and result.steps[0].position == 0
  claim every number in 1..result.steps.size {
    may_follow(opening.carton, result.steps[number - 1].position, result.steps[number].position)
  }

  claim every later, second in result.steps {
    every first in result.steps[..later] { is_in_order(opening, first.position, second.position) }
  }

  // A packer who follows the steps takes out each pack that must come out, under its own fault.
  claim every at, fault in opening.faults {
    if fault is not none {
      any step in result.steps { step.takes_out(opening, at) }
    }
  }

  // No other pack comes out, and none is taken for having another fault.
  claim every step in result.steps {
    every at, item in opening.carton.items {
      if item.entry.holds == 0 and step.takes_out(opening, at) {
        opening.faults[at] is some(fault) and step.action == :remove(fault)
      }
    }
  }

  // Nothing comes out twice.
  claim every later, second in result.steps {
    every first in result.steps[..later] {
      every at in 0..opening.faults.size {
        not (first.takes_out(opening, at) and second.takes_out(opening, at))
      }
    }
  }

  // The totals are those that a scan counts.
  claim result.total.recalled == opening.faults.count(fault => fault == :recalled)
    and result.total.expired == opening.faults.count(fault => fault == :expired)
    and result.total.short_dated == opening.faults.count(fault => fault == :short_dated)

  tallies = tally_each_item(opening)
  order = depth_first(opening, inner_steps(opening, tallies))
  proof tallies_tell(opening, tallies)
  steps = order.map(position => Step {
    action: tallies[position].action(),
    packs: tallies[position].to_remove(),
    entry: opening.carton.items[position].entry,
    position,
  })

  prove every number, step in steps { step.position == order[number] and step.is_right(opening) }
  proof each_pack_comes_out(opening, steps)
  proof none_comes_out_twice(opening, steps)
  proof all_are_in_the_carton(opening, tallies[0])
  Unpacking { total: tallies[0], steps }
}

fn tally_each_item(opening: Opening) -> List<Tally> {
  claim are_tallies(result, opening)

  items = opening.carton.items
  var tallies = List.filled_by(items.size, at => {
    if items[at].entry.holds == 0 { Tally.of_pack(opening.faults[at]) } else { Tally {} }
  })

  prove every at in 0..items.size { tallies[at].is_so_far(opening, at, items.size) } by {
    none_passed(opening, at, :recalled)
    none_passed(opening, at, :expired)
    none_passed(opening, at, :short_dated)
    none_passed(opening, at, none)
  }

  // An item comes after its case, so its tally is complete by the time that it's passed outward.
  for position in reverse 1..items.size {
    invariant every at in 0..items.size { tallies[at].is_so_far(opening, at, position) }

    parent = items[position].parent
    proof one_more_passed(opening, position)
    tallies[parent] = tallies[parent].plus(tallies[position])
  }

  proof all_passed(opening)
  tallies
}

spec fn are_inner_steps(inner: [List<Size>], opening: Opening) -> Bool {
  inner.size == opening.faults.size and every outer, positions in inner {
    lists_inner_steps(positions, opening, outer, opening.faults.size)
  }
}

// Whether `positions` has each item before `count` that's directly in `outer` and has a step, once.
spec fn lists_inner_steps(positions: [Size], opening: Opening, outer: Int, count: Int) -> Bool {
  (every at in positions {
    0 < at < count and has_step(opening, at) and opening.carton.items[at].parent == outer
  })
    and has_no_repeats(positions)
    and every at in 1..count {
      if has_step(opening, at) and opening.carton.items[at].parent == outer {
        any listed in positions { listed == at }
      }
    }
}

spec fn has_no_repeats(positions: [Size]) -> Bool {
  every later in 0..positions.size {
    every earlier in 0..later { positions[earlier] != positions[later] }
  }
}

spec fn are_in_order(opening: Opening, positions: [Size]) -> Bool {
  every later in 0..positions.size {
    every earlier in 0..later { is_in_order(opening, positions[earlier], positions[later]) }
  }
}

// For each item, lists in order those that are directly in it and have a step.
fn inner_steps(opening: Opening, tallies: [Tally]) -> List<List<Size>> {
  proved require are_tallies(tallies, opening)
  claim are_inner_steps(result, opening)
  claim every positions in result { are_in_order(opening, positions) }

  proof tallies_tell(opening, tallies)
  items = opening.carton.items
  var inner = List.filled(items.size, List<Size>())
  for position in 1..items.size {
    invariant inner.size == items.size
    invariant every outer, positions in inner {
      lists_inner_steps(positions, opening, outer, position)
    }

    parent = items[position].parent
    if tallies[position].to_remove() > 0 and tallies[parent].action() is :open {
      inner[parent].push(position)
    }
  }

  for outer in 0..items.size {
    invariant are_inner_steps(inner, opening)

    sort_worst_first(edit inner[outer], opening, tallies)
  }

  inner
}

fn sort_worst_first(edit positions: List<Size>, opening: Opening, tallies: [Tally]) {
  proved require are_tallies(tallies, opening), every at in positions { at < tallies.size }
  claim are_in_order(opening, positions)
  claim if has_no_repeats(old positions) { has_no_repeats(positions) }
  claim every at in positions { (old positions).has(at) }
  claim every at in old positions { positions.has(at) }

  prove every at, tally in tallies { tally.rank() == worst_rank(opening, at) } by {
    counted_if_there(opening, at, :recalled)
    counted_if_there(opening, at, :expired)
    counted_if_there(opening, at, :short_dated)
  }

  positions.sort_by(at => {
    id = opening.carton.items[at].entry.label.id
    (tallies[at].rank(), id.product, id.serial[..])
  })
}

// Lists the carton, and follows each item at once with its inner steps. Cases can nest too deeply
// for recursion.
fn depth_first(opening: Opening, inner: [List<Size>]) -> List<Size> {
  proved require are_inner_steps(inner, opening)
  proved require every positions in inner { are_in_order(opening, positions) }
  claim every at in result { has_step(opening, at) }
  claim every at in 0..opening.faults.size {
    if has_step(opening, at) {
      any listed in result { listed == at }
    }
  }

  claim has_no_repeats(result) and are_in_order(opening, result)
  claim result.size > 0 and result[0] == 0
  claim every number in 1..result.size {
    may_follow(opening.carton, result[number - 1], result[number])
  }

  proof carton_has_a_step(opening)
  var order = List<Size>(), waiting: List<Size> = [0]
  while waiting.pop() is some(position) {
    invariant every at in order { has_step(opening, at) }
    invariant every at in waiting { has_step(opening, at) }
    invariant has_no_repeats(order) and has_no_repeats(waiting)
    invariant every at in waiting { not order.has(at) }
    invariant every at: Size {
      if has_step(opening, at) {
        (order.has(at) or waiting.has(at))
          == (at == 0 or order.has(opening.carton.items[at].parent))
      }
    }

    invariant if order.is_empty() { waiting == [0] } else { order[0] == 0 }
    invariant every number in 1..order.size {
      may_follow(opening.carton, order[number - 1], order[number])
    }

    invariant if order.size > 0 {
      every at in waiting { may_follow(opening.carton, order[order.size - 1], at) }
    }

    invariant every upper in 0..waiting.size {
      every lower in 0..upper { may_follow(opening.carton, waiting[upper], waiting[lower]) }
    }

    invariant are_in_order(opening, order)
    invariant every done in order {
      every at in waiting { is_in_order(opening, done, at) }
    }

    invariant every upper in 0..waiting.size {
      every lower in 0..upper { is_in_order(opening, waiting[upper], waiting[lower]) }
    }

    order.push(position)
    waiting.append(inner[position].reversed())
  }

  prove every at in 0..opening.faults.size {
    if has_step(opening, at) {
      any listed in order { listed == at }
    }
  } by {
    reaches_every_step(opening, order, at)
  }

  order
}
