// The lemmas behind the claims of unpacking.stet.
part of unpacking

// ## Tallies

// Whether the item at `position` counts toward `outer`, once those from `done` on are passed
// outward.
spec fn has_reached(carton: Carton, position: Int, outer: Int, done: Int) -> Bool {
  decreases position
  claim if result { outer <= position }

  position == outer
    or (max(done, 1) <= position < carton.items.size
      and has_reached(carton, carton.items[position].parent, outer, done))
}

spec fn packs_so_far(opening: Opening, outer: Int, fault: Fault?, done: Int) -> Int {
  claim 0 <= result <= opening.faults.size

  range_list(0, opening.faults.size)
    .count(at => is_pack_with(opening, at, fault) and has_reached(opening.carton, at, outer, done))
}

spec fn Tally.is_so_far(self, opening: Opening, outer: Int, done: Int) -> Bool {
  @recalled == packs_so_far(opening, outer, :recalled, done)
    and @expired == packs_so_far(opening, outer, :expired, done)
    and @short_dated == packs_so_far(opening, outer, :short_dated, done)
    and @staying == packs_so_far(opening, outer, none, done)
}

proof fn none_passed(opening: Opening, outer: Int, fault: Fault?) {
  claim packs_so_far(opening, outer, fault, opening.faults.size)
    == if is_pack_with(opening, outer, fault) { 1 } else { 0 }
}

proof fn counts_through(opening: Opening, outer: Int, fault: Fault?, passed: Int) {
  require 0 < passed < opening.faults.size
  claim packs_so_far(opening, outer, fault, passed)
    == packs_so_far(opening, outer, fault, passed + 1)
      + if outer == opening.carton.items[passed].parent {
        packs_so_far(opening, passed, fault, passed + 1)
      } else {
        0
      }

  spec carton = opening.carton

  // A pack had reached `outer` already, or reaches it now through `passed`, but never both.
  prove every at in 0..opening.faults.size {
    already = has_reached(carton, at, outer, passed + 1)
    newly = outer == carton.items[passed].parent and has_reached(carton, at, passed, passed + 1)
    has_reached(carton, at, outer, passed) == (already or newly) and not (already and newly)
  }
}

proof fn one_more_passed(opening: Opening, passed: Int) {
  require 0 < passed < opening.faults.size
  claim every outer in 0..opening.faults.size {
    every fault: Fault? {
      packs_so_far(opening, outer, fault, passed)
        == packs_so_far(opening, outer, fault, passed + 1)
          + if outer == opening.carton.items[passed].parent {
            packs_so_far(opening, passed, fault, passed + 1)
          } else {
            0
          }
    }
  } by {
    counts_through(opening, outer, fault, passed)
  }
}

proof fn all_passed(opening: Opening) {
  claim every outer in 0..opening.faults.size {
    every fault: Fault? {
      packs_so_far(opening, outer, fault, 1) == packs_within(opening, outer, fault)
    }
  } by {
    prove every at in 0..opening.faults.size {
      has_reached(opening.carton, at, outer, 1) == opening.carton.is_within(at, outer)
    }
  }
}

proof fn within_the_carton(carton: Carton, position: Int) {
  require 0 <= position < carton.items.size
  claim carton.is_within(position, 0)
}

proof fn all_are_in_the_carton(opening: Opening, total: Tally) {
  require total.is_of(opening, 0)
  claim total.recalled == opening.faults.count(fault => fault == :recalled)
  claim total.expired == opening.faults.count(fault => fault == :expired)
  claim total.short_dated == opening.faults.count(fault => fault == :short_dated)

  prove every at in 0..opening.faults.size { opening.carton.is_within(at, 0) } by {
    within_the_carton(opening.carton, at)
  }
}

proof fn counted_if_there(opening: Opening, outer: Int, fault: Fault?) {
  claim packs_within(opening, outer, fault) >= 0
  claim (packs_within(opening, outer, fault) > 0) == has_pack_with(opening, outer, fault)
}

spec fn Tally.tells(self, opening: Opening, outer: Int) -> Bool {
  (@recalled + @expired + @short_dated > 0) == has_pack_to_remove(opening, outer)
    and (@expired + @short_dated + @staying == 0) == is_all(opening, outer, :recalled)
    and (@recalled + @short_dated + @staying == 0) == is_all(opening, outer, :expired)
    and (@recalled + @expired + @staying == 0) == is_all(opening, outer, :short_dated)
}

proof fn tally_tells(opening: Opening, outer: Int, tally: Tally) {
  require tally.is_of(opening, outer)
  claim tally.tells(opening, outer)

  counted_if_there(opening, outer, :recalled)
  counted_if_there(opening, outer, :expired)
  counted_if_there(opening, outer, :short_dated)
  counted_if_there(opening, outer, none)
}

proof fn tallies_tell(opening: Opening, tallies: [Tally]) {
  require are_tallies(tallies, opening)
  claim every at, tally in tallies { tally.tells(opening, at) } by {
    tally_tells(opening, at, tally)
  }
}

// ## Which items have steps

proof fn within_in_turn(carton: Carton, position: Int, middle: Int, outer: Int) {
  require carton.is_within(position, middle)
  claim if carton.is_within(middle, outer) { carton.is_within(position, outer) }
  claim if carton.is_within(position, outer) {
    carton.is_within(middle, outer) or carton.is_within(outer, middle)
  }
}

proof fn passes_outward(opening: Opening, inner: Int, outer: Int) {
  require opening.carton.is_within(inner, outer)
  claim if has_pack_to_remove(opening, inner) { has_pack_to_remove(opening, outer) }
  claim every fault: Fault {
    if is_all(opening, outer, fault) { is_all(opening, inner, fault) }
  }

  prove every at in 0..opening.faults.size {
    if opening.carton.is_within(at, inner) { opening.carton.is_within(at, outer) }
  }
}

proof fn carton_has_a_step(opening: Opening) {
  claim has_step(opening, 0)

  prove every at in 0..opening.faults.size { opening.carton.is_within(at, 0) }
}

proof fn its_case_has_a_step(opening: Opening, position: Int) {
  require position > 0 and has_step(opening, position)
  claim has_step(opening, opening.carton.items[position].parent)

  parent = opening.carton.items[position].parent
  passes_outward(opening, position, parent)
  if parent > 0 {
    passes_outward(opening, parent, opening.carton.items[parent].parent)
  }
}

proof fn reaches_every_step(opening: Opening, order: [Size], position: Int) {
  require every at: Size {
    if has_step(opening, at) {
      order.has(at) == (at == 0 or order.has(opening.carton.items[at].parent))
    }
  }

  claim if has_step(opening, position) {
    any listed in order { listed == position }
  }

  decreases position

  if position > 0 and has_step(opening, position) {
    its_case_has_a_step(opening, position)
    reaches_every_step(opening, order, opening.carton.items[position].parent)
  }
}

// ## What comes out

proof fn only_a_case_has_contents(opening: Opening, position: Int, outer: Int) {
  require 0 <= outer < opening.faults.size, opening.carton.items[outer].entry.holds == 0
  claim if opening.carton.is_within(position, outer) { position == outer }
  decreases position

  if 0 < position < opening.faults.size {
    parent = opening.carton.items[position].parent
    prove range_list(1, opening.carton.items.size)[position - 1] == position
    only_a_case_has_contents(opening, parent, outer)
  }
}

// Works outward to the item that's set aside with this one in it.
proof fn comes_out_sealed(opening: Opening, steps: [Step], pack: Int, outer: Int) {
  require has_all_steps(steps, opening)
  require 0 <= pack < opening.faults.size, opening.faults[pack] is not none
  require 0 <= outer < opening.faults.size,
    opening.carton.is_within(pack, outer),
    not is_mixed(opening, outer)
  claim any step in steps { step.takes_out(opening, pack) }
  decreases outer

  if not has_step(opening, outer) {
    parent = opening.carton.items[outer].parent
    within_in_turn(opening.carton, pack, outer, parent)
    comes_out_sealed(opening, steps, pack, parent)
  }
}

spec fn has_all_steps(steps: [Step], opening: Opening) -> Bool {
  (every step in steps { step.is_right(opening) }) and every at in 0..opening.faults.size {
    if has_step(opening, at) {
      any step in steps { step.position == at }
    }
  }
}

proof fn each_pack_comes_out(opening: Opening, steps: [Step]) {
  require has_all_steps(steps, opening)
  claim every pack, fault in opening.faults {
    if fault is not none {
      any step in steps { step.takes_out(opening, pack) }
    }
  } by {
    prove every at in 0..opening.faults.size {
      if opening.carton.is_within(at, pack) { at == pack }
    } by {
      only_a_case_has_contents(opening, at, pack)
    }

    comes_out_sealed(opening, steps, pack, pack)
  }
}

proof fn no_step_in_a_sealed_case(opening: Opening, inner: Int, outer: Int) {
  require has_step(opening, inner), not is_mixed(opening, outer)
  claim if opening.carton.is_within(inner, outer) { inner == outer }

  if inner != outer and opening.carton.is_within(inner, outer) {
    passes_outward(opening, opening.carton.items[inner].parent, outer)
  }
}

proof fn one_step_takes_it(opening: Opening, first: Step, second: Step, position: Int) {
  require first.is_right(opening), second.is_right(opening)
  claim if first.takes_out(opening, position) and second.takes_out(opening, position) {
    first.position == second.position
  } by {
    within_in_turn(opening.carton, position, first.position, second.position)

    // One of the two is in the other, and it may be either.
    no_step_in_a_sealed_case(opening, first.position, second.position)
    no_step_in_a_sealed_case(opening, second.position, first.position)
  }
}

proof fn none_comes_out_twice(opening: Opening, steps: [Step]) {
  require every step in steps { step.is_right(opening) }
  claim every first in steps {
    every second in steps {
      every at in 0..opening.faults.size {
        if first.takes_out(opening, at) and second.takes_out(opening, at) {
          first.position == second.position
        }
      }
    }
  } by {
    one_step_takes_it(opening, first, second, at)
  }
}
