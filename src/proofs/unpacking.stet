// The lemmas behind the claims of unpacking.stet.
part of unpacking

// ## Tallies

// Whether the item at `position` counts toward `outer`, once those from `done` on are passed
// outward.
spec fn has_reached(carton: Carton, position: Int, outer: Int, done: Int) -> Bool {
  decreases position
  claim if result { outer <= position }

  position == outer
    or (max(done, 1) <= position < carton.items.size
      and has_reached(carton, carton.items[position].parent, outer, done))
}

spec fn packs_so_far(opening: Opening, outer: Int, fault: Fault?, done: Int) -> Int {
  claim 0 <= result <= opening.faults.size

  range_list(0, opening.faults.size)
    .count(at => is_pack_with(opening, at, fault) and has_reached(opening.carton, at, outer, done))
}

spec fn Tally.is_so_far(self, opening: Opening, outer: Int, done: Int) -> Bool {
  @recalled == packs_so_far(opening, outer, :recalled, done)
    and @expired == packs_so_far(opening, outer, :expired, done)
    and @short_dated == packs_so_far(opening, outer, :short_dated, done)
    and @staying == packs_so_far(opening, outer, none, done)
}

proof fn none_passed(opening: Opening, outer: Int, fault: Fault?) {
  claim packs_so_far(opening, outer, fault, opening.faults.size)
    == if is_pack_with(opening, outer, fault) { 1 } else { 0 }
}

proof fn reaches_through(carton: Carton, position: Int, outer: Int, passed: Int) {
  require 0 < passed < carton.items.size

  spec already = has_reached(carton, position, outer, passed + 1)
  spec newly =
    outer == carton.items[passed].parent and has_reached(carton, position, passed, passed + 1)
  claim has_reached(carton, position, outer, passed) == (already or newly)
  claim not (already and newly)

  decreases position

  if 0 < position < carton.items.size {
    reaches_through(carton, carton.items[position].parent, outer, passed)
  }
}

proof fn counts_through(opening: Opening, outer: Int, fault: Fault?, passed: Int) {
  require 0 < passed < opening.faults.size
  claim packs_so_far(opening, outer, fault, passed)
    == packs_so_far(opening, outer, fault, passed + 1)
      + if outer == opening.carton.items[passed].parent {
        packs_so_far(opening, passed, fault, passed + 1)
      } else {
        0
      }

  spec carton = opening.carton
  prove every at in 0..opening.faults.size {
    already = has_reached(carton, at, outer, passed + 1)
    newly = outer == carton.items[passed].parent and has_reached(carton, at, passed, passed + 1)
    has_reached(carton, at, outer, passed) == (already or newly) and not (already and newly)
  } by {
    reaches_through(carton, at, outer, passed)
  }
}

proof fn one_more_passed(opening: Opening, passed: Int) {
  require 0 < passed < opening.faults.size
  claim every outer in 0..opening.faults.size {
    every fault: Fault? {
      packs_so_far(opening, outer, fault, passed)
        == packs_so_far(opening, outer, fault, passed + 1)
          + if outer == opening.carton.items[passed].parent {
            packs_so_far(opening, passed, fault, passed + 1)
          } else {
            0
          }
    }
  } by {
    counts_through(opening, outer, fault, passed)
  }
}

proof fn reached_is_within(carton: Carton, position: Int, outer: Int) {
  claim has_reached(carton, position, outer, 1) == carton.is_within(position, outer)
}

proof fn all_passed(opening: Opening) {
  claim every outer in 0..opening.faults.size {
    every fault: Fault? {
      packs_so_far(opening, outer, fault, 1) == packs_within(opening, outer, fault)
    }
  } by {
    prove every at in 0..opening.faults.size {
      has_reached(opening.carton, at, outer, 1) == opening.carton.is_within(at, outer)
    } by {
      reached_is_within(opening.carton, at, outer)
    }
  }
}
