// A carton that has to be opened, and which of its packs must come out.
import ./fitness { Fault }
import ./stock { Carton, Entry }

// `faults` has an element for each of the carton's items, which is none unless that's a pack that
// must come out.
pub type Opening { pub readonly carton: read Carton, pub readonly faults: List<Fault?> }
  claim is_opening(@carton, @faults)

// Some pack must come out, and only a case has anything in it.
pub spec fn is_opening(carton: Carton, faults: [Fault?]) -> Bool {
  faults.size == carton.items.size
    and faults[0] is none
    and (any fault in faults { fault is not none })
    and every at, item in carton.items {
      if item.entry.holds == 0 { item.recorded_inside == 0 } else { faults[at] is none }
    }
}

pub fn Opening.new(carton: Carton, take faults: List<Fault?>) -> Opening {
  from carton

  proved require is_opening(carton, faults)

  Opening { carton, faults }
}

// A pack that has to come out of the carton.
pub type Removal { pub readonly pack: read Entry, pub readonly fault: Fault }
  // The scanned carton is never one of the packs to remove.
  claim @pack.inside is not none

// Where the packs with this fault are, among the carton's first `count` items.
spec fn Opening.positions_of(self, fault: Fault, count: Int) -> [Int] {
  range_list(0, count).filter(at => @faults[at] == fault)
}

spec fn Opening.worst_first(self) -> [Int] {
  @positions_of(:recalled, @faults.size)
    + @positions_of(:expired, @faults.size)
    + @positions_of(:short_dated, @faults.size)
}

spec fn Opening.are_at(self, removals: [Removal], positions: [Int]) -> Bool {
  removals.size == positions.size and every number, at in positions {
    0 <= at < @faults.size
      and removals[number].pack == @carton.items[at].entry
      and @faults[at] == removals[number].fault
  }
}

pub fn Opening.removals(self) -> List<Removal> {
  from self

  // Each pack that must come out is listed once, with its fault, and no other is.
  claim @are_at(result, @worst_first())
  claim result.size == @faults.count(fault => fault is not none)

  // However the list is shortened, no pack is shown in place of one with a worse fault.
  claim every later in 0..result.size {
    every earlier in 0..later { result[earlier].fault.rank() <= result[later].fault.rank() }
  }

  var removals = List<Removal>()
  for fault in Fault.all { @add_removals(edit removals, fault) }

  removals
}

fn Opening.add_removals(self, edit removals: List<Removal>, fault: Fault) {
  from self

  spec earlier = old removals
  claim earlier.is_prefix_of(removals)
    and @are_at(removals[earlier.size..], @positions_of(fault, @faults.size))

  for at, found in @faults {
    if found == fault {
      removals.push(Removal { pack: @carton.items[at].entry, fault })
    }
  }
}
