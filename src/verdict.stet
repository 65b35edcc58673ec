// Decides whether a scanned carton ships, is held, or has to be opened.
import time
import ./barcode { Unreadable }
import ./fitness { Criteria, Fault, worse }
import ./label { Id, Label }
import ./opening { Opening }
import ./stock { Carton, Entry, Stock }

pub type HoldReason =
  | bad_request
  | records_unavailable
  | unknown_customer
  | unreadable(Unreadable)
  | not_in_stock
  | wrong_batch
  | wrong_expiry
  | unfit(Fault)          // the scanned label itself
  | inside_case(Id)       // the record has it sealed in this case
  | contents_unknown(Id)  // what's recorded in this case isn't as many items as it holds

pub type Verdict = ship | hold(HoldReason) | open(Opening)

// The record has this very label, on something that's inside no case.
spec fn matches_record(stock: Stock, scanned: Label) -> Bool {
  stock.entry(scanned.id) is some(entry) and entry.label == scanned and entry.inside is none
}

spec fn is_fully_recorded(carton: Carton) -> Bool {
  every item in carton.items { item.recorded_inside == item.entry.holds }
}

spec fn is_all_fit(carton: Carton, criteria: Criteria) -> Bool {
  every item in carton.items { criteria.is_fit(item.entry.label) }
}

// Whether the item at `position` is unfit, or is inside a case that is.
spec fn is_affected(carton: Carton, position: Int, criteria: Criteria) -> Bool {
  decreases position

  item = carton.items.get(position) else return false
  not criteria.is_fit(item.entry.label)
    or (position > 0 and is_affected(carton, item.parent, criteria))
}

// Whether the item at `position` has this fault, or is inside a case that has.
spec fn suffers(carton: Carton, position: Int, criteria: Criteria, fault: Fault) -> Bool {
  decreases position

  item = carton.items.get(position) else return false
  criteria.has_fault(item.entry.label, fault)
    or (position > 0 and suffers(carton, item.parent, criteria, fault))
}

// What an affected item is listed as.
spec fn worst_fault(carton: Carton, position: Int, criteria: Criteria) -> Fault {
  if suffers(carton, position, criteria, :recalled) { return :recalled }
  if suffers(carton, position, criteria, :expired) { :expired } else { :short_dated }
}

// Each affected pack has the worst fault of its own and its cases', and nothing else has a fault.
spec fn are_pack_faults(faults: [Fault?], carton: Carton, criteria: Criteria) -> Bool {
  every at, fault in faults {
    carton.items.get(at) is some(item)
      and (fault is not none) == (item.entry.holds == 0 and is_affected(carton, at, criteria))
      and if fault is some(found) { found == worst_fault(carton, at, criteria) }
  }
}

// A short-dated pack can go back on the shelf, so one that's recalled or expired can't pass for it.
spec fn hides_nothing(faults: [Fault?], carton: Carton, criteria: Criteria) -> Bool {
  every at, item in carton.items {
    if faults.get(at) is some(some(fault)) {
      (if criteria.recalls.covers(item.entry.label) { fault is :recalled })
        and if item.entry.label.expiry < criteria.today { fault is not :short_dated }
    }
  }
}

pub fn judge(stock: Stock, scanned: Label, criteria: Criteria) -> Verdict {
  from stock

  spec carton = stock.carton_of(scanned.id)

  // A scan is held exactly when the record doesn't bear it out, or its own label is unfit.
  claim (result is not :hold(_))
    == (matches_record(stock, scanned)
      and criteria.is_fit(scanned)
      and carton is some(found)
      and is_fully_recorded(found))

  // Otherwise it ships exactly when all that's in it is fit.
  claim if result is not :hold(_) and carton is some(found) {
    (result is :ship) == is_all_fit(found, criteria)
  }

  // To open it is to remove each affected pack and no other, under its worst fault.
  claim if result is :open(opening) and carton is some(found) {
    opening.carton == found
      and are_pack_faults(opening.faults, found, criteria)
      and hides_nothing(opening.faults, found, criteria)
  }

  // A pack that's scanned by itself is held with its own fault, wherever the record has it.
  claim if stock.entry(scanned.id)?.label == scanned and criteria.fault_of(scanned) is some(fault) {
    result is :hold(:unfit(named)) and named == fault
  }

  entry = stock.entry(scanned.id) else return :hold(:not_in_stock)
  if scanned.batch != entry.label.batch { return :hold(:wrong_batch) }
  if scanned.expiry != entry.label.expiry { return :hold(:wrong_expiry) }

  // This comes before the test for a case, so that a packer can sort an opened one by scanning.
  if criteria.fault_of(scanned) is some(fault) { return :hold(:unfit(fault)) }
  if entry.inside is some(case_id) { return :hold(:inside_case(case_id)) }

  judge_contents(stock.carton_of(scanned.id) else panic("it has an entry"), criteria)
}

fn judge_contents(carton: Carton, criteria: Criteria) -> Verdict {
  from carton

  proved require criteria.is_fit(carton.items[0].entry.label)
  claim (result is not :hold(_)) == is_fully_recorded(carton)
  claim if result is not :hold(_) { (result is :ship) == is_all_fit(carton, criteria) }
  claim if result is :open(opening) {
    opening.carton == carton
      and are_pack_faults(opening.faults, carton, criteria)
      and hides_nothing(opening.faults, carton, criteria)
  }

  if carton.items.first_where(item => item.recorded_inside != item.entry.holds) is some(item) {
    return :hold(:contents_unknown(item.entry.label.id))
  }

  faults = pack_faults(carton, criteria)
  proof unfit_means_a_pack_to_remove(carton, criteria)
  if faults.all(fault => fault is none) { :ship } else { :open(Opening.new(carton, faults)) }
}

// A pack has to be removed if its own label is at fault, or that of any case around it.
fn pack_faults(carton: Carton, criteria: Criteria) -> List<Fault?> {
  claim result.size == carton.items.size and are_pack_faults(result, carton, criteria)
  claim hides_nothing(result, carton, criteria)

  var faults = List<Fault?>(), of_packs = List<Fault?>()
  for position, item in carton.items {
    invariant faults.size == position and of_packs.size == position
    invariant every at in 0..position {
      (faults[at] is not none) == is_affected(carton, at, criteria)
        and (faults[at] == :recalled) == suffers(carton, at, criteria, :recalled)
        and if faults[at] != :recalled {
          (faults[at] == :expired) == suffers(carton, at, criteria, :expired)
        }
    }

    inherited = if position == 0 { none } else { faults[item.parent] }
    fault = worse(criteria.fault_of(item.entry.label), inherited)
    faults.push(fault)
    of_packs.push(if item.entry.holds == 0 { fault } else { none })
  }

  of_packs
}

// ## Lemmas

spec fn has_affected_pack(carton: Carton, criteria: Criteria) -> Bool {
  any at, item in carton.items { item.entry.holds == 0 and is_affected(carton, at, criteria) }
}

proof fn unfit_means_a_pack_to_remove(carton: Carton, criteria: Criteria) {
  require is_fully_recorded(carton)
  claim is_all_fit(carton, criteria) == not has_affected_pack(carton, criteria)

  if carton.items.find_where(item => not criteria.is_fit(item.entry.label)) is some(unfit) {
    leads_to_a_pack(carton, unfit, criteria)
  } else {
    prove every at in 0..carton.items.size { not is_affected(carton, at, criteria) }
  }
}

// An affected case has something in it, which is affected too, and so on down to a pack.
proof fn leads_to_a_pack(carton: Carton, position: Int, criteria: Criteria) {
  require is_fully_recorded(carton),
    0 <= position < carton.items.size,
    is_affected(carton, position, criteria)
  claim has_affected_pack(carton, criteria)
  decreases carton.items.size - position

  if range_list(1, carton.items.size).first_where(at => carton.items[at].parent == position)
      is some(child) {
    leads_to_a_pack(carton, child, criteria)
  }
}

// `nesting` names the scanned carton, something that's in it, something that's in that, and so on.
// However long it is, the carton doesn't ship if the last is recalled or expired, or has less than
// the customer's minimum left, either today or on the delivery date.
pub proof fn nothing_unfit_ships_at_any_depth(
  stock: Stock,
  scanned: Label,
  criteria: Criteria,
  nesting: [Id],
  last: Entry,
) {
  require nesting.first() == scanned.id,
    stock.is_nested(nesting),
    stock.entry(nesting[nesting.size - 1]) == last
  claim if judge(stock, scanned, criteria) is :ship {
    not criteria.recalls.covers(last.label)
      and last.label.expiry >= criteria.today
      and time.days_between(criteria.today, last.label.expiry) >= criteria.min_shelf_life
  }

  claim if judge(stock, scanned, criteria) is :ship and criteria.delivery is some(date) {
    time.days_between(date, last.label.expiry) >= criteria.min_shelf_life
  }

  stock.nested_in_one_carton(nesting, nesting.size - 1)
}
