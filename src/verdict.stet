// Decides whether a scanned carton ships, is held, or has to be opened.
import ./barcode { Unreadable }
import ./fitness { Criteria, Fault, worse }
import ./label { Id, Label }
import ./stock { Carton, Entry, Stock }

pub type HoldReason =
  | bad_request
  | records_unavailable
  | unknown_customer
  | unreadable(Unreadable)
  | not_in_stock
  | wrong_batch
  | wrong_expiry
  | unfit(Fault)          // the scanned label itself
  | inside_case(Id)       // the record has it sealed in this case
  | contents_unknown(Id)  // what's recorded in this case isn't as many items as it holds

// A pack that has to come out of the carton.
pub data Removal { pack: read Entry, fault: Fault }

pub type Verdict = ship | hold(HoldReason) | open(List<Removal>)

pub fn judge(stock: Stock, scanned: Label, criteria: Criteria) -> Verdict {
  from stock

  entry = stock.entry(scanned.id) else return :hold(:not_in_stock)
  if scanned.batch != entry.label.batch { return :hold(:wrong_batch) }
  if scanned.expiry != entry.label.expiry { return :hold(:wrong_expiry) }

  // This comes before the test for a case, so that a packer can sort an opened one by scanning.
  if criteria.fault_of(scanned) is some(fault) { return :hold(:unfit(fault)) }
  if entry.inside is some(case_id) { return :hold(:inside_case(case_id)) }

  judge_contents(stock.carton_of(scanned.id) else panic("it has an entry"), criteria)
}

fn judge_contents(carton: Carton, criteria: Criteria) -> Verdict {
  from carton

  if carton.items.first_where(item => item.recorded_inside != item.entry.holds) is some(item) {
    return :hold(:contents_unknown(item.entry.label.id))
  }

  removals = packs_to_remove(carton, criteria)
  if removals.is_empty() { :ship } else { :open(removals) }
}

// A pack has to be removed if its own label is at fault, or that of any case around it.
fn packs_to_remove(carton: Carton, criteria: Criteria) -> List<Removal> {
  from carton

  var faults = List<Fault?>(), removals = List<Removal>()
  for position, item in carton.items {
    inherited = if position == 0 { none } else { faults[item.parent] }
    fault = worse(criteria.fault_of(item.entry.label), inherited)
    faults.push(fault)
    if item.entry.holds == 0 and fault is some(found) {
      removals.push(Removal { pack: item.entry, fault: found })
    }
  }

  removals
}
