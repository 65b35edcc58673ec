// Whether what one label describes is fit to send to a customer.
import time
import ./customers { Days }
import ./label { Label }
import ./recalls { Recalls }

// The rows are in order, with the worst first.
pub table Fault | word: Str {
  recalled      | "recalled"
  expired       | "expired"
  short_dated   | "short-dated"
}

// A worse fault has a lower rank, and is listed sooner.
pub fn Fault.rank(self) -> Int { Int(self) }

pub spec fn spelling(fault: Fault) -> Str {
  match fault {
    :recalled => "recalled"
    :expired => "expired"
    :short_dated => "short-dated"
  }
}

// All that a label is judged by, in one scan.
pub data Criteria {
  recalls: read Recalls,
  today: time.Date,
  min_shelf_life: Days,
  delivery: time.Date? = none,
}

// Whether the label has the customer's minimum left today, and on the delivery date if there is
// one.
pub spec fn Criteria.lasts_long_enough(self, label: Label) -> Bool {
  last_good_day = label.expiry.day_number() - @min_shelf_life
  @today.day_number() <= last_good_day
    and if @delivery is some(date) { date.day_number() <= last_good_day }
}

pub spec fn Criteria.is_fit(self, label: Label) -> Bool {
  not @recalls.covers(label) and @lasts_long_enough(label)
}

// A label may have several faults.
pub spec fn Criteria.has_fault(self, label: Label, fault: Fault) -> Bool {
  match fault {
    :recalled => @recalls.covers(label)
    :expired => label.expiry < @today
    :short_dated => not @lasts_long_enough(label)
  }
}

pub fn Criteria.fault_of(self, label: Label) -> Fault? {
  claim (result is none) == @is_fit(label)
  claim (result == :recalled) == @recalls.covers(label)
  claim (result == :expired) == (@has_fault(label, :expired) and not @has_fault(label, :recalled))

  // Whatever the customer will accept, and whatever the delivery date, nothing that has expired is
  // passed.
  claim if label.expiry < @today { result == :expired or result == :recalled }

  if @recalls.covers(label) { return :recalled }
  if label.expiry < @today { return :expired }

  // The goods can't arrive before today, even if the order says that they're due sooner.
  arrival = if @delivery is some(date) and date > @today { date } else { @today }
  if time.days_between(arrival, label.expiry) < @min_shelf_life { :short_dated } else { none }
}

// A short-dated pack can go back on the shelf, so that fault must never hide a worse one.
pub fn worse(first: Fault?, second: Fault?) -> Fault? {
  claim (result is none) == (first is none and second is none)
  claim (result == :recalled) == (first == :recalled or second == :recalled)
  claim if result != :recalled {
    (result == :expired) == (first == :expired or second == :expired)
  }

  one = first else return second
  if second is some(other) and other.rank() < one.rank() { second } else { first }
}
