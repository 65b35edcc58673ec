// Whether what one label describes is fit to send to a customer.
import time
import ./customers { Days }
import ./label { Label }
import ./recalls { Recalls }

pub table Fault | word: Str     | severity: Int {
  short_dated   | "short-dated" | 1
  expired       | "expired"     | 2
  recalled      | "recalled"    | 3
}

pub spec fn spelling(fault: Fault) -> Str {
  match fault {
    :recalled => "recalled"
    :expired => "expired"
    :short_dated => "short-dated"
  }
}

// All that a label is judged by, in one scan.
pub data Criteria { recalls: read Recalls, today: time.Date, min_shelf_life: Days }

pub spec fn Criteria.is_fit(self, label: Label) -> Bool {
  not @recalls.covers(label) and label.expiry.day_number() >= @today.day_number() + @min_shelf_life
}

// A label may have several faults.
pub spec fn Criteria.has_fault(self, label: Label, fault: Fault) -> Bool {
  match fault {
    :recalled => @recalls.covers(label)
    :expired => label.expiry < @today
    :short_dated => label.expiry.day_number() < @today.day_number() + @min_shelf_life
  }
}

pub fn Criteria.fault_of(self, label: Label) -> Fault? {
  claim (result is none) == @is_fit(label)
  claim (result == :recalled) == @recalls.covers(label)
  claim (result == :expired) == (@has_fault(label, :expired) and not @has_fault(label, :recalled))

  // Whatever the customer will accept, nothing that has expired is passed.
  claim if label.expiry < @today { result == :expired or result == :recalled }

  if @recalls.covers(label) { return :recalled }
  days_left = time.days_between(@today, label.expiry)
  if days_left < 0 { :expired } else if days_left < @min_shelf_life { :short_dated } else { none }
}

// A short-dated pack can go back on the shelf, so that fault must never hide a worse one.
pub fn worse(first: Fault?, second: Fault?) -> Fault? {
  claim (result is none) == (first is none and second is none)
  claim (result == :recalled) == (first == :recalled or second == :recalled)
  claim if result != :recalled {
    (result == :expired) == (first == :expired or second == :expired)
  }

  if (first?.severity else 0) >= (second?.severity else 0) { first } else { second }
}
