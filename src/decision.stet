// Decides who pays for a remake.
import json { Json }
import ./optics { Lenses }
import ./products { Money, PriceList, Specification }
import ./tolerances { Deviation, Tolerances }

// A pair that the lab took on. It keeps the tolerances of that day, so that widening them later
// can't turn a lab error into the shop's cost.
pub data Pair { specification: Specification, tolerances: Tolerances }

// This isn't a Price, since a pair may cost the sum of several.
pub type MaxPrice = Money where it >= 0

// What a shop sends with a returned pair: its measurements, what to make in its place, and the most
// that it will pay.
pub data Submission { measured: Lenses, specification: Specification, max_price: MaxPrice? = none }

pub type Reason = lab_error | upgrade | changed_prescription | no_fault_found
pub type Outcome = free | allowance | price

pub data Decision is Json {
  reason: Reason,
  outcome: Outcome,
  price: Money,              // what the shop owes
  faults: List<Deviation>,   // how the returned pair differs from its order
  changes: List<Deviation>,  // how the new specification does
  late: Bool = false,        // whether the remake was submitted after its job's deadline
}

pub fn decide(
  returned: Pair,
  submission: Submission,
  prices: PriceList,
  has_allowance: Bool,
  is_late: Bool,
) -> Decision {
  spec is_good = returned.accepts(submission.measured)
  spec old_price = prices.price_of(returned.specification.product)
  spec new_price = prices.price_of(submission.specification.product)

  claim result.reason
    == if not is_good {
      :lab_error
    } else if new_price > old_price {
      :upgrade
    } else if not returned.accepts(submission.specification.lenses) {
      :changed_prescription
    } else {
      :no_fault_found
    }

  claim (result.outcome == :free) == (not is_good and new_price <= old_price)
  claim (result.outcome == :allowance)
    == (is_good and new_price <= old_price and has_allowance and not is_late)
  claim if result.outcome == :price {
    result.price == if is_good { new_price } else { new_price - old_price }
  }

  claim result.late == is_late

  // The lab acts on the eye and the property that each of these names.
  claim returned.is_report(result.faults, submission.measured)
  claim returned.is_report(result.changes, submission.specification.lenses)

  // The harms: paying for the lab's mistake, paying twice over, and paying more than for a new
  // order.
  claim if not is_good { result.outcome != :allowance }
  claim if not is_good and submission.specification.product == returned.specification.product {
    result.price == 0
  }

  claim if result.outcome != :price { result.price == 0 }
  claim 0 <= result.price <= new_price

  Pair { specification: ordered, tolerances: limits } = returned
  faults = limits.deviations(ordered.lenses, submission.measured)
  changes = limits.deviations(ordered.lenses, submission.specification.lenses)
  full_price = prices.price_of(submission.specification.product)
  extra = full_price - prices.price_of(ordered.product)
  is_upgrade = extra > 0

  reason = reason_for(not faults.is_empty(), is_upgrade, not changes.is_empty())
  outcome = outcome_for(reason, is_upgrade, has_allowance and not is_late)
  price: Money = if outcome != :price {
    0
  } else if reason == :lab_error {
    extra
  } else {
    full_price
  }

  Decision { reason, outcome, price, faults, changes, late: is_late }
}

// The decision once the lab has measured the returned pair itself. `inspected` has the lab's
// measurements, `prices` are those that `present` was made at, and `has_allowance` is whether
// it can have a use now. The remake is late just if it was when it was submitted.
pub fn revise(
  present: Decision,
  returned: Pair,
  inspected: Submission,
  prices: PriceList,
  has_allowance: Bool,
) -> Decision {
  spec was_good = present.reason != :lab_error
  spec is_good = returned.accepts(inspected.measured)
  spec old_price = prices.price_of(returned.specification.product)
  spec new_price = prices.price_of(inspected.specification.product)

  claim returned.is_report(result.faults, inspected.measured)
  claim (result.reason != :lab_error) == is_good
  claim result.late == present.late
  claim if was_good == is_good { result == (Decision { ..present, faults: result.faults }) }
  claim if was_good != is_good {
    returned.is_report(result.changes, inspected.specification.lenses)
  }

  claim if was_good and not is_good {
    result.outcome == (if new_price > old_price { :price } else { :free })
      and result.price == max(new_price - old_price, 0)
  }

  claim if is_good and not was_good {
    if new_price <= old_price and has_allowance and not present.late {
      result.outcome == :allowance and result.price == 0
    } else {
      result.outcome == :price and result.price == new_price
    }
  }

  found = decide(returned, inspected, prices, has_allowance, present.late)
  if (found.reason == :lab_error) != (present.reason == :lab_error) { return found }
  Decision { ..present, faults: found.faults }
}

table reason_for(is_faulty: Bool, is_upgrade: Bool, is_changed: Bool) -> Reason {
  true  | _     | _     => :lab_error
  false | true  | _     => :upgrade
  false | false | true  => :changed_prescription
  false | false | false => :no_fault_found
}

// A lab error never needed allowance, so it costs the same when it's late (NOTES.md, rule 11).
table outcome_for(reason: Reason, is_upgrade: Bool, may_use_allowance: Bool) -> Outcome {
  _          | true  | _     => :price
  :lab_error | false | _     => :free
  _          | false | true  => :allowance
  _          | false | false => :price
}

// Whether these lenses are within tolerance of what this pair was meant to be.
pub spec fn Pair.accepts(self, lenses: Lenses) -> Bool {
  @tolerances.accepts_pair(@specification.lenses, lenses)
}

// Whether `report` lists just the ways in which they aren't.
spec fn Pair.is_report(self, report: [Deviation], lenses: Lenses) -> Bool {
  @tolerances.is_report(report, @specification.lenses, lenses)
}
