// What a remake keeps so that the lab can inspect the pair that came back, and correct who pays.
import json { Json }
import ./decision { Decision, MaxPrice }
import ./optics { Lenses }
import ./products { PriceList }

// The lab's measurements of the pair that came back.
pub data Inspection is Json { inspected_at: Moment, measured: Lenses }

pub const max_inspections = 5

pub type Inspections = List<Inspection> where it.size <= max_inspections

pub data Review {
  prices: PriceList,  // those in force when the remake was submitted
  max_price: MaxPrice?,
  first_decision: Decision,
  inspections: Inspections = [],  // oldest first
  proposed: Decision? = none,     // the decision that would cost more than `max_price`

  // The date of the use that an inspection last gave the remake, new or restored. Until then, a use
  // is dated by its submission. This stays once the use is given back, so to learn whether a remake
  // has a use, ask `Remake.current_use_date`.
  used_at: Moment? = none,
}

pub type Status = uninspected | inspected | held | closed
pub Status is Json

pub fn Review.status(self) -> Status {
  if @proposed is not none {
    :held
  } else if @inspections.is_empty() {
    :uninspected
  } else {
    :inspected
  }
}
