import ./optics { Lens }
import ./products { Product }
import ./samples { coated, faulty, lens, lenses, prices, product, specification, stronger }

const returned = Pair { specification, tolerances: tolerances.usual }

fn verdict(
  measured: Lenses,
  wanted: Lenses,
  new_product: Product,
  has_allowance: Bool,
) -> (Reason, Outcome, Money) {
  submission = Submission {
    measured,
    specification: Specification { lenses: wanted, product: new_product },
  }

  decision = decide(returned, submission, prices, has_allowance, is_late: false)
  (decision.reason, decision.outcome, decision.price)
}

test "a lab error is free, even if the prescription has changed too" {
  expect verdict(faulty, each(lenses, stronger), product, each(true, false))
    == (:lab_error, :free, 0)
}

test "a changed prescription uses the allowance, or else costs a new pair" {
  expect verdict(lenses, stronger, product, true) == (:changed_prescription, :allowance, 0)
  expect verdict(lenses, stronger, product, false) == (:changed_prescription, :price, 60)
}

test "a good pair that's ordered again is paid for in the same way" {
  nearly = Lenses { ..lenses, left: Lens { ..lens, axis: 1 } }
  expect verdict(nearly, nearly, product, true) == (:no_fault_found, :allowance, 0)
  expect verdict(lenses, lenses, product, false) == (:no_fault_found, :price, 60)
}

test "an upgrade of a good pair costs a new pair, and never uses the allowance" {
  expect verdict(lenses, each(lenses, stronger), coated, each(true, false))
    == (:upgrade, :price, 90.50)
}

test "an upgrade after a lab error costs only the difference" {
  expect verdict(faulty, lenses, coated, each(true, false)) == (:lab_error, :price, 30.50)
}

test "a cheaper product, or another at the same price, is no upgrade and earns no refund" {
  cheaper = Product { ..product, material: :standard }
  expect verdict(faulty, lenses, cheaper, true) == (:lab_error, :free, 0)
  expect verdict(lenses, stronger, cheaper, false) == (:changed_prescription, :price, 45)

  flat = PriceList { ..prices, anti_reflective: 0 }
  submission = Submission {
    measured: faulty,
    specification: Specification { lenses, product: coated },
  }

  expect decide(returned, submission, flat, true, is_late: false).outcome == :free
}

test "measurements are compared with the old order, and not with the new one" {
  submission = Submission {
    measured: Lenses { ..lenses, left: Lens { ..lens, axis: 10 } },
    specification: Specification { lenses: stronger, product },
  }

  decision = decide(returned, submission, prices, true, is_late: false)
  expect decision.faults == [Deviation { eye: :left, property: :axis }]
  expect decision.changes == [Deviation { eye: :right, property: :sphere }]
}

// ## After an inspection

// The first decision is made from `reported`, and then the lab measures `found`.
fn revised(
  reported: Lenses,
  found: Lenses,
  new_product: Product,
  had_allowance: Bool,
  has_allowance: Bool,
) -> (Reason, Outcome, Money) {
  submission = Submission {
    measured: reported,
    specification: Specification { lenses, product: new_product },
  }

  first = decide(returned, submission, prices, had_allowance, is_late: false)
  inspected = Submission { ..submission, measured: found }
  decision = revise(first, returned, inspected, prices, has_allowance)
  expect decision.faults == tolerances.usual.deviations(lenses, found)
  (decision.reason, decision.outcome, decision.price)
}

test "an inspection that agrees changes only the faults, whatever allowance is left now" {
  has_allowance = each(true, false)
  expect revised(faulty, stronger, product, true, has_allowance) == (:lab_error, :free, 0)
  expect revised(lenses, lenses, product, true, has_allowance) == (:no_fault_found, :allowance, 0)
  expect revised(lenses, lenses, product, false, has_allowance) == (:no_fault_found, :price, 60)
}

test "a good pair that's found faulty is free, or costs the difference" {
  (had, has) = (each(true, false), each(true, false))
  expect revised(lenses, faulty, product, had, has) == (:lab_error, :free, 0)
  expect revised(lenses, faulty, coated, had, has) == (:lab_error, :price, 30.50)
}

test "a lab error that's found good uses the allowance that's left now, or costs a new pair" {
  had = each(true, false)
  expect revised(faulty, lenses, product, had, true) == (:no_fault_found, :allowance, 0)
  expect revised(faulty, lenses, product, had, false) == (:no_fault_found, :price, 60)
  expect revised(faulty, lenses, coated, had, true) == (:upgrade, :price, 90.50)
}
