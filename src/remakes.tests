import ./decision { Pair }
import ./samples { lenses, specification }
import ./state { sample_state, viewer_of }

test "a remake from before inspections is closed, and its decision is its first" {
  used = Decision {
    reason: :no_fault_found,
    outcome: :allowance,
    price: 0,
    faults: [],
    changes: [],
  }

  saved = Remake {
    shop: "ann",
    submitted_at: Moment.epoch(),
    measured: lenses,
    pair: Pair { specification, tolerances: tolerances.usual },
    decision: used,
  }

  shown = remake_response(sample_state(), viewer_of("ann"), 1, 1, saved)
  expect shown.status == :closed and shown.inspections.is_empty()
  expect shown.decision == used and shown.first_decision == used
}
