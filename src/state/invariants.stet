// What's true of every saved remake, which the proofs of some rules rest on. An inspection that
// agrees keeps the decision, and an acceptance takes the proposal as it stands, so those rules hold
// afterwards only because the decision and the proposal were right before. Nothing checks that as
// the server runs. This file proves that it's so at first, and rules.stet that each change keeps
// it.
//
// There are two conditions because they start from different data. Prices are known to be right
// from before there were inspections, and lateness from any build before there were deadlines. As
// one condition, the rules on lateness would be proved only from the older of those.
part of state

// ## Prices

// Each remake that isn't closed has the decision, and any proposal, that its measurements call for.
spec fn State.has_valid_prices(self) -> Bool {
  every key: (Int, Int) {
    if @remakes.row(key) is some(remake) and remake.review is some(opened) {
      key.1 > 0
        and @pair(key.0, key.1 - 1) is some(returned)
        and remake.is_settled(opened, returned)
    }
  }
}

spec fn Remake.is_settled(self, opened: Review, returned: Pair) -> Bool {
  whole = opened.prices.price_of(@pair.specification.product)
  difference = max(whole - opened.prices.price_of(returned.specification.product), 0)
  is_good = returned.accepts(@latest_measured())
  is_agreed = if opened.max_price is some(most) { @decision.price <= most }
  is_right = if @decision.reason == :lab_error {
    @decision.price == difference
      and @decision.outcome == (if difference > 0 { :price } else { :free })
  } else if @decision.outcome == :allowance {
    @decision.price == 0 and difference == 0
  } else {
    @decision.price == whole and @decision.outcome == :price
  }

  is_agreed and is_right and match opened.proposed {
    none => is_good == (@decision.reason != :lab_error)
    some(proposed) => is_good
      and @decision.reason == :lab_error
      and proposed.reason != :lab_error
      and proposed.outcome == :price
      and proposed.price == whole
  }
}

// That's so of a new server's data, and of data from before there were inspections.
pub proof fn first_prices_are_valid(earlier: State) {
  require every key: (Int, Int) { earlier.remakes.row(key)?.review is none }

  claim State {}.has_valid_prices() and earlier.has_valid_prices()
}

// ## Lateness

// Each proposal is as late as its remake's decision, and neither uses allowance if it's late.
spec fn State.has_valid_lateness(self) -> Bool {
  every key: (Int, Int) {
    if @remakes.row(key) is some(remake) {
      remake.latest_decision().late == remake.decision.late
        and if remake.decision.late {
          remake.decision.outcome != :allowance and remake.latest_decision().outcome != :allowance
        }
    }
  }
}

// That's so of a new server's data, and of data from before there were deadlines.
pub proof fn first_lateness_is_valid(earlier: State) {
  require every key: (Int, Int) {
    if earlier.remakes.row(key) is some(remake) {
      not remake.decision.late and not remake.latest_decision().late
    }
  }

  claim State {}.has_valid_lateness() and earlier.has_valid_lateness()
}
