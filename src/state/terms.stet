// The lab's terms: its prices, tolerances, allowance and deadline.
part of state

// Prices have no default, so that no shop is charged one that the lab didn't choose.
pub data Terms is Json {
  prices: PriceList,
  tolerances: Tolerances = tolerances.usual,
  allowance: Policy = allowance.usual,
  deadline: Deadline = 0,
}

// The terms that the lab sends. Each is whole or left out, and never null.
pub data TermsChange {
  prices: PriceList?,
  tolerances: Tolerances?,
  allowance: Policy?,
  deadline: Deadline?,
}

pub TermsChange is Json { null_is_none = false }

pub fn State.current_terms(self) -> Terms {
  @terms else fail error.conflict("The lab hasn't set its terms yet.", code: "no_terms")
}

// What's left out stays as it was (NOTES.md, rule 8). In the first terms, it takes its default.
pub fn State.change_terms(edit self, sent: TermsChange) {
  claim succeeds == (old @terms is not none or sent.prices is not none)
  claim if old @terms is some(earlier) {
    @terms?.prices == (sent.prices else earlier.prices)
      and @terms?.tolerances == (sent.tolerances else earlier.tolerances)
      and @terms?.allowance == (sent.allowance else earlier.allowance)
      and @terms?.deadline == (sent.deadline else earlier.deadline)
  }

  var terms = @terms else Terms { prices: error.check_field("prices", sent.prices, "is needed") }
  if sent.prices is some(prices) { terms.prices = prices }
  if sent.tolerances is some(limits) { terms.tolerances = limits }
  if sent.allowance is some(policy) { terms.allowance = policy }
  if sent.deadline is some(days) { terms.deadline = days }
  @terms = terms
}
