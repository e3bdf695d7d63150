// Uses of the allowance that an inspection gave back, and another may restore.
part of state

// The date of the use that this remake gave back, if it can still have that again.
spec fn State.use_to_restore(self, number: Int, sequence: Int) -> Moment? {
  remake = @remakes.row((number, sequence)) else return none
  @given_back.row((remake.shop, number, sequence))
}

// A shop that takes a new use can no longer have those that it gave back.
fn State.forget_given_back(edit self, shop: Str) { _ = @given_back.remove_range(:under(shop)) }

// Whether that shop has none left to restore, and every other has those that it had in `earlier`.
spec fn State.has_forgotten(self, earlier: State, shop: Str) -> Bool {
  every key: (Text, Int, Int) {
    @given_back.row(key) == if key.0 == shop { none } else { earlier.given_back.row(key) }
  }
}
