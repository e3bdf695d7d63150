// Uses of the allowance that an inspection gave back. The `given_back` table keeps the date of
// each, so that if the lab corrects that inspection, the use is restored as it was, whatever the
// shop has left by then. Once the shop takes a new use, which may be in their place, its dates are
// forgotten. Only this file changes that table.
part of state

// The date of the use that this remake gave back, if it can still have that again.
fn State.restorable_use(self, shop: Str, number: Int, sequence: Int) -> Moment? {
  @given_back.get((shop, number, sequence))
}

// Keeps `given_back` up to date, when an inspection turns `earlier` into `later`.
fn State.track_use(edit self, number: Int, sequence: Int, earlier: Remake, later: Remake) {
  key = (earlier.shop, number, sequence)
  match (earlier.current_use_date(), later.current_use_date()) {
    // It gave its use back.
    (some(used_at), none) => @given_back.put(key, used_at)

    // It had its old use restored, which leaves the shop's others as they are.
    (none, some(_)) if @given_back.has(key) => @given_back.remove(key)

    // It took a new use.
    (none, some(_)) => @forget_given_back(earlier.shop)

    // It kept its use, or still has none.
    (some(_), some(_)) | (none, none) => {}
  }
}

// A shop that takes a new use, by a new remake or an inspection, can no longer have those that it
// gave back.
fn State.forget_given_back(edit self, shop: Str) { _ = @given_back.remove_range(:under(shop)) }

// ## For the claims on `inspect` and `add_remake`
// These call none of the code above, so that one slip can't change both.

// The date of the use that this remake gave back, if it can still have that again.
spec fn State.use_to_restore(self, number: Int, sequence: Int) -> Moment? {
  remake = @remakes.row((number, sequence)) else return none
  @given_back.row((remake.shop, number, sequence))
}

// Whether `given_back` is right, now that an inspection has turned this remake of `before` into
// `later`. A use that's given back can be restored until it is, or until its shop takes a new one.
spec fn State.has_tracked_use(
  self,
  before: State,
  number: Int,
  sequence: Int,
  later: Remake,
) -> Bool {
  earlier = before.remakes.row((number, sequence)) else return false
  if (earlier.current_use_date() is none) == (later.current_use_date() is none) {
    identical(@given_back, before.given_back)
  } else if earlier.current_use_date() is none and before.use_to_restore(number, sequence) is none {
    @has_forgotten(before, earlier.shop)
  } else {
    @use_to_restore(number, sequence) == earlier.current_use_date()
      and @given_back.differs_only_at(before.given_back, (earlier.shop, number, sequence))
  }
}

// Whether that shop has none left to restore, and every other has those that it had in `earlier`.
spec fn State.has_forgotten(self, earlier: State, shop: Str) -> Bool {
  every key: (Text, Int, Int) {
    @given_back.row(key) == if key.0 == shop { none } else { earlier.given_back.row(key) }
  }
}
