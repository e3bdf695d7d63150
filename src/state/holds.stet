// Held remakes: what a hold stops, and how the shop's acceptance ends it.
part of state

// The lowest sequence among this job's remakes that are held.
fn State.first_held(self, number: Int) -> Int? {
  claim if result is some(first) { @is_held(number, first) }
  claim every sequence: Int {
    if @is_held(number, sequence) { result is some(first) and first <= sequence }
  }

  @remakes.all_with_key(it => it.held_in_job, number).keys().map(key => key.1).min()
}

fn State.is_on_hold(self, number: Int) -> Bool {
  // The rules and the code both call this.
  claim result == @has_held_remake(number)

  @first_held(number) is not none
}

spec fn State.has_held_remake(self, number: Int) -> Bool {
  any sequence: Int { @is_held(number, sequence) }
}

spec fn State.is_held(self, number: Int, sequence: Int) -> Bool {
  @remakes.row((number, sequence))?.review?.proposed is not none
}

// The first of this job's remakes that's held, if it comes before this one. It's worked out each
// time, so a hold changes no other remake (NOTES.md, rule 13).
pub fn State.waits_for(self, viewer: Viewer, number: JobNumber, sequence: Int) -> Int? {
  claim succeeds == @shows_job(viewer, number)
  claim if succeeds and result is some(first) { first < sequence and @is_held(number, first) }
  claim if succeeds {
    every earlier: Int {
      if earlier < sequence and @is_held(number, earlier) {
        result is some(first) and first <= earlier
      }
    }
  }

  _ = @job(viewer, number)
  first = try @first_held(number)
  if first < sequence { first } else { none }
}

// The shop agrees to what a held remake's inspection proposed, if that's no more than `max_price`.
pub fn State.accept(
  edit self,
  viewer: Viewer,
  number: JobNumber,
  sequence: Sequence,
  max_price: MaxPrice,
) -> Remake {
  claim succeeds
    == ((old @remakes).row((number, sequence)) is some(earlier)
      and (old self).shows_job(viewer, number)
      and earlier.shop == viewer.id
      and earlier.review?.proposed is some(proposed)
      and proposed.price <= max_price)

  claim if (old self).accepted(viewer, number, sequence, max_price) fails expected {
    fails failure and identical(failure, expected)
  }

  claim if fails { identical(self, old self) }
  claim if succeeds {
    @remakes.row((number, sequence)) == result
      and @remakes.differs_only_at(old @remakes, (number, sequence))
      and result.decision == (old @remakes).row((number, sequence))?.review?.proposed
      and result.review?.max_price == max_price
      and result.status() != :held
  }

  accepted = @accepted(viewer, number, sequence, max_price)
  @remakes.put((number, sequence), accepted)
  accepted
}

// The remake as it would be once it's accepted.
fn State.accepted(
  self,
  viewer: Viewer,
  number: JobNumber,
  sequence: Sequence,
  max_price: MaxPrice,
) -> Remake {
  _ = @job(viewer, number)
  remake = error.found(@remakes.get((number, sequence)))
  if remake.shop != viewer.id {
    fail error.forbidden("Only the job's shop can accept a price.")
  }

  if remake.review is some(held) and held.proposed is some(proposed) {
    check_price(proposed, max_price)
    return Remake {
      ..remake,
      decision: proposed,
      review: Review { ..held, max_price, proposed: none },
    }
  }

  fail error.conflict("That remake isn't held.", code: "not_held")
}
