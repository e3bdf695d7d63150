// The only ways in which a remake changes once it's saved.
part of state

// Records the lab's measurements of the pair that this remake replaced, and corrects who pays.
pub fn State.inspect(
  edit self,
  viewer: Viewer,
  number: JobNumber,
  sequence: Sequence,
  measured: Lenses,
  now: Moment,
) -> Remake {
  if not viewer.is_lab { fail error.forbidden("Only the lab can inspect a pair.") }
  remake = error.found(@remakes.get((number, sequence)))
  returned = @pair(number, sequence - 1) else panic("a remake replaces a pair of its job")
  has_allowance = @balance(viewer, remake.shop, time.date(now)).remaining > 0
  inspected = remake.inspected(returned, Inspection { inspected_at: now, measured }, has_allowance)
  @remakes.put((number, sequence), inspected)
  inspected
}

fn Remake.inspected(self, returned: Pair, inspection: Inspection, has_allowance: Bool) -> Remake {
  var next =
    @review else fail error.conflict("That remake is from before inspections.", code: "closed")
  if next.inspections.size >= max_inspections {
    fail error.conflict("The remake has too many inspections.", code: "too_many_inspections")
  }

  found = Submission { measured: inspection.measured, specification: @pair.specification }
  revised = decision.revise(@decision, returned, found, next.prices, has_allowance)
  next.inspections.push(inspection)
  if next.max_price is some(most) and revised.price > most {
    next.proposed = revised
    return Remake { ..self, review: next }
  }

  next.proposed = none
  if revised.outcome == :allowance and @decision.outcome != :allowance {
    next.used_at = inspection.inspected_at
  }

  Remake { ..self, decision: revised, review: next }
}

// The shop agrees to what a held remake's inspection proposed, if that's no more than `max_price`.
pub fn State.accept(
  edit self,
  viewer: Viewer,
  number: JobNumber,
  sequence: Sequence,
  max_price: MaxPrice,
) -> Remake {
  accepted = @accepted(viewer, number, sequence, max_price)
  @remakes.put((number, sequence), accepted)
  accepted
}

// The remake as it would be once it's accepted.
fn State.accepted(
  self,
  viewer: Viewer,
  number: JobNumber,
  sequence: Sequence,
  max_price: MaxPrice,
) -> Remake {
  _ = @job(viewer, number)
  remake = error.found(@remakes.get((number, sequence)))
  if remake.shop != viewer.id {
    fail error.forbidden("Only the job's shop can accept a price.")
  }

  if remake.review is some(held) and held.proposed is some(proposed) {
    check_price(proposed, max_price)
    return Remake {
      ..remake,
      decision: proposed,
      review: Review { ..held, max_price, proposed: none },
    }
  }

  fail error.conflict("That remake isn't held.", code: "not_held")
}
