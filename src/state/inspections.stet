// The lab's inspection of a returned pair. This and an acceptance, in holds.stet, are the only ways
// in which a remake changes once it's saved.
part of state

// Records the lab's measurements of the pair that this remake replaced, and corrects who pays.
pub fn State.inspect(
  edit self,
  viewer: Viewer,
  number: JobNumber,
  sequence: Sequence,
  measured: Lenses,
  now: Moment,
) -> Remake {
  // Only the lab inspects (NOTES.md, rule 7).
  claim succeeds == (viewer.is_lab and (old self).may_inspect(number, sequence))
  claim if fails { identical(self, old self) }
  claim if succeeds {
    @remakes.row((number, sequence)) == result
      and @remakes.differs_only_at(old @remakes, (number, sequence))
      and result.review?.inspections.last() == (Inspection { inspected_at: now, measured })
  }

  spec old_use = (old self).use_to_restore(number, sequence)

  // The finding is for the pair that came back, at the remake's prices, and with the use that it
  // gave back or else today's allowance. It becomes the decision, unless it costs more than the
  // shop agreed.
  claim if succeeds {
    (old @remakes).row((number, sequence)) is some(earlier)
      and earlier.review is some(was)
      and (old self).pair(number, sequence - 1) is some(replaced)
      and result.follows(
        earlier,
        old_use else now,
        decision.revise(
          earlier.decision,
          replaced,
          Submission { measured, specification: earlier.pair.specification },
          was.prices,
          old_use is not none or (old self).has_room(earlier.shop, time.date(now)),
        ),
      )
  }

  claim if succeeds { @has_tracked_use(old self, number, sequence, result) }

  if not viewer.is_lab { fail error.forbidden("Only the lab can inspect a pair.") }
  remake = error.found(@remakes.get((number, sequence)))
  returned = @pair(number, sequence - 1) else panic("a remake replaces a pair of its job")
  has_one_left = @balance(viewer, remake.shop, time.date(now)).remaining > 0
  restorable = @restorable_use(remake.shop, number, sequence)
  offered_use = restorable else if has_one_left { some(now) } else { none }
  inspected = remake.inspected(returned, Inspection { inspected_at: now, measured }, offered_use)
  @remakes.put((number, sequence), inspected)
  @track_use(number, sequence, remake, inspected)
  inspected
}

// Whether there's such a remake, and it's open and has had fewer than five inspections. The routes
// never save one without its shop or the lab's terms.
spec fn State.may_inspect(self, number: Int, sequence: Int) -> Bool {
  @remakes.row((number, sequence)) is some(remake)
    and remake.review is some(opened)
    and opened.inspections.size < 5
    and @shops.row(remake.shop) is not none
    and @terms is not none
}

// Whether this is what `earlier` becomes when an inspection leads to `finding`. If that gives it a
// use, it's dated `use_date`.
spec fn Remake.follows(self, earlier: Remake, use_date: Moment, finding: Decision) -> Bool {
  is_too_dear = earlier.review?.max_price is some(most) and finding.price > most
  @decision == (if is_too_dear { earlier.decision } else { finding })
    and @review?.proposed == (if is_too_dear { some(finding) } else { none })
    and if @decision.outcome == :allowance {
      @current_use_date() == (earlier.current_use_date() else use_date)
    }
}

// `offered_use` is the date of the use that it may have if it needs one.
fn Remake.inspected(self, returned: Pair, inspection: Inspection, offered_use: Moment?) -> Remake {
  var next =
    @review else fail error.conflict("That remake is from before inspections.", code: "closed")
  if next.inspections.size >= max_inspections {
    fail error.conflict("The remake has too many inspections.", code: "too_many_inspections")
  }

  found = Submission { measured: inspection.measured, specification: @pair.specification }
  revised = decision.revise(@decision, returned, found, next.prices, offered_use is not none)
  next.inspections.push(inspection)
  if next.max_price is some(most) and revised.price > most {
    next.proposed = revised
    return Remake { ..self, review: next }
  }

  next.proposed = none
  if revised.outcome == :allowance and @decision.outcome != :allowance {
    next.used_at = offered_use
  }

  Remake { ..self, decision: revised, review: next }
}
