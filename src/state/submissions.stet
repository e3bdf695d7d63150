// A shop's request for a remake: the quote, and then saving it.
part of state

// This only bounds what one shop can store.
const max_remakes_per_job = 20

// Only a job's latest pair can come back, so that none is paid for twice.
fn State.returnable_pair(self, number: JobNumber, sequence: Sequence) -> Pair {
  pair = @pair(number, sequence)
    else fail error.conflict("The job has no such pair.", code: "unknown_pair")
  if @remakes.has((number, sequence + 1)) {
    fail error.conflict("That pair has already been remade.", code: "already_remade")
  }

  if sequence >= max_remakes_per_job {
    fail error.conflict("The job has too many remakes.", code: "too_many_remakes")
  }

  if @is_on_hold(number) {
    fail error.conflict("One of the job's remakes is held.", code: "on_hold")
  }

  pair
}

// Whether this is the latest pair of one of that shop's jobs, the job may have another remake and
// has none that's held, and the lab has set its terms.
spec fn State.may_return(self, shop: Str, number: Int, sequence: Int) -> Bool {
  @terms is not none
    and @shops.row(shop) is not none
    and @jobs.row(number)?.shop == shop
    and (sequence == 0 or @remakes.row((number, sequence)) is not none)
    and @remakes.row((number, sequence + 1)) is none
    and sequence < 20
    and not @has_held_remake(number)
}

// Whether a remake of this job would be late today. The rules and the claims ask this, and not
// `deadline.has_passed`, so that a slip there can't get past them.
fn State.is_past_deadline(self, number: Int, today: Date) -> Bool {
  @terms?.deadline is some(days)
    and days != 0
    and @jobs.get(number) is some(job)
    and job.ordered_on.day_number() + days < today.day_number()
}

// Whether the shop sent a `max_price`, and the decision's price is above it.
spec fn State.is_too_dear(
  self,
  shop: Str,
  number: JobNumber,
  replaces: Sequence,
  submission: Submission,
  now: Moment,
) -> Bool {
  submission.max_price is some(most)
    and @pair(number, replaces) is some(pair)
    and @terms is some(current)
    and decision.decide(
      pair,
      submission,
      current.prices,
      @has_room(shop, time.date(now)),
      @is_past_deadline(number, time.date(now)),
    ).price > most
}

// What a remake would cost if it were submitted now.
pub fn State.quote(
  self,
  viewer: Viewer,
  number: JobNumber,
  replaces: Sequence,
  submission: Submission,
  now: Moment,
) -> Decision {
  claim succeeds
    == (@may_return(viewer.id, number, replaces)
      and not @is_too_dear(viewer.id, number, replaces, submission, now))

  // It's the decision for the pair that came back, at today's prices, allowance and deadline.
  claim if succeeds {
    @pair(number, replaces) is some(pair)
      and @terms is some(current)
      and result == decision.decide(
        pair,
        submission,
        current.prices,
        @has_room(viewer.id, time.date(now)),
        @is_past_deadline(number, time.date(now)),
      )
  }

  Job { shop, ordered_on, .. } = @job(viewer, number)
  if shop != viewer.id {
    fail error.forbidden("Only the job's shop can ask for a remake.")
  }

  returned = @returnable_pair(number, replaces)
  today = time.date(now)
  has_allowance = @balance(viewer, shop, today).remaining > 0
  in_force = @current_terms()
  is_late = deadline.has_passed(in_force.deadline, ordered_on, today)
  quoted = decision.decide(returned, submission, in_force.prices, has_allowance, is_late)
  check_price(quoted, submission.max_price)
  quoted
}

// `b` is `a` with no deadline. A remake that's in time gets the same decision from both, or is
// refused by both (NOTES.md, rule 14). `inspect` claims to go by that decision, and by no deadline.
pub proof fn deadline_spares_remakes_in_time(
  a: State,
  b: State,
  viewer: Viewer,
  number: JobNumber,
  replaces: Sequence,
  submission: Submission,
  now: Moment,
) {
  require identical(a.shops, b.shops), identical(a.jobs, b.jobs), identical(a.remakes, b.remakes)
  require a.terms is some(current) and b.terms == (Terms { ..current, deadline: 0 })
  require not a.is_past_deadline(number, time.date(now))

  claim if a.quote(viewer, number, replaces, submission, now) returns one {
    not one.late and b.quote(viewer, number, replaces, submission, now) == one
  }

  claim if a.quote(viewer, number, replaces, submission, now) fails _ {
    b.quote(viewer, number, replaces, submission, now) fails _
  }
}

fn check_price(decided: Decision, max_price: MaxPrice?) {
  if max_price is some(most) and decided.price > most {
    fail error.conflict("The remake would cost {decided.price}.", code: "price_too_high")
  }
}

pub fn State.add_remake(
  edit self,
  viewer: Viewer,
  number: JobNumber,
  replaces: Sequence,
  submission: Submission,
  now: Moment,
) -> Remake {
  // A server that refused every remake would keep all the rules, so this says that it doesn't.
  claim succeeds
    == ((old self).may_return(viewer.id, number, replaces)
      and not (old self).is_too_dear(viewer.id, number, replaces, submission, now))

  claim if (old self).quote(viewer, number, replaces, submission, now) fails expected {
    fails failure and identical(failure, expected)
  }

  // What's saved is what a quote would have said.
  claim if succeeds {
    result.decision == (old self).quote(viewer, number, replaces, submission, now)
      and result.measured == submission.measured
      and result.pair.specification == submission.specification
      and result.review is some(opened)
      and opened.max_price == submission.max_price
      and @remakes.row((number, replaces + 1)) == result
      and @remakes.differs_only_at(old @remakes, (number, replaces + 1))
  }

  // A shop is never charged more than it said it would pay, and a refusal changes nothing
  // (NOTES.md, rule 9).
  claim if succeeds and submission.max_price is some(most) { result.decision.price <= most }
  claim if fails { identical(self, old self) }

  // Only a new use ends those that its shop gave back.
  claim if succeeds {
    if result.decision.outcome == :allowance {
      @has_forgotten(old self, viewer.id)
    } else {
      identical(@given_back, old @given_back)
    }
  }

  // No pair is remade twice, and no remake is an order (NOTES.md, rule 5 and rule 4).
  claim if (old @remakes).has((number, replaces + 1)) { fails }
  claim identical(@jobs, old @jobs) and identical(@terms, old @terms)

  quoted = @quote(viewer, number, replaces, submission, now)
  current = @current_terms()
  remake = Remake {
    shop: viewer.id,
    submitted_at: now,
    measured: submission.measured,
    pair: Pair { specification: submission.specification, tolerances: current.tolerances },
    decision: quoted,
    place: @unchecked_remake_walk(viewer.id).count() + 1,
    lab_place: @remakes.size() + 1,
    review: Review {
      prices: current.prices,
      max_price: submission.max_price,
      first_decision: quoted,
    },
  }

  @remakes.insert((number, replaces + 1), remake)
  if quoted.outcome == :allowance { @forget_given_back(viewer.id) }
  remake
}
