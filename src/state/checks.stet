// The check of each rule in rules.stet, in the same order. Each reads only the rows that changed.
part of state

// ## Jobs and terms

fn leaves_terms_shops_and_jobs(before: State, after: State) -> Bool {
  after.terms == before.terms
    and after.shops.all_changes(before.shops, (_, _, _) => false)
    and after.jobs.all_changes(before.jobs, (_, _, _) => false)
}

fn edits_no_job(before: State, after: State) -> Bool {
  after.jobs.all_changes(before.jobs, (_, old_job, new_job) => old_job is none or new_job is none)
}

// An order in the future would count for longer than it should.
fn dates_no_job_after(before: State, after: State, now: Moment) -> Bool {
  after.jobs.all_changes(before.jobs, (_, _, new) => {
    job = new else return true
    job.ordered_on <= time.date(now)
  })
}

fn adds_no_job_without_terms(before: State, after: State) -> Bool {
  before.terms is not none or after.jobs.all_changes(before.jobs, (_, _, new) => new is none)
}

fn removes_no_remade_job(before: State, after: State) -> Bool {
  after.jobs.all_changes(
    before.jobs,
    (number, _, _) => after.remakes.count_under(number) == 0 or after.jobs.has(number),
  )
}

fn remakes_leave_jobs_and_terms(before: State, after: State) -> Bool {
  after.remakes.all_changes(before.remakes, (_, _, _) => false)
    or (after.terms == before.terms and after.jobs.all_changes(before.jobs, (_, _, _) => false))
}

// ## Changes to a saved remake

fn keeps_histories(before: State, after: State) -> Bool {
  after.remakes.all_changes(before.remakes, (_, old_remake, new) => {
    earlier = old_remake else return true
    new is some(remake) and remake.keeps_history_of(earlier)
  })
}

// Whether this has all that `earlier` was submitted with, and begins with its inspections. A field
// that's added to either record is fixed too, unless it's listed here.
fn Remake.keeps_history_of(self, earlier: Remake) -> Bool {
  (was, now) = (earlier.review else return false, @review else return false)
  Review { max_price, inspections, proposed, used_at, .. } = now
  self == (Remake { ..earlier, decision: @decision, review: now })
    and now == (Review { ..was, max_price, inspections, proposed, used_at })
    and inspections.first_items(was.inspections.size) == was.inspections
}

fn only_inspects_or_accepts(before: State, after: State, tx: Tx) -> Bool {
  after.remakes.all_changes(before.remakes, (_, old_remake, new) => {
    earlier = old_remake else return true
    remake = new else return false
    (tx.role >= lab_role and remake.is_inspection_of(earlier, tx.now))
      or (tx.user_id == earlier.shop and remake.is_acceptance_of(earlier))
  })
}

fn Remake.is_inspection_of(self, earlier: Remake, inspected_at: Moment) -> Bool {
  (was, now) = (earlier.review else return false, @review else return false)
  now.inspections.size == was.inspections.size + 1
    and now.inspections.last()?.inspected_at == inspected_at
    and now.max_price == was.max_price
}

fn Remake.is_acceptance_of(self, earlier: Remake) -> Bool {
  (was, now) = (earlier.review else return false, @review else return false)
  was.proposed == @decision
    and now.max_price is not none
    and now == (Review { ..was, max_price: now.max_price, proposed: none })
}

fn edits_a_remake_alone(before: State, after: State) -> Bool {
  touches_at_most_one_remake(before, after)
    or after.remakes.all_old_rows(before.remakes, _ => false)
}

fn touches_at_most_one_remake(before: State, after: State) -> Bool {
  after.remakes.all_changes(before.remakes, (key, _, _) => {
    after.remakes.all_changes(before.remakes, (other, _, _) => other == key)
  })
}

// ## New remakes

// An inspection goes by a remake's prices and first decision, and one without them would escape it.
fn new_remakes_are_open(before: State, after: State) -> Bool {
  after.remakes.all_changes(before.remakes, (_, old_remake, new) => {
    if old_remake is not none { return true }
    remake = new else return true
    remake.review is some(opened)
      and opened.prices == before.terms?.prices
      and opened.first_decision == remake.decision
      and opened.status() == :uninspected
  })
}

fn new_remakes_are_of_own_job(before: State, after: State, user_id: Str) -> Bool {
  after.remakes.all_changes(before.remakes, ((number, sequence), old_remake, remake) => {
    if old_remake is not none { return true }
    after.jobs.get(number) is some(job)
      and remake?.shop == job.shop
      and job.shop == user_id
      and sequence > 0
      and before.pair(number, sequence - 1) is not none
  })
}

// Only the lab adds jobs, so this bounds what a shop can store.
fn new_remakes_fit_quota(before: State, after: State) -> Bool {
  after.remakes.all_changes(
    before.remakes,
    ((_, sequence), old_remake, _) => old_remake is not none or sequence <= 20,
  )
}

fn remakes_no_job_on_hold(before: State, after: State) -> Bool {
  after.remakes.all_changes(before.remakes, ((number, _), old_remake, _) => {
    old_remake is not none or not before.is_on_hold(number)
  })
}

// With wider ones, a lab error could pass as a good pair.
fn remakes_have_tolerances_in_force(before: State, after: State) -> Bool {
  in_force = before.terms?.tolerances
  after.remakes.all_new_values(before.remakes, made => made.pair.tolerances, new => new == in_force)
}

// ## Who pays

// The pair that came back, as the rules see it.
data Returned { product: Product, is_good: Bool }

// The pair that this remake replaced. Whether it's good goes by the latest measurements, whatever
// reason the decision gives. Only the rules call this, so they don't share a slip with `decide`.
fn State.returned_for(self, key: (Int, Int), remake: Remake) -> Returned? {
  (number, sequence) = key
  if sequence <= 0 { return none }
  Pair { specification: ordered, tolerances: limits } = try @pair(number, sequence - 1)
  faults = limits.deviations(ordered.lenses, remake.latest_measured())
  Returned { product: ordered.product, is_good: faults.is_empty() }
}

fn only_good_pairs_use_allowance(before: State, after: State) -> Bool {
  after.remakes.all_changes(before.remakes, (key, _, new) => {
    remake = new else return true
    remake.decision.outcome != :allowance or before.returned_for(key, remake)?.is_good == true
  })
}

// Otherwise a route could get around the allowance by calling a remake free, or by pricing it at 0.
// A held remake isn't made, so there it's the proposal that has to pay.
fn good_pairs_are_paid_for(before: State, after: State) -> Bool {
  after.remakes.all_changes(before.remakes, (key, _, new) => {
    remake = new else return true
    Decision { outcome, price, .. } = remake.latest_decision()
    outcome == :allowance
      or (outcome == :price
        and price == remake.review?.prices.price_of(remake.pair.specification.product))
      or before.returned_for(key, remake)?.is_good == false
  })
}

fn lab_errors_cost_the_difference(before: State, after: State) -> Bool {
  after.remakes.all_changes(before.remakes, (key, _, new) => {
    remake = new else return true
    returned = before.returned_for(key, remake) else return false
    if returned.is_good { return true }

    prices = remake.review?.prices else return false
    extra = prices.price_of(remake.pair.specification.product) - prices.price_of(returned.product)
    remake.decision.price == max(extra, 0)
  })
}

fn remakes_are_paid_for_once(before: State, after: State) -> Bool {
  after.remakes.all_changes(before.remakes, (_, _, new) => {
    remake = new else return true
    remake.decision.outcome == :price or remake.decision.price == 0
  })
}

fn remakes_fit_max_price(before: State, after: State) -> Bool {
  after.remakes.all_changes(before.remakes, (_, _, new) => {
    remake = new else return true
    most = remake.review?.max_price else return true
    remake.decision.price <= most
  })
}

// ## The allowance

// A use that a remake already had, or gave back, takes no more if it keeps its date.
fn takes_no_new_use(before: State, after: State) -> Bool {
  after.remakes.all_changes(before.remakes, ((number, sequence), old_remake, new) => {
    remake = new else return true
    used_at = remake.current_use_date() else return true
    old_remake?.current_use_date() == used_at
      or before.given_back.get((remake.shop, number, sequence)) == used_at
  })
}

fn takes_one_earned_use(before: State, after: State, now: Moment) -> Bool {
  touches_at_most_one_remake(before, after)
    and after.remakes.all_changes(before.remakes, (_, _, new) => {
      new is some(remake)
        and remake.current_use_date() == now
        and before.has_room(remake.shop, time.date(now))
    })
}

fn gives_back_only_real_uses(before: State, after: State) -> Bool {
  after.given_back.all_changes(before.given_back, ((shop, number, sequence), _, new) => {
    used_at = new else return true
    before.remakes.get((number, sequence)) is some(earlier)
      and earlier.shop == shop
      and earlier.current_use_date() == used_at
  })
}

fn leaves_no_use_to_restore(before: State, after: State) -> Bool {
  after.remakes.all_changes(before.remakes, (_, _, new) => {
    new is some(remake) and after.given_back.count_under(remake.shop) == 0
  })
}

// ## Late remakes

// Otherwise a route could spend allowance on an old job by calling its remake in time, or charge
// for a new one by calling it late.
fn new_remakes_follow_deadline(before: State, after: State, now: Moment) -> Bool {
  after.remakes.all_changes(before.remakes, ((number, _), old_remake, new) => {
    old_remake is not none or new?.decision.late == before.is_past_deadline(number, time.date(now))
  })
}

fn keeps_lateness(before: State, after: State) -> Bool {
  after.remakes.all_changes(before.remakes, (_, old_remake, new) => {
    was_late = old_remake?.decision.late else return true
    new is some(remake)
      and remake.decision.late == was_late
      and remake.latest_decision().late == was_late
  })
}

fn late_remakes_use_no_allowance(before: State, after: State) -> Bool {
  after.remakes.all_changes(before.remakes, (_, _, new) => {
    remake = new else return true
    not (remake.decision.late and remake.decision.outcome == :allowance)
  })
}
