// What the tests in state/ share, and then the tests of data that older builds saved.
import ./products { Money }
import ./samples { faulty, lenses, prices, specification }

// ## Sample rows and states

const yesterday = Moment.epoch() - 24h
const today = time.date(Moment.epoch())
const pair = Pair { specification, tolerances: tolerances.usual }
const anns_job = Job { shop: "ann", ordered_on: today, pair }
const no_change = TermsChange { prices: none, tolerances: none, allowance: none, deadline: none }

// A change by this user. Only "lab" has the lab's role.
fn tx_for(user_id: Str, now: Moment = Moment.epoch()) -> Tx {
  saved_state.fake_tx(user_id, now, if user_id == "lab" { lab_role } else { 0 })
}

pub fn viewer_of(user_id: Str) -> Viewer { access.writer_for(tx_for(user_id)) }

fn remake(measured: Lenses, outcome: decision.Outcome, price: Money = 0) -> Remake {
  verdict = Decision { reason: :no_fault_found, outcome, price, faults: [], changes: [] }
  Remake {
    shop: "ann",
    submitted_at: Moment.epoch(),
    measured,
    pair,
    decision: verdict,
    review: Review { prices, max_price: none, first_decision: verdict },
  }
}

fn Remake.with_review(self, make_edit: fn(edit Review)) -> Remake {
  var edited = @review else panic("this remake isn't closed")
  make_edit(edit edited)
  Remake { ..self, review: edited }
}

// This remake with one more inspection, and with its decision as it was.
fn Remake.with_inspection(self, measured: Lenses) -> Remake {
  @with_review(it => it.inspections.push(Inspection { inspected_at: Moment.epoch(), measured }))
}

// This remake, once the lab has measured its pair and the decision has been changed to this.
fn overturned(
  earlier: Remake,
  found: Lenses,
  outcome: decision.Outcome,
  price: Money = 0,
) -> Remake {
  Remake {
    ..earlier.with_inspection(found),
    decision: Decision { ..earlier.decision, outcome, price },
  }
}

// Ann's ten jobs have earned her one free remake, and job 10 has had a lab error. Bo has job 20.
pub fn sample_state() -> State {
  var state = State { terms: Terms { prices } }
  for id in ["ann", "bo"] { state.add_shop(id, Shop { name: id }) }
  for number in 1..=10 { state.jobs.insert(number, anns_job) }
  state.jobs.insert(20, Job { ..anns_job, shop: "bo" })
  state.remakes.insert((10, 1), remake(faulty, :free))
  state
}

// The sample state, after job 1 has had this many remakes.
fn state_with_remakes(count: Int, made: Remake) -> State {
  var state = sample_state()
  for sequence in 1..=count { state.remakes.insert((1, sequence), made) }
  state
}

type SmallPage = Int where 1 <= it <= 4

// The job number and sequence of each remake in a shop's list, from its first page to its last.
fn listed_remakes(state: State, shop: Str, limit: SmallPage) -> List<(Int, Int)> {
  var keys = List<(Int, Int)>(), from = ""
  loop {
    page = state.remakes_of_shop(viewer_of(shop), shop, Wanted { from, limit })
    keys.append(page.items.map(((key, _)) => key))
    from = page.next else return keys
  }
}

// ## For the plain models

// One id begins with the other, which mustn't mix their counts.
table ModelShop | id: Str {
  ann           | "ann"
  anna          | "anna"
}

fn model_state(policy: Policy) -> State {
  var state = State { terms: Terms { prices, allowance: policy } }
  for shop in ModelShop.all { state.add_shop(shop.id, Shop { name: shop.id }) }
  state
}

// An order or a free remake, and the day of it.
data Event { shop: ModelShop, day: Int }

fn recent(events: [Event], shop: ModelShop, day: Int, policy: Policy) -> Int {
  events.count(event => event.shop == shop and day - event.day < policy.days)
}

// ## Data from older builds

test "a job that's already past the quota keeps its remakes, and gets no more" {
  count = each(25, 1_000)
  var state = state_with_remakes(count, remake(lenses, :allowance))
  viewer = viewer_of("ann")
  submission = Submission { measured: faulty, specification }
  expect state.quote(viewer, 1, count, submission, Moment.epoch()) fails error.Error {
    status: 409,
    code: "too_many_remakes",
    ..,
  }

  expect state.add_remake(viewer, 1, count, submission, Moment.epoch()) fails error.Error {
    status: 409,
    code: "too_many_remakes",
    ..,
  }

  page = state.remakes_of_job(viewer, 1, Wanted { from: "", limit: 200 })
  expect page.items.size == min(count, 200)
  expect listed_remakes(state, "ann", 4).count(((number, _)) => number == 1) == count
  expect state.balance(viewer, "ann", today).used == count
}

test "a remake from before inspections still counts, and can't be inspected" {
  var state = state_with_remakes(1, Remake { ..remake(lenses, :allowance), review: none })
  expect state.inspect(viewer_of("lab"), 1, 1, faulty, Moment.epoch()) fails error.Error {
    status: 409,
    code: "closed",
    ..,
  }

  expect state.accept(viewer_of("ann"), 1, 1, 60) fails error.Error { code: "not_held", .. }
  expect state.balance(viewer_of("ann"), "ann", today).used == 1
}

// The store reads a field that it didn't save as its default, so this leaves out the same fields.
test "a remake from before deadlines isn't late, still counts, and can be inspected" {
  var state = state_with_remakes(1, remake(lenses, :allowance))
  state.jobs.put(1, Job { ..anns_job, ordered_on: time.date(Moment.epoch() - 24h * 60) })
  expect state.current_terms().deadline == 0

  state.change_terms(TermsChange { ..no_change, deadline: 30 })
  expect state.balance(viewer_of("ann"), "ann", today).used == 1
  inspected = state.inspect(viewer_of("lab"), 1, 1, lenses, Moment.epoch())
  expect inspected.decision.outcome == :allowance and not inspected.decision.late
  expect state.balance(viewer_of("ann"), "ann", today).used == 1
}

test "a use that was given back before they were kept isn't restored" {
  use = Remake { ..remake(lenses, :allowance), submitted_at: yesterday }
  var state = state_with_remakes(1, overturned(use, faulty, :free))
  _ = state.remakes.update((1, 1), it => it.decision.reason = :lab_error)
  has_one_left = each(true, false)
  if not has_one_left { state.remove_job(2) }

  inspected = state.inspect(viewer_of("lab"), 1, 1, lenses, Moment.epoch())
  expect inspected.current_use_date() == if has_one_left { some(Moment.epoch()) } else { none }
  expect inspected.decision.price == if has_one_left { 0 } else { 60 }
}
