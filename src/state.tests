import ./products { Money, Specification }
import ./samples { coated, faulty, lenses, prices, product, right_axis, specification }

// ## The rules
// These tests break each rule in `State.rules` on purpose. The routes never do, so nothing else
// would notice if a rule were weakened or removed.

const today = time.date(Moment.epoch())
const pair = Pair { specification, tolerances: tolerances.usual }
const anns_job = Job { shop: "ann", ordered_on: today, pair }
const no_change = TermsChange { prices: none, tolerances: none, allowance: none, deadline: none }

// A change by this user. Only "lab" has the lab's role.
fn tx_for(user_id: Str, now: Moment = Moment.epoch()) -> Tx {
  saved_state.fake_tx(user_id, now, if user_id == "lab" { lab_role } else { 0 })
}

pub fn viewer_of(user_id: Str) -> Viewer { access.writer_for(tx_for(user_id)) }

fn remake(measured: Lenses, outcome: decision.Outcome, price: Money = 0) -> Remake {
  verdict = Decision { reason: :no_fault_found, outcome, price, faults: [], changes: [] }
  Remake {
    shop: "ann",
    submitted_at: Moment.epoch(),
    measured,
    pair,
    decision: verdict,
    review: Review { prices, max_price: none, first_decision: verdict },
  }
}

fn Remake.with_review(self, make_edit: fn(edit Review)) -> Remake {
  var edited = @review else panic("this remake isn't closed")
  make_edit(edit edited)
  Remake { ..self, review: edited }
}

// Ann's ten jobs have earned her one free remake, and job 10 has had a lab error. Bo has job 20.
pub fn sample_state() -> State {
  var state = State { terms: Terms { prices } }
  for id in ["ann", "bo"] { state.add_shop(id, Shop { name: id }) }
  for number in 1..=10 { state.jobs.insert(number, anns_job) }
  state.jobs.insert(20, Job { ..anns_job, shop: "bo" })
  state.remakes.insert((10, 1), remake(faulty, :free))
  state
}

// Returns the name of the first rule that `user_id` would break by this edit.
fn broken_rule(user_id: Str, make_edit: fn(edit State), from: State = sample_state()) -> Text? {
  var after = copy from, tx = tx_for(user_id)
  make_edit(edit after)
  saved_state.run_rules(from, after, edit tx)
  tx.broken_rule.map(failure => "{failure.text()}")
}

// The same, for changing job 10's remake from `earlier` to `later`.
fn broken_rule_by_change(user_id: Str, earlier: Remake, later: Remake) -> Text? {
  var before = sample_state()
  before.remakes.put((10, 1), earlier)
  broken_rule(user_id, state => state.remakes.put((10, 1), later), from: before)
}

test "only the lab changes terms, shops and jobs" {
  user_id = each("lab", "ann")
  expected: Text? = if user_id == "lab" {
    none
  } else {
    "only the lab changes terms, shops and jobs"
  }

  cheaper = Terms { prices: PriceList { ..prices, bifocal: 1 } }
  expect broken_rule(user_id, state => state.terms = cheaper) == expected
  expect broken_rule(user_id, state => state.add_shop("cy", Shop { name: "cy" })) == expected
  expect broken_rule(user_id, state => state.jobs.insert(11, anns_job)) == expected
  expect broken_rule(user_id, state => state.jobs.remove(20)) == expected
  expect broken_rule(user_id, state => state.shops.remove("bo")) == expected
}

test "a job is never changed" {
  expect broken_rule("lab", state => state.jobs.put(1, Job { ..anns_job, shop: "bo" }))
    == "a job is never changed"
}

// This remake with one more inspection, and with its decision as it was.
fn Remake.with_inspection(self, measured: Lenses) -> Remake {
  @with_review(it => it.inspections.push(Inspection { inspected_at: Moment.epoch(), measured }))
}

test "a remake's history is never changed" {
  rule = "a remake's history is never changed"
  expect broken_rule("ann", state => state.remakes.put((10, 1), remake(lenses, :price))) == rule
  expect broken_rule("ann", state => state.remakes.remove((10, 1))) == rule

  once = remake(faulty, :free).with_inspection(faulty)
  twice = once.with_inspection(faulty)
  expect broken_rule_by_change("lab", once, twice) is none
  for later in [
    Remake { ..twice, measured: right_axis(6) },
    Remake {
      ..twice,
      pair: Pair { ..pair, specification: Specification { lenses, product: coated } },
    },
    Remake { ..twice, shop: "bo" },
    Remake { ..twice, submitted_at: Moment.epoch() - 1s },
    Remake { ..twice, review: none },
    twice.with_review(it => it.prices.bifocal = 1),
    twice.with_review(it => it.first_decision.price = 1),
    twice.with_review(it => it.inspections[0].measured = lenses),
    twice.with_review(it => it.inspections = []),
  ] {
    expect broken_rule_by_change("lab", once, later) == rule
  }

  expect broken_rule_by_change("lab", Remake { ..once, review: none }, once) == rule
}

test "only the lab's inspection or the shop's acceptance changes a remake" {
  rule = "only the lab's inspection or the shop's acceptance changes a remake"
  free = remake(faulty, :free)
  inspected = free.with_inspection(faulty)
  expect broken_rule_by_change("ann", free, inspected) == rule
  for later in [
    Remake { ..free, decision: Decision { ..free.decision, reason: :lab_error } },
    inspected.with_review(it => it.max_price = 60),
    inspected.with_review(it => it.inspections[0].inspected_at -= 1s),
  ] {
    expect broken_rule_by_change("lab", free, later) == rule
  }
}

test "a change to a remake changes no other" {
  free = remake(faulty, :free)
  before = state_with_remakes(1, free)
  expect broken_rule("lab", state => {
    for number in [1, 10] { state.remakes.put((number, 1), free.with_inspection(faulty)) }
  }, from: before) == "a change to a remake changes no other"
}

test "a remake replaces a pair of the shop's own job" {
  rule = "a remake replaces a pair of the shop's own job"
  free = remake(faulty, :free)
  expect broken_rule("ann", state => state.remakes.insert(each((1, 1), (10, 2)), free)) is none
  expect broken_rule("ann", state => state.remakes.insert(each((11, 1), (1, 0), (1, 2)), free))
    == rule
  expect broken_rule("bo", state => state.remakes.insert((1, 1), free)) == rule
  expect broken_rule("ann", state => state.remakes.insert((1, 1), Remake { ..free, shop: "bo" }))
    == rule
}

// The sample state, after job 1 has had this many remakes.
fn state_with_remakes(count: Int, made: Remake) -> State {
  var state = sample_state()
  for sequence in 1..=count { state.remakes.insert((1, sequence), made) }
  state
}

test "a job gets no remake after its 20th" {
  count = each(19, 20, 25)
  free = remake(faulty, :free)
  before = state_with_remakes(count, free)
  expect broken_rule("ann", state => state.remakes.insert((1, count + 1), free), from: before)
    == if count == 19 { none } else { "a job gets no remake after its 20th" }
}

test "a job that has a remake is never removed" {
  expect broken_rule("lab", state => state.jobs.remove(1)) is none
  expect broken_rule("lab", state => state.jobs.remove(10))
    == "a job that has a remake is never removed"
}

type SideEdit = nothing | add_job | remove_job | swap_job | change_terms

// The lab remakes a job of its own here, so that no other rule stops it.
test "a remake leaves the jobs and the terms as they were" {
  var before = sample_state()
  before.jobs.put(1, Job { ..anns_job, shop: "lab" })
  also = each(SideEdit.all)
  generous = Terms { prices, allowance: Policy { percent: 100, days: 90 } }
  broken = broken_rule("lab", state => {
    state.remakes.insert((1, 1), Remake { ..remake(faulty, :free), shop: "lab" })
    match also {
      :nothing => {}
      :add_job => state.jobs.insert(11, anns_job)
      :remove_job => state.jobs.remove(2)
      :change_terms => state.terms = generous

      // This leaves as many jobs as there were, but one more of them is Ann's.
      :swap_job => {
        state.jobs.remove(20)
        state.jobs.insert(11, anns_job)
      }
    }
  }, from: before)

  expect broken
    == if also == :nothing { none } else { "a remake leaves the jobs and the terms as they were" }
}

test "a lab error never uses allowance" {
  expect broken_rule("ann", state => state.remakes.insert((1, 1), remake(faulty, :allowance)))
    == "a lab error never uses allowance"
}

test "a shop uses no more allowance than it has earned" {
  rule = "a shop uses no more allowance than it has earned"
  use = remake(lenses, :allowance)
  expect broken_rule("ann", state => state.remakes.insert((1, 1), use)) is none
  expect broken_rule("ann", state => for job in 1..=2 { state.remakes.insert((job, 1), use) })
    == rule
  expect broken_rule("bo", state => state.remakes.insert((20, 1), Remake { ..use, shop: "bo" }))
    == rule
  backdated = Remake { ..use, submitted_at: Moment.epoch() - 24h }
  expect broken_rule("ann", state => state.remakes.insert((1, 1), backdated)) == rule
}

test "a good pair uses allowance or costs the full price" {
  (outcome, price, is_allowed): (decision.Outcome, Money, Bool) = each(
    (:price, 60, true),
    (:price, 59.99, false),
    (:price, 0, false),
    (:free, 0, false),
    (:free, 60, false),
  )

  made = remake(lenses, outcome, price)
  expect broken_rule("ann", state => state.remakes.insert((1, 1), made))
    == if is_allowed { none } else { "a good pair uses allowance or costs the full price" }
}

fn Remake.with_product(self, new_product: Product) -> Remake {
  Remake {
    ..self,
    pair: Pair { ..@pair, specification: Specification { lenses, product: new_product } },
  }
}

// These all give `no_fault_found` as the reason, so the rule has to go by the measurements.
test "a lab error costs just the difference to a dearer product" {
  cheaper = Product { ..product, material: :standard }
  (new_product, difference): (Product, Money) = each((product, 0), (coated, 30.50), (cheaper, 0))
  outcome: decision.Outcome = if difference == 0 { :free } else { :price }
  right = remake(faulty, outcome, difference).with_product(new_product)
  expect broken_rule("ann", state => state.remakes.insert((1, 1), right)) is none

  wrong_price = each(prices.price_of(new_product), difference + 0.01, difference - 0.01)
  wrong = remake(faulty, :price, wrong_price).with_product(new_product)
  expect broken_rule("ann", state => state.remakes.insert((1, 1), wrong))
    == "a lab error costs just the difference to a dearer product"
}

test "a remake that's free or uses allowance costs nothing" {
  rule = "a remake that's free or uses allowance costs nothing"
  expect broken_rule("ann", state => state.remakes.insert((1, 1), remake(lenses, :allowance)))
    is none
  price: Money = each(60, 0.01, -0.01)
  for made in [
    remake(lenses, :allowance, price),
    remake(faulty, :free, 30.50).with_product(coated),
  ] {
    expect broken_rule("ann", state => state.remakes.insert((1, 1), made)) == rule
  }
}

test "a job isn't dated in the future" {
  tomorrow = Job { ..anns_job, ordered_on: time.date(Moment.epoch() + 24h) }
  expect broken_rule("lab", state => state.jobs.insert(11, tomorrow))
    == "a job isn't dated in the future"
}

test "a job is entered only once the lab has terms" {
  expect broken_rule("lab", state => state.jobs.insert(1, anns_job), from: State {})
    == "a job is entered only once the lab has terms"
}

test "a remake has the tolerances in force, though a job may have others" {
  rule = "a remake has the tolerances in force"
  lax = Pair { specification, tolerances: Tolerances { ..tolerances.usual, axis: 90 } }
  expect broken_rule("lab", state => state.jobs.insert(11, Job { ..anns_job, pair: lax })) is none
  lax_remake = Remake { ..remake(faulty, :free), pair: lax }
  expect broken_rule("ann", state => state.remakes.insert((1, 1), lax_remake)) == rule
}

test "a new remake keeps its prices and its first decision" {
  free = remake(faulty, :free)
  inspection = Inspection { inspected_at: Moment.epoch(), measured: faulty }
  for made in [
    Remake { ..free, review: none },
    free.with_review(it => it.prices.bifocal = 1),
    free.with_review(it => it.first_decision.price = 1),
    free.with_review(it => it.inspections = [inspection]),
    free.with_review(it => it.proposed = free.decision),
  ] {
    expect broken_rule("ann", state => state.remakes.insert((1, 1), made))
      == "a new remake keeps its prices and its first decision"
  }
}

// Job 10's remake, once the lab has measured its pair and the decision has been changed to this.
fn overturned(
  earlier: Remake,
  found: Lenses,
  outcome: decision.Outcome,
  price: Money = 0,
) -> Remake {
  Remake {
    ..earlier.with_inspection(found),
    decision: Decision { ..earlier.decision, outcome, price },
  }
}

test "the rules on who pays go by the lab's latest measurements" {
  (free, use, paid) =
    (remake(faulty, :free), remake(lenses, :allowance), remake(lenses, :price, 60))
  expect broken_rule_by_change("lab", use, overturned(use, faulty, :free)) is none
  confirmed = use.with_inspection(lenses)
  expect broken_rule_by_change("lab", confirmed, confirmed.with_inspection(faulty))
    == "a lab error never uses allowance"
  expect broken_rule_by_change("lab", paid, paid.with_inspection(faulty))
    == "a lab error costs just the difference to a dearer product"
  expect broken_rule_by_change("lab", free, free.with_inspection(lenses))
    == "a good pair uses allowance or costs the full price"
}

test "an inspection uses only allowance that's left, and from its own date" {
  rule = "a shop uses no more allowance than it has earned"
  free = Remake { ..remake(faulty, :free), submitted_at: Moment.epoch() - 24h }
  backdated = overturned(free, lenses, :allowance)
  use = backdated.with_review(it => it.used_at = Moment.epoch())
  expect broken_rule_by_change("lab", free, use) is none
  expect broken_rule_by_change("lab", free, backdated) == rule

  var spent = state_with_remakes(1, remake(lenses, :allowance))
  spent.remakes.put((10, 1), free)
  expect broken_rule("lab", state => state.remakes.put((10, 1), use), from: spent) == rule

  // A use that's confirmed needs no room, but its date can't move.
  confirmed = use.with_inspection(lenses)
  expect broken_rule_by_change("lab", use, confirmed) is none
  expect broken_rule_by_change("lab", use, confirmed.with_review(it => it.used_at = none)) == rule
}

// Job 10's remake gave back a use from yesterday, which it can have again.
const yesterday = Moment.epoch() - 24h

fn state_with_use_given_back() -> State {
  var state = sample_state()
  state.given_back.put(("ann", 10, 1), yesterday)
  state
}

test "a use is restored with no room, but only to its own remake and with its own date" {
  rule = "a shop uses no more allowance than it has earned"
  free = remake(faulty, :free)
  var before = state_with_use_given_back()
  before.remakes.insert((1, 1), remake(lenses, :allowance))
  before.remakes.insert((2, 1), free)
  (number, used_at) = (each(10, 2), each(yesterday, yesterday - 1ms, Moment.epoch()))
  restored = overturned(free, lenses, :allowance).with_review(it => it.used_at = used_at)
  expect broken_rule("lab", state => state.remakes.put((number, 1), restored), from: before)
    == if number == 10 and used_at == yesterday { none } else { rule }
}

test "only a use that a remake had is given back" {
  (shop, number, used_at) = (each("ann", "bo"), each(1, 2, 10), each(Moment.epoch(), yesterday))
  is_right = shop == "ann" and number == 1 and used_at == Moment.epoch()
  before = state_with_remakes(1, remake(lenses, :allowance))
  expect broken_rule("lab", state => state.given_back.put((shop, number, 1), used_at), from: before)
    == if is_right { none } else { "only a use that a remake had is given back" }
}

test "a new use leaves its shop none to restore" {
  is_forgotten = each(true, false)
  before = state_with_use_given_back()
  expect broken_rule("ann", state => {
    state.remakes.insert((1, 1), remake(lenses, :allowance))
    if is_forgotten { state.forget_given_back("ann") }
  }, from: before) == if is_forgotten { none } else { "a new use leaves its shop none to restore" }
}

test "a remake costs no more than its max_price" {
  most: Money = each(59.99, 60)
  expected: Text? = if most == 60 { none } else { "a remake costs no more than its max_price" }
  made = remake(lenses, :price, 60).with_review(it => it.max_price = most)
  expect broken_rule("ann", state => state.remakes.insert((1, 1), made)) == expected

  free = remake(faulty, :free).with_review(it => it.max_price = most)
  expect broken_rule_by_change("lab", free, overturned(free, lenses, :price, 60)) == expected
}

// The shop said that its pair was faulty, and would pay nothing. The lab found that it was good.
fn held_remake() -> Remake {
  remake(faulty, :free).with_inspection(lenses).with_review(it => {
    it.max_price = 0
    it.proposed = remake(lenses, :price, 60).decision
  })
}

test "a job gets no remake while one of its remakes is held" {
  free = remake(faulty, :free)
  var before = state_with_remakes(2, free)
  before.remakes.put((1, each(1, 2)), held_remake())
  expect broken_rule("ann", state => state.remakes.insert((2, 1), free), from: before) is none
  expect broken_rule("ann", state => state.remakes.insert((1, 3), free), from: before)
    == "a job gets no remake while one of its remakes is held"
}

test "only its shop accepts a held remake, and only as it was proposed" {
  rule = "only the lab's inspection or the shop's acceptance changes a remake"
  held = held_remake()
  accepted = Remake { ..held, decision: held.latest_decision() }.with_review(it => {
    it.max_price = 60
    it.proposed = none
  })

  expect broken_rule_by_change("ann", held, accepted) is none
  expect broken_rule_by_change(each("lab", "bo"), held, accepted) == rule
  for later in [
    Remake { ..accepted, decision: held.decision },
    accepted.with_review(it => it.max_price = none),
    accepted.with_review(it => it.proposed = accepted.decision),
    accepted.with_inspection(faulty),
  ] {
    expect broken_rule_by_change("ann", held, later) == rule
  }

  expect broken_rule_by_change("ann", accepted, accepted.with_review(it => it.max_price = 70))
    == rule
  expect broken_rule_by_change("ann", held, accepted.with_review(it => it.max_price = 59.99))
    == "a remake costs no more than its max_price"
}

// This remake, as it would be if it had been submitted late.
fn Remake.as_late(self) -> Remake {
  Remake { ..self, decision: Decision { ..@decision, late: true } }.with_review(it => {
    it.first_decision.late = true
  })
}

// The sample state with that deadline, and with a job 11 that's `age` days old.
fn state_with_old_job(days: Deadline, age: Int) -> State {
  var state = sample_state()
  state.terms = Terms { prices, deadline: days }
  state.jobs.insert(11, Job { ..anns_job, ordered_on: time.date(Moment.epoch() - 24h * age) })
  state
}

test "a new remake is late just if its job's deadline has passed" {
  (days, age, is_late) = each((30, 30, false), (30, 31, true), (0, 31, false), (30, -31, false))
  paid = remake(lenses, :price, 60)
  (right, wrong) = if is_late { (paid.as_late(), paid) } else { (paid, paid.as_late()) }
  before = state_with_old_job(days, age)
  expect broken_rule("ann", state => state.remakes.insert((11, 1), right), from: before) is none
  expect broken_rule("ann", state => state.remakes.insert((11, 1), wrong), from: before)
    == "a new remake is late just if its job's deadline has passed"
}

test "whether a remake is late never changes" {
  rule = "whether a remake is late never changes"
  free = remake(faulty, :free)
  earlier = each(free, free.as_late())
  var inspected = earlier.with_inspection(faulty)
  expect broken_rule_by_change("lab", earlier, inspected) is none

  proposed = Decision { ..remake(lenses, :price, 60).decision, late: not earlier.decision.late }
  held = earlier.with_inspection(lenses).with_review(it => it.proposed = proposed)
  expect broken_rule_by_change("lab", earlier, held) == rule

  inspected.decision.late = not earlier.decision.late
  expect broken_rule_by_change("lab", earlier, inspected) == rule
}

test "a late remake never uses allowance" {
  rule = "a late remake never uses allowance"
  (before, use) = (state_with_old_job(30, 31), remake(lenses, :allowance).as_late())
  expect broken_rule("ann", state => state.remakes.insert((11, 1), use), from: before) == rule

  free = remake(faulty, :free).as_late()
  expect broken_rule_by_change("lab", free, overturned(free, lenses, :price, 60)) is none
  expect broken_rule_by_change("lab", free, overturned(free, lenses, :allowance)) == rule
}

// ## The allowance, against a plain model

// One id begins with the other, which mustn't mix their counts.
table ModelShop | id: Str {
  ann           | "ann"
  anna          | "anna"
}

fn model_state(policy: Policy) -> State {
  var state = State { terms: Terms { prices, allowance: policy } }
  for shop in ModelShop.all { state.add_shop(shop.id, Shop { name: shop.id }) }
  state
}

type Step = order(ModelShop) | return_good(ModelShop) | return_faulty(ModelShop) | next_day

// An order or a free remake, and the day of it.
data Event { shop: ModelShop, day: Int }

fn recent(events: [Event], shop: ModelShop, day: Int, policy: Policy) -> Int {
  events.count(event => event.shop == shop and day - event.day < policy.days)
}

test "the allowance matches a count of the recent orders and free remakes" (steps: List<Step>) {
  policy = Policy { percent: 50, days: 3 }
  var state = model_state(policy), orders = List<Event>(), uses = List<Event>(), day = 0
  var remade = List<Int>()  // a job's number, for each of its remakes

  for step in steps {
    now = Moment.epoch() + 24h * day
    match step {
      :next_day => day += 1
      :order(shop) => {
        orders.push(Event { shop, day })
        state.add_job(orders.size, Job { shop: shop.id, ordered_on: time.date(now), pair })
      }
      :return_good(shop) | :return_faulty(shop) => {
        number = (orders.find_where(order => order.shop == shop) else continue) + 1
        is_good = step is :return_good(_)
        submission = Submission { measured: if is_good { lenses } else { faulty }, specification }
        viewer = viewer_of(shop.id)
        replaces = remade.count(job => job == number)
        if replaces == 20 {
          expect state.add_remake(viewer, number, replaces, submission, now) fails error.Error {
            code: "too_many_remakes",
            ..,
          }

          continue
        }

        made = state.add_remake(viewer, number, replaces, submission, now)
        remade.push(number)

        has_one = recent(uses, shop, day, policy) < recent(orders, shop, day, policy) / 2
        expect made.decision.outcome
          == if not is_good { :free } else if has_one { :allowance } else { :price }
        if is_good and has_one { uses.push(Event { shop, day }) }
      }
    }
  }

  now = Moment.epoch() + 24h * day
  for shop in ModelShop.all {
    balance = state.balance(viewer_of(shop.id), shop.id, time.date(now))
    expect balance.orders == recent(orders, shop, day, policy)
    expect balance.used == recent(uses, shop, day, policy)
  }
}

// Ages are in days. A negative one is in the future, as it is after the clock has been set back.
type Age = Int where -2 <= it <= 5
type Window = Int where 1 <= it <= 4

data OldOrder { shop: ModelShop, age: Age, is_removed: Bool }
data OldRemake { shop: ModelShop, age: Age, outcome: decision.Outcome, is_at_day_end: Bool }

// test/run.stet has the large tables.
type OldOrders = List<OldOrder> where it.size <= 16
type OldRemakes = List<OldRemake> where it.size <= 16

// No proof covers the store's count of a range, so this tries rows of every age, in any order. The
// days are chosen so that a window crosses 1970, a new year, and a leap day.
test "the counts are right for rows of any age" (
  orders: OldOrders,
  remakes: OldRemakes,
  days: Window,
) {
  midnight = Moment.epoch() + 24h * each(1, 366, 21_245)
  var state = model_state(Policy { percent: 50, days })
  for number, order in orders {
    ordered_on = time.date(midnight - 24h * order.age)
    state.add_job(number + 1, Job { shop: order.shop.id, ordered_on, pair })
    if order.is_removed { state.remove_job(number + 1) }
  }

  for sequence, made in remakes {
    submitted_at = midnight - 24h * made.age + if made.is_at_day_end { 24h - 1ms } else { 0s }
    state.remakes.insert((1, sequence), Remake {
      ..remake(lenses, made.outcome),
      shop: made.shop.id,
      submitted_at,
    })
  }

  for shop in ModelShop.all {
    balance = state.balance(viewer_of(shop.id), shop.id, time.date(midnight))
    expect balance.orders
      == orders.count(order => order.shop == shop and order.age < days and not order.is_removed)
    expect balance.used
      == remakes.count(made => made.shop == shop and made.age < days and made.outcome == :allowance)
  }
}

test "a job's remakes stop at the quota" {
  var state = sample_state()
  viewer = viewer_of("ann")
  submission = Submission { measured: faulty, specification }
  for replaces in 0..20 {
    _ = state.add_remake(viewer, 1, replaces, submission, Moment.epoch())
  }

  expect state.add_remake(viewer, 1, 20, submission, Moment.epoch()) fails error.Error {
    status: 409,
    ..,
  }
}

test "a job that's already past the quota keeps its remakes, and gets no more" {
  count = each(25, 1_000)
  var state = state_with_remakes(count, remake(lenses, :allowance))
  viewer = viewer_of("ann")
  submission = Submission { measured: faulty, specification }
  expect state.quote(viewer, 1, count, submission, Moment.epoch()) fails error.Error {
    status: 409,
    code: "too_many_remakes",
    ..,
  }

  expect state.add_remake(viewer, 1, count, submission, Moment.epoch()) fails error.Error {
    status: 409,
    code: "too_many_remakes",
    ..,
  }

  page = state.remakes_of_job(viewer, 1, Wanted { from: "", limit: 200 })
  expect page.items.size == min(count, 200)
  expect listed_remakes(state, "ann", 4).count(((number, _)) => number == 1) == count
  expect state.balance(viewer, "ann", today).used == count
}

test "a remake from before inspections still counts, and can't be inspected" {
  var state = state_with_remakes(1, Remake { ..remake(lenses, :allowance), review: none })
  expect state.inspect(viewer_of("lab"), 1, 1, faulty, Moment.epoch()) fails error.Error {
    status: 409,
    code: "closed",
    ..,
  }

  expect state.accept(viewer_of("ann"), 1, 1, 60) fails error.Error { code: "not_held", .. }
  expect state.balance(viewer_of("ann"), "ann", today).used == 1
}

// The store reads a field that it didn't save as its default, so this leaves out the same fields.
test "a remake from before deadlines isn't late, still counts, and can be inspected" {
  var state = state_with_remakes(1, remake(lenses, :allowance))
  state.jobs.put(1, Job { ..anns_job, ordered_on: time.date(Moment.epoch() - 24h * 60) })
  expect state.current_terms().deadline == 0

  state.change_terms(TermsChange { ..no_change, deadline: 30 })
  expect state.balance(viewer_of("ann"), "ann", today).used == 1
  inspected = state.inspect(viewer_of("lab"), 1, 1, lenses, Moment.epoch())
  expect inspected.decision.outcome == :allowance and not inspected.decision.late
  expect state.balance(viewer_of("ann"), "ann", today).used == 1
}

test "a use that was given back before they were kept isn't restored" {
  use = Remake { ..remake(lenses, :allowance), submitted_at: yesterday }
  var state = state_with_remakes(1, overturned(use, faulty, :free))
  _ = state.remakes.update((1, 1), it => it.decision.reason = :lab_error)
  has_one_left = each(true, false)
  if not has_one_left { state.remove_job(2) }

  inspected = state.inspect(viewer_of("lab"), 1, 1, lenses, Moment.epoch())
  expect inspected.current_use_date() == if has_one_left { some(Moment.epoch()) } else { none }
  expect inspected.decision.price == if has_one_left { 0 } else { 60 }
}

// ## The order of a shop's remakes

// How far the clock moves before a remake, in minutes. It may stand still, or be set back.
type ClockStep = Int where -2 <= it <= 2
type JobChoice = Int where 1 <= it <= 3
type SmallPage = Int where 1 <= it <= 4

data Return { shop: ModelShop, job: JobChoice, is_good: Bool, clock_step: ClockStep }
type Returns = List<Return> where it.size <= 16

fn ModelShop.job_number(self, job: JobChoice) -> JobNumber { 10 * Int(self) + job }

// The job number and sequence of each remake in a shop's list, from its first page to its last.
fn listed_remakes(state: State, shop: Str, limit: SmallPage) -> List<(Int, Int)> {
  var keys = List<(Int, Int)>(), from = ""
  loop {
    page = state.remakes_of_shop(viewer_of(shop), shop, Wanted { from, limit })
    keys.append(page.items.map(((key, _)) => key))
    from = page.next else return keys
  }
}

test "a shop's list has each of its remakes once, from the last made to the first" (
  submitted: Returns,
  limit: SmallPage,
) {
  var state = model_state(Policy { percent: 50, days: 3 }), now = Moment.epoch()
  for shop in ModelShop.all {
    for job in 1..=3 {
      state.add_job(shop.job_number(job), Job { ..anns_job, shop: shop.id })
    }
  }

  var made = List<(ModelShop, (Int, Int))>()
  for Return { shop, job, is_good, clock_step } in submitted {
    now += 1m * clock_step
    number = shop.job_number(job)
    replaces = state.remakes.count_under(number)
    submission = Submission { measured: if is_good { lenses } else { faulty }, specification }
    _ = state.add_remake(viewer_of(shop.id), number, replaces, submission, now)
    made.push((shop, (number, replaces + 1)))
  }

  for shop in ModelShop.all {
    own = made.filter(((owner, _)) => owner == shop).map(((_, key)) => key)
    expect listed_remakes(state, shop.id, limit) == own.reversed()
  }
}

test "remakes that were saved without a place are listed by time, below any new one" {
  var state = sample_state()
  for (number, age) in [(2, 2h), (3, 1h), (1, 3h)] {
    saved = Remake { ..remake(faulty, :free), submitted_at: Moment.epoch() - age }
    state.remakes.insert((number, 1), saved)
  }

  submission = Submission { measured: faulty, specification }
  _ = state.add_remake(viewer_of("ann"), 4, 0, submission, Moment.epoch() - 4h)
  expect listed_remakes(state, "ann", 2) == [(4, 1), (10, 1), (3, 1), (2, 1), (1, 1)]
}

test "closed remakes are listed by time, and then in the order that their shop made them" {
  var state = sample_state()
  for (number, age, place) in [(3, 2h, 1), (2, 2h, 2), (4, 3h, 0), (1, 1h, 3)] {
    submitted_at = Moment.epoch() - age
    state.remakes.insert((number, 1), Remake {
      ..remake(faulty, :free),
      submitted_at,
      place,
      review: none,
    })
  }

  expect state.all_remakes_with_status(viewer_of("lab"), :closed, Wanted {}).items
      .map(((key, _)) => key.0)
    == [4, 3, 2, 1]
  own = state.remakes_of_shop(viewer_of("ann"), "ann", Wanted {}, :closed)
  expect own.items.map(((key, _)) => key.0) == [1, 2, 3, 4]
}

// ## Inspections, against a plain model

table Offer  | most: MaxPrice {
  nothing    | 0
  difference | 30.50
  plain_pair | 60
  any_pair   | 100
}

// How many remakes back a step reaches. It's small, so that one remake has many inspections.
type Back = Int where 0 <= it <= 2

// Both are in days. A job's age is as of its remake's submission.
type ShortDeadline = Int where 0 <= it <= 2
type JobAge = Int where 0 <= it <= 3

type ReviewStep =
  | submit(ModelShop, is_good: Bool, is_upgrade: Bool, offer: Offer?, age: JobAge)
  | inspect(Back, is_good: Bool)
  | accept(Back, Offer)
  | order(ModelShop)
  | change_prices
  | change_deadline(ShortDeadline)
  | next_day

type ReviewSteps = List<ReviewStep> where it.size <= 40

// The day of a use, and how many new uses had been taken by the time that it was given back.
data GivenBack { used_on: Int, after: Size }

data ModelRemake {
  shop: ModelShop,
  number: JobNumber,
  is_upgrade: Bool,
  is_late: Bool,
  whole_price: Money,
  most: MaxPrice?,
  is_good: Bool = false,  // as its decision says
  price: Money = 0,
  used_on: Int? = none,
  given_back: GivenBack? = none,
  inspections: Int = 0,
  is_held: Bool = false,
}

fn ModelRemake.status(self) -> Status {
  if @is_held { :held } else if @inspections > 0 { :inspected } else { :uninspected }
}

// This remake, with who pays worked out afresh.
fn ModelRemake.decided(self, is_good: Bool, has_one: Bool, day: Int) -> ModelRemake {
  var next = ModelRemake { ..self, is_good, price: 0, used_on: none }
  if not is_good {
    if @is_upgrade { next.price = 30.50 }
  } else if has_one and not @is_upgrade and not @is_late {
    next.used_on = day
  } else {
    next.price = @whole_price
  }

  next
}

fn ModelRemake.is_agreed(self) -> Bool { @price <= (@most else @price) }

const model_policy = Policy { percent: 50, days: 3 }

data Model {
  orders: List<Event> = [],
  remakes: List<ModelRemake> = [],
  takers: List<ModelShop> = [],  // the shop of each new use, in order
  day: Int = 0,
  is_dearer: Bool = false,
  deadline: Int = 0,
}

fn Model.now(self) -> Moment { Moment.epoch() + 24h * @day }

fn Model.used(self, shop: ModelShop) -> Int {
  @remakes.count(
    it => it.shop == shop and it.used_on is some(day) and @day - day < model_policy.days
  )
}

fn Model.has_one(self, shop: ModelShop) -> Bool {
  @used(shop) < recent(@orders, shop, @day, model_policy) / 2
}

// Changes the state as a request would, and checks the rules. Returns the code of any refusal.
fn Model.try_as(
  self,
  user_id: Str,
  edit state: State,
  change: fn(edit State, Viewer) fails error.Error,
) -> Text? {
  before = copy state
  var tx = tx_for(user_id, @now())
  change(edit state, access.writer_for(tx)) catch e { return "{e.code}" }
  saved_state.run_rules(before, state, edit tx)
  expect tx.broken_rule is none
  none
}

fn Model.order(edit self, edit state: State, shop: ModelShop, age: JobAge = 0) -> JobNumber {
  @orders.push(Event { shop, day: @day - age })
  ordered_on = time.date(@now() - 24h * age)
  state.add_job(@orders.size, Job { shop: shop.id, ordered_on, pair })
  @orders.size
}

fn Model.change_prices(edit self, edit state: State) {
  @is_dearer = not @is_dearer
  changed = PriceList { ..prices, single_vision: if @is_dearer { 45 } else { 40 } }
  state.change_terms(TermsChange { ..no_change, prices: changed })
}

fn Model.change_deadline(edit self, edit state: State, days: ShortDeadline) {
  @deadline = days
  state.change_terms(TermsChange { ..no_change, deadline: days })
}

// Enters a job that's `age` days old, and submits its remake.
fn Model.submit(
  edit self,
  edit state: State,
  shop: ModelShop,
  is_good: Bool,
  is_upgrade: Bool,
  offer: Offer?,
  age: JobAge,
) {
  number = @order(edit state, shop, age)
  is_late = @deadline > 0 and age > @deadline
  var whole_price: Money = if @is_dearer { 65 } else { 60 }
  if is_upgrade { whole_price += 30.50 }
  undecided = ModelRemake { shop, number, is_upgrade, is_late, whole_price, most: offer?.most }
  made = undecided.decided(is_good, @has_one(shop), @day)

  submission = Submission {
    measured: if is_good { lenses } else { faulty },
    specification: Specification { lenses, product: if is_upgrade { coated } else { product } },
    max_price: made.most,
  }

  refused = @try_as(shop.id, edit state, (it, viewer) => {
    _ = it.add_remake(viewer, number, 0, submission, @now())
  })

  expect refused == if made.is_agreed() { none } else { "price_too_high" }
  if made.is_agreed() { @remakes.push(made) }
  if made.used_on is not none { @takers.push(shop) }
}

fn Model.inspect(edit self, edit state: State, back: Back, is_good: Bool) {
  at = @remakes.size - 1 - back
  made = @remakes.get(at) else return
  measured = if is_good { lenses } else { faulty }
  refused = @try_as("lab", edit state, (it, viewer) => {
    _ = it.inspect(viewer, made.number, 1, measured, @now())
  })

  expect refused == if made.inspections < 5 { none } else { "too_many_inspections" }
  if refused is none { @record_finding(at, is_good) }
}

// Changes the remake at that position as an inspection should.
fn Model.record_finding(edit self, at: Int, is_good: Bool) {
  var made = @remakes[at]
  made.inspections += 1
  made.is_held = false
  if is_good and made.given_back is some(use) and not @takers[use.after..].has(made.shop) {
    made = ModelRemake { ..made, is_good, used_on: use.used_on, given_back: none }
  } else if is_good != made.is_good {
    if made.used_on is some(used_on) {
      made.given_back = GivenBack { used_on, after: @takers.size }
    }

    next = made.decided(is_good, @has_one(made.shop), @day)
    if next.is_agreed() { made = next } else { made.is_held = true }
    if made.used_on is not none { @takers.push(made.shop) }
  }

  @remakes[at] = made
}

fn Model.accept(edit self, edit state: State, back: Back, offer: Offer) {
  at = @remakes.size - 1 - back
  made = @remakes.get(at) else return
  refused = @try_as(made.shop.id, edit state, (it, viewer) => {
    _ = it.accept(viewer, made.number, 1, offer.most)
  })

  expect refused
    == if not made.is_held {
      "not_held"
    } else if made.whole_price > offer.most {
      "price_too_high"
    } else {
      none
    }

  if refused is none {
    @remakes[at] = ModelRemake {
      ..made,
      is_held: false,
      is_good: true,
      price: made.whole_price,
      most: offer.most,
    }
  }
}

// Takes the step in both the model and the state.
fn Model.step(edit self, edit state: State, step: ReviewStep) {
  match step {
    :next_day => @day += 1
    :order(shop) => _ = @order(edit state, shop)
    :change_prices => @change_prices(edit state)
    :change_deadline(days) => @change_deadline(edit state, days)
    :submit(shop, is_good, is_upgrade, offer, age) =>
      @submit(edit state, shop, is_good, is_upgrade, offer, age)
    :inspect(back, is_good) => @inspect(edit state, back, is_good)
    :accept(back, offer) => @accept(edit state, back, offer)
  }
}

fn Model.expect_to_match(self, state: State) {
  for made in @remakes {
    saved = state.remakes.get((made.number, 1)) else panic("a remake is never removed")
    expect (saved.decision.reason != :lab_error) == made.is_good
    expect (saved.decision.outcome == :allowance) == (made.used_on is not none)
    expect saved.current_use_date() == made.used_on.map(day => Moment.epoch() + 24h * day)
    expect saved.decision.price == made.price and saved.status() == made.status()
    expect saved.decision.late == made.is_late and saved.latest_decision().late == made.is_late
  }

  for shop in ModelShop.all {
    expect state.balance(viewer_of("lab"), shop.id, time.date(@now())).used == @used(shop)
  }
}

test "inspections and acceptances match a plain model, and break no rule" (steps: ReviewSteps) {
  // Drawn steps seldom get as far as accepting a held remake, so this starts with one that's held.
  // It's late if there's a deadline.
  holding: List<ReviewStep> = [
    :change_deadline(each(0, 1)),
    :submit(:ann, false, each(false, true), :difference, 2),
    :inspect(0, true),
  ]
  var state = model_state(model_policy), model = Model {}
  for step in holding + steps {
    model.step(edit state, step)
    model.expect_to_match(state)
  }

  for status in Status.all {
    expected = model.remakes.filter(it => it.status() == status)
    all_shops = state.all_remakes_with_status(viewer_of("lab"), status, Wanted {})
    expect all_shops.items.map(((key, _)) => key.0) == expected.map(it => it.number)
    for shop in ModelShop.all {
      own = state.remakes_of_shop(viewer_of(shop.id), shop.id, Wanted {}, status)
      expect own.items.map(((key, _)) => key.0)
        == expected.filter(it => it.shop == shop).map(it => it.number).reversed()
    }
  }
}

// ## Uses that are given back
// The steps above seldom inspect a remake that has a use, so these do little else.

type UseStep = submit(ModelShop) | find_faulty(Back) | find_good(Back) | order(ModelShop) | next_day

type UseSteps = List<UseStep> where it.size <= 30

fn UseStep.as_review_step(self) -> ReviewStep {
  match self {
    :submit(shop) => :submit(shop, true, false, none, 3)  // Its job is too old to earn anything.
    :find_faulty(back) => :inspect(back, false)
    :find_good(back) => :inspect(back, true)
    :order(shop) => :order(shop)
    :next_day => :next_day
  }
}

// Each shop earns two uses. Ann takes both and gives both back, and her orders are about to lapse.
const giving_back: List<UseStep> = List.filled(4, UseStep.order(:ann))
  + List.filled(4, UseStep.order(:anna))
  + [:submit(:ann), :submit(:ann), :find_faulty(0), :find_faulty(1), :next_day, :next_day]

test "giving back and restoring uses matches the plain model" (steps: UseSteps) {
  var state = model_state(model_policy), model = Model {}
  for step in giving_back + steps {
    model.step(edit state, step.as_review_step())
    model.expect_to_match(state)
  }
}

// This tests the whole of rule 3 in NOTES.md, which is proved only a step at a time. It doesn't go
// by the rule on which uses are restored, or run the rules on the data. Each step has a moment of
// its own, so a use's date says which step first took it.
test "a shop never has more uses than it had earned when each was first taken" (steps: UseSteps) {
  var state = model_state(model_policy), now = Moment.epoch()
  var remade = List<JobNumber>(), earned = Map<(ModelShop, Int), Int>()
  for index, step in giving_back + steps {
    now += if step is :next_day { 24h } else { 1s }
    for shop in ModelShop.all {
      earned[(shop, now.ms())] = state.balance(viewer_of("lab"), shop.id, time.date(now)).earned
    }

    match step.as_review_step() {
      :order(shop) =>
        state.add_job(index + 1, Job { shop: shop.id, ordered_on: time.date(now), pair })
      :submit(shop, _, _, _, age) => {
        ordered_on = time.date(now - 24h * age)
        state.add_job(index + 1, Job { shop: shop.id, ordered_on, pair })
        submission = Submission { measured: lenses, specification }
        _ = state.add_remake(viewer_of(shop.id), index + 1, 0, submission, now)
        remade.push(index + 1)
      }
      :inspect(back, is_good) => {
        number = remade.get(remade.size - 1 - back) else continue
        measured = if is_good { lenses } else { faulty }
        _ = state.inspect(viewer_of("lab"), number, 1, measured, now) catch e {
          expect e.code == "too_many_inspections"
          continue
        }
      }
      else => {}
    }

    for shop in ModelShop.all {
      own = state.remakes.all().values().filter(it => it.shop == shop.id)
      uses = own.filter_map(it => it.current_use_date())
      for taken in uses {
        first_day = model_policy.first_day(time.date(taken))
        expect uses.count(other => other <= taken and time.date(other) >= first_day)
          <= (earned.get((shop, taken.ms())) else panic("a use is dated by a step"))
      }
    }
  }
}
