// These tests break each rule in `State.rules` on purpose. The routes never do, so nothing else
// would notice if a rule were weakened or removed.
import ../products { Money, Specification }
import ../samples { coated, faulty, lenses, prices, product, right_axis, specification }

// Returns the name of the first rule that `user_id` would break by this edit.
fn broken_rule(user_id: Str, make_edit: fn(edit State), from: State = sample_state()) -> Text? {
  var after = copy from, tx = tx_for(user_id)
  make_edit(edit after)
  saved_state.run_rules(from, after, edit tx)
  tx.broken_rule.map(failure => "{failure.text()}")
}

// The same, for changing job 10's remake from `earlier` to `later`.
fn broken_rule_by_change(user_id: Str, earlier: Remake, later: Remake) -> Text? {
  var before = sample_state()
  before.remakes.put((10, 1), earlier)
  broken_rule(user_id, state => state.remakes.put((10, 1), later), from: before)
}

// The shop said that its pair was faulty, and would pay nothing. The lab found that it was good.
fn held_remake() -> Remake {
  remake(faulty, :free).with_inspection(lenses).with_review(it => {
    it.max_price = 0
    it.proposed = remake(lenses, :price, 60).decision
  })
}

// ## Jobs and terms

test "only the lab changes terms, shops and jobs" {
  user_id = each("lab", "ann")
  expected: Text? = if user_id == "lab" {
    none
  } else {
    "only the lab changes terms, shops and jobs"
  }

  cheaper = Terms { prices: PriceList { ..prices, bifocal: 1 } }
  expect broken_rule(user_id, state => state.terms = cheaper) == expected
  expect broken_rule(user_id, state => state.add_shop("cy", Shop { name: "cy" })) == expected
  expect broken_rule(user_id, state => state.jobs.insert(11, anns_job)) == expected
  expect broken_rule(user_id, state => state.jobs.remove(20)) == expected
  expect broken_rule(user_id, state => state.shops.remove("bo")) == expected
}

test "a job is never changed" {
  expect broken_rule("lab", state => state.jobs.put(1, Job { ..anns_job, shop: "bo" }))
    == "a job is never changed"
}

test "a job isn't dated in the future" {
  tomorrow = Job { ..anns_job, ordered_on: time.date(Moment.epoch() + 24h) }
  expect broken_rule("lab", state => state.jobs.insert(11, tomorrow))
    == "a job isn't dated in the future"
}

test "a job is entered only once the lab has terms" {
  expect broken_rule("lab", state => state.jobs.insert(1, anns_job), from: State {})
    == "a job is entered only once the lab has terms"
}

test "a job that has a remake is never removed" {
  expect broken_rule("lab", state => state.jobs.remove(1)) is none
  expect broken_rule("lab", state => state.jobs.remove(10))
    == "a job that has a remake is never removed"
}

type SideEdit = nothing | add_job | remove_job | swap_job | change_terms

// The lab remakes a job of its own here, so that no other rule stops it.
test "a remake leaves the jobs and the terms as they were" {
  var before = sample_state()
  before.jobs.put(1, Job { ..anns_job, shop: "lab" })
  also = each(SideEdit.all)
  generous = Terms { prices, allowance: Policy { percent: 100, days: 90 } }
  broken = broken_rule("lab", state => {
    state.remakes.insert((1, 1), Remake { ..remake(faulty, :free), shop: "lab" })
    match also {
      :nothing => {}
      :add_job => state.jobs.insert(11, anns_job)
      :remove_job => state.jobs.remove(2)
      :change_terms => state.terms = generous

      // This leaves as many jobs as there were, but one more of them is Ann's.
      :swap_job => {
        state.jobs.remove(20)
        state.jobs.insert(11, anns_job)
      }
    }
  }, from: before)

  expect broken
    == if also == :nothing { none } else { "a remake leaves the jobs and the terms as they were" }
}

// ## Changes to a saved remake

test "a remake's history is never changed" {
  rule = "a remake's history is never changed"
  expect broken_rule("ann", state => state.remakes.put((10, 1), remake(lenses, :price))) == rule
  expect broken_rule("ann", state => state.remakes.remove((10, 1))) == rule

  once = remake(faulty, :free).with_inspection(faulty)
  twice = once.with_inspection(faulty)
  expect broken_rule_by_change("lab", once, twice) is none
  for later in [
    Remake { ..twice, measured: right_axis(6) },
    Remake {
      ..twice,
      pair: Pair { ..pair, specification: Specification { lenses, product: coated } },
    },
    Remake { ..twice, shop: "bo" },
    Remake { ..twice, submitted_at: Moment.epoch() - 1s },
    Remake { ..twice, review: none },
    twice.with_review(it => it.prices.bifocal = 1),
    twice.with_review(it => it.first_decision.price = 1),
    twice.with_review(it => it.inspections[0].measured = lenses),
    twice.with_review(it => it.inspections = []),
  ] {
    expect broken_rule_by_change("lab", once, later) == rule
  }

  expect broken_rule_by_change("lab", Remake { ..once, review: none }, once) == rule
}

test "only the lab's inspection or the shop's acceptance changes a remake" {
  rule = "only the lab's inspection or the shop's acceptance changes a remake"
  free = remake(faulty, :free)
  inspected = free.with_inspection(faulty)
  expect broken_rule_by_change("ann", free, inspected) == rule
  for later in [
    Remake { ..free, decision: Decision { ..free.decision, reason: :lab_error } },
    inspected.with_review(it => it.max_price = 60),
    inspected.with_review(it => it.inspections[0].inspected_at -= 1s),
  ] {
    expect broken_rule_by_change("lab", free, later) == rule
  }
}

test "only its shop accepts a held remake, and only as it was proposed" {
  rule = "only the lab's inspection or the shop's acceptance changes a remake"
  held = held_remake()
  accepted = Remake { ..held, decision: held.latest_decision() }.with_review(it => {
    it.max_price = 60
    it.proposed = none
  })

  expect broken_rule_by_change("ann", held, accepted) is none
  expect broken_rule_by_change(each("lab", "bo"), held, accepted) == rule
  for later in [
    Remake { ..accepted, decision: held.decision },
    accepted.with_review(it => it.max_price = none),
    accepted.with_review(it => it.proposed = accepted.decision),
    accepted.with_inspection(faulty),
  ] {
    expect broken_rule_by_change("ann", held, later) == rule
  }

  expect broken_rule_by_change("ann", accepted, accepted.with_review(it => it.max_price = 70))
    == rule
  expect broken_rule_by_change("ann", held, accepted.with_review(it => it.max_price = 59.99))
    == "a remake costs no more than its max_price"
}

test "a change to a remake changes no other" {
  free = remake(faulty, :free)
  before = state_with_remakes(1, free)
  expect broken_rule("lab", state => {
    for number in [1, 10] { state.remakes.put((number, 1), free.with_inspection(faulty)) }
  }, from: before) == "a change to a remake changes no other"
}

// ## New remakes

test "a new remake keeps its prices and its first decision" {
  free = remake(faulty, :free)
  inspection = Inspection { inspected_at: Moment.epoch(), measured: faulty }
  for made in [
    Remake { ..free, review: none },
    free.with_review(it => it.prices.bifocal = 1),
    free.with_review(it => it.first_decision.price = 1),
    free.with_review(it => it.inspections = [inspection]),
    free.with_review(it => it.proposed = free.decision),
  ] {
    expect broken_rule("ann", state => state.remakes.insert((1, 1), made))
      == "a new remake keeps its prices and its first decision"
  }
}

test "a remake replaces a pair of the shop's own job" {
  rule = "a remake replaces a pair of the shop's own job"
  free = remake(faulty, :free)
  expect broken_rule("ann", state => state.remakes.insert(each((1, 1), (10, 2)), free)) is none
  expect broken_rule("ann", state => state.remakes.insert(each((11, 1), (1, 0), (1, 2)), free))
    == rule
  expect broken_rule("bo", state => state.remakes.insert((1, 1), free)) == rule
  expect broken_rule("ann", state => state.remakes.insert((1, 1), Remake { ..free, shop: "bo" }))
    == rule
}

test "a job gets no remake after its 20th" {
  count = each(19, 20, 25)
  free = remake(faulty, :free)
  before = state_with_remakes(count, free)
  expect broken_rule("ann", state => state.remakes.insert((1, count + 1), free), from: before)
    == if count == 19 { none } else { "a job gets no remake after its 20th" }
}

test "a job gets no remake while one of its remakes is held" {
  free = remake(faulty, :free)
  var before = state_with_remakes(2, free)
  before.remakes.put((1, each(1, 2)), held_remake())
  expect broken_rule("ann", state => state.remakes.insert((2, 1), free), from: before) is none
  expect broken_rule("ann", state => state.remakes.insert((1, 3), free), from: before)
    == "a job gets no remake while one of its remakes is held"
}

test "a remake has the tolerances in force, though a job may have others" {
  rule = "a remake has the tolerances in force"
  lax = Pair { specification, tolerances: Tolerances { ..tolerances.usual, axis: 90 } }
  expect broken_rule("lab", state => state.jobs.insert(11, Job { ..anns_job, pair: lax })) is none
  lax_remake = Remake { ..remake(faulty, :free), pair: lax }
  expect broken_rule("ann", state => state.remakes.insert((1, 1), lax_remake)) == rule
}

// ## Who pays

test "a lab error never uses allowance" {
  expect broken_rule("ann", state => state.remakes.insert((1, 1), remake(faulty, :allowance)))
    == "a lab error never uses allowance"
}

test "a good pair uses allowance or costs the full price" {
  (outcome, price, is_allowed): (decision.Outcome, Money, Bool) = each(
    (:price, 60, true),
    (:price, 59.99, false),
    (:price, 0, false),
    (:free, 0, false),
    (:free, 60, false),
  )

  made = remake(lenses, outcome, price)
  expect broken_rule("ann", state => state.remakes.insert((1, 1), made))
    == if is_allowed { none } else { "a good pair uses allowance or costs the full price" }
}

fn Remake.with_product(self, new_product: Product) -> Remake {
  Remake {
    ..self,
    pair: Pair { ..@pair, specification: Specification { lenses, product: new_product } },
  }
}

// These all give `no_fault_found` as the reason, so the rule has to go by the measurements.
test "a lab error costs just the difference to a dearer product" {
  cheaper = Product { ..product, material: :standard }
  (new_product, difference): (Product, Money) = each((product, 0), (coated, 30.50), (cheaper, 0))
  outcome: decision.Outcome = if difference == 0 { :free } else { :price }
  right = remake(faulty, outcome, difference).with_product(new_product)
  expect broken_rule("ann", state => state.remakes.insert((1, 1), right)) is none

  wrong_price = each(prices.price_of(new_product), difference + 0.01, difference - 0.01)
  wrong = remake(faulty, :price, wrong_price).with_product(new_product)
  expect broken_rule("ann", state => state.remakes.insert((1, 1), wrong))
    == "a lab error costs just the difference to a dearer product"
}

test "a remake that's free or uses allowance costs nothing" {
  rule = "a remake that's free or uses allowance costs nothing"
  expect broken_rule("ann", state => state.remakes.insert((1, 1), remake(lenses, :allowance)))
    is none
  price: Money = each(60, 0.01, -0.01)
  for made in [
    remake(lenses, :allowance, price),
    remake(faulty, :free, 30.50).with_product(coated),
  ] {
    expect broken_rule("ann", state => state.remakes.insert((1, 1), made)) == rule
  }
}

test "a remake costs no more than its max_price" {
  most: Money = each(59.99, 60)
  expected: Text? = if most == 60 { none } else { "a remake costs no more than its max_price" }
  made = remake(lenses, :price, 60).with_review(it => it.max_price = most)
  expect broken_rule("ann", state => state.remakes.insert((1, 1), made)) == expected

  free = remake(faulty, :free).with_review(it => it.max_price = most)
  expect broken_rule_by_change("lab", free, overturned(free, lenses, :price, 60)) == expected
}

test "the rules on who pays go by the lab's latest measurements" {
  (free, use, paid) =
    (remake(faulty, :free), remake(lenses, :allowance), remake(lenses, :price, 60))
  expect broken_rule_by_change("lab", use, overturned(use, faulty, :free)) is none
  confirmed = use.with_inspection(lenses)
  expect broken_rule_by_change("lab", confirmed, confirmed.with_inspection(faulty))
    == "a lab error never uses allowance"
  expect broken_rule_by_change("lab", paid, paid.with_inspection(faulty))
    == "a lab error costs just the difference to a dearer product"
  expect broken_rule_by_change("lab", free, free.with_inspection(lenses))
    == "a good pair uses allowance or costs the full price"
}

// ## The allowance

test "a shop uses no more allowance than it has earned" {
  rule = "a shop uses no more allowance than it has earned"
  use = remake(lenses, :allowance)
  expect broken_rule("ann", state => state.remakes.insert((1, 1), use)) is none
  expect broken_rule("ann", state => for job in 1..=2 { state.remakes.insert((job, 1), use) })
    == rule
  expect broken_rule("bo", state => state.remakes.insert((20, 1), Remake { ..use, shop: "bo" }))
    == rule
  backdated = Remake { ..use, submitted_at: Moment.epoch() - 24h }
  expect broken_rule("ann", state => state.remakes.insert((1, 1), backdated)) == rule
}

test "an inspection uses only allowance that's left, and from its own date" {
  rule = "a shop uses no more allowance than it has earned"
  free = Remake { ..remake(faulty, :free), submitted_at: Moment.epoch() - 24h }
  backdated = overturned(free, lenses, :allowance)
  use = backdated.with_review(it => it.used_at = Moment.epoch())
  expect broken_rule_by_change("lab", free, use) is none
  expect broken_rule_by_change("lab", free, backdated) == rule

  var spent = state_with_remakes(1, remake(lenses, :allowance))
  spent.remakes.put((10, 1), free)
  expect broken_rule("lab", state => state.remakes.put((10, 1), use), from: spent) == rule

  // A use that's confirmed needs no room, but its date can't move.
  confirmed = use.with_inspection(lenses)
  expect broken_rule_by_change("lab", use, confirmed) is none
  expect broken_rule_by_change("lab", use, confirmed.with_review(it => it.used_at = none)) == rule
}

// Job 10's remake gave back a use from yesterday, which it can have again.
fn state_with_use_given_back() -> State {
  var state = sample_state()
  state.given_back.put(("ann", 10, 1), yesterday)
  state
}

test "a use is restored with no room, but only to its own remake and with its own date" {
  rule = "a shop uses no more allowance than it has earned"
  free = remake(faulty, :free)
  var before = state_with_use_given_back()
  before.remakes.insert((1, 1), remake(lenses, :allowance))
  before.remakes.insert((2, 1), free)
  (number, used_at) = (each(10, 2), each(yesterday, yesterday - 1ms, Moment.epoch()))
  restored = overturned(free, lenses, :allowance).with_review(it => it.used_at = used_at)
  expect broken_rule("lab", state => state.remakes.put((number, 1), restored), from: before)
    == if number == 10 and used_at == yesterday { none } else { rule }
}

test "only a use that a remake had is given back" {
  (shop, number, used_at) = (each("ann", "bo"), each(1, 2, 10), each(Moment.epoch(), yesterday))
  is_right = shop == "ann" and number == 1 and used_at == Moment.epoch()
  before = state_with_remakes(1, remake(lenses, :allowance))
  expect broken_rule("lab", state => state.given_back.put((shop, number, 1), used_at), from: before)
    == if is_right { none } else { "only a use that a remake had is given back" }
}

test "a new use leaves its shop none to restore" {
  is_forgotten = each(true, false)
  before = state_with_use_given_back()
  expect broken_rule("ann", state => {
    state.remakes.insert((1, 1), remake(lenses, :allowance))
    if is_forgotten { state.forget_given_back("ann") }
  }, from: before) == if is_forgotten { none } else { "a new use leaves its shop none to restore" }
}

// ## Late remakes

// This remake, as it would be if it had been submitted late.
fn Remake.as_late(self) -> Remake {
  Remake { ..self, decision: Decision { ..@decision, late: true } }.with_review(it => {
    it.first_decision.late = true
  })
}

// The sample state with that deadline, and with a job 11 that's `age` days old.
fn state_with_old_job(days: Deadline, age: Int) -> State {
  var state = sample_state()
  state.terms = Terms { prices, deadline: days }
  state.jobs.insert(11, Job { ..anns_job, ordered_on: time.date(Moment.epoch() - 24h * age) })
  state
}

test "a new remake is late just if its job's deadline has passed" {
  (days, age, is_late) = each((30, 30, false), (30, 31, true), (0, 31, false), (30, -31, false))
  paid = remake(lenses, :price, 60)
  (right, wrong) = if is_late { (paid.as_late(), paid) } else { (paid, paid.as_late()) }
  before = state_with_old_job(days, age)
  expect broken_rule("ann", state => state.remakes.insert((11, 1), right), from: before) is none
  expect broken_rule("ann", state => state.remakes.insert((11, 1), wrong), from: before)
    == "a new remake is late just if its job's deadline has passed"
}

test "whether a remake is late never changes" {
  rule = "whether a remake is late never changes"
  free = remake(faulty, :free)
  earlier = each(free, free.as_late())
  var inspected = earlier.with_inspection(faulty)
  expect broken_rule_by_change("lab", earlier, inspected) is none

  proposed = Decision { ..remake(lenses, :price, 60).decision, late: not earlier.decision.late }
  held = earlier.with_inspection(lenses).with_review(it => it.proposed = proposed)
  expect broken_rule_by_change("lab", earlier, held) == rule

  inspected.decision.late = not earlier.decision.late
  expect broken_rule_by_change("lab", earlier, inspected) == rule
}

test "a late remake never uses allowance" {
  rule = "a late remake never uses allowance"
  (before, use) = (state_with_old_job(30, 31), remake(lenses, :allowance).as_late())
  expect broken_rule("ann", state => state.remakes.insert((11, 1), use), from: before) == rule

  free = remake(faulty, :free).as_late()
  expect broken_rule_by_change("lab", free, overturned(free, lenses, :price, 60)) is none
  expect broken_rule_by_change("lab", free, overturned(free, lenses, :allowance)) == rule
}
