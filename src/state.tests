// These tests break each rule in `State.rules` on purpose. The routes never do, so nothing else
// would notice if a rule were weakened or removed.

import ./samples { prices, specification }

const today = time.date(Moment.epoch())
const pair = Pair { specification, tolerances: tolerances.usual }
const anns_job = Job { shop: "ann", ordered_on: today, pair }

fn sample_state() -> State {
  var state = State {}
  state.set_terms(Terms { prices })
  for id in ["ann", "bo"] { state.add_shop(id, Shop { name: id }) }
  for number in 1..=10 { state.jobs.insert(number, anns_job) }
  state
}

// Returns the name of the rule that `user_id` would break by this edit of the sample state.
fn broken_rule(user_id: Str, make_edit: fn(edit State)) -> Text? {
  before = sample_state()
  role = if user_id == "lab" { lab_role } else { 0 }
  var after = copy before, tx = saved_state.fake_tx(user_id, Moment.epoch(), role)
  make_edit(edit after)
  saved_state.run_rules(before, after, edit tx)
  tx.broken_rule.map(failure => "{failure.text()}")
}

test "only the lab adds shops" {
  expect broken_rule("lab", state => state.add_shop("cy", Shop { name: "cy" })) is none
  expect broken_rule("ann", state => state.add_shop("cy", Shop { name: "cy" }))
    == "only the lab adds shops"
}

test "only the lab sets the terms" {
  cheaper = Terms { prices: PriceList { ..prices, bifocal: 1 } }
  expect broken_rule("lab", state => state.set_terms(cheaper)) is none
  expect broken_rule("ann", state => state.set_terms(cheaper)) == "only the lab sets the terms"
}

test "only the lab records jobs" {
  expect broken_rule("lab", state => state.jobs.insert(11, anns_job)) is none
  expect broken_rule("ann", state => state.jobs.insert(11, anns_job)) == "only the lab records jobs"
}

test "a job is never changed" {
  expect broken_rule("lab", state => state.jobs.put(1, Job { ..anns_job, shop: "bo" }))
    == "a job is never changed"
}
