// Inspections, acceptances and the uses that they give back, against a plain model.
import ../products { Money, Specification }
import ../samples { coated, faulty, lenses, prices, product, specification }

table Offer  | most: MaxPrice {
  nothing    | 0
  difference | 30.50
  plain_pair | 60
  any_pair   | 100
}

// How many remakes back a step reaches. It's small, so that one remake has many inspections.
type Back = Int where 0 <= it <= 2

// Both are in days. A job's age is as of its remake's submission.
type ShortDeadline = Int where 0 <= it <= 2
type JobAge = Int where 0 <= it <= 3

type ReviewStep =
  | submit(ModelShop, is_good: Bool, is_upgrade: Bool, offer: Offer?, age: JobAge)
  | inspect(Back, is_good: Bool)
  | accept(Back, Offer)
  | order(ModelShop)
  | change_prices
  | change_deadline(ShortDeadline)
  | next_day

type ReviewSteps = List<ReviewStep> where it.size <= 40

// The day of a use, and how many new uses had been taken by the time that it was given back.
data GivenBack { used_on: Int, after: Size }

data ModelRemake {
  shop: ModelShop,
  number: JobNumber,
  is_upgrade: Bool,
  is_late: Bool,
  whole_price: Money,
  most: MaxPrice?,
  is_good: Bool = false,  // as its decision says
  price: Money = 0,
  used_on: Int? = none,
  given_back: GivenBack? = none,
  inspections: Int = 0,
  is_held: Bool = false,
}

fn ModelRemake.status(self) -> Status {
  if @is_held { :held } else if @inspections > 0 { :inspected } else { :uninspected }
}

// This remake, with who pays worked out afresh.
fn ModelRemake.decided(self, is_good: Bool, has_one: Bool, day: Int) -> ModelRemake {
  var next = ModelRemake { ..self, is_good, price: 0, used_on: none }
  if not is_good {
    if @is_upgrade { next.price = 30.50 }
  } else if has_one and not @is_upgrade and not @is_late {
    next.used_on = day
  } else {
    next.price = @whole_price
  }

  next
}

fn ModelRemake.is_agreed(self) -> Bool { @price <= (@most else @price) }

const model_policy = Policy { percent: 50, days: 3 }

data Model {
  orders: List<Event> = [],
  remakes: List<ModelRemake> = [],
  takers: List<ModelShop> = [],  // the shop of each new use, in order
  day: Int = 0,
  is_dearer: Bool = false,
  deadline: Int = 0,
}

fn Model.now(self) -> Moment { Moment.epoch() + 24h * @day }

fn Model.used(self, shop: ModelShop) -> Int {
  @remakes.count(
    it => it.shop == shop and it.used_on is some(day) and @day - day < model_policy.days
  )
}

fn Model.has_one(self, shop: ModelShop) -> Bool {
  @used(shop) < recent(@orders, shop, @day, model_policy) / 2
}

// Changes the state as a request would, and checks the rules. Returns the code of any refusal.
fn Model.try_as(
  self,
  user_id: Str,
  edit state: State,
  change: fn(edit State, Viewer) fails error.Error,
) -> Text? {
  before = copy state
  var tx = tx_for(user_id, @now())
  change(edit state, access.writer_for(tx)) catch e { return "{e.code}" }
  saved_state.run_rules(before, state, edit tx)
  expect tx.broken_rule is none
  none
}

fn Model.order(edit self, edit state: State, shop: ModelShop, age: JobAge = 0) -> JobNumber {
  @orders.push(Event { shop, day: @day - age })
  ordered_on = time.date(@now() - 24h * age)
  state.add_job(@orders.size, Job { shop: shop.id, ordered_on, pair })
  @orders.size
}

fn Model.change_prices(edit self, edit state: State) {
  @is_dearer = not @is_dearer
  changed = PriceList { ..prices, single_vision: if @is_dearer { 45 } else { 40 } }
  state.change_terms(TermsChange { ..no_change, prices: changed })
}

fn Model.change_deadline(edit self, edit state: State, days: ShortDeadline) {
  @deadline = days
  state.change_terms(TermsChange { ..no_change, deadline: days })
}

// Enters a job that's `age` days old, and submits its remake.
fn Model.submit(
  edit self,
  edit state: State,
  shop: ModelShop,
  is_good: Bool,
  is_upgrade: Bool,
  offer: Offer?,
  age: JobAge,
) {
  number = @order(edit state, shop, age)
  is_late = @deadline > 0 and age > @deadline
  var whole_price: Money = if @is_dearer { 65 } else { 60 }
  if is_upgrade { whole_price += 30.50 }
  undecided = ModelRemake { shop, number, is_upgrade, is_late, whole_price, most: offer?.most }
  made = undecided.decided(is_good, @has_one(shop), @day)

  submission = Submission {
    measured: if is_good { lenses } else { faulty },
    specification: Specification { lenses, product: if is_upgrade { coated } else { product } },
    max_price: made.most,
  }

  refused = @try_as(shop.id, edit state, (it, viewer) => {
    _ = it.add_remake(viewer, number, 0, submission, @now())
  })

  expect refused == if made.is_agreed() { none } else { "price_too_high" }
  if made.is_agreed() { @remakes.push(made) }
  if made.used_on is not none { @takers.push(shop) }
}

fn Model.inspect(edit self, edit state: State, back: Back, is_good: Bool) {
  at = @remakes.size - 1 - back
  made = @remakes.get(at) else return
  measured = if is_good { lenses } else { faulty }
  refused = @try_as("lab", edit state, (it, viewer) => {
    _ = it.inspect(viewer, made.number, 1, measured, @now())
  })

  expect refused == if made.inspections < 5 { none } else { "too_many_inspections" }
  if refused is none { @record_finding(at, is_good) }
}

// Changes the remake at that position as an inspection should.
fn Model.record_finding(edit self, at: Int, is_good: Bool) {
  var made = @remakes[at]
  made.inspections += 1
  made.is_held = false
  if is_good and made.given_back is some(use) and not @takers[use.after..].has(made.shop) {
    made = ModelRemake { ..made, is_good, used_on: use.used_on, given_back: none }
  } else if is_good != made.is_good {
    if made.used_on is some(used_on) {
      made.given_back = GivenBack { used_on, after: @takers.size }
    }

    next = made.decided(is_good, @has_one(made.shop), @day)
    if next.is_agreed() { made = next } else { made.is_held = true }
    if made.used_on is not none { @takers.push(made.shop) }
  }

  @remakes[at] = made
}

fn Model.accept(edit self, edit state: State, back: Back, offer: Offer) {
  at = @remakes.size - 1 - back
  made = @remakes.get(at) else return
  refused = @try_as(made.shop.id, edit state, (it, viewer) => {
    _ = it.accept(viewer, made.number, 1, offer.most)
  })

  expect refused
    == if not made.is_held {
      "not_held"
    } else if made.whole_price > offer.most {
      "price_too_high"
    } else {
      none
    }

  if refused is none {
    @remakes[at] = ModelRemake {
      ..made,
      is_held: false,
      is_good: true,
      price: made.whole_price,
      most: offer.most,
    }
  }
}

// Takes the step in both the model and the state.
fn Model.step(edit self, edit state: State, step: ReviewStep) {
  match step {
    :next_day => @day += 1
    :order(shop) => _ = @order(edit state, shop)
    :change_prices => @change_prices(edit state)
    :change_deadline(days) => @change_deadline(edit state, days)
    :submit(shop, is_good, is_upgrade, offer, age) =>
      @submit(edit state, shop, is_good, is_upgrade, offer, age)
    :inspect(back, is_good) => @inspect(edit state, back, is_good)
    :accept(back, offer) => @accept(edit state, back, offer)
  }
}

fn Model.expect_to_match(self, state: State) {
  for made in @remakes {
    saved = state.remakes.get((made.number, 1)) else panic("a remake is never removed")
    expect (saved.decision.reason != :lab_error) == made.is_good
    expect (saved.decision.outcome == :allowance) == (made.used_on is not none)
    expect saved.current_use_date() == made.used_on.map(day => Moment.epoch() + 24h * day)
    expect saved.decision.price == made.price and saved.status() == made.status()
    expect saved.decision.late == made.is_late and saved.latest_decision().late == made.is_late
  }

  for shop in ModelShop.all {
    expect state.balance(viewer_of("lab"), shop.id, time.date(@now())).used == @used(shop)
  }
}

test "inspections and acceptances match a plain model, and break no rule" (steps: ReviewSteps) {
  // Drawn steps seldom get as far as accepting a held remake, so this starts with one that's held.
  // It's late if there's a deadline.
  holding: List<ReviewStep> = [
    :change_deadline(each(0, 1)),
    :submit(:ann, false, each(false, true), :difference, 2),
    :inspect(0, true),
  ]
  var state = model_state(model_policy), model = Model {}
  for step in holding + steps {
    model.step(edit state, step)
    model.expect_to_match(state)
  }

  for status in Status.all {
    expected = model.remakes.filter(it => it.status() == status)
    all_shops = state.all_remakes_with_status(viewer_of("lab"), status, Wanted {})
    expect all_shops.items.map(((key, _)) => key.0) == expected.map(it => it.number)
    for shop in ModelShop.all {
      own = state.remakes_of_shop(viewer_of(shop.id), shop.id, Wanted {}, status)
      expect own.items.map(((key, _)) => key.0)
        == expected.filter(it => it.shop == shop).map(it => it.number).reversed()
    }
  }
}

// ## Uses that are given back
// The steps above seldom inspect a remake that has a use, so these do little else.

type UseStep = submit(ModelShop) | find_faulty(Back) | find_good(Back) | order(ModelShop) | next_day

type UseSteps = List<UseStep> where it.size <= 30

fn UseStep.as_review_step(self) -> ReviewStep {
  match self {
    :submit(shop) => :submit(shop, true, false, none, 3)  // Its job is too old to earn anything.
    :find_faulty(back) => :inspect(back, false)
    :find_good(back) => :inspect(back, true)
    :order(shop) => :order(shop)
    :next_day => :next_day
  }
}

// Each shop earns two uses. Ann takes both and gives both back, and her orders are about to lapse.
const giving_back: List<UseStep> = List.filled(4, UseStep.order(:ann))
  + List.filled(4, UseStep.order(:anna))
  + [:submit(:ann), :submit(:ann), :find_faulty(0), :find_faulty(1), :next_day, :next_day]

test "giving back and restoring uses matches the plain model" (steps: UseSteps) {
  var state = model_state(model_policy), model = Model {}
  for step in giving_back + steps {
    model.step(edit state, step.as_review_step())
    model.expect_to_match(state)
  }
}

// This tests the whole of rule 3 in NOTES.md, which is proved only a step at a time. It doesn't go
// by the rule on which uses are restored, or run the rules on the data. Each step has a moment of
// its own, so a use's date says which step first took it.
test "a shop never has more uses than it had earned when each was first taken" (steps: UseSteps) {
  var state = model_state(model_policy), now = Moment.epoch()
  var remade = List<JobNumber>(), earned = Map<(ModelShop, Int), Int>()
  for index, step in giving_back + steps {
    now += if step is :next_day { 24h } else { 1s }
    for shop in ModelShop.all {
      earned[(shop, now.ms())] = state.balance(viewer_of("lab"), shop.id, time.date(now)).earned
    }

    match step.as_review_step() {
      :order(shop) =>
        state.add_job(index + 1, Job { shop: shop.id, ordered_on: time.date(now), pair })
      :submit(shop, _, _, _, age) => {
        ordered_on = time.date(now - 24h * age)
        state.add_job(index + 1, Job { shop: shop.id, ordered_on, pair })
        submission = Submission { measured: lenses, specification }
        _ = state.add_remake(viewer_of(shop.id), index + 1, 0, submission, now)
        remade.push(index + 1)
      }
      :inspect(back, is_good) => {
        number = remade.get(remade.size - 1 - back) else continue
        measured = if is_good { lenses } else { faulty }
        _ = state.inspect(viewer_of("lab"), number, 1, measured, now) catch e {
          expect e.code == "too_many_inspections"
          continue
        }
      }
      else => {}
    }

    for shop in ModelShop.all {
      own = state.remakes.all().values().filter(it => it.shop == shop.id)
      uses = own.filter_map(it => it.current_use_date())
      for taken in uses {
        first_day = model_policy.first_day(time.date(taken))
        expect uses.count(other => other <= taken and time.date(other) >= first_day)
          <= (earned.get((shop, taken.ms())) else panic("a use is dated by a step"))
      }
    }
  }
}
