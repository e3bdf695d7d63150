// The stored data, and the rules that it follows. Rows are kept in memory, and each change is
// synced to a log on disk before its response is sent.
part inspections, privacy, state/checks, state/invariants, state/rules

import error
import json { Json }
import time { Date }
import server/http
import server/saved_state { Tx }
import server/store
import ./access { Viewer, lab_role }
import ./allowance { Balance, Policy }
import ./deadline { Deadline }
import ./decision { Decision, MaxPrice, Pair, Submission }
import ./optics { Lenses }
import ./paging { Wanted }
import ./products { PriceList, Product }
import ./review { Inspection, Review, Status, max_inspections }
import ./tolerances { Tolerances }

// Prices have no default, so that no shop is charged one that the lab didn't choose.
pub data Terms is Json {
  prices: PriceList,
  tolerances: Tolerances = tolerances.usual,
  allowance: Policy = allowance.usual,
  deadline: Deadline = 0,
}

// The terms that the lab sends. Each is whole or left out, and never null.
pub data TermsChange {
  prices: PriceList?,
  tolerances: Tolerances?,
  allowance: Policy?,
  deadline: Deadline?,
}

pub TermsChange is Json { null_is_none = false }

pub data Shop { name: Text }

// Up to 15 digits, which any client's JSON reader keeps exactly.
pub type JobNumber = Int where 1 <= it <= 999_999_999_999_999

// An original order.
pub data Job { shop: Text, ordered_on: Date, pair: Pair }

// A shop's id and a day's number. A proof knows how an index orders numbers, but not Dates.
type ShopAndDay = (Text, Int)

data JobIndexes { shop_and_day: store.Index<ShopAndDay> }

JobIndexes is store.Indexes<Int, Job> {
  fn add_keys(edit self, _number: Int, job: Job) {
    @shop_and_day.add((job.shop, job.ordered_on.day_number()))
  }
}

// This only bounds what one shop can store.
const max_remakes_per_job = 20

// A pair's place in its job. The original is 0, and remake n + 1 replaces pair n. Older data
// may have up to 1,000 remakes of a job.
pub type Sequence = Int where 0 <= it <= 1_000

// `measured` is of the pair that came back, and `pair` is the one that replaces it.
pub data Remake {
  shop: Text,
  submitted_at: Moment,
  measured: Lenses,
  pair: Pair,
  decision: Decision,

  // Its place among its shop's remakes, from 1. Times can't order them, since two may be the same
  // and the clock may be set back. It's 0 in a remake that was saved before they had places.
  place: Int = 0,

  // The same among every shop's remakes. Only the lab's list goes by this, since a shop could read
  // it in a cursor, and so count the others' remakes.
  lab_place: Int = 0,

  // This is none in a remake that was saved before there were inspections, which is closed.
  review: Review? = none,
}

pub fn Remake.status(self) -> Status { @review?.status() else :closed }

// The measurements that count: the lab's latest, or until it has any, the shop's.
fn Remake.latest_measured(self) -> Lenses { @review?.inspections.last()?.measured else @measured }

// The decision that those lead to, whether or not the shop has agreed to it.
fn Remake.latest_decision(self) -> Decision { @review?.proposed else @decision }

// The date of its use of the allowance, if it uses any.
fn Remake.used_at(self) -> Moment? {
  if @decision.outcome == :allowance { @review?.used_at else @submitted_at } else { none }
}

// The time only orders the remakes whose place is 0.
type ShopAndPlace = (Text, Int, Moment)
type ShopAndStatus = (Text, Text, Int, Moment)

// Remakes whose `lab_place` is 0 go by time, and then by their place in their shop.
type StatusAndPlace = (Text, Int, Moment, Int)

data RemakeIndexes {
  shop_and_place: store.Index<ShopAndPlace>,
  shop_and_status: store.Index<ShopAndStatus>,
  status_and_place: store.Index<StatusAndPlace>,
  allowance_used: store.Index<ShopAndDay>,
  held_in_job: store.Index<Int>,
}

RemakeIndexes is store.Indexes<(Int, Int), Remake> {
  fn add_keys(edit self, key: (Int, Int), remake: Remake) {
    status = remake.status().name
    @shop_and_place.add((remake.shop, remake.place, remake.submitted_at))
    @shop_and_status.add((remake.shop, status, remake.place, remake.submitted_at))
    @status_and_place.add((status, remake.lab_place, remake.submitted_at, remake.place))
    if remake.status() == :held { @held_in_job.add(key.0) }
    if remake.used_at() is some(used_at) {
      @allowance_used.add((remake.shop, time.date(used_at).day_number()))
    }
  }
}

type JobWalk = store.Iter<Int, Job, store.InMemory, store.ByIndex<ShopAndDay>>

type RemakeWalk<Key: store.SavedKey> =
  store.Iter<(Int, Int), Remake, store.InMemory, store.ByIndex<Key>>

// The tables are private, so other modules reach a row only through the methods below.
pub type State {
  terms: Terms? = none,
  shops: store.Table<Text, Shop> = store.Table(),  // by the id of the shop's account
  jobs: store.Table<Int, Job, store.InMemory, JobIndexes> = store.Table(),  // by job number

  // By job number and sequence. These are kept apart from the jobs, which alone earn allowance.
  remakes: store.Table<(Int, Int), Remake, store.InMemory, RemakeIndexes> = store.Table(),

  // The date of each use that an inspection gave back and another may restore, by shop, job number
  // and sequence. A shop's rows are removed when it takes a new use, which may be in their place.
  given_back: store.Table<(Text, Int, Int), Moment> = store.Table(),
}

pub State is store.Tables

pub const database = saved_state.Database<State>.new()

// ## Terms

pub fn State.current_terms(self) -> Terms {
  @terms else fail error.conflict("The lab hasn't set its terms yet.", code: "no_terms")
}

// What's left out stays as it was (NOTES.md, rule 8). In the first terms, it takes its default.
pub fn State.change_terms(edit self, sent: TermsChange) {
  claim succeeds == (old @terms is not none or sent.prices is not none)
  claim if old @terms is some(earlier) {
    @terms?.prices == (sent.prices else earlier.prices)
      and @terms?.tolerances == (sent.tolerances else earlier.tolerances)
      and @terms?.allowance == (sent.allowance else earlier.allowance)
      and @terms?.deadline == (sent.deadline else earlier.deadline)
  }

  var terms = @terms else Terms { prices: error.check_field("prices", sent.prices, "is needed") }
  if sent.prices is some(prices) { terms.prices = prices }
  if sent.tolerances is some(limits) { terms.tolerances = limits }
  if sent.allowance is some(policy) { terms.allowance = policy }
  if sent.deadline is some(days) { terms.deadline = days }
  @terms = terms
}

// ## Shops

pub fn State.add_shop(edit self, id: Str, take shop: Shop) { @shops.insert(id, shop) }

pub fn State.list_shops(self, _lab: http.Staff<Text>, wanted: Wanted) -> store.Page<(Text, Shop)> {
  @shops.all().page(wanted.from, wanted.limit, (id, shop) => (id, shop))
}

spec fn State.shows_shop(self, viewer: Viewer, shop: Str) -> Bool {
  @shops.row(shop) is not none and (viewer.is_lab or viewer.id == shop)
}

// Another shop gets 404, as if it didn't exist.
fn State.check_visible(self, viewer: Viewer, shop: Str) {
  claim succeeds == @shows_shop(viewer, shop)

  if not (viewer.may_see(shop) and @shops.has(shop)) { fail error.not_found() }
}

// ## Jobs

// A job needs the lab's terms, even if it's given tolerances of its own.
pub fn State.job_tolerances(self, given: Tolerances?) -> Tolerances {
  claim succeeds == (@terms is not none)
  claim if succeeds and @terms is some(current) { result == (given else current.tolerances) }

  in_force = @current_terms().tolerances
  given else in_force
}

pub fn State.add_job(edit self, number: JobNumber, take job: Job) {
  claim succeeds == (@shops.has((old job).shop) and not (old @jobs).has(number))
  claim if succeeds {
    @jobs.row(number) == old job and @jobs.differs_only_at(old @jobs, number)
  }

  error.check(@shops.has(job.shop), "There's no such shop.", code: "unknown_shop")
  if @jobs.has(number) {
    fail error.conflict("That job number is in use.", code: "job_exists")
  }

  @jobs.insert(number, job)
}

// For an order that was canceled, or entered by mistake.
pub fn State.remove_job(edit self, number: JobNumber) {
  claim succeeds == ((old @jobs).has(number) and @remakes.count_under(number) == 0)
  claim if succeeds {
    not @jobs.has(number) and @jobs.differs_only_at(old @jobs, number)
  }

  if not @jobs.has(number) { fail error.not_found() }
  if @remakes.count_under(number) > 0 {
    fail error.conflict("That job has been remade.", code: "has_remakes")
  }

  @jobs.remove(number)
}

spec fn State.shows_job(self, viewer: Viewer, number: Int) -> Bool {
  @jobs.row(number) is some(job) and (viewer.is_lab or job.shop == viewer.id)
}

// Another shop's job gets 404, as if it didn't exist.
pub fn State.job(self, viewer: Viewer, number: JobNumber) -> Job {
  claim succeeds == @shows_job(viewer, number)
  claim if succeeds {
    @jobs.row(number) == result and (viewer.is_lab or result.shop == viewer.id)
  }

  job = error.found(@jobs.get(number))
  if not viewer.may_see(job.shop) { fail error.not_found() }
  job
}

// The newest come first.
pub fn State.jobs_of_shop(
  self,
  viewer: Viewer,
  shop: Str,
  wanted: Wanted,
) -> store.Page<(Int, Job)> {
  claim succeeds == @shows_shop(viewer, shop)

  // A proof only learns which rows an index has from `keys`, so this supposes that they can be
  // listed.
  claim if succeeds and @shops_jobs(shop).keys() returns _ {
    every (number, job) in result.items { @jobs.row(number) == job and job.shop == shop }
  }

  @check_visible(viewer, shop)
  @shops_jobs(shop).page(wanted.from, wanted.limit, (number, job) => (number, job))
}

fn State.shops_jobs(self, shop: Str) -> JobWalk {
  claim not result.has_started
  claim if result.keys() returns _ {
    every number: Int {
      if result.plan.rows.get(number) is some(job) { @jobs.row(number) == job and job.shop == shop }
    }
  }

  rows = @jobs.all_by(it => it.shop_and_day).under(shop).reversed()
  prove if rows.keys() returns numbers {
    every number: Int {
      if rows.plan.rows.has(number) { numbers.has(number) }
    }
  }

  prove if rows.keys() returns numbers {
    every number in numbers { @jobs.row(number) is some(job) and job.shop == shop }
  }

  rows
}

// ## Allowance

pub fn State.balance(self, viewer: Viewer, shop: Str, today: Date) -> Balance {
  claim succeeds == (@shows_shop(viewer, shop) and @terms is not none)
  claim if succeeds {
    @terms?.allowance is some(current)
      and result
        == current.balance(@count_orders(shop, current, today), @count_uses(shop, current, today))
  }

  @check_visible(viewer, shop)
  policy = @current_terms().allowance
  policy.balance(@count_orders(shop, policy, today), @count_uses(shop, policy, today))
}

// Whether one more free remake would keep the shop within its share. The rules ask this, and not
// `balance`, so that a slip there can't get past them.
fn State.has_room(self, shop: Str, today: Date) -> Bool {
  policy = @terms?.allowance else return false
  100 * (@count_uses(shop, policy, today) + 1)
    <= @count_orders(shop, policy, today) * policy.percent
}

// The rules and the code share the functions below, so their claims say which rows count, without
// using an index or `first_day`. It's proved that each walk has just those rows. That the store
// counts a walk by an index correctly is only tested, since it makes no claim about that. Listing
// the rows, or counting a day at a time, is about 100 times slower for a shop with 10,000 orders.

fn State.count_orders(self, shop: Str, policy: Policy, today: Date) -> Size {
  claim result == @recent_orders(shop, policy, today).count()
  tested claim result == @jobs.sum(job => if job.earns(shop, policy, today) { 1 } else { 0 })

  @recent_orders(shop, policy, today).count()
}

fn State.count_uses(self, shop: Str, policy: Policy, today: Date) -> Size {
  claim result == @recent_uses(shop, policy, today).count()
  tested claim result
    == @remakes.sum(remake => if remake.spends(shop, policy, today) { 1 } else { 0 })

  @recent_uses(shop, policy, today).count()
}

// Whatever remakes there are, the same jobs and terms give every shop the same orders and share
// (NOTES.md, rule 4).
pub proof fn remakes_earn_nothing(a: State, b: State, viewer: Viewer, shop: Str, today: Date) {
  require identical(a.jobs, b.jobs), a.terms == b.terms

  claim if a.balance(viewer, shop, today) returns one
      and b.balance(viewer, shop, today) returns other {
    one.orders == other.orders and one.earned == other.earned
  }
}

fn State.recent_orders(self, shop: Str, policy: Policy, today: Date) -> JobWalk {
  claim not result.has_started
  claim every number in result.keys() {
    @jobs.row(number) is some(job) and job.earns(shop, policy, today)
  }

  claim every number: Int {
    if @jobs.row(number) is some(job) and job.earns(shop, policy, today) {
      result.keys().has(number)
    }
  }

  since = policy.first_day(today).day_number()
  @jobs.all_by(it => it.shop_and_day).under(shop).from((shop, since))
}

fn State.recent_uses(self, shop: Str, policy: Policy, today: Date) -> RemakeWalk<ShopAndDay> {
  claim not result.has_started
  claim every key in result.keys() {
    @remakes.row(key) is some(remake) and remake.spends(shop, policy, today)
  }

  claim every key: (Int, Int) {
    if @remakes.row(key) is some(remake) and remake.spends(shop, policy, today) {
      result.keys().has(key)
    }
  }

  since = policy.first_day(today).day_number()
  @remakes.all_by(it => it.allowance_used).under(shop).from((shop, since))
}

// A shop that takes a new use can no longer have those that it gave back.
fn State.forget_given_back(edit self, shop: Str) { _ = @given_back.remove_range(:under(shop)) }

// Whether that shop has none left to restore, and every other has those that it had in `earlier`.
spec fn State.has_forgotten(self, earlier: State, shop: Str) -> Bool {
  every key: (Text, Int, Int) {
    @given_back.row(key) == if key.0 == shop { none } else { earlier.given_back.row(key) }
  }
}

// Whether this job counts toward that shop's allowance today.
spec fn Job.earns(self, shop: Str, policy: Policy, today: Date) -> Bool {
  @shop == shop and policy.counts(@ordered_on, today)
}

// Whether this remake counts against it.
spec fn Remake.spends(self, shop: Str, policy: Policy, today: Date) -> Bool {
  @shop == shop
    and @decision.outcome == :allowance
    and policy.counts(time.date(@review?.used_at else @submitted_at), today)
}

// ## Remakes

fn State.pair(self, number: Int, sequence: Int) -> Pair? {
  // The rules and the code both call this, so only these claims would notice a mistake in it.
  claim if sequence == 0 { result == @jobs.row(number)?.pair }
  claim if sequence != 0 { result == @remakes.row((number, sequence))?.pair }

  if sequence == 0 { @jobs.get(number)?.pair } else { @remakes.get((number, sequence))?.pair }
}

// Only a job's latest pair can come back, so that none is paid for twice.
fn State.returnable_pair(self, number: JobNumber, sequence: Sequence) -> Pair {
  pair = @pair(number, sequence)
    else fail error.conflict("The job has no such pair.", code: "unknown_pair")
  if @remakes.has((number, sequence + 1)) {
    fail error.conflict("That pair has already been remade.", code: "already_remade")
  }

  if sequence >= max_remakes_per_job {
    fail error.conflict("The job has too many remakes.", code: "too_many_remakes")
  }

  if @is_on_hold(number) {
    fail error.conflict("One of the job's remakes is held.", code: "on_hold")
  }

  pair
}

fn State.is_on_hold(self, number: Int) -> Bool {
  // The rules and the code both call this.
  claim result == @has_held_remake(number)

  @remakes.all().under(number).keys().any(key => @remakes.get(key)?.status() == :held)
}

spec fn State.has_held_remake(self, number: Int) -> Bool {
  any sequence: Int { @is_held(number, sequence) }
}

spec fn State.is_held(self, number: Int, sequence: Int) -> Bool {
  @remakes.row((number, sequence))?.review?.proposed is not none
}

// The first of this job's remakes that's held, if it comes before this one. It's worked out each
// time, so a hold changes no other remake (NOTES.md, rule 13).
pub fn State.waits_for(self, viewer: Viewer, number: JobNumber, sequence: Int) -> Int? {
  claim succeeds == @shows_job(viewer, number)
  claim if succeeds and result is some(first) { first < sequence and @is_held(number, first) }
  claim if succeeds {
    every earlier: Int {
      if earlier < sequence and @is_held(number, earlier) {
        result is some(first) and first <= earlier
      }
    }
  }

  _ = @job(viewer, number)
  held = @remakes.all_with_key(it => it.held_in_job, number).keys()
  first = try held.map(key => key.1).min()
  if first < sequence { first } else { none }
}

// Whether this is the latest pair of one of that shop's jobs, the job may have another remake and
// has none that's held, and the lab has set its terms.
spec fn State.may_return(self, shop: Str, number: Int, sequence: Int) -> Bool {
  @terms is not none
    and @shops.row(shop) is not none
    and @jobs.row(number)?.shop == shop
    and (sequence == 0 or @remakes.row((number, sequence)) is not none)
    and @remakes.row((number, sequence + 1)) is none
    and sequence < 20
    and not @has_held_remake(number)
}

// Whether a remake of this job would be late today. The rules and the claims ask this, and not
// `deadline.has_passed`, so that a slip there can't get past them.
fn State.is_past_deadline(self, number: Int, today: Date) -> Bool {
  @terms?.deadline is some(days)
    and days != 0
    and @jobs.get(number) is some(job)
    and job.ordered_on.day_number() + days < today.day_number()
}

// Whether the shop sent a `max_price`, and the decision's price is above it.
spec fn State.is_too_dear(
  self,
  shop: Str,
  number: JobNumber,
  replaces: Sequence,
  submission: Submission,
  now: Moment,
) -> Bool {
  submission.max_price is some(most)
    and @pair(number, replaces) is some(pair)
    and @terms is some(current)
    and decision.decide(
      pair,
      submission,
      current.prices,
      @has_room(shop, time.date(now)),
      @is_past_deadline(number, time.date(now)),
    ).price > most
}

// What a remake would cost if it were submitted now.
pub fn State.quote(
  self,
  viewer: Viewer,
  number: JobNumber,
  replaces: Sequence,
  submission: Submission,
  now: Moment,
) -> Decision {
  claim succeeds
    == (@may_return(viewer.id, number, replaces)
      and not @is_too_dear(viewer.id, number, replaces, submission, now))

  // It's the decision for the pair that came back, at today's prices, allowance and deadline.
  claim if succeeds {
    @pair(number, replaces) is some(pair)
      and @terms is some(current)
      and result == decision.decide(
        pair,
        submission,
        current.prices,
        @has_room(viewer.id, time.date(now)),
        @is_past_deadline(number, time.date(now)),
      )
  }

  Job { shop, ordered_on, .. } = @job(viewer, number)
  if shop != viewer.id {
    fail error.forbidden("Only the job's shop can ask for a remake.")
  }

  returned = @returnable_pair(number, replaces)
  today = time.date(now)
  has_allowance = @balance(viewer, shop, today).remaining > 0
  in_force = @current_terms()
  is_late = deadline.has_passed(in_force.deadline, ordered_on, today)
  quoted = decision.decide(returned, submission, in_force.prices, has_allowance, is_late)
  check_price(quoted, submission.max_price)
  quoted
}

// `b` is `a` with no deadline. A remake that's in time gets the same decision from both, or is
// refused by both (NOTES.md, rule 14). `inspect` claims to go by that decision, and by no deadline.
pub proof fn deadline_spares_remakes_in_time(
  a: State,
  b: State,
  viewer: Viewer,
  number: JobNumber,
  replaces: Sequence,
  submission: Submission,
  now: Moment,
) {
  require identical(a.shops, b.shops), identical(a.jobs, b.jobs), identical(a.remakes, b.remakes)
  require a.terms is some(current) and b.terms == (Terms { ..current, deadline: 0 })
  require not a.is_past_deadline(number, time.date(now))

  claim if a.quote(viewer, number, replaces, submission, now) returns one {
    not one.late and b.quote(viewer, number, replaces, submission, now) == one
  }

  claim if a.quote(viewer, number, replaces, submission, now) fails _ {
    b.quote(viewer, number, replaces, submission, now) fails _
  }
}

fn check_price(decided: Decision, max_price: MaxPrice?) {
  if max_price is some(most) and decided.price > most {
    fail error.conflict("The remake would cost {decided.price}.", code: "price_too_high")
  }
}

pub fn State.add_remake(
  edit self,
  viewer: Viewer,
  number: JobNumber,
  replaces: Sequence,
  submission: Submission,
  now: Moment,
) -> Remake {
  // A server that refused every remake would keep all the rules, so this says that it doesn't.
  claim succeeds
    == ((old self).may_return(viewer.id, number, replaces)
      and not (old self).is_too_dear(viewer.id, number, replaces, submission, now))

  claim if (old self).quote(viewer, number, replaces, submission, now) fails expected {
    fails failure and identical(failure, expected)
  }

  // What's saved is what a quote would have said.
  claim if succeeds {
    result.decision == (old self).quote(viewer, number, replaces, submission, now)
      and result.measured == submission.measured
      and result.pair.specification == submission.specification
      and result.review is some(opened)
      and opened.max_price == submission.max_price
      and @remakes.row((number, replaces + 1)) == result
      and @remakes.differs_only_at(old @remakes, (number, replaces + 1))
  }

  // A shop is never charged more than it said it would pay, and a refusal changes nothing
  // (NOTES.md, rule 9).
  claim if succeeds and submission.max_price is some(most) { result.decision.price <= most }
  claim if fails { identical(self, old self) }

  // Only a new use ends those that its shop gave back.
  claim if succeeds {
    if result.decision.outcome == :allowance {
      @has_forgotten(old self, viewer.id)
    } else {
      identical(@given_back, old @given_back)
    }
  }

  // No pair is remade twice, and no remake is an order (NOTES.md, rule 5 and rule 4).
  claim if (old @remakes).has((number, replaces + 1)) { fails }
  claim identical(@jobs, old @jobs) and identical(@terms, old @terms)

  quoted = @quote(viewer, number, replaces, submission, now)
  current = @current_terms()
  remake = Remake {
    shop: viewer.id,
    submitted_at: now,
    measured: submission.measured,
    pair: Pair { specification: submission.specification, tolerances: current.tolerances },
    decision: quoted,
    place: @shops_remakes(viewer.id).count() + 1,
    lab_place: @remakes.size() + 1,
    review: Review {
      prices: current.prices,
      max_price: submission.max_price,
      first_decision: quoted,
    },
  }

  @remakes.insert((number, replaces + 1), remake)
  if quoted.outcome == :allowance { @forget_given_back(viewer.id) }
  remake
}

// Remakes, each with its job number and sequence.
pub type RemakePage = store.Page<((Int, Int), Remake)>

// The oldest come first.
pub fn State.remakes_of_job(self, viewer: Viewer, number: JobNumber, wanted: Wanted) -> RemakePage {
  claim succeeds == @shows_job(viewer, number)
  claim if @job(viewer, number) fails expected { fails failure and identical(failure, expected) }
  claim if succeeds {
    every (key, remake) in result.items { @remakes.row(key) == remake and key.0 == number }
  }

  _ = @job(viewer, number)
  @remakes.all().under(number).page(wanted.from, wanted.limit, (key, remake) => (key, remake))
}

// The newest come first.
pub fn State.remakes_of_shop(
  self,
  viewer: Viewer,
  shop: Str,
  wanted: Wanted,
  status: Status? = none,
) -> RemakePage {
  claim succeeds == @shows_shop(viewer, shop)
  claim if succeeds and status is none and @shops_remakes(shop).keys() returns _ {
    every (key, remake) in result.items { @remakes.row(key) == remake and remake.shop == shop }
  }

  claim if succeeds and status is some(only) and @shops_remakes_in(shop, only).keys() returns _ {
    every (key, remake) in result.items {
      @remakes.row(key) == remake and remake.shop == shop and remake.status() == only
    }
  }

  @check_visible(viewer, shop)
  if status is some(only) {
    return @shops_remakes_in(shop, only)
      .page(wanted.from, wanted.limit, (key, remake) => (key, remake))
  }

  @shops_remakes(shop).page(wanted.from, wanted.limit, (key, remake) => (key, remake))
}

fn State.shops_remakes(self, shop: Str) -> RemakeWalk<ShopAndPlace> {
  claim not result.has_started
  claim if result.keys() returns _ {
    every key: (Int, Int) {
      if result.plan.rows.get(key) is some(remake) {
        @remakes.row(key) == remake and remake.shop == shop
      }
    }
  }

  rows = @remakes.all_by(it => it.shop_and_place).under(shop).reversed()
  prove if rows.keys() returns keys {
    every key: (Int, Int) {
      if rows.plan.rows.has(key) { keys.has(key) }
    }
  }

  prove if rows.keys() returns keys {
    every key in keys { @remakes.row(key) is some(remake) and remake.shop == shop }
  }

  rows
}

fn State.shops_remakes_in(self, shop: Str, status: Status) -> RemakeWalk<ShopAndStatus> {
  claim not result.has_started
  claim if result.keys() returns _ {
    every key: (Int, Int) {
      if result.plan.rows.get(key) is some(remake) {
        @remakes.row(key) == remake and remake.shop == shop and remake.status() == status
      }
    }
  }

  @remakes.all_by(it => it.shop_and_status).under((shop, status.name)).reversed()
}

// Every shop's remakes of this status. The first that were submitted come first.
pub fn State.remakes_in(self, viewer: Viewer, status: Status, wanted: Wanted) -> RemakePage {
  claim succeeds == viewer.is_lab

  if not viewer.is_lab {
    fail error.forbidden("Only the lab can list every shop's remakes.")
  }

  @remakes
    .all_by(it => it.status_and_place)
    .under(status.name)
    .page(wanted.from, wanted.limit, (key, remake) => (key, remake))
}
