// The stored data, and the rules that it follows. Rows are kept in memory, and each change is
// synced to a log on disk before its response is sent.
import error
import json { Json }
import time { Date }
import server/saved_state { Tx }
import server/store
import ./access { Viewer, lab_role }
import ./allowance { Balance, Policy }
import ./decision { Decision, Pair, Submission }
import ./optics { Lenses }
import ./products { PriceList }
import ./tolerances { Tolerances }

// Prices have no default, so that no shop is charged one that the lab didn't choose.
pub data Terms is Json {
  prices: PriceList,
  tolerances: Tolerances = tolerances.usual,
  allowance: Policy = allowance.usual,
}

pub data Shop { name: Text }

// Up to 15 digits, which any client's JSON reader keeps exactly.
pub type JobNumber = Int where 1 <= it <= 999_999_999_999_999

// An original order.
pub data Job { shop: Text, ordered_on: Date, pair: Pair }

data JobIndexes { shop_and_day: store.Index<(Text, Date)> }

JobIndexes is store.Indexes<Int, Job> {
  fn add_keys(edit self, _number: Int, job: Job) { @shop_and_day.add((job.shop, job.ordered_on)) }
}

// This only bounds what one shop can store.
const max_remakes_per_job = 1_000

// A pair's place in its job. The original is 0, and remake n + 1 replaces pair n.
pub type Sequence = Int where 0 <= it <= max_remakes_per_job

// `measured` is of the pair that came back, and `pair` is the one that replaces it.
pub data Remake {
  shop: Text,
  submitted_at: Moment,
  measured: Lenses,
  pair: Pair,
  decision: Decision,
}

data RemakeIndexes { allowance_used: store.Index<(Text, Date)> }

RemakeIndexes is store.Indexes<(Int, Int), Remake> {
  fn add_keys(edit self, _key: (Int, Int), remake: Remake) {
    if remake.decision.outcome == :allowance {
      @allowance_used.add((remake.shop, time.date(remake.submitted_at)))
    }
  }
}

// The tables are private, so other modules reach a row only through the methods below.
pub type State {
  terms: Terms? = none,
  shops: store.Table<Text, Shop> = store.Table(),  // by the id of the shop's account
  jobs: store.Table<Int, Job, store.InMemory, JobIndexes> = store.Table(),  // by job number

  // By job number and sequence. These are kept apart from the jobs, which alone earn allowance.
  remakes: store.Table<(Int, Int), Remake, store.InMemory, RemakeIndexes> = store.Table(),
}

pub State is store.Tables

pub const database = saved_state.Database<State>.new()

pub State is saved_state.Stored {
  keeps_members = true

  // This runs after every change, whichever route made it. If a rule is broken, nothing is saved.
  fn rules(before: State, after: State, edit tx: Tx) {
    // A new table won't compile until it's listed here.
    State { terms, shops, jobs, remakes: _ } = after
    is_lab = tx.role >= lab_role

    tx.guard_rule("only the lab sets the terms", is_lab or terms == before.terms)
    tx.guard_rule("only the lab adds shops", shops.all_changes(before.shops, (_, _, _) => is_lab))
    tx.guard_rule("only the lab records jobs", jobs.all_changes(before.jobs, (_, _, _) => is_lab))
    tx.guard_rule("a job is never changed", jobs.all_old_rows(before.jobs, _ => false))
  }
}

// ## Terms

pub fn State.current_terms(self) -> Terms {
  @terms else fail error.conflict("The lab hasn't set its terms yet.", code: "no_terms")
}

pub fn State.set_terms(edit self, take terms: Terms) { @terms = terms }

// ## Shops

pub fn State.add_shop(edit self, id: Str, take shop: Shop) { @shops.insert(id, shop) }

// Another shop gets 404, as if it didn't exist.
fn State.check_visible(self, viewer: Viewer, shop: Str) {
  claim succeeds == (@shops.has(shop) and (viewer.is_lab or viewer.id == shop))

  if not (viewer.may_see(shop) and @shops.has(shop)) { fail error.not_found() }
}

// ## Jobs

pub fn State.add_job(edit self, number: JobNumber, take job: Job) {
  error.check(@shops.has(job.shop), "There's no such shop.", code: "unknown_shop")
  if @jobs.has(number) {
    fail error.conflict("That job number is in use.", code: "job_exists")
  }

  @jobs.insert(number, job)
}

// Another shop's job gets 404, as if it didn't exist.
pub fn State.job(self, viewer: Viewer, number: JobNumber) -> Job {
  claim if succeeds {
    @jobs.row(number) == result and (viewer.is_lab or result.shop == viewer.id)
  }

  job = error.found(@jobs.get(number))
  if not viewer.may_see(job.shop) { fail error.not_found() }
  job
}

// ## Allowance

pub fn State.balance(self, viewer: Viewer, shop: Str, today: Date) -> Balance {
  claim if succeeds { viewer.is_lab or viewer.id == shop }

  @check_visible(viewer, shop)
  policy = @current_terms().allowance
  since = policy.first_day(today)
  orders = @jobs.all_by(it => it.shop_and_day).under(shop).from((shop, since)).count()
  used = @remakes.all_by(it => it.allowance_used).under(shop).from((shop, since)).count()
  policy.balance(orders, used)
}

// ## Remakes

fn State.pair(self, number: Int, sequence: Int) -> Pair? {
  if sequence == 0 { @jobs.get(number)?.pair } else { @remakes.get((number, sequence))?.pair }
}

// Only a job's latest pair can come back, so that none is paid for twice.
fn State.returnable_pair(self, number: JobNumber, sequence: Sequence) -> Pair {
  pair = @pair(number, sequence)
    else fail error.conflict("The job has no such pair.", code: "unknown_pair")
  if @remakes.has((number, sequence + 1)) {
    fail error.conflict("That pair has already been remade.", code: "already_remade")
  }

  if sequence == max_remakes_per_job {
    fail error.conflict("The job has too many remakes.", code: "too_many_remakes")
  }

  pair
}

pub fn State.add_remake(
  edit self,
  viewer: Viewer,
  number: JobNumber,
  replaces: Sequence,
  submission: Submission,
  now: Moment,
) -> Remake {
  shop = @job(viewer, number).shop
  if shop != viewer.id {
    fail error.forbidden("Only the job's shop can ask for a remake.")
  }

  returned = @returnable_pair(number, replaces)
  terms = @current_terms()
  has_allowance = @balance(viewer, shop, time.date(now)).remaining > 0
  remake = Remake {
    shop,
    submitted_at: now,
    measured: submission.measured,
    pair: Pair { specification: submission.specification, tolerances: terms.tolerances },
    decision: decision.decide(returned, submission, terms.prices, has_allowance),
  }

  @remakes.insert((number, replaces + 1), remake)
  remake
}
