// Counts a shop's recent orders and uses, to work out what's left of its allowance.
part of state

pub fn State.balance(self, viewer: Viewer, shop: Str, today: Date) -> Balance {
  claim succeeds == (@shows_shop(viewer, shop) and @terms is not none)
  claim if succeeds {
    @terms?.allowance is some(current)
      and result
        == current.balance(@count_orders(shop, current, today), @count_uses(shop, current, today))
  }

  @check_visible(viewer, shop)
  policy = @current_terms().allowance
  policy.balance(@count_orders(shop, policy, today), @count_uses(shop, policy, today))
}

// Whether one more free remake would keep the shop within its share. The rules ask this, and not
// `balance`, so that a slip there can't get past them.
fn State.has_room(self, shop: Str, today: Date) -> Bool {
  policy = @terms?.allowance else return false
  100 * (@count_uses(shop, policy, today) + 1)
    <= @count_orders(shop, policy, today) * policy.percent
}

// Whatever remakes there are, the same jobs and terms give every shop the same orders and share
// (NOTES.md, rule 4).
pub proof fn remakes_earn_nothing(a: State, b: State, viewer: Viewer, shop: Str, today: Date) {
  require identical(a.jobs, b.jobs), a.terms == b.terms

  claim if a.balance(viewer, shop, today) returns one
      and b.balance(viewer, shop, today) returns other {
    one.orders == other.orders and one.earned == other.earned
  }
}

// ## Counting
// The rules and the code share the functions below, so their claims say which rows count, without
// using an index or `first_day`. It's proved that each walk has just those rows. That the store
// counts a walk by an index correctly is only tested, since it makes no claim about that. Listing
// the rows, or counting a day at a time, is about 100 times slower for a shop with 10,000 orders.

fn State.count_orders(self, shop: Str, policy: Policy, today: Date) -> Size {
  claim result == @recent_orders(shop, policy, today).count()
  tested claim result == @jobs.sum(job => if job.earns(shop, policy, today) { 1 } else { 0 })

  @recent_orders(shop, policy, today).count()
}

fn State.count_uses(self, shop: Str, policy: Policy, today: Date) -> Size {
  claim result == @recent_uses(shop, policy, today).count()
  tested claim result
    == @remakes.sum(remake => if remake.spends(shop, policy, today) { 1 } else { 0 })

  @recent_uses(shop, policy, today).count()
}

fn State.recent_orders(self, shop: Str, policy: Policy, today: Date) -> JobWalk {
  claim not result.has_started
  claim every number in result.keys() {
    @jobs.row(number) is some(job) and job.earns(shop, policy, today)
  }

  claim every number: Int {
    if @jobs.row(number) is some(job) and job.earns(shop, policy, today) {
      result.keys().has(number)
    }
  }

  since = policy.first_day(today).day_number()
  @jobs.all_by(it => it.shop_and_day).under(shop).from((shop, since))
}

fn State.recent_uses(self, shop: Str, policy: Policy, today: Date) -> RemakeWalk<ShopAndDay> {
  claim not result.has_started
  claim every key in result.keys() {
    @remakes.row(key) is some(remake) and remake.spends(shop, policy, today)
  }

  claim every key: (Int, Int) {
    if @remakes.row(key) is some(remake) and remake.spends(shop, policy, today) {
      result.keys().has(key)
    }
  }

  since = policy.first_day(today).day_number()
  @remakes.all_by(it => it.allowance_used).under(shop).from((shop, since))
}

// Whether this job counts toward that shop's allowance today.
spec fn Job.earns(self, shop: Str, policy: Policy, today: Date) -> Bool {
  @shop == shop and policy.counts(@ordered_on, today)
}

// Whether this remake counts against it.
spec fn Remake.spends(self, shop: Str, policy: Policy, today: Date) -> Bool {
  @shop == shop
    and @decision.outcome == :allowance
    and policy.counts(time.date(@review?.used_at else @submitted_at), today)
}
