// The counts of a shop's orders and uses, against plain ones.
import ../samples { faulty, lenses, specification }

type Step = order(ModelShop) | return_good(ModelShop) | return_faulty(ModelShop) | next_day

test "the allowance matches a count of the recent orders and free remakes" (steps: List<Step>) {
  policy = Policy { percent: 50, days: 3 }
  var state = model_state(policy), orders = List<Event>(), uses = List<Event>(), day = 0
  var remade = List<Int>()  // a job's number, for each of its remakes

  for step in steps {
    now = Moment.epoch() + 24h * day
    match step {
      :next_day => day += 1
      :order(shop) => {
        orders.push(Event { shop, day })
        state.add_job(orders.size, Job { shop: shop.id, ordered_on: time.date(now), pair })
      }
      :return_good(shop) | :return_faulty(shop) => {
        number = (orders.find_where(order => order.shop == shop) else continue) + 1
        is_good = step is :return_good(_)
        submission = Submission { measured: if is_good { lenses } else { faulty }, specification }
        viewer = viewer_of(shop.id)
        replaces = remade.count(job => job == number)
        if replaces == 20 {
          expect state.add_remake(viewer, number, replaces, submission, now) fails error.Error {
            code: "too_many_remakes",
            ..,
          }

          continue
        }

        made = state.add_remake(viewer, number, replaces, submission, now)
        remade.push(number)

        has_one = recent(uses, shop, day, policy) < recent(orders, shop, day, policy) / 2
        expect made.decision.outcome
          == if not is_good { :free } else if has_one { :allowance } else { :price }
        if is_good and has_one { uses.push(Event { shop, day }) }
      }
    }
  }

  now = Moment.epoch() + 24h * day
  for shop in ModelShop.all {
    balance = state.balance(viewer_of(shop.id), shop.id, time.date(now))
    expect balance.orders == recent(orders, shop, day, policy)
    expect balance.used == recent(uses, shop, day, policy)
  }
}

// Ages are in days. A negative one is in the future, as it is after the clock has been set back.
type Age = Int where -2 <= it <= 5
type Window = Int where 1 <= it <= 4

data OldOrder { shop: ModelShop, age: Age, is_removed: Bool }
data OldRemake { shop: ModelShop, age: Age, outcome: decision.Outcome, is_at_day_end: Bool }

// test/run.stet has the large tables.
type OldOrders = List<OldOrder> where it.size <= 16
type OldRemakes = List<OldRemake> where it.size <= 16

// No proof covers the store's count of a range, so this tries rows of every age, in any order. The
// days are chosen so that a window crosses 1970, a new year, and a leap day.
test "the counts are right for rows of any age" (
  orders: OldOrders,
  remakes: OldRemakes,
  days: Window,
) {
  midnight = Moment.epoch() + 24h * each(1, 366, 21_245)
  var state = model_state(Policy { percent: 50, days })
  for number, order in orders {
    ordered_on = time.date(midnight - 24h * order.age)
    state.add_job(number + 1, Job { shop: order.shop.id, ordered_on, pair })
    if order.is_removed { state.remove_job(number + 1) }
  }

  for sequence, made in remakes {
    submitted_at = midnight - 24h * made.age + if made.is_at_day_end { 24h - 1ms } else { 0s }
    state.remakes.insert((1, sequence), Remake {
      ..remake(lenses, made.outcome),
      shop: made.shop.id,
      submitted_at,
    })
  }

  for shop in ModelShop.all {
    balance = state.balance(viewer_of(shop.id), shop.id, time.date(midnight))
    expect balance.orders
      == orders.count(order => order.shop == shop and order.age < days and not order.is_removed)
    expect balance.used
      == remakes.count(made => made.shop == shop and made.age < days and made.outcome == :allowance)
  }
}
