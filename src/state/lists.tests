// The order of the lists of remakes.
import ../samples { faulty, lenses, specification }

// How far the clock moves before a remake, in minutes. It may stand still, or be set back.
type ClockStep = Int where -2 <= it <= 2
type JobChoice = Int where 1 <= it <= 3

data Return { shop: ModelShop, job: JobChoice, is_good: Bool, clock_step: ClockStep }
type Returns = List<Return> where it.size <= 16

fn ModelShop.job_number(self, job: JobChoice) -> JobNumber { 10 * Int(self) + job }

test "a shop's list has each of its remakes once, from the last made to the first" (
  submitted: Returns,
  limit: SmallPage,
) {
  var state = model_state(Policy { percent: 50, days: 3 }), now = Moment.epoch()
  for shop in ModelShop.all {
    for job in 1..=3 {
      state.add_job(shop.job_number(job), Job { ..anns_job, shop: shop.id })
    }
  }

  var made = List<(ModelShop, (Int, Int))>()
  for Return { shop, job, is_good, clock_step } in submitted {
    now += 1m * clock_step
    number = shop.job_number(job)
    replaces = state.remakes.count_under(number)
    submission = Submission { measured: if is_good { lenses } else { faulty }, specification }
    _ = state.add_remake(viewer_of(shop.id), number, replaces, submission, now)
    made.push((shop, (number, replaces + 1)))
  }

  for shop in ModelShop.all {
    own = made.filter(((owner, _)) => owner == shop).map(((_, key)) => key)
    expect listed_remakes(state, shop.id, limit) == own.reversed()
  }
}

test "remakes that were saved without a place are listed by time, below any new one" {
  var state = sample_state()
  for (number, age) in [(2, 2h), (3, 1h), (1, 3h)] {
    saved = Remake { ..remake(faulty, :free), submitted_at: Moment.epoch() - age }
    state.remakes.insert((number, 1), saved)
  }

  submission = Submission { measured: faulty, specification }
  _ = state.add_remake(viewer_of("ann"), 4, 0, submission, Moment.epoch() - 4h)
  expect listed_remakes(state, "ann", 2) == [(4, 1), (10, 1), (3, 1), (2, 1), (1, 1)]
}

test "closed remakes are listed by time, and then in the order that their shop made them" {
  var state = sample_state()
  for (number, age, place) in [(3, 2h, 1), (2, 2h, 2), (4, 3h, 0), (1, 1h, 3)] {
    submitted_at = Moment.epoch() - age
    state.remakes.insert((number, 1), Remake {
      ..remake(faulty, :free),
      submitted_at,
      place,
      review: none,
    })
  }

  expect state.all_remakes_with_status(viewer_of("lab"), :closed, Wanted {}).items
      .map(((key, _)) => key.0)
    == [4, 3, 2, 1]
  own = state.remakes_of_shop(viewer_of("ann"), "ann", Wanted {}, :closed)
  expect own.items.map(((key, _)) => key.0) == [1, 2, 3, 4]
}
