// Original orders, which the lab enters and removes.
part of state

// Up to 15 digits, which any client's JSON reader keeps exactly.
pub type JobNumber = Int where 1 <= it <= 999_999_999_999_999

// An original order.
pub data Job { shop: Text, ordered_on: Date, pair: Pair }

// A shop's id and a day's number. A proof knows how an index orders numbers, but not Dates.
type ShopAndDay = (Text, Int)

data JobIndexes { shop_and_day: store.Index<ShopAndDay> }

JobIndexes is store.Indexes<Int, Job> {
  fn add_keys(edit self, _number: Int, job: Job) {
    @shop_and_day.add((job.shop, job.ordered_on.day_number()))
  }
}

type JobWalk = store.Iter<Int, Job, store.InMemory, store.ByIndex<ShopAndDay>>

// A job needs the lab's terms, even if it's given tolerances of its own.
pub fn State.job_tolerances(self, given: Tolerances?) -> Tolerances {
  claim succeeds == (@terms is not none)
  claim if succeeds and @terms is some(current) { result == (given else current.tolerances) }

  in_force = @current_terms().tolerances
  given else in_force
}

pub fn State.add_job(edit self, number: JobNumber, take job: Job) {
  claim succeeds == (@shops.has((old job).shop) and not (old @jobs).has(number))
  claim if succeeds {
    @jobs.row(number) == old job and @jobs.differs_only_at(old @jobs, number)
  }

  error.check(@shops.has(job.shop), "There's no such shop.", code: "unknown_shop")
  if @jobs.has(number) {
    fail error.conflict("That job number is in use.", code: "job_exists")
  }

  @jobs.insert(number, job)
}

// For an order that was canceled, or entered by mistake.
pub fn State.remove_job(edit self, number: JobNumber) {
  claim succeeds == ((old @jobs).has(number) and @remakes.count_under(number) == 0)
  claim if succeeds {
    not @jobs.has(number) and @jobs.differs_only_at(old @jobs, number)
  }

  if not @jobs.has(number) { fail error.not_found() }
  if @remakes.count_under(number) > 0 {
    fail error.conflict("That job has been remade.", code: "has_remakes")
  }

  @jobs.remove(number)
}

spec fn State.shows_job(self, viewer: Viewer, number: Int) -> Bool {
  @jobs.row(number) is some(job) and (viewer.is_lab or job.shop == viewer.id)
}

// Another shop's job gets 404, as if it didn't exist.
pub fn State.job(self, viewer: Viewer, number: JobNumber) -> Job {
  claim succeeds == @shows_job(viewer, number)
  claim if succeeds {
    @jobs.row(number) == result and (viewer.is_lab or result.shop == viewer.id)
  }

  job = error.found(@jobs.get(number))
  if not viewer.may_see(job.shop) { fail error.not_found() }
  job
}
