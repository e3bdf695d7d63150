// The routes for original jobs. A job is known only by its number, and holds nothing about the
// person who will wear the glasses.
import error
import json { Json }
import time { Date }
import server/http { Created, Reply, Request, Response, SignedIn, Staff }
import server/verbs { Verbs }
import ./access
import ./decision { Pair }
import ./paging { Page, Wanted }
import ./products { Specification }
import ./state { database, Job, JobNumber }
import ./tolerances { Tolerances }

pub fn add_routes(edit router: http.Router<Text>) {
  router.write("POST /jobs", record)
  router.read("GET /jobs/:number", show)
  router.write("DELETE /jobs/:number", remove)
  router.read("GET /shops/:shop/jobs", list)
}

// `ordered_on` is today unless it's given, as it is when the lab enters its earlier orders. This
// has each field of a JobResponse, so that a job can be corrected without changing its tolerances.
data NewJob is Json {
  number: JobNumber,
  shop: Text,
  ordered_on: Date?,
  specification: Specification,
  tolerances: Tolerances?,
}

data JobResponse is Json {
  number: Int,
  shop: Text,
  ordered_on: Date,
  specification: Specification,
  tolerances: Tolerances,
}

fn job_response(number: Int, job: Job) -> JobResponse {
  Pair { specification, tolerances: limits } = job.pair
  JobResponse {
    number,
    shop: job.shop,
    ordered_on: job.ordered_on,
    specification,
    tolerances: limits,
  }
}

fn record(caller: Staff<Text>, request: Request, new: NewJob) -> Response {
  database.write(request, caller, (state, tx) => {
    today = time.date(tx.now)
    ordered_on = new.ordered_on else today
    error.check(ordered_on <= today, "An order can't be dated in the future.", code: "future_order")

    pair = Pair {
      specification: new.specification,
      tolerances: state.job_tolerances(new.tolerances),
    }

    job = Job { shop: new.shop, ordered_on, pair }
    state.add_job(new.number, job)
    Created(job_response(new.number, job)).respond()
  })
}

fn show(caller: SignedIn<Text>, request: Request, number: JobNumber) -> JobResponse {
  database.read(
    request,
    state => job_response(number, state.job(access.viewer_for(caller), number)),
  )
}

fn remove(caller: Staff<Text>, request: Request, number: JobNumber) -> Response {
  database.write(request, caller, (state, _) => {
    state.remove_job(number)
    http.empty(204)
  })
}

fn list(caller: SignedIn<Text>, request: Request, shop: Str, wanted: Wanted) -> Page<JobResponse> {
  page =
    database.read(request, state => state.jobs_of_shop(access.viewer_for(caller), shop, wanted))
  paging.respond(page, ((number, job)) => job_response(number, job))
}
