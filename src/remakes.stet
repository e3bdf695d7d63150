// The routes by which a shop returns a pair and has it remade, and the lab inspects it.
import json { Json }
import server/http { Created, Reply, Request, Response, SignedIn, Staff }
import server/verbs { Verbs }
import ./access { Viewer }
import ./decision { Decision, MaxPrice, Submission }
import ./optics { Lenses }
import ./paging { Page, Wanted }
import ./products { Specification }
import ./review { Inspection, Status }
import ./state { database, JobNumber, Remake, RemakePage, Sequence, State }
import ./tolerances { Tolerances }

pub fn add_routes(edit router: http.Router<Text>) {
  router.read("POST /jobs/:number/quote", quote)
  router.write("POST /jobs/:number/remakes", submit)
  router.write("POST /jobs/:number/remakes/:sequence/inspection", inspect)
  router.write("POST /jobs/:number/remakes/:sequence/accept", accept)
  router.read("GET /jobs/:number/remakes", list_for_job)
  router.read("GET /shops/:shop/remakes", list_for_shop)
  router.read("GET /remakes", list_for_lab)
}

// `replaces` is the pair that came back: 0 for the original, or else a remake's sequence number.
data NewRemake {
  replaces: Sequence = 0,
  measured: Lenses,
  specification: Specification,
  max_price: MaxPrice?,
}

// A null `max_price` may be a client's slip, so it isn't taken as leave to charge anything.
NewRemake is Json { null_is_none = false }

fn NewRemake.submission(self) -> Submission {
  Submission { measured: @measured, specification: @specification, max_price: @max_price }
}

data RemakeResponse is Json {
  job: Int,
  sequence: Int,
  shop: Text,
  submitted_at: Moment,
  status: Status,
  waits_for: Int?,
  decision: Decision,
  first_decision: Decision,
  proposed: Decision?,
  measured: Lenses,
  specification: Specification,
  tolerances: Tolerances,
  inspections: List<Inspection>,
}

fn remake_response(
  state: State,
  viewer: Viewer,
  number: JobNumber,
  sequence: Int,
  remake: Remake,
) -> RemakeResponse {
  RemakeResponse {
    job: number,
    sequence,
    shop: remake.shop,
    submitted_at: remake.submitted_at,
    status: remake.status(),
    waits_for: state.waits_for(viewer, number, sequence),
    decision: remake.decision,
    first_decision: remake.review?.first_decision else remake.decision,
    proposed: remake.review?.proposed,
    measured: remake.measured,
    specification: remake.pair.specification,
    tolerances: remake.pair.tolerances,
    inspections: remake.review?.inspections else [],
  }
}

fn page_response(state: State, viewer: Viewer, page: RemakePage) -> Page<RemakeResponse> {
  paging.respond(page, (((number, sequence), remake)) => {
    remake_response(state, viewer, number, sequence, remake)
  })
}

fn quote(caller: SignedIn<Text>, request: Request, number: JobNumber, new: NewRemake) -> Decision {
  now = Clock.now()
  database.read(request, state => {
    state.quote(access.viewer_for(caller), number, new.replaces, new.submission(), now)
  })
}

fn submit(caller: SignedIn<Text>, request: Request, number: JobNumber, new: NewRemake) -> Response {
  database.write(request, caller, (state, tx) => {
    viewer = access.writer_for(tx)
    remake = state.add_remake(viewer, number, new.replaces, new.submission(), tx.now)
    Created(remake_response(state, viewer, number, new.replaces + 1, remake)).respond()
  })
}

data NewInspection is Json { measured: Lenses }

fn inspect(
  caller: Staff<Text>,
  request: Request,
  number: JobNumber,
  sequence: Sequence,
  new: NewInspection,
) -> Response {
  database.write(request, caller, (state, tx) => {
    viewer = access.writer_for(tx)
    remake = state.inspect(viewer, number, sequence, new.measured, tx.now)
    Created(remake_response(state, viewer, number, sequence, remake)).respond()
  })
}

data Acceptance is Json { max_price: MaxPrice }

fn accept(
  caller: SignedIn<Text>,
  request: Request,
  number: JobNumber,
  sequence: Sequence,
  sent: Acceptance,
) -> Response {
  database.write(request, caller, (state, tx) => {
    viewer = access.writer_for(tx)
    remake = state.accept(viewer, number, sequence, sent.max_price)
    http.json_of(200, remake_response(state, viewer, number, sequence, remake))
  })
}

fn list_for_job(
  caller: SignedIn<Text>,
  request: Request,
  number: JobNumber,
  wanted: Wanted,
) -> Page<RemakeResponse> {
  viewer = access.viewer_for(caller)
  database.read(request, state => {
    page_response(state, viewer, state.remakes_of_job(viewer, number, wanted))
  })
}

data ShopFilter is http.Query { status: Status? }

fn list_for_shop(
  caller: SignedIn<Text>,
  request: Request,
  shop: Str,
  filter: ShopFilter,
  wanted: Wanted,
) -> Page<RemakeResponse> {
  viewer = access.viewer_for(caller)
  database.read(request, state => {
    page_response(state, viewer, state.remakes_of_shop(viewer, shop, wanted, filter.status))
  })
}

data LabFilter is http.Query { status: Status }

fn list_for_lab(
  caller: Staff<Text>,
  request: Request,
  filter: LabFilter,
  wanted: Wanted,
) -> Page<RemakeResponse> {
  viewer = access.viewer_for_staff(caller)
  database.read(request, state => {
    page_response(state, viewer, state.all_remakes_with_status(viewer, filter.status, wanted))
  })
}
