// What the scenes share. A helper that only one file uses is in that file.
import json
import time
import server/scenarios { Reply, TestClient, anonymous, as_user, day, kill, start }
import ../allowance { Balance }
import ../main { with_server }
import ../optics { Lenses }
import ../products { PriceList, Product, Specification }
import ../review { Status }
import ../samples { faulty, lenses, prices, product, specification, stronger }
import ../state { Terms }
import ../tolerances { Degrees, Tolerances }

// Runs a scene on 2027-03-01, in which the lab has set its terms, and Ann's shop has jobs 1 to 10.
pub fn with_ten_jobs(scene: fn(TestClient, TestShop)) {
  with_server(() => {
    lab = log_in("lab")
    ann = open_shop(lab, "ann")
    set_terms(lab)
    record_jobs(lab, ann, 1, 10)
    scene(lab, ann)
  })
}

pub fn crash_and_restart() {
  kill()
  start([])
}

pub fn before_and_after_crash(look: fn()) {
  look()
  crash_and_restart()
  look()
}

// ## Accounts

pub fn credentials(name: Str) -> Text {
  json.object().put("name", name).put("password", "{name} password").finish()
}

pub fn log_in(name: Str) -> TestClient {
  as_user(name).with_login(anonymous().post("/login", credentials(name)))
}

pub data TestShop { id: Text, name: Text, client: TestClient }

pub fn open_shop(lab: TestClient, name: Str) -> TestShop {
  TestShop { id: lab.post("/shops", credentials(name)).text_at("id"), name, client: log_in(name) }
}

// For a scene that waits so long that the shop's session ends.
pub fn TestShop.logged_in_again(self) -> TestShop { TestShop { ..self, client: log_in(@name) } }

// ## The lab's terms and jobs

// The samples have a price for the standard material, so that a sum can't leave it out unnoticed.
pub const readme_prices = PriceList { ..prices, standard: 0 }

pub fn axis_limit(axis: Degrees) -> Tolerances { Tolerances { ..tolerances.usual, axis } }

pub fn set_terms(lab: TestClient, given: Terms = Terms { prices }) {
  expect lab.put("/terms", json.encode(given)).status() == 200
}

pub fn set_deadline(lab: TestClient, days: Int) {
  expect lab.put("/terms", json.object().put("deadline", days).finish()).int_at("deadline") == days
}

pub fn days_ago(days: Int) -> Text { "{time.date(Clock.now() - day * days)}" }

pub fn job_body(shop: TestShop, number: Int, ordered_on: Str? = none) -> Text {
  var body =
    json.object().put("number", number).put("shop", shop.id).put("specification", specification)
  if ordered_on is some(date) { body = body.put("ordered_on", date) }
  body.finish()
}

pub fn record_jobs(
  lab: TestClient,
  shop: TestShop,
  first: Int,
  last: Int,
  ordered_on: Str? = none,
) {
  for number in first..=last {
    expect lab.post("/jobs", job_body(shop, number, ordered_on)).status() == 201
  }
}

// ## What a shop sends with a returned pair

pub fn remake_body(
  measured: Lenses,
  wanted: Lenses,
  new_product: Product = product,
  replaces: Int = 0,
) -> Text {
  json.object()
    .put("replaces", replaces)
    .put("measured", measured)
    .put("specification", Specification { lenses: wanted, product: new_product })
    .finish()
}

pub fn with_max_price(body: Str, amount: Str) -> Text {
  body.replace(`"measured"`, `"max_price":` + amount + `,"measured"`)
}

pub fn good_pair(replaces: Int = 0) -> Text { remake_body(lenses, lenses, product, replaces) }
pub fn faulty_pair(replaces: Int = 0) -> Text { remake_body(faulty, lenses, product, replaces) }
pub fn free_if_faulty(replaces: Int = 0) -> Text { with_max_price(faulty_pair(replaces), "0") }
pub fn new_prescription() -> Text { remake_body(lenses, stronger) }

// ## Requests about remakes

pub fn TestShop.quote(self, number: Int, body: Str) -> Reply {
  @client.post("/jobs/{number}/quote", body)
}

pub fn TestShop.submit(self, number: Int, body: Str) -> Reply {
  @client.post("/jobs/{number}/remakes", body)
}

pub fn TestShop.balance(self) -> Balance {
  json.decode<Balance>(@client.get("/shops/{@id}/allowance").body)
}

pub fn inspect(client: TestClient, number: Int, measured: Lenses, sequence: Int = 1) -> Reply {
  body = json.object().put("measured", measured).finish()
  client.post("/jobs/{number}/remakes/{sequence}/inspection", body)
}

pub fn accept(client: TestClient, number: Int, amount: Str, sequence: Int = 1) -> Reply {
  client.post("/jobs/{number}/remakes/{sequence}/accept", `{"max_price":` + amount + "}")
}

// Job 1's remake takes the allowance. Job 2's is to cost nothing, but its pair is found good.
pub fn hold_job_2(lab: TestClient, ann: TestShop) -> Reply {
  expect verdict(ann.submit(1, good_pair())) == "no_fault_found allowance 0.00"
  expect ann.submit(2, free_if_faulty()).status() == 201
  inspect(lab, 2, lenses)
}

// ## Reading replies

// A decision's reason, outcome and price, and then "late" if it is. `at` is where the reply has it,
// which is "" in a quote.
pub fn verdict(reply: Reply, at: Str = "decision.") -> Text {
  (reason, outcome) = (reply.text_at("{at}reason"), reply.text_at("{at}outcome"))
  lateness = if json.decode<Bool>(reply.json_at("{at}late")) { " late" } else { "" }
  "{reason} {outcome} {reply.json_at("{at}price")}{lateness}"
}

// The same, after the reply's status code and its remake's status.
pub fn standing(reply: Reply) -> Text {
  "{reply.status()} {reply.text_at("status")} {verdict(reply)}"
}

pub fn refusal(reply: Reply) -> Text { "{reply.status()} {reply.text_at("error")}" }

// A `waits_for` that's null is refused, since it has to be left out.
pub data SeenRemake { job: Int, sequence: Int, status: Status, waits_for: Int? }
pub SeenRemake is json.Json { null_is_none = false }

pub fn shown(reply: Reply) -> SeenRemake { json.decode<SeenRemake>(reply.body) }

pub fn listed(page: Reply) -> List<SeenRemake> {
  json.decode<List<SeenRemake>>(page.json_at("items"))
}
