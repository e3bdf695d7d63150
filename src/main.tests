// These tests run the real server on a simulated network, disk and clock.
import json
import tasks
import time
import server/access_test { Customer }
import server/request_search
import server/scenarios {
  Reply, TestClient, anonymous, as_user, day, fill_in_path, kill, move_clock, power_loss,
  run_command, send_sigterm, served_routes, start, wait,
}
import server/two_worlds
import ./allowance { Balance, Policy }
import ./optics { Diopters, Lens, Lenses }
import ./products { PriceList, Product, Specification }
import ./review { Status }
import ./samples {
  coated, faulty, lens, lenses, prices, product, right_axis, specification, stronger,
}
import ./state { Terms, TermsChange }
import ./tolerances { Degrees, Tolerances }

const lab_settings: List<Text> = ["LAB_NAME=lab", "LAB_PASSWORD=lab password"]

fn with_server(scenario: fn()) { scenarios.run(main, settings: lab_settings, scenario) }

// Runs a scene on 2027-03-01, in which the lab has set its terms, and Ann's shop has jobs 1 to 10.
fn with_ten_jobs(scene: fn(TestClient, TestShop)) {
  with_server(() => {
    lab = log_in("lab")
    ann = open_shop(lab, "ann")
    set_terms(lab)
    record_jobs(lab, ann, 1, 10)
    scene(lab, ann)
  })
}

fn crash_and_restart() {
  kill()
  start([])
}

fn before_and_after_crash(look: fn()) {
  look()
  crash_and_restart()
  look()
}

// ## Accounts

fn credentials(name: Str) -> Text {
  json.object().put("name", name).put("password", "{name} password").finish()
}

fn log_in(name: Str) -> TestClient {
  as_user(name).with_login(anonymous().post("/login", credentials(name)))
}

data TestShop { id: Text, name: Text, client: TestClient }

fn open_shop(lab: TestClient, name: Str) -> TestShop {
  TestShop { id: lab.post("/shops", credentials(name)).text_at("id"), name, client: log_in(name) }
}

// For a scene that waits so long that the shop's session ends.
fn TestShop.logged_in_again(self) -> TestShop { TestShop { ..self, client: log_in(@name) } }

// ## The lab's terms and jobs

// The samples have a price for the standard material, so that a sum can't leave it out unnoticed.
const readme_prices = PriceList { ..prices, standard: 0 }

fn axis_limit(axis: Degrees) -> Tolerances { Tolerances { ..tolerances.usual, axis } }

fn set_terms(lab: TestClient, given: Terms = Terms { prices }) {
  expect lab.put("/terms", json.encode(given)).status() == 200
}

fn set_deadline(lab: TestClient, days: Int) {
  expect lab.put("/terms", json.object().put("deadline", days).finish()).int_at("deadline") == days
}

fn days_ago(days: Int) -> Text { "{time.date(Clock.now() - day * days)}" }

fn job_body(shop: TestShop, number: Int, ordered_on: Str? = none) -> Text {
  var body =
    json.object().put("number", number).put("shop", shop.id).put("specification", specification)
  if ordered_on is some(date) { body = body.put("ordered_on", date) }
  body.finish()
}

fn record_jobs(lab: TestClient, shop: TestShop, first: Int, last: Int, ordered_on: Str? = none) {
  for number in first..=last {
    expect lab.post("/jobs", job_body(shop, number, ordered_on)).status() == 201
  }
}

// ## What a shop sends with a returned pair

fn remake_body(
  measured: Lenses,
  wanted: Lenses,
  new_product: Product = product,
  replaces: Int = 0,
) -> Text {
  json.object()
    .put("replaces", replaces)
    .put("measured", measured)
    .put("specification", Specification { lenses: wanted, product: new_product })
    .finish()
}

fn with_max_price(body: Str, amount: Str) -> Text {
  body.replace(`"measured"`, `"max_price":` + amount + `,"measured"`)
}

fn good_pair(replaces: Int = 0) -> Text { remake_body(lenses, lenses, product, replaces) }
fn faulty_pair(replaces: Int = 0) -> Text { remake_body(faulty, lenses, product, replaces) }
fn free_if_faulty(replaces: Int = 0) -> Text { with_max_price(faulty_pair(replaces), "0") }
fn new_prescription() -> Text { remake_body(lenses, stronger) }

// ## Requests about remakes

fn TestShop.quote(self, number: Int, body: Str) -> Reply {
  @client.post("/jobs/{number}/quote", body)
}

fn TestShop.submit(self, number: Int, body: Str) -> Reply {
  @client.post("/jobs/{number}/remakes", body)
}

fn TestShop.balance(self) -> Balance {
  json.decode<Balance>(@client.get("/shops/{@id}/allowance").body)
}

fn inspect(client: TestClient, number: Int, measured: Lenses, sequence: Int = 1) -> Reply {
  body = json.object().put("measured", measured).finish()
  client.post("/jobs/{number}/remakes/{sequence}/inspection", body)
}

fn accept(client: TestClient, number: Int, amount: Str, sequence: Int = 1) -> Reply {
  client.post("/jobs/{number}/remakes/{sequence}/accept", `{"max_price":` + amount + "}")
}

// Job 1's remake takes the allowance. Job 2's is to cost nothing, but its pair is found good.
fn hold_job_2(lab: TestClient, ann: TestShop) -> Reply {
  expect verdict(ann.submit(1, good_pair())) == "no_fault_found allowance 0.00"
  expect ann.submit(2, free_if_faulty()).status() == 201
  inspect(lab, 2, lenses)
}

// ## Reading replies

// A decision's reason, outcome and price, and then "late" if it is. `at` is where the reply has it,
// which is "" in a quote.
fn verdict(reply: Reply, at: Str = "decision.") -> Text {
  (reason, outcome) = (reply.text_at("{at}reason"), reply.text_at("{at}outcome"))
  lateness = if json.decode<Bool>(reply.json_at("{at}late")) { " late" } else { "" }
  "{reason} {outcome} {reply.json_at("{at}price")}{lateness}"
}

// The same, after the reply's status code and its remake's status.
fn standing(reply: Reply) -> Text {
  "{reply.status()} {reply.text_at("status")} {verdict(reply)}"
}

fn refusal(reply: Reply) -> Text { "{reply.status()} {reply.text_at("error")}" }

// A `waits_for` that's null is refused, since it has to be left out.
data SeenRemake { job: Int, sequence: Int, status: Status, waits_for: Int? }
SeenRemake is json.Json { null_is_none = false }

fn shown(reply: Reply) -> SeenRemake { json.decode<SeenRemake>(reply.body) }
fn listed(page: Reply) -> List<SeenRemake> { json.decode<List<SeenRemake>>(page.json_at("items")) }

// ## Shops

test "only the lab opens a shop, and its account survives a crash" with scenarios {
  with_server(() => {
    lab = log_in("lab")
    ann = open_shop(lab, "ann")
    expect anonymous().post("/shops", credentials("bo")).status() == 401
    expect ann.client.post("/shops", credentials("bo")).status() == 403
    expect lab.post("/shops", credentials("ann")).status() == 409

    crash_and_restart()
    expect anonymous().post("/login", credentials("ann")).text_at("id") == ann.id
  })
}

test "a shop changes its password, and the lab can reset it" with scenarios {
  with_server(() => {
    lab = log_in("lab")
    ann = open_shop(lab, "ann")
    expect ann.client.put("/password", `{"password":"a guess","new_password":"another one"}`)
        .status()
      == 403

    changed =
      ann.client.put("/password", `{"password":"ann password","new_password":"another one"}`)
    expect anonymous().post("/login", credentials("ann")).status() == 401

    expect lab.put("/shops/nobody/password", `{"password":"ann password"}`).status() == 404
    expect lab.put("/shops/{ann.id}/password", `{"password":"ann password"}`).status() == 204
    expect as_user("ann").with_login(changed).get("/terms").status() == 401
    expect anonymous().post("/login", credentials("ann")).status() == 200
  })
}

test "opening a shop or resetting its password isn't done again under the same key" with scenarios {
  with_server(() => {
    lab = log_in("lab")
    opening = lab.with_header("idempotency-key", "open")
    id = opening.post("/shops", credentials("ann")).text_at("id")
    expect opening.post("/shops", credentials("ann")).text_at("error") == "already_done"

    resetting = lab.with_header("idempotency-key", "reset")
    (path, body) = ("/shops/{id}/password", `{"password":"ann password"}`)
    expect resetting.put(path, body).status() == 204
    ann = log_in("ann")
    expect resetting.put(path, body).text_at("error") == "already_done"
    expect ann.get("/shops/{id}/jobs").status() == 200
  })
}

test "another shop isn't opened or reset under a used key, though it gets already_done"
    with scenarios {
  with_server(() => {
    lab = log_in("lab")
    opening = lab.with_header("idempotency-key", "open")
    ann_id = opening.post("/shops", credentials("ann")).text_at("id")
    expect refusal(opening.post("/shops", credentials("bo"))) == "409 already_done"
    expect lab.get("/shops").int_at("items.size") == 1

    bo = open_shop(lab, "bo")
    (resetting, body) = (lab.with_header("idempotency-key", "reset"), `{"password":"another one"}`)
    expect resetting.put("/shops/{ann_id}/password", body).status() == 204
    expect refusal(resetting.put("/shops/{bo.id}/password", body)) == "409 already_done"
    expect anonymous().post("/login", credentials("bo")).status() == 200
  })
}

test "a different request under a used key is otherwise refused as such" with scenarios {
  with_ten_jobs((lab, ann) => {
    keyed = lab.with_header("idempotency-key", "key")
    expect keyed.post("/jobs", job_body(ann, 11)).status() == 201
    expect refusal(keyed.post("/jobs", job_body(ann, 12))) == "409 key_reused"
    expect refusal(keyed.post("/shops", credentials("bo"))) == "409 key_reused"
  })
}

test "a repeated login, change of password or logout doesn't get the first reply" with scenarios {
  with_server(() => {
    guest = anonymous().with_header("idempotency-key", "in")
    login = guest.post("/login", credentials("lab"))
    expect guest.post("/login", credentials("lab")).text_at("token") != login.text_at("token")

    keyed = as_user("lab").with_header("idempotency-key", "change")
    body = `{"password":"lab password","new_password":"another one"}`
    changed = keyed.with_login(login).put("/password", body)
    expect changed.status() == 200
    expect keyed.with_login(login).put("/password", body).status() == 401
    expect keyed.with_login(changed).put("/password", body).status() == 403

    leaving = as_user("lab").with_login(changed).with_header("idempotency-key", "out")
    for expected in [204, 401] { expect leaving.post("/logout", "").status() == expected }
  })
}

// ## Staff who leave
// Rule 15 of NOTES.md has no proof, so it rests on these.

// Restarts the server with that LAB_NAME, whose password is the usual one, and that LAB_REVOKE.
fn restart(lab_name: Str, revoked: Str) {
  start(["LAB_NAME={lab_name}", "LAB_PASSWORD={lab_name} password", "LAB_REVOKE={revoked}"])
}

fn expect_shut_out(name: Str, signed_in: TestClient) {
  expect signed_in.get("/terms").status() == 401
  expect refusal(anonymous().post("/login", credentials(name))) == "403 shut_out"
}

test "a revoked account is shut out for good, and what it entered stays" with scenarios {
  with_ten_jobs((lab, ann) => {
    job = lab.get("/jobs/1").body
    for (lab_name, revoked) in [("lab2", "lab"), ("lab", ""), ("lab", "lab")] {
      restart(lab_name, revoked)
      expect_shut_out("lab", lab)
      for client in [log_in("lab2"), ann.client] { expect client.get("/jobs/1").body == job }
    }
  })
}

test "revoking a name that isn't staff's stops the start, and changes nothing" with scenarios {
  with_ten_jobs((lab, ann) => {
    send_sigterm()
    for name in ["ann", "nobody", "lab2", "no body"] {
      ended = run_command("LAB_NAME=lab2 'LAB_PASSWORD=lab2 password' 'LAB_REVOKE={name}'")
      expect ended.exit_code == 2 and ended.stderr.contains(name) and ended.stdout.is_empty()
    }

    restart("lab", "")
    for client in [lab, ann.client] { expect client.get("/terms").status() == 200 }
    expect anonymous().post("/login", credentials("lab2")).status() == 401
  })
}

test "a revoked account can't use any route, or repeat an earlier request" with scenarios {
  with_ten_jobs((lab, ann) => {
    (keyed, body) = (lab.with_header("idempotency-key", "job"), job_body(ann, 11))
    expect keyed.post("/jobs", body).status() == 201
    restart("lab2", "lab")
    expect keyed.post("/jobs", body).status() == 401

    routes = served_routes().filter(((_, pattern)) => pattern is not "/login" | "/healthz")
    expect routes.has(("PUT", "/terms"))
    for (method, pattern) in routes {
      for path in fill_in_path(pattern, ["1", ann.id]) {
        expect lab.call(method, path, "").status() == 401
      }
    }
  })
}

test "whatever fails as an account is revoked, it's never answered again" with scenarios {
  set_time_limit(120s)
  with_server(() => {
    lab = log_in("lab")
    send_sigterm()
    reply = simulate(() => {
      restart("lab", "lab")
      lab.get("/shops")
    })

    if reply.end is :status(status) { expect status == 401 }
    restart("lab", "")
    expect_shut_out("lab", lab)
  })
}

test "an account is revoked by its name in any case, and nothing brings it back" with scenarios {
  with_server(() => {
    lab = log_in("lab")
    id = anonymous().post("/login", credentials("lab")).text_at("id")
    restart("lab2", "LAB")
    other = log_in("lab2")
    expect other.put("/shops/{id}/password", `{"password":"lab password"}`).status() == 403
    expect refusal(other.post("/shops", credentials("lab"))) == "409 taken"

    restart("Lab", "")
    expect_shut_out("lab", lab)
    expect anonymous().post("/login", credentials("Lab")).status() == 401
  })
}

test "LAB_REVOKE ignores the spaces around a name, and a space alone stops the start"
    with scenarios {
  with_server(() => {
    lab = log_in("lab")
    restart("lab2", " LAB ")
    expect_shut_out("lab", lab)

    send_sigterm()
    expect run_command("'LAB_REVOKE= '").exit_code == 2
  })
}

type StaffName = lab | lab2 | lab3
data Restart { lab_name: StaffName, revoked: StaffName?, is_after_power_loss: Bool }
type Restarts = List<Restart> where it.size <= 5

test "after any restarts, a staff account works just if it was never revoked" (restarts: Restarts)
    with scenarios {
  with_server(() => {
    var clients = Map.of_pairs([(StaffName.lab, log_in("lab"))]), gone = Set<StaffName>()
    for Restart { lab_name, revoked, is_after_power_loss } in restarts {
      if revoked is some(staff) {
        if not clients.has(staff) { continue }  // That start is refused, as is tested above.
        gone.add(staff)
      }

      if is_after_power_loss { power_loss() }
      restart(lab_name.name, revoked?.name else "")
      if not clients.has(lab_name) { clients[lab_name] = log_in(lab_name.name) }
      for staff, client in clients {
        if gone.has(staff) {
          expect_shut_out(staff.name, client)
        } else {
          expect client.get("/shops").status() == 200
        }
      }
    }
  })
}

// ## Terms

test "the lab sets the terms, and a shop can read them" with scenarios {
  with_server(() => {
    lab = log_in("lab")
    ann = open_shop(lab, "ann").client
    expect ann.get("/terms").text_at("error") == "no_terms"

    body = json.object().put("prices", prices).finish()
    expect ann.put("/terms", body).status() == 403
    expect lab.put("/terms", body.replace("30.50", "-1")).status() == 400
    expect lab.put("/terms", body).status() == 200
    expect ann.get("/terms").json_at("prices.anti_reflective") == "30.50"
    expect ann.get("/terms").json_at("tolerances.power") == "0.13"
  })
}

test "terms that are left out stay as they were" with scenarios {
  with_server(() => {
    lab = log_in("lab")
    ann = open_shop(lab, "ann")
    first = Terms { prices, tolerances: axis_limit(1), allowance: Policy { percent: 50, days: 30 } }
    set_terms(lab, first)
    record_jobs(lab, ann, 1, 10)

    second = Terms { ..first, prices: PriceList { ..prices, single_vision: 45 } }
    third = Terms { ..second, allowance: Policy { percent: 20, days: 90 } }
    for (body, expected, remaining) in [
      (json.object().put("prices", second.prices).finish(), second, 5),
      (json.object().put("allowance", third.allowance).finish(), third, 2),
      (json.object().finish(), third, 2),
    ] {
      reply = lab.put("/terms", body)
      expect ann.balance().remaining == remaining
      expect reply.status() == 200 and reply.body == json.encode(expected)
      expect ann.client.get("/terms").body == reply.body

      crash_and_restart()
      expect ann.client.get("/terms").body == reply.body
      expect ann.balance().remaining == remaining
    }
  })
}

test "the first terms need prices, and take the defaults for the rest" with scenarios {
  with_server(() => {
    lab = log_in("lab")
    refused = lab.put("/terms", `{"allowance":{"percent":50,"days":30}}`)
    expect refused.status() == 400 and refused.text_at("field") == "prices"
    expect refusal(lab.get("/terms")) == "409 no_terms"

    reply = lab.put("/terms", json.object().put("prices", prices).finish())
    expect reply.status() == 200
    expect reply.json_at("tolerances") == json.encode(tolerances.usual)
    expect reply.json_at("allowance") == `{"percent":10,"days":90}`
    expect reply.int_at("deadline") == 0
  })
}

test "a term that's given has to be whole" with scenarios {
  with_ten_jobs((lab, _) => {
    for body in [
      `{"prices":{"single_vision":45}}`,
      `{"tolerances":{"axis":1}}`,
      `{"allowance":{"percent":50}}`,
      `{"allowance":null}`,
    ] {
      expect lab.put("/terms", body).status() == 400
    }

    expect lab.get("/terms").body == json.encode(Terms { prices })
  })
}

test "the deadline is set alone, and stays when it's left out" with scenarios {
  with_ten_jobs((lab, ann) => {
    first = Terms { prices, tolerances: axis_limit(1), allowance: Policy { percent: 50, days: 30 } }
    set_terms(lab, first)
    expected = json.encode(Terms { ..first, deadline: 30 })
    expect lab.put("/terms", `{"deadline": 30}`).body == expected
    expect lab.put("/terms", json.object().put("prices", prices).finish()).body == expected
    expect ann.client.put("/terms", `{"deadline": 0}`).status() == 403

    crash_and_restart()
    expect ann.client.get("/terms").body == expected
  })
}

test "a deadline is a whole number of days, from 0 to 3,660" with scenarios {
  with_ten_jobs((lab, _) => {
    for days in [0, 3_660] { set_deadline(lab, days) }
    for days in ["-1", "3661", "1.5", "null", `"30"`, "true"] {
      body = `{"allowance":{"percent":50,"days":30},"deadline":` + days + "}"
      expect lab.put("/terms", body).status() == 400
    }

    expect lab.get("/terms").body == json.encode(Terms { prices, deadline: 3_660 })
  })
}

test "when two terms are changed at once, both changes stand" with scenarios {
  with_ten_jobs((lab, _) => {
    both = Terms { prices, tolerances: axis_limit(1), allowance: Policy { percent: 50, days: 30 } }
    bodies = [
      json.object().put("tolerances", both.tolerances).finish(),
      json.object().put("allowance", both.allowance).finish(),
    ]
    _ = simulate(only: [], () => tasks.map_index(2, i => lab.put("/terms", bodies[i])))
    expect lab.get("/terms").body == json.encode(both)
  })
}

type TermsChanges = List<TermsChange> where it.size <= 4

test "each term in force is the last one that the lab sent" (first: Terms, later: TermsChanges)
    with scenarios {
  with_server(() => {
    lab = log_in("lab")
    set_terms(lab, first)
    statuses = later.map(sent => lab.put("/terms", json.encode(sent)).status())
    expect json.decode<Terms>(lab.get("/terms").body) == Terms {
      prices: later.filter_map(sent => sent.prices).last() else first.prices,
      tolerances: later.filter_map(sent => sent.tolerances).last() else first.tolerances,
      allowance: later.filter_map(sent => sent.allowance).last() else first.allowance,
      deadline: later.filter_map(sent => sent.deadline).last() else first.deadline,
    }

    expect statuses.all(status => status == 200)
  })
}

// ## Jobs

test "a job is seen by its shop and the lab, and by no other shop" with scenarios {
  with_ten_jobs((lab, ann) => {
    for client in [lab, ann.client] {
      job = client.get("/jobs/1")
      expect job.text_at("ordered_on") == "2027-03-01"
      expect job.json_at("specification") == json.encode(specification)
    }

    bo = open_shop(lab, "bo").client
    expect bo.get("/jobs/1").status() == 404
    expect bo.get("/jobs/1").body == bo.get("/jobs/11").body
  })
}

test "a job needs the lab, a shop, a new number and a date that has come" with scenarios {
  with_ten_jobs((lab, ann) => {
    expect ann.client.post("/jobs", job_body(ann, 11)).status() == 403
    expect lab.post("/jobs", job_body(TestShop { ..ann, id: "x" }, 11)).text_at("error")
      == "unknown_shop"
    expect lab.post("/jobs", job_body(open_shop(lab, "bo"), 1)).text_at("error") == "job_exists"
    expect lab.post("/jobs", job_body(ann, 11, "2027-03-02")).text_at("error") == "future_order"
    expect lab.post("/jobs", job_body(ann, 11, "2027-03-01")).status() == 201
  })
}

test "a job's null date and tolerances are taken as left out" with scenarios {
  with_ten_jobs((lab, ann) => {
    body = job_body(ann, 11).replace(`"shop"`, `"ordered_on":null,"tolerances":null,"shop"`)
    job = lab.post("/jobs", body)
    expect job.status() == 201 and job.text_at("ordered_on") == "2027-03-01"
    expect job.json_at("tolerances") == json.encode(tolerances.usual)
  })
}

test "a job's number is at least 1, and has up to 15 digits" with scenarios {
  with_ten_jobs((lab, ann) => {
    for number in [0, 1_000_000_000_000_000] {
      expect lab.post("/jobs", job_body(ann, number)).status() == 400
      expect lab.get("/jobs/{number}").status() == 404
    }
  })
}

test "a job can't hold a patient's name" with scenarios {
  with_ten_jobs((lab, ann) => {
    body = job_body(ann, 11).replace(`"shop"`, `"patient":"Pat","shop"`)
    expect lab.post("/jobs", body).status() == 400
  })
}

test "the lab can remove a job until it's remade, and it then earns nothing" with scenarios {
  with_ten_jobs((lab, ann) => {
    expect ann.submit(1, new_prescription()).status() == 201
    expect lab.delete("/jobs/1").text_at("error") == "has_remakes"
    expect ann.client.delete("/jobs/2").status() == 403
    expect lab.delete("/jobs/2").status() == 204
    expect lab.delete("/jobs/2").status() == 404
    expect ann.submit(2, faulty_pair()).status() == 404
    expect ann.balance() == Balance { orders: 9, earned: 0, used: 1, remaining: 0 }
  })
}

test "a job that's entered again keeps the tolerances that are sent with it" with scenarios {
  with_ten_jobs((lab, ann) => {
    set_terms(lab, Terms { prices, tolerances: axis_limit(5) })
    original = lab.get("/jobs/1")
    for number in 1..=2 { expect lab.delete("/jobs/{number}").status() == 204 }

    kept = lab.post("/jobs", original.body)
    expect kept.status() == 201
    expect kept.int_at("tolerances.axis") == 2
    widened = lab.post("/jobs", job_body(ann, 2, "2027-03-01"))
    expect widened.status() == 201 and widened.int_at("tolerances.axis") == 5

    four_degrees_off = remake_body(right_axis(3), lenses)
    quote = ann.quote(2, four_degrees_off)
    expect quote.text_at("reason") == "no_fault_found" and quote.text_at("outcome") == "allowance"
    made = ann.submit(1, four_degrees_off)
    expect verdict(made) == "lab_error free 0.00"
    expect made.int_at("tolerances.axis") == 5
    expect lab.get("/terms").int_at("tolerances.axis") == 5
  })
}

test "sending a job back as it was read changes nothing, whatever the tolerances have become" (
  first: Tolerances,
  later: Tolerances,
  measured: Lenses,
) with scenarios {
  with_server(() => {
    lab = log_in("lab")
    ann = open_shop(lab, "ann")
    set_terms(lab, Terms { prices, tolerances: first })
    record_jobs(lab, ann, 1, 1, "2027-02-01")
    set_terms(lab, Terms { prices, tolerances: later })
    returned = remake_body(measured, lenses)
    (job, quote) = (lab.get("/jobs/1"), ann.quote(1, returned))
    expect quote.status() == 200

    expect lab.delete("/jobs/1").status() == 204
    expect lab.post("/jobs", job.body).status() == 201
    expect lab.get("/jobs/1").body == job.body
    expect ann.quote(1, returned).body == quote.body
    expect lab.get("/terms").json_at("tolerances") == json.encode(later)
  })
}

test "a job with its own tolerances needs them whole, and needs the lab's terms" with scenarios {
  with_server(() => {
    lab = log_in("lab")
    body = job_body(open_shop(lab, "ann"), 1)
      .replace(`"shop"`, `"tolerances":` + json.encode(axis_limit(1)) + `,"shop"`)
    expect refusal(lab.post("/jobs", body)) == "409 no_terms"

    set_terms(lab)
    expect lab.post("/jobs", body.replace(`"power":0.13,`, "")).status() == 400
    expect lab.post("/jobs", body).int_at("tolerances.axis") == 1
  })
}

// ## Allowance

test "an order earns allowance for its own shop, for 90 days" with scenarios {
  with_ten_jobs((lab, ann) => {
    bo = open_shop(lab, "bo")
    record_jobs(lab, bo, 11, 20, "2026-12-02")  // Today is the 90th day.
    record_jobs(lab, bo, 21, 23, "2026-12-01")
    expect bo.balance() == Balance { orders: 10, earned: 1, used: 0, remaining: 1 }

    wait(day)
    expect bo.balance() == Balance { orders: 0, earned: 0, used: 0, remaining: 0 }
    expect ann.balance() == Balance { orders: 10, earned: 1, used: 0, remaining: 1 }
    expect bo.client.get("/shops/{ann.id}/allowance").status() == 404
    expect lab.get("/shops/{ann.id}/allowance").int_at("remaining") == 1
  })
}

// The access test can't judge this route, since its reply is only numbers.
test "an allowance is shown to its shop and the lab, and counts no other shop's rows"
    with scenarios {
  with_ten_jobs((lab, ann) => {
    bo = open_shop(lab, "bo")
    record_jobs(lab, bo, 11, 30)
    for number in 11..=12 { expect bo.submit(number, new_prescription()).status() == 201 }

    anns = Balance { orders: 10, earned: 1, used: 0, remaining: 1 }
    bos = Balance { orders: 20, earned: 2, used: 2, remaining: 0 }
    for (shop, other, expected) in [(ann, bo, anns), (bo, ann, bos)] {
      path = "/shops/{shop.id}/allowance"
      for client in [shop.client, lab] { expect client.get(path).body == json.encode(expected) }
      expect anonymous().get(path).status() == 401
      expect other.client.get(path).status() == 404
      expect other.client.get(path).body == other.client.get("/shops/nobody/allowance").body
    }

    // Bo has none left, and doesn't get Ann's.
    expect bo.submit(13, new_prescription()).text_at("decision.outcome") == "price"
    expect ann.balance() == anns
  })
}

test "until the lab has terms, a shop has no allowance to show, and its lists are empty"
    with scenarios {
  with_server(() => {
    lab = log_in("lab")
    (ann, bo) = (open_shop(lab, "ann"), open_shop(lab, "bo"))
    expect refusal(ann.client.get("/shops/{ann.id}/allowance")) == "409 no_terms"
    expect ann.client.get("/shops/{bo.id}/allowance").status() == 404
    for list in ["jobs", "remakes"] {
      page = ann.client.get("/shops/{ann.id}/{list}")
      expect page.status() == 200 and page.body == `{"items":[],"next":null}`
    }
  })
}

test "the lab sets the share and the number of days" with scenarios {
  with_ten_jobs((lab, ann) => {
    record_jobs(lab, ann, 11, 12, "2027-02-28")
    set_terms(lab, Terms { prices, allowance: Policy { percent: 35, days: 1 } })
    expect ann.balance() == Balance { orders: 10, earned: 3, used: 0, remaining: 3 }
  })
}

// ## Remakes

test "a remake is free, uses the allowance or has a price" with scenarios {
  with_ten_jobs((_, ann) => {
    expect verdict(ann.submit(1, faulty_pair())) == "lab_error free 0.00"
    expect verdict(ann.submit(2, remake_body(lenses, lenses, coated))) == "upgrade price 90.50"
    expect verdict(ann.submit(3, remake_body(faulty, lenses, coated))) == "lab_error price 30.50"
    expect ann.balance() == Balance { orders: 10, earned: 1, used: 0, remaining: 1 }

    (good, reason) =
      each((new_prescription(), "changed_prescription"), (good_pair(), "no_fault_found"))
    expect verdict(ann.submit(4, good)) == "{reason} allowance 0.00"
    expect verdict(ann.submit(5, good)) == "{reason} price 60.00"
    expect verdict(ann.submit(6, faulty_pair())) == "lab_error free 0.00"
    expect ann.balance() == Balance { orders: 10, earned: 1, used: 1, remaining: 0 }
  })
}

test "a reply names each fault and each change, by its eye and its property" with scenarios {
  with_ten_jobs((_, ann) => {
    measured = Lenses {
      right: Lens { ..lens, height: 25 },
      left: Lens { ..lens, sphere: -3, axis: 10 },
    }

    reply = ann.submit(1, remake_body(measured, stronger))
    expect reply.json_at("decision.faults")
      == `[{"eye":"right","property":"height"},{"eye":"left","property":"sphere"},{"eye":"left","property":"axis"}]`
    expect reply.json_at("decision.changes") == `[{"eye":"right","property":"sphere"}]`
    expect reply.json_at("measured") == json.encode(measured)
    expect reply.json_at("specification.lenses") == json.encode(stronger)
  })
}

test "remakes never earn allowance" with scenarios {
  with_ten_jobs((_, ann) => {
    for replaces in 0..10 {
      expect ann.submit(1, faulty_pair(replaces)).status() == 201
      expect ann.submit(2, good_pair(replaces)).status() == 201
    }

    expect ann.balance() == Balance { orders: 10, earned: 1, used: 1, remaining: 0 }
  })
}

test "a remade pair is judged by its own specification, and comes back only once" with scenarios {
  with_ten_jobs((_, ann) => {
    expect ann.submit(1, new_prescription()).int_at("sequence") == 1
    expect ann.submit(1, faulty_pair()).text_at("error") == "already_remade"
    expect ann.submit(1, good_pair(replaces: 2)).text_at("error") == "unknown_pair"

    // The lab made the old prescription again by mistake, and then got it right.
    expect verdict(ann.submit(1, remake_body(lenses, stronger, replaces: 1)))
      == "lab_error free 0.00"
    expect verdict(ann.submit(1, remake_body(stronger, stronger, replaces: 2)))
      == "no_fault_found price 60.00"
  })
}

test "a pair is judged by the tolerances that it was made under" with scenarios {
  with_ten_jobs((lab, ann) => {
    set_terms(lab, Terms { prices, tolerances: Tolerances { ..tolerances.usual, axis: 90 } })
    expect verdict(ann.submit(1, faulty_pair())) == "lab_error free 0.00"
    expect verdict(ann.submit(1, faulty_pair(replaces: 1))) == "no_fault_found allowance 0.00"
  })
}

fn plus_form(sphere: Diopters, cylinder: Diopters) -> Lenses {
  Lenses { ..lenses, right: Lens { ..lens, sphere, cylinder, axis: 89 } }
}

test "an order in the plus form is judged in the minus form" with scenarios {
  with_ten_jobs((lab, ann) => {
    ordered = plus_form(-3.75, 1.75)
    for number in 11..=12 {
      body = job_body(ann, number).replace(json.encode(lenses), json.encode(ordered))
      expect lab.post("/jobs", body).json_at("specification.lenses.right.cylinder") == "1.75"
    }

    expect verdict(ann.submit(11, remake_body(plus_form(-3.63, 1.87), ordered)))
      == "lab_error free 0.00"
    expect verdict(ann.submit(12, remake_body(plus_form(-4.00, 1.88), ordered)))
      == "no_fault_found allowance 0.00"
  })
}

test "a job is never too old to remake" with scenarios {
  with_ten_jobs((lab, ann) => {
    record_jobs(lab, ann, 11, 12, "1969-12-31")
    expect verdict(ann.submit(11, faulty_pair())) == "lab_error free 0.00"
    expect verdict(ann.submit(12, new_prescription())) == "changed_prescription allowance 0.00"
    expect ann.balance() == Balance { orders: 10, earned: 1, used: 1, remaining: 0 }
  })
}

test "a job can be remade 20 times" with scenarios {
  with_ten_jobs((_, ann) => {
    for replaces in 0..20 { expect ann.submit(1, good_pair(replaces)).status() == 201 }

    next = good_pair(replaces: 20)
    for body in [next, with_max_price(next, "0")] {
      for reply in [ann.quote(1, body), ann.submit(1, body)] {
        expect reply.status() == 409
        expect reply.text_at("error") == "too_many_remakes"
      }
    }

    expect ann.client.get("/jobs/1/remakes").int_at("items.size") == 20
    expect ann.submit(2, faulty_pair()).status() == 201

    // Older data may have such a pair, so naming it isn't a malformed request.
    expect refusal(ann.submit(1, good_pair(replaces: 1_000))) == "409 unknown_pair"
  })
}

test "going back to a dearer product after a cheaper one is an upgrade" with scenarios {
  with_ten_jobs((lab, ann) => {
    set_terms(lab, Terms { prices: readme_prices })
    cheaper = Product { ..product, material: :standard }
    for number in 1..=2 {
      expect verdict(ann.submit(number, remake_body(faulty, lenses, cheaper)))
        == "lab_error free 0.00"
    }

    expect verdict(ann.submit(1, faulty_pair(replaces: 1))) == "lab_error price 20.00"
    expect verdict(ann.submit(2, good_pair(replaces: 1))) == "upgrade price 60.00"
    expect ann.balance().used == 0
  })
}

test "a rise in prices doesn't make the same product an upgrade" with scenarios {
  with_ten_jobs((lab, ann) => {
    set_terms(lab, Terms { prices: PriceList { ..prices, single_vision: 50 } })
    expect verdict(ann.submit(1, faulty_pair())) == "lab_error free 0.00"
  })
}

test "a use of the allowance counts for 90 days, and only against its own shop" with scenarios {
  with_ten_jobs((lab, ann) => {
    bo = open_shop(lab, "bo")
    expect ann.submit(1, new_prescription()).text_at("decision.outcome") == "allowance"
    expect bo.balance().used == 0

    wait(day * 89)
    later = ann.logged_in_again()
    expect later.balance().used == 1
    wait(day)
    expect later.balance().used == 0
  })
}

test "setting the clock back doesn't give a shop its allowance again" with scenarios {
  with_ten_jobs((_, ann) => {
    expect ann.submit(1, new_prescription()).text_at("decision.outcome") == "allowance"
    move_clock(day * -3)
    expect ann.balance() == Balance { orders: 10, earned: 1, used: 1, remaining: 0 }
    expect ann.submit(2, new_prescription()).text_at("decision.outcome") == "price"
  })
}

test "a new share applies to past orders, and changes no decision" with scenarios {
  with_ten_jobs((lab, ann) => {
    made = ann.submit(1, new_prescription())
    set_terms(lab, Terms { prices, allowance: Policy { percent: 0, days: 90 } })
    expect ann.balance() == Balance { orders: 10, earned: 0, used: 1, remaining: 0 }
    expect ann.client.get("/jobs/1/remakes").json_at("items.0") == made.body

    set_terms(lab, Terms { prices, allowance: Policy { percent: 20, days: 90 } })
    expect ann.submit(2, new_prescription()).text_at("decision.outcome") == "allowance"
    expect ann.submit(3, new_prescription()).text_at("decision.outcome") == "price"
  })
}

test "only the job's shop can ask for a remake" with scenarios {
  with_ten_jobs((lab, ann) => {
    expect open_shop(lab, "bo").submit(1, faulty_pair()).status() == 404
    expect ann.submit(11, faulty_pair()).status() == 404
    expect lab.post("/jobs/1/remakes", faulty_pair()).status() == 403
  })
}

test "a quote gives the same decision as a remake, and uses nothing" with scenarios {
  with_ten_jobs((_, ann) => {
    for number in 1..=2 {
      before = ann.balance()
      quote = ann.quote(number, new_prescription())
      expect quote.text_at("outcome") == if number == 1 { "allowance" } else { "price" }
      expect ann.balance() == before
      expect ann.submit(number, new_prescription()).json_at("decision") == quote.body
    }
  })
}

// ## The most that a shop will pay

test "a remake that was quoted as free isn't charged above its max_price" with scenarios {
  with_ten_jobs((_, ann) => {
    good = good_pair()
    if_free = with_max_price(good, "0")
    quote = ann.quote(1, if_free)
    expect quote.status() == 200
    expect quote.text_at("outcome") == "allowance"
    expect verdict(ann.submit(2, if_free)) == "no_fault_found allowance 0.00"

    for body in [if_free, with_max_price(good, "59.99")] {
      for reply in [ann.quote(1, body), ann.submit(1, body)] {
        expect refusal(reply) == "409 price_too_high"
        expect reply.text_at("message").contains("60.00")
      }
    }

    expect ann.client.get("/jobs/1/remakes").int_at("items.size") == 0

    made = ann.submit(1, with_max_price(good, "60.00"))
    expect made.status() == 201 and made.int_at("sequence") == 1
    expect verdict(made) == "no_fault_found price 60.00"
    expect refusal(ann.submit(1, if_free)) == "409 already_remade"
  })
}

test "max_price covers an upgrade after a lab error, and is the last refusal" with scenarios {
  with_ten_jobs((lab, ann) => {
    upgrade = remake_body(faulty, lenses, coated)
    if_free = with_max_price(upgrade, "0")
    expect ann.submit(1, with_max_price(upgrade, "-1")).status() == 400
    expect refusal(ann.submit(1, if_free)) == "409 price_too_high"
    expect open_shop(lab, "bo").submit(1, if_free).status() == 404
    expect lab.post("/jobs/1/remakes", if_free).status() == 403

    made = ann.submit(1, with_max_price(upgrade, "30.50"))
    expect made.status() == 201 and verdict(made) == "lab_error price 30.50"
    expect ann.balance().used == 0
  })
}

test "max_price has to be an amount, which may be above any price" with scenarios {
  with_ten_jobs((_, ann) => {
    for amount in ["null", "-0.01", "0.001", `"free"`] {
      expect ann.submit(1, with_max_price(faulty_pair(), amount)).status() == 400
    }

    expect ann.submit(1, with_max_price(faulty_pair(), "999999999999")).status() == 201
  })
}

// ## Inspections

test "a new remake is uninspected, and shows its shop and its first decision" with scenarios {
  with_ten_jobs((_, ann) => {
    made = ann.submit(1, good_pair())
    expect verdict(made) == "no_fault_found allowance 0.00"
    expect made.text_at("shop") == ann.id and made.text_at("status") == "uninspected"
    expect made.json_at("first_decision") == made.json_at("decision")
    expect made.json_at("inspections") == "[]"
  })
}

test "a pair that the lab finds faulty gives its allowance back" with scenarios {
  with_ten_jobs((lab, ann) => {
    made = ann.submit(1, good_pair())
    other = ann.submit(2, good_pair())
    expect verdict(other) == "no_fault_found price 60.00"

    reply = inspect(lab, 1, faulty)
    expect standing(reply) == "201 inspected lab_error free 0.00"
    expect reply.json_at("decision.faults") == `[{"eye":"right","property":"axis"}]`
    expect reply.json_at("first_decision") == made.json_at("decision")
    expect reply.text_at("first_decision.outcome") == "allowance"
    expect reply.int_at("measured.right.axis") == 179

    before_and_after_crash(() => {
      expect ann.balance() == Balance { orders: 10, earned: 1, used: 0, remaining: 1 }
      expect ann.client.get("/shops/{ann.id}/remakes").json_at("items")
        == "[{other.body},{reply.body}]"
    })
  })
}

test "a pair that the lab finds good is paid for at the prices of its submission" with scenarios {
  with_ten_jobs((lab, ann) => {
    expect verdict(ann.submit(1, faulty_pair())) == "lab_error free 0.00"
    expect verdict(ann.submit(2, remake_body(faulty, stronger))) == "lab_error free 0.00"
    set_terms(lab, Terms { prices: PriceList { ..prices, single_vision: 45 } })

    reply = inspect(lab, 1, right_axis(1))
    expect standing(reply) == "201 inspected no_fault_found allowance 0.00"
    expect reply.json_at("decision.faults") == "[]"
    expect ann.balance().used == 1
    expect standing(inspect(lab, 2, lenses)) == "201 inspected changed_prescription price 60.00"
  })
}

test "an inspection goes by the pair's own tolerances, and the latest one counts" with scenarios {
  with_ten_jobs((lab, ann) => {
    made = ann.submit(1, with_max_price(remake_body(lenses, lenses, coated), "90.50"))
    expect verdict(made) == "upgrade price 90.50" and ann.balance().used == 0
    dearer = PriceList { ..prices, anti_reflective: 40 }
    set_terms(lab, Terms { prices: dearer, tolerances: axis_limit(10) })

    first = inspect(lab, 1, faulty)
    expect standing(first) == "201 inspected lab_error price 30.50" and ann.balance().used == 0
    second = inspect(lab, 1, lenses)
    expect standing(second) == "201 inspected upgrade price 90.50" and ann.balance().used == 0
    expect second.int_at("inspections.size") == 2
    expect second.json_at("inspections.0") == first.json_at("inspections.0")
    expect second.json_at("inspections.0.measured") == json.encode(faulty)
    expect second.json_at("inspections.1.measured") == json.encode(lenses)
    expect second.text_at("inspections.1.inspected_at").starts_with("2027-03-01T09:")
  })
}

test "an inspection is of the pair that came back, and not of the one that replaced it"
    with scenarios {
  with_ten_jobs((lab, ann) => {
    set_terms(lab, Terms { prices, tolerances: axis_limit(10) })
    expect ann.submit(1, good_pair()).status() == 201
    expect ann.submit(1, remake_body(lenses, stronger, replaces: 1)).status() == 201
    expect verdict(inspect(lab, 1, faulty, 1)) == "lab_error free 0.00"
    expect verdict(inspect(lab, 1, faulty, 2)) == "changed_prescription price 60.00"
  })
}

test "an inspection that agrees changes only the faults, and there may be five" with scenarios {
  with_ten_jobs((lab, ann) => {
    expect verdict(ann.submit(1, good_pair())) == "no_fault_found allowance 0.00"
    expect verdict(ann.submit(2, good_pair())) == "no_fault_found price 60.00"
    record_jobs(lab, ann, 11, 20)
    expect standing(inspect(lab, 2, lenses)) == "201 inspected no_fault_found price 60.00"
    expect ann.balance().remaining == 1

    expect ann.submit(3, faulty_pair()).status() == 201
    too_high = Lenses { ..lenses, left: Lens { ..lens, height: 22 } }
    for _ in 0..5 {
      reply = inspect(lab, 3, too_high)
      expect standing(reply) == "201 inspected lab_error free 0.00"
      expect reply.json_at("decision.faults") == `[{"eye":"left","property":"height"}]`
    }

    before = lab.get("/jobs/3/remakes").body
    expect refusal(inspect(lab, 3, lenses)) == "409 too_many_inspections"
    expect lab.get("/jobs/3/remakes").body == before
  })
}

test "a use counts from the inspection that led to it, and not from one that confirms it"
    with scenarios {
  with_ten_jobs((_, ann) => {
    (body, last_day) = each((faulty_pair(), 99), (good_pair(), 89))
    expect ann.submit(1, body).status() == 201
    for _ in 0..2 {
      wait(day * 10)
      expect verdict(inspect(log_in("lab"), 1, lenses)) == "no_fault_found allowance 0.00"
    }

    wait(day * (last_day - 20))
    later = ann.logged_in_again()
    expect later.balance().used == 1
    wait(day)
    expect later.balance().used == 0
  })
}

test "only the lab inspects, and only a remake that exists" with scenarios {
  with_ten_jobs((lab, ann) => {
    expect ann.submit(1, faulty_pair()).status() == 201
    expect inspect(ann.client, 1, faulty).status() == 403
    for sequence in [0, 2, -1, 1_001] { expect inspect(lab, 1, faulty, sequence).status() == 404 }
    for number in [2, 11] { expect inspect(lab, number, faulty).status() == 404 }
    expect lab.post("/jobs/1/remakes/1/inspection", `{}`).status() == 400
  })
}

// ## Uses that are given back

const on_allowance = "201 inspected no_fault_found allowance 0.00"

test "a use that was given back is restored, whatever the shop has left" with scenarios {
  with_ten_jobs((lab, ann) => {
    expect verdict(ann.submit(1, with_max_price(good_pair(), "0")))
      == "no_fault_found allowance 0.00"
    expect lab.delete("/jobs/10").status() == 204
    spent = Balance { orders: 9, earned: 0, used: 1, remaining: 0 }
    expect ann.balance() == spent
    expect verdict(inspect(lab, 1, faulty)) == "lab_error free 0.00" and ann.balance().used == 0

    if each(false, true) {
      bo = open_shop(lab, "bo")
      record_jobs(lab, bo, 11, 20)
      expect verdict(bo.submit(11, good_pair())) == "no_fault_found allowance 0.00"
    }

    crash_and_restart()
    expect standing(inspect(lab, 1, lenses)) == on_allowance
    expect ann.balance() == spent
  })
}

test "a use that's restored keeps its date" with scenarios {
  with_ten_jobs((_, ann) => {
    expect verdict(ann.submit(1, good_pair())) == "no_fault_found allowance 0.00"
    wait(day * 90)
    lab = log_in("lab")
    expect verdict(inspect(lab, 1, faulty)) == "lab_error free 0.00"
    expect standing(inspect(lab, 1, lenses)) == on_allowance
    expect ann.logged_in_again().balance()
      == Balance { orders: 0, earned: 0, used: 0, remaining: 0 }
  })
}

test "a use isn't restored once its shop has taken a new one, even if that was given back"
    with scenarios {
  with_ten_jobs((lab, ann) => {
    // The order of these mustn't depend on the clock.
    step = each(0s, -30s, -1h)
    for number in 1..=2 {
      expect verdict(ann.submit(number, good_pair())) == "no_fault_found allowance 0.00"
      expect verdict(inspect(lab, number, faulty)) == "lab_error free 0.00"
      move_clock(step)
    }

    expect standing(inspect(lab, 1, lenses)) == on_allowance
    expect standing(inspect(lab, 2, lenses)) == "201 inspected no_fault_found price 60.00"
    expect ann.balance().used == 1
  })
}

test "restoring a use doesn't stop another, and nor does a remake that takes none" with scenarios {
  with_ten_jobs((lab, ann) => {
    record_jobs(lab, ann, 11, 20)
    for number in 1..=2 { expect ann.submit(number, good_pair()).status() == 201 }
    set_terms(lab, Terms { prices, allowance: Policy { percent: 0, days: 90 } })
    for round in 0..2 {
      for number in 1..=2 {
        expect verdict(inspect(lab, number, faulty)) == "lab_error free 0.00"
      }

      expect verdict(ann.submit(3 + round, good_pair())) == "no_fault_found price 60.00"
      for number in 1..=2 {
        expect standing(inspect(lab, number, lenses)) == on_allowance
      }
    }

    expect ann.balance().used == 2
  })
}

test "another remake's hold and acceptance leave a use to be restored" with scenarios {
  with_ten_jobs((lab, ann) => {
    expect verdict(ann.submit(1, good_pair())) == "no_fault_found allowance 0.00"
    expect verdict(inspect(lab, 1, faulty)) == "lab_error free 0.00"
    set_terms(lab, Terms { prices, allowance: Policy { percent: 0, days: 90 } })

    expect ann.submit(2, free_if_faulty()).status() == 201
    expect standing(inspect(lab, 2, lenses)) == "201 held lab_error free 0.00"
    expect standing(accept(ann.client, 2, "60.00")) == "200 inspected no_fault_found price 60.00"

    expect standing(inspect(lab, 1, lenses)) == on_allowance
    expect ann.balance() == Balance { orders: 10, earned: 0, used: 1, remaining: 0 }
  })
}

// ## Held remakes

fn is_proposing(reply: Reply) -> Bool { reply.body.contains(`"proposed"`) }

test "a remake that would cost more than its max_price is held, and so is its job" with scenarios {
  with_ten_jobs((lab, ann) => {
    held = hold_job_2(lab, ann)
    expect standing(held) == "201 held lab_error free 0.00"
    expect held.json_at("decision") == held.json_at("first_decision")
    expect held.json_at("proposed")
      == `{"reason":"no_fault_found","outcome":"price","price":60.00,"faults":[],"changes":[],"late":false}`

    next = good_pair(replaces: 1)
    for (body, expected) in [
      (next, "409 on_hold"),
      (with_max_price(next, "0"), "409 on_hold"),
      (good_pair(), "409 already_remade"),
      (good_pair(replaces: 2), "409 unknown_pair"),
    ] {
      for reply in [ann.quote(2, body), ann.submit(2, body)] { expect refusal(reply) == expected }
    }

    expect ann.quote(3, good_pair()).status() == 200
    expect open_shop(lab, "bo").quote(2, next).status() == 404
    expect lab.post("/jobs/2/quote", next).status() == 403
  })
}

test "an earlier remake can hold its job, though too_many_remakes comes first" with scenarios {
  with_ten_jobs((lab, ann) => {
    (count, expected) = each((3, "409 on_hold"), (20, "409 too_many_remakes"))
    expect verdict(ann.submit(1, good_pair())) == "no_fault_found allowance 0.00"
    for replaces in 0..count {
      expect ann.submit(2, free_if_faulty(replaces)).status() == 201
    }

    expect inspect(lab, 2, lenses, 1).text_at("status") == "held"
    expect refusal(ann.submit(2, faulty_pair(replaces: count))) == expected
  })
}

test "each inspection drops the earlier proposal, and starts afresh" with scenarios {
  with_ten_jobs((lab, ann) => {
    expect is_proposing(hold_job_2(lab, ann))
    freed = inspect(lab, 2, faulty)
    expect standing(freed) == "201 inspected lab_error free 0.00" and not is_proposing(freed)
    expect not is_proposing(lab.get("/jobs/2/remakes"))
    expect standing(inspect(lab, 2, lenses)) == "201 held lab_error free 0.00"

    record_jobs(lab, ann, 11, 20)
    good = inspect(lab, 2, lenses)
    expect standing(good) == "201 inspected no_fault_found allowance 0.00"
      and not is_proposing(good)
    expect ann.balance().used == 2
  })
}

test "a held remake's shop accepts its price, and the job can then be remade" with scenarios {
  with_ten_jobs((lab, ann) => {
    held = hold_job_2(lab, ann)
    expect accept(lab, 2, "60.00").status() == 403
    expect accept(open_shop(lab, "bo").client, 2, "60.00").status() == 404
    for sequence in [0, 2] {
      expect accept(ann.client, 2, "60.00", sequence).status() == 404
    }

    expect ann.client.post("/jobs/2/remakes/1/accept", `{}`).status() == 400
    for amount in ["null", "-1"] { expect accept(ann.client, 2, amount).status() == 400 }
    expect refusal(accept(ann.client, 2, "59.99")) == "409 price_too_high"
    expect refusal(accept(ann.client, 1, "60.00")) == "409 not_held"
    expect lab.get("/jobs/2/remakes").json_at("items.0") == held.body

    accepted = accept(ann.client, 2, "60.00")
    expect standing(accepted) == "200 inspected no_fault_found price 60.00"
    expect not is_proposing(accepted)
    expect lab.get("/jobs/2/remakes").json_at("items.0") == accepted.body
    expect refusal(accept(ann.client, 2, "60.00")) == "409 not_held"
    expect ann.submit(2, good_pair(replaces: 1)).status() == 201
  })
}

test "a proposal is accepted as it stands, and its max_price covers later inspections"
    with scenarios {
  with_ten_jobs((lab, ann) => {
    proposed = hold_job_2(lab, ann).json_at("proposed")
    record_jobs(lab, ann, 11, 20)
    set_terms(lab, Terms { prices: PriceList { ..prices, single_vision: 45 } })
    expect accept(ann.client, 2, "60").json_at("decision") == proposed
    expect verdict(ann.submit(3, good_pair())) == "no_fault_found allowance 0.00"

    expect standing(inspect(lab, 2, faulty)) == "201 inspected lab_error free 0.00"
    expect standing(inspect(lab, 2, lenses)) == "201 inspected no_fault_found price 60.00"
  })
}

test "a fifth inspection can hold a remake, and accepting it doesn't allow a sixth" with scenarios {
  with_ten_jobs((lab, ann) => {
    expect verdict(ann.submit(10, good_pair())) == "no_fault_found allowance 0.00"
    expect ann.submit(1, free_if_faulty()).status() == 201
    for _ in 0..4 {
      expect standing(inspect(lab, 1, faulty)) == "201 inspected lab_error free 0.00"
    }

    held = inspect(lab, 1, lenses)
    expect standing(held) == "201 held lab_error free 0.00"
    expect held.json_at("proposed.price") == "60.00"
    expect refusal(inspect(lab, 1, lenses)) == "409 too_many_inspections"

    expect standing(accept(ann.client, 1, "60.00")) == "200 inspected no_fault_found price 60.00"
    expect refusal(inspect(lab, 1, lenses)) == "409 too_many_inspections"
  })
}

// ## Changes after an inspection

test "an overturned decision and a proposal still list their changes" with scenarios {
  with_ten_jobs((lab, ann) => {
    wanted = Lenses { ..lenses, right: Lens { ..lens, sphere: -3.00 } }
    right_sphere = `[{"eye":"right","property":"sphere"}]`
    expect ann.submit(1, remake_body(faulty, wanted)).status() == 201
    for (measured, expected) in [
      (lenses, "changed_prescription allowance 0.00"),
      (faulty, "lab_error free 0.00"),
    ] {
      reply = inspect(lab, 1, measured)
      expect verdict(reply) == expected and reply.json_at("decision.changes") == right_sphere
    }

    expect ann.submit(2, with_max_price(remake_body(faulty, wanted, coated), "30.50")).status()
      == 201
    held = inspect(lab, 2, lenses)
    expect verdict(held, at: "proposed.") == "upgrade price 90.50"
    expect held.json_at("proposed.changes") == right_sphere
  })
}

// The lab's measurements, or none for a pair that's just as it was ordered.
type Findings = List<Lenses?> where it.size <= 2

test "no inspection or acceptance alters a remake's changes" (
  wanted: Specification,
  later: Tolerances,
  findings: Findings,
  is_capped: Bool,
) with scenarios {
  with_ten_jobs((lab, ann) => {
    if is_capped { expect lab.delete("/jobs/10").status() == 204 }  // so that it's held
    set_terms(lab, Terms { prices, tolerances: later })
    body = remake_body(faulty, wanted.lenses, wanted.product)
    quote = ann.quote(1, body)
    sent = if is_capped { with_max_price(body, quote.json_at("price")) } else { body }
    expect ann.submit(1, sent).status() == 201

    var replies = findings.map(found => inspect(lab, 1, found else lenses))
    for measured in [faulty, lenses] { replies.push(inspect(lab, 1, measured)) }
    if is_capped { replies.push(accept(ann.client, 1, "1000")) }
    expect lab.get("/jobs/1/remakes").json_at("items.0") == replies.last()?.body
    for reply in replies {
      for at in ["decision", "first_decision", "proposed"] {
        if at == "proposed" and reply.text_at("status") != "held" { continue }
        expect reply.json_at("{at}.changes") == quote.json_at("changes")
      }
    }
  })
}

// ## Remakes that wait

// The sequence of each remake on this page that waits, with the one that it waits for.
fn waiting(page: Reply) -> List<(Int, Int)> {
  listed(page).filter_map(it => it.waits_for.map(held => (it.sequence, held)))
}

test "a remake waits while the one that it replaces is held" with scenarios {
  with_ten_jobs((lab, ann) => {
    first = ann.submit(1, with_max_price(remake_body(faulty, lenses, coated), "30.50"))
    second = ann.submit(1, remake_body(lenses, lenses, coated, replaces: 1))
    expect verdict(first) == "lab_error price 30.50"
    expect verdict(second) == "no_fault_found allowance 0.00"

    held = inspect(lab, 1, lenses)
    expect held.text_at("status") == "held" and held.json_at("proposed.price") == "90.50"
    for reply in [first, second, held] { expect shown(reply).waits_for is none }

    lists = ["/jobs/1/remakes", "/shops/{ann.id}/remakes"]
    uninspected = "/remakes?status=uninspected"
    before_and_after_crash(() => {
      for path in lists { expect waiting(ann.client.get(path)) == [(2, 1)] }
      expect waiting(lab.get(uninspected)) == [(2, 1)]
      expect lab.get(uninspected).json_at("items.0").replace(`"waits_for":1,`, "") == second.body
    })

    inspected = inspect(lab, 1, lenses, 2)
    expect standing(inspected) == "201 inspected no_fault_found allowance 0.00"
    expect shown(inspected).waits_for == 1

    expect shown(accept(ann.client, 1, "90.50")).waits_for is none
    for path in lists { expect waiting(ann.client.get(path)).is_empty() }
  })
}

test "a remake waits for the first of its own job's earlier remakes that's held" with scenarios {
  with_ten_jobs((lab, ann) => {
    expect verdict(ann.submit(10, good_pair())) == "no_fault_found allowance 0.00"
    for (number, replaces) in [(1, 0), (1, 1), (1, 2), (2, 0)] {
      expect ann.submit(number, free_if_faulty(replaces)).status() == 201
    }

    steps: List<(Int, Lenses, List<(Int, Int)>)> = [
      (2, lenses, [(3, 2)]),
      (1, lenses, [(2, 1), (3, 1)]),
      (1, faulty, [(3, 2)]),
    ]
    for (sequence, measured, expected) in steps {
      expect inspect(lab, 1, measured, sequence).status() == 201
      expect waiting(lab.get("/jobs/1/remakes")) == expected
      expect waiting(lab.get("/jobs/2/remakes")).is_empty()
    }
  })
}

test "a job with two held remakes stays on hold until both are accepted" with scenarios {
  with_ten_jobs((lab, ann) => {
    expect verdict(ann.submit(10, good_pair())) == "no_fault_found allowance 0.00"
    for replaces in 0..2 {
      expect ann.submit(1, free_if_faulty(replaces)).status() == 201
    }

    for sequence in 1..=2 {
      expect shown(inspect(lab, 1, lenses, sequence)).status == :held
    }

    expect waiting(lab.get("/jobs/1/remakes")) == [(2, 1)]

    next = faulty_pair(replaces: 2)
    expect accept(ann.client, 1, "60.00").status() == 200
    expect listed(lab.get("/jobs/1/remakes"))[1]
      == SeenRemake { job: 1, sequence: 2, status: :held, waits_for: none }
    expect refusal(ann.quote(1, next)) == "409 on_hold"

    expect accept(ann.client, 1, "60.00", 2).status() == 200
    expect verdict(ann.quote(1, next), at: "") == "lab_error free 0.00"
  })
}

type TwoJobs = Int where 1 <= it <= 2
type FourRemakes = Int where 1 <= it <= 4
type HoldAction = find_good | find_faulty | accept
data HoldStep { number: TwoJobs, sequence: FourRemakes, action: HoldAction }
type HoldSteps = List<HoldStep> where it.size <= 8

test "wherever a remake is shown, it waits just while an earlier one of its job is held" (
  steps: HoldSteps,
) with scenarios {
  with_ten_jobs((lab, ann) => {
    expect verdict(ann.submit(10, good_pair())) == "no_fault_found allowance 0.00"
    for number in 1..=2 {
      for replaces in 0..4 {
        expect ann.submit(number, free_if_faulty(replaces)).status() == 201
      }
    }

    // Drawn steps seldom accept a remake that waits, so this starts by doing that.
    opening = [(1, HoldAction.find_good), (3, :find_good), (3, :accept)].map(
      ((sequence, action)) => HoldStep { number: 1, sequence, action }
    )
    for HoldStep { number, sequence, action } in opening + steps {
      reply = match action {
        :find_good => inspect(lab, number, lenses, sequence)
        :find_faulty => inspect(lab, number, faulty, sequence)
        :accept => accept(ann.client, number, "60", sequence)
      }

      if reply.status() == 409 { continue }
      own = listed(ann.client.get("/shops/{ann.id}/remakes"))
      var seen = own + [shown(reply)]
      for path in [
        "/jobs/{number}/remakes",
        "/shops/{ann.id}/remakes?status=inspected",
        "/remakes?status=uninspected",
        "/remakes?status=held",
      ] {
        seen.append(listed(lab.get(path)))
      }

      for remake in seen {
        held = own.filter(it => it.job == remake.job and it.status == :held).map(it => it.sequence)
        expect remake.waits_for == held.filter(earlier => earlier < remake.sequence).min()
      }
    }
  })
}

// ## The deadline

// Runs a scene on 2027-03-01, in which the deadline is 30 days, and Ann's shop has jobs 1 to 20.
fn with_deadline(scene: fn(TestClient, TestShop)) {
  with_ten_jobs((lab, ann) => {
    set_terms(lab, Terms { prices: readme_prices, deadline: 30 })
    record_jobs(lab, ann, 11, 20)
    scene(lab, ann)
  })
}

test "a remake after the deadline pays for the new pair, and leaves the allowance" with scenarios {
  with_deadline((lab, ann) => {
    record_jobs(lab, ann, 21, 21, days_ago(30))
    record_jobs(lab, ann, 22, 22, days_ago(31))
    in_time = ann.submit(21, good_pair())
    expect verdict(in_time) == "no_fault_found allowance 0.00"
    expect verdict(ann.quote(22, good_pair()), at: "") == "no_fault_found price 60.00 late"
    late = ann.submit(22, good_pair())
    expect verdict(late) == "no_fault_found price 60.00 late"

    before_and_after_crash(() => {
      expect ann.balance() == Balance { orders: 22, earned: 2, used: 1, remaining: 1 }
      expect ann.client.get("/shops/{ann.id}/remakes").json_at("items")
        == "[{late.body},{in_time.body}]"
    })
  })
}

test "a late remake has the usual reason and changes, and the new pair's price" with scenarios {
  with_deadline((lab, ann) => {
    record_jobs(lab, ann, 21, 23, days_ago(31))
    changed = ann.submit(21, new_prescription())
    expect verdict(changed) == "changed_prescription price 60.00 late"
    expect changed.json_at("decision.changes") == `[{"eye":"right","property":"sphere"}]`
    expect verdict(ann.submit(22, remake_body(lenses, lenses, coated)))
      == "upgrade price 90.50 late"

    cheaper = Product { ..product, material: :standard }
    expect verdict(ann.submit(23, remake_body(lenses, lenses, cheaper)))
      == "no_fault_found price 40.00 late"
    expect ann.balance().used == 0
  })
}

test "a late lab error is still free, or costs just the difference" with scenarios {
  with_deadline((lab, ann) => {
    record_jobs(lab, ann, 21, 22, days_ago(31))
    free = ann.submit(21, free_if_faulty())
    expect verdict(free) == "lab_error free 0.00 late"
    expect free.json_at("decision.faults") == `[{"eye":"right","property":"axis"}]`
    expect verdict(ann.submit(22, remake_body(faulty, lenses, coated)))
      == "lab_error price 30.50 late"
    expect ann.balance().used == 0
  })
}

test "a late remake keeps to its max_price, and stays late once the deadline is lifted"
    with scenarios {
  with_deadline((lab, ann) => {
    record_jobs(lab, ann, 21, 21, days_ago(31))
    expect refusal(ann.submit(21, with_max_price(good_pair(), "59.99"))) == "409 price_too_high"
    expect ann.client.get("/jobs/21/remakes").int_at("items.size") == 0
    expect ann.submit(21, with_max_price(good_pair(), "60.00")).status() == 201

    set_deadline(lab, 0)
    reply = inspect(lab, 21, lenses)
    for at in ["decision.", "first_decision."] {
      expect verdict(reply, at) == "no_fault_found price 60.00 late"
    }

    expect ann.balance().used == 0
  })
}

test "the deadline in force applies to a job that was entered before it" with scenarios {
  with_server(() => {
    lab = log_in("lab")
    ann = open_shop(lab, "ann")
    only_prices = json.object().put("prices", readme_prices).finish()
    expect lab.put("/terms", only_prices).int_at("deadline") == 0
    record_jobs(lab, ann, 1, 20)
    record_jobs(lab, ann, 21, 21, "2022-01-07")
    expect verdict(ann.quote(21, good_pair()), at: "") == "no_fault_found allowance 0.00"

    set_deadline(lab, 30)
    expect verdict(ann.quote(21, good_pair()), at: "") == "no_fault_found price 60.00 late"
    expect lab.put("/terms", only_prices).int_at("deadline") == 30
    set_deadline(lab, 3_660)
    expect verdict(ann.quote(21, good_pair()), at: "") == "no_fault_found allowance 0.00"
  })
}

test "the deadline ends at midnight in UTC, and a remake doesn't restart it" with scenarios {
  with_deadline((_, ann) => {
    day_31 = time.parse("2027-04-01T00:00:00Z") else panic("that's a time")
    wait(day * 20)
    expect verdict(ann.logged_in_again().submit(1, good_pair())) == "no_fault_found allowance 0.00"

    wait(day_31 - 1m - Clock.now())
    later = ann.logged_in_again()
    again = good_pair(replaces: 1)

    // A wait can end a fraction of a millisecond early, so these aim at the middle of each second.
    wait(day_31 - 500ms - Clock.now())
    expect verdict(later.quote(1, again), at: "") == "no_fault_found allowance 0.00"
    wait(day_31 + 500ms - Clock.now())
    expect verdict(later.quote(1, again), at: "") == "no_fault_found price 60.00 late"
    made = later.submit(1, again)
    expect verdict(made) == "no_fault_found price 60.00 late"
    expect made.text_at("submitted_at").starts_with("2027-04-01T00:00:00")
  })
}

test "a remake that was in time stays so, though it's inspected after the deadline" with scenarios {
  with_deadline((_, ann) => {
    wait(day * 30)
    expect verdict(ann.logged_in_again().submit(1, faulty_pair())) == "lab_error free 0.00"

    wait(day * 5)
    lab = log_in("lab")
    expect verdict(inspect(lab, 1, lenses)) == "no_fault_found allowance 0.00"
    expect lab.get("/shops/{ann.id}/allowance").int_at("used") == 1
  })
}

test "a late remake gets no allowance by an inspection, and isn't charged for a lab error"
    with scenarios {
  with_deadline((lab, ann) => {
    record_jobs(lab, ann, 21, 21, days_ago(31))
    expect ann.submit(21, each(faulty_pair(), good_pair())).status() == 201
    set_deadline(lab, each(30, 0))
    for _ in 0..2 {
      expect verdict(inspect(lab, 21, lenses)) == "no_fault_found price 60.00 late"
      expect ann.balance().used == 0
      expect verdict(inspect(lab, 21, faulty)) == "lab_error free 0.00 late"
    }
  })
}

test "a late lab error that's found good is held above its max_price, whatever allowance is left"
    with scenarios {
  with_deadline((lab, ann) => {
    record_jobs(lab, ann, 21, 21, days_ago(31))
    expect ann.submit(21, free_if_faulty()).status() == 201
    held = inspect(lab, 21, lenses)
    expect held.text_at("status") == "held"
    expect verdict(held) == "lab_error free 0.00 late"
    expect verdict(held, at: "proposed.") == "no_fault_found price 60.00 late"

    set_deadline(lab, 0)
    expect verdict(accept(ann.client, 21, "60")) == "no_fault_found price 60.00 late"
    expect ann.balance() == Balance { orders: 21, earned: 2, used: 0, remaining: 2 }
  })
}

test "a remake that was made with no deadline isn't late once there is one" with scenarios {
  with_ten_jobs((lab, ann) => {
    record_jobs(lab, ann, 11, 11, days_ago(60))
    made = ann.submit(11, good_pair())
    set_deadline(lab, 30)
    expect ann.client.get("/jobs/11/remakes").json_at("items.0") == made.body
    expect verdict(inspect(lab, 11, lenses)) == "no_fault_found allowance 0.00"
    expect ann.balance().used == 1
  })
}

// ## Lists

test "a shop's jobs are listed a page at a time, newest first" with scenarios {
  with_ten_jobs((lab, ann) => {
    bo = open_shop(lab, "bo")
    record_jobs(lab, bo, 11, 11)
    record_jobs(lab, ann, 12, 12, "2027-01-01")
    expect lab.get("/shops").int_at("items.size") == 2

    first = ann.client.get("/shops/{ann.id}/jobs?limit=10")
    expect first.int_at("items.0.number") == 10
    last = ann.client.get("/shops/{ann.id}/jobs?from={first.text_at("next")}")
    expect last.int_at("items.size") == 1 and last.int_at("items.0.number") == 12
    expect last.json_at("next") == "null"
    expect bo.client.get("/shops/{ann.id}/jobs").status() == 404
  })
}

test "a page has 50 items, unless its limit asks for 1 to 200" with scenarios {
  with_ten_jobs((lab, ann) => {
    record_jobs(lab, ann, 11, 51)
    path = "/shops/{ann.id}/jobs"
    first = ann.client.get(path)
    expect first.int_at("items.size") == 50
    for i in 0..50 { expect first.int_at("items.{i}.number") == 51 - i }
    last = ann.client.get("{path}?from={first.text_at("next")}")
    expect last.int_at("items.size") == 1 and last.int_at("items.0.number") == 1

    for limit in [0, 201] {
      expect ann.client.get("{path}?limit={limit}").status() == 400
    }

    expect ann.client.get("{path}?limit=200").int_at("items.size") == 51
  })
}

test "a day's jobs are listed by number, in whatever order they were entered" with scenarios {
  with_ten_jobs((lab, ann) => {
    for number in [900, 800] { record_jobs(lab, ann, number, number) }
    page = ann.client.get("/shops/{ann.id}/jobs")
    expect page.int_at("items.0.number") == 900 and page.int_at("items.1.number") == 800
  })
}

test "remakes are listed by job and by shop, as they were decided" with scenarios {
  with_ten_jobs((lab, ann) => {
    first = ann.submit(2, faulty_pair())
    wait(1s)
    second = ann.submit(2, remake_body(lenses, lenses, coated, replaces: 1))
    wait(1s)
    third = ann.submit(1, new_prescription())
    set_terms(lab, Terms { prices: PriceList { ..prices, anti_reflective: 99 } })

    for client in [lab, ann.client] {
      expect client.get("/jobs/2/remakes").json_at("items") == "[{first.body},{second.body}]"
      expect client.get("/shops/{ann.id}/remakes").json_at("items")
        == "[{third.body},{second.body},{first.body}]"
    }

    bo = open_shop(lab, "bo")
    expect bo.client.get("/jobs/2/remakes").status() == 404
    expect bo.client.get("/shops/{ann.id}/remakes").status() == 404
    expect bo.client.get("/shops/{bo.id}/remakes").int_at("items.size") == 0
  })
}

test "a shop's remakes are listed newest first, even if the clock stands still or goes back"
    with scenarios {
  with_ten_jobs((_, ann) => {
    // The store's time stands still through a short step back, and follows a long one.
    step = each(-30s, -1h)
    var made = List<Text>()
    for number in [5, 9, 3] {
      made.push(ann.submit(number, new_prescription()).body)
      move_clock(step)
    }

    expect ann.client.get("/shops/{ann.id}/remakes").json_at("items")
      == "[{made.reversed().join(",")}]"
  })
}

fn job_numbers(page: Reply) -> List<Int> { listed(page).map(remake => remake.job) }

test "the lab lists every shop's remakes by status, and a shop lists its own" with scenarios {
  with_ten_jobs((lab, ann) => {
    bo = open_shop(lab, "bo")
    record_jobs(lab, bo, 11, 11)
    step = each(1s, -30s, -1h)
    for (shop, number) in [(ann, 2), (bo, 11), (ann, 1)] {
      expect shop.submit(number, faulty_pair()).status() == 201
      move_clock(step)
    }

    first = lab.get("/remakes?status=uninspected&limit=2")
    expect job_numbers(first) == [2, 11]
    expect first.text_at("items.0.shop") == ann.id and first.text_at("items.1.shop") == bo.id
    last = lab.get("/remakes?status=uninspected&limit=2&from={first.text_at("next")}")
    expect job_numbers(last) == [1] and last.json_at("next") == "null"

    inspected = inspect(lab, 11, faulty)
    expect job_numbers(lab.get("/remakes?status=uninspected")) == [2, 1]
    expect lab.get("/remakes?status=inspected").json_at("items") == "[{inspected.body}]"
    own = "/shops/{ann.id}/remakes"
    for client in [lab, ann.client] {
      expect job_numbers(client.get("{own}?status=uninspected")) == [1, 2]
      expect job_numbers(client.get("{own}?status=inspected")).is_empty()
    }

    expect ann.client.get("/remakes?status=uninspected").status() == 403
    expect bo.client.get("{own}?status=uninspected").status() == 404
  })
}

test "a list's status has to be a known one, and the lab's list needs one" with scenarios {
  with_ten_jobs((lab, ann) => {
    _ = hold_job_2(lab, ann)
    own = "/shops/{ann.id}/remakes"
    for path in ["/remakes", "/remakes?status=", "/remakes?status=lost", "{own}?status=lost"] {
      expect lab.get(path).status() == 400
    }

    for path in ["/remakes", own] {
      expect job_numbers(lab.get("{path}?status=held")) == [2]
      expect job_numbers(lab.get("{path}?status=closed")).is_empty()
    }

    expect job_numbers(lab.get("{own}?status=")) == [2, 1]
  })
}

test "a cursor from another shop's list shows none of that shop's rows" with scenarios {
  with_ten_jobs((lab, ann) => {
    bo = open_shop(lab, "bo")
    record_jobs(lab, bo, 11, 12)
    for (shop, number) in [(ann, 1), (bo, 11)] {
      for replaces in 0..2 {
        expect shop.submit(number, faulty_pair(replaces)).status() == 201
      }
    }

    for (anns, bos) in [
      ("/shops/{ann.id}/jobs", "/shops/{bo.id}/jobs"),
      ("/shops/{ann.id}/remakes", "/shops/{bo.id}/remakes"),
      ("/jobs/1/remakes", "/jobs/11/remakes"),
    ] {
      anns_cursor = ann.client.get("{anns}?limit=1").text_at("next")
      bos_cursor = bo.client.get("{bos}?limit=1").text_at("next")
      expect bo.client.get("{bos}?from={anns_cursor}").body == bo.client.get(bos).body
      expect ann.client.get("{anns}?from={bos_cursor}").body == ann.client.get(anns).body
    }
  })
}

// ## Races and failures

test "when three remakes want the last of the allowance, one gets it" with scenarios {
  with_ten_jobs((_, ann) => {
    replies =
      simulate(only: [], () => tasks.map_index(3, i => ann.submit(i + 1, new_prescription())))
    expect replies.map(reply => reply.text_at("decision.outcome")).sorted()
      == ["allowance", "price", "price"]
    expect ann.balance().used == 1
  })
}

test "when three remakes want the last of the allowance and won't pay, two are refused"
    with scenarios {
  with_ten_jobs((_, ann) => {
    if_free = with_max_price(new_prescription(), "0")
    replies = simulate(only: [], () => tasks.map_index(3, i => ann.submit(i + 1, if_free)))
    expect replies
        .map(reply => if reply.status() == 201 { verdict(reply) } else { refusal(reply) })
        .sorted()
      == ["409 price_too_high", "409 price_too_high", "changed_prescription allowance 0.00"]
    expect ann.client.get("/shops/{ann.id}/remakes").int_at("items.size") == 1
  })
}

test "when a pair is returned twice at once, it's remade once" with scenarios {
  with_ten_jobs((_, ann) => {
    replies = simulate(only: [], () => tasks.map_index(2, _ => ann.submit(1, new_prescription())))
    expect replies.map(reply => reply.status()).sorted() == [201, 409]
  })
}

test "when a job is removed as it's being remade, only one of those happens" with scenarios {
  with_ten_jobs((lab, ann) => {
    statuses = simulate(only: [], () => tasks.map_index(2, i => {
      if i == 0 { lab.delete("/jobs/1").status() } else { ann.submit(1, faulty_pair()).status() }
    }))

    expect statuses == [204, 404] or statuses == [409, 201]
  })
}

test "when two inspections and a remake want the last of the allowance, one gets it"
    with scenarios {
  with_ten_jobs((lab, ann) => {
    for number in 1..=2 { expect ann.submit(number, faulty_pair()).status() == 201 }
    replies = simulate(only: [], () => tasks.map_index(3, i => {
      if i < 2 { inspect(lab, i + 1, lenses) } else { ann.submit(3, good_pair()) }
    }))

    expect replies.map(reply => reply.text_at("decision.outcome")).sorted()
      == ["allowance", "price", "price"]
    expect ann.balance().used == 1
  })
}

test "when a use is restored as another remake wants it, one gets it" with scenarios {
  with_ten_jobs((lab, ann) => {
    expect ann.submit(1, good_pair()).status() == 201
    expect inspect(lab, 1, faulty).status() == 201
    replies = simulate(only: [], () => tasks.map_index(2, i => {
      if i == 0 { inspect(lab, 1, lenses) } else { ann.submit(2, good_pair()) }
    }))

    expect replies.map(reply => reply.text_at("decision.outcome")).sorted()
      == ["allowance", "price"]
    expect ann.balance().used == 1
  })
}

test "when the deadline is set as a remake is submitted, it either applies or doesn't"
    with scenarios {
  with_ten_jobs((lab, ann) => {
    record_jobs(lab, ann, 11, 11, days_ago(31))
    replies = simulate(only: [], () => tasks.map_index(2, i => {
      if i == 0 { lab.put("/terms", `{"deadline":30}`) } else { ann.submit(11, good_pair()) }
    }))

    expect replies[0].int_at("deadline") == 30
    expect (verdict(replies[1]), ann.balance().used) is ("no_fault_found allowance 0.00", 1)
      | ("no_fault_found price 60.00 late", 0)
  })
}

test "when a price is accepted as the lab finds a fault, the shop pays nothing" with scenarios {
  with_ten_jobs((lab, ann) => {
    _ = hold_job_2(lab, ann)
    replies = simulate(only: [], () => tasks.map_index(2, i => {
      if i == 0 { inspect(lab, 2, faulty) } else { accept(ann.client, 2, "60") }
    }))

    expect standing(replies[0]) == "201 inspected lab_error free 0.00"
    expect replies[1].status() == 200 or refusal(replies[1]) == "409 not_held"
    expect lab.get("/jobs/2/remakes").json_at("items.0") == replies[0].body
  })
}

fn submit_with_key(shop: TestShop, number: Int) -> Reply {
  shop.client.with_header("idempotency-key", "key-{number}")
    .post("/jobs/{number}/remakes", new_prescription())
}

// This runs many times, with a crash, a power loss, a full disk or a failed sync at each write.
test "whatever fails, a decision stands and a retry costs nothing more" with scenarios {
  set_time_limit(120s)
  with_ten_jobs((_, ann) => {
    replies = simulate(() => tasks.map_index(2, i => submit_with_key(ann, i + 1)))
    retries = tasks.map_index(2, i => submit_with_key(ann, i + 1))
    for i, reply in replies {
      if reply.end is :status(201) { expect retries[i].body == reply.body }
    }

    expect retries.map(reply => reply.text_at("decision.outcome")).sorted()
      == ["allowance", "price"]
    expect ann.balance() == Balance { orders: 10, earned: 1, used: 1, remaining: 0 }
  })
}

fn inspect_and_accept(lab: TestClient, shop: TestShop) -> List<Reply> {
  tasks.map_index(2, i => {
    if i == 0 {
      inspect(lab.with_header("idempotency-key", "inspect"), 1, faulty)
    } else {
      accept(shop.client.with_header("idempotency-key", "accept"), 2, "60")
    }
  })
}

test "whatever fails, an inspection and an acceptance stand, and a retry doesn't repeat them"
    with scenarios {
  set_time_limit(120s)
  with_ten_jobs((lab, ann) => {
    _ = hold_job_2(lab, ann)
    replies = simulate(() => inspect_and_accept(lab, ann))
    retries = inspect_and_accept(lab, ann)
    for i, reply in replies {
      if reply.end is :status(200 | 201) { expect retries[i].body == reply.body }
    }

    expect standing(retries[0]) == "201 inspected lab_error free 0.00"
    expect standing(retries[1]) == "200 inspected no_fault_found price 60.00"
    expect lab.get("/jobs/1/remakes").int_at("items.0.inspections.size") == 1
    expect ann.balance().used == 0
  })
}

// ## Every route

// The tests below find each route by themselves, and copy the requests that this sends.
fn set_up_customer(name: Str) -> Customer {
  lab = log_in("lab")
  opened = open_shop(lab, name)
  same_password =
    `{"password":"NAME password","new_password":"NAME password"}`.replace("NAME", name)
  shop = TestShop {
    ..opened,
    client: as_user(name).with_login(opened.client.put("/password", same_password)),
  }

  spare = log_in(name)
  set_terms(lab)

  // Each shop needs numbers of its own.
  first = 1_000_000 * (name.bytes.sum(byte => Int(byte)) + 1)
  record_jobs(lab, shop, first, first + 1)
  expect shop.quote(first + 1, faulty_pair()).status() == 200
  expect shop.submit(first, faulty_pair()).status() == 201
  expect inspect(lab, first, faulty).status() == 201

  // One held remake is accepted, and another is left for the tests to accept.
  record_jobs(lab, shop, first + 2, first + 3)
  for number in (first + 2)..=(first + 3) {
    expect shop.submit(number, free_if_faulty()).status() == 201
    expect inspect(lab, number, lenses).text_at("status") == "held"
  }

  expect accept(shop.client, first + 2, "60").status() == 200
  expect lab.get("/remakes?status=held").status() == 200
  Customer {
    people: [shop.client],
    staff: [lab],
    staff_only: [
      "GET POST /shops",
      "PUT /shops/:shop/password",
      "PUT /terms",
      "POST /jobs",
      "DELETE /jobs/:number",
      "GET /remakes",
      "POST /jobs/:number/remakes/:sequence/inspection",
    ],
    leavers: [(spare, spare.new_request("POST", "/logout", ""))],
  }
}

// This fails if one shop can see or change another's data, or use a route that's for the lab.
test "each route keeps shops apart" with scenarios {
  set_time_limit(5m)
  access_test.run(with_server, set_up_customer, [:shared_reply("GET /terms")])
}

// This sends thousands of generated requests, and fails if one breaks a rule on the data, causes
// a panic or gets a 500.
test "no sequence of requests breaks a rule" (seed: request_search.Seed) with scenarios {
  request_search.run(with_server, seed, set_up_customer)
}

// This runs in two worlds, and Ann has her remake in only one. Then Bo and a guest try every route,
// and the test fails if they're sent anything different.
test "no other shop can tell that Ann had a remake" with scenarios {
  two_worlds.run(with_server, worlds => {
    lab = log_in("lab")
    (ann, bo) = (open_shop(lab, "ann"), open_shop(lab, "bo"))
    set_terms(lab, Terms { prices, allowance: Policy { percent: 100, days: 90 } })
    record_jobs(lab, ann, 1, 1)
    record_jobs(lab, bo, 2, 2)
    _ = worlds.secretly(
      owner: ann.client,
      outsiders: [bo.client, anonymous()],
      () => ann.submit(1, new_prescription()),
    )
    for number in 1..=2 { _ = accept(bo.client, number, "60") }
    worlds.also_get(["/jobs/1", "/jobs/2"])
  })
}

// Here the secret is an order, which moves a shop's allowance and the size of the table of jobs. Bo
// has pages to turn, and asks for what depends on his own allowance and for what's refused.
test "no other shop can tell that Ann placed an order" with scenarios {
  two_worlds.run(with_server, worlds => {
    lab = log_in("lab")
    (ann, bo) = (open_shop(lab, "ann"), open_shop(lab, "bo"))
    set_terms(lab, Terms { prices, allowance: Policy { percent: 50, days: 90 } })
    record_jobs(lab, bo, 2, 4)
    _ = worlds.secretly(
      owner: ann.client,
      outsiders: [bo.client, anonymous()],
      () => lab.post("/jobs", job_body(ann, 1)),
    )

    for number in [1, 2, 2, 3] {
      _ = bo.quote(number, with_max_price(new_prescription(), "0"))
      _ = bo.quote(number, new_prescription())
      _ = bo.submit(number, new_prescription())
      _ = accept(bo.client, number, "60")
    }

    for shop in [ann, bo] {
      worlds.also_get([
        "/shops/{shop.id}/allowance",
        "/shops/{shop.id}/jobs?limit=1",
        "/shops/{shop.id}/remakes?limit=1",
      ])
    }

    worlds.also_get(["/jobs/1", "/jobs/1/remakes"])
  })
}

// A remake's place among every shop's would give that away, if it were in Bo's cursor.
test "no other shop can tell that Ann's remake was held" with scenarios {
  two_worlds.run(with_server, worlds => {
    lab = log_in("lab")
    (ann, bo) = (open_shop(lab, "ann"), open_shop(lab, "bo"))
    set_terms(lab)
    record_jobs(lab, ann, 1, 1)
    record_jobs(lab, bo, 2, 3)
    if_free = free_if_faulty()
    _ = worlds.secretly(owner: ann.client, outsiders: [bo.client, anonymous()], () => {
      _ = ann.submit(1, if_free)
      inspect(lab, 1, lenses)
    })

    for number in 1..=3 {
      _ = bo.submit(number, if_free)
      _ = bo.quote(number, good_pair(replaces: 1))
      _ = accept(bo.client, number, "0")
    }

    for shop in [ann, bo] {
      for status in ["uninspected", "held"] {
        worlds.also_get(["/shops/{shop.id}/remakes?status={status}&limit=1"])
      }
    }
  })
}
