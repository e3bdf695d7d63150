// These tests run the real server on a simulated network, disk and clock.
import json
import server/access_test { Customer }
import server/request_search
import server/scenarios { Reply, TestClient, anonymous, as_user, kill, start }
import ./samples { prices }
import ./state { Terms }

const lab_settings: List<Text> = ["LAB_NAME=lab", "LAB_PASSWORD=lab password"]

fn with_server(scenario: fn()) { scenarios.run(main, settings: lab_settings, scenario) }

fn credentials(name: Str) -> Text {
  json.object().put("name", name).put("password", "{name} password").finish()
}

fn log_in(name: Str) -> TestClient {
  as_user(name).with_login(anonymous().post("/login", credentials(name)))
}

data TestShop { id: Text, client: TestClient }

fn open_shop(lab: TestClient, name: Str) -> TestShop {
  TestShop { id: lab.post("/shops", credentials(name)).text_at("id"), client: log_in(name) }
}

fn set_terms(lab: TestClient, given: Terms = Terms { prices }) {
  expect lab.put("/terms", json.encode(given)).status() == 200
}

// ## Shops

test "only the lab opens a shop, and its account survives a crash" with scenarios {
  with_server(() => {
    lab = log_in("lab")
    ann = open_shop(lab, "ann")
    expect anonymous().post("/shops", credentials("bo")).status() == 401
    expect ann.client.post("/shops", credentials("bo")).status() == 403
    expect lab.post("/shops", credentials("ann")).status() == 409

    kill()
    start([])
    expect anonymous().post("/login", credentials("ann")).text_at("id") == ann.id
  })
}

// ## Terms

test "the lab sets the terms, and a shop can read them" with scenarios {
  with_server(() => {
    lab = log_in("lab")
    ann = open_shop(lab, "ann").client
    expect ann.get("/terms").text_at("error") == "no_terms"

    body = json.object().put("prices", prices).finish()
    expect ann.put("/terms", body).status() == 403
    expect lab.put("/terms", body.replace("30.50", "-1")).status() == 400
    expect lab.put("/terms", body).status() == 200
    expect ann.get("/terms").json_at("prices.anti_reflective") == "30.50"
    expect ann.get("/terms").json_at("tolerances.power") == "0.13"
  })
}

// ## Every route

// The tests below find each route by themselves, and copy the requests that this sends.
fn set_up_customer(name: Str) -> Customer {
  lab = log_in("lab")
  shop = open_shop(lab, name)
  spare = log_in(name)
  set_terms(lab)
  Customer {
    people: [shop.client],
    staff: [lab],
    staff_only: ["POST /shops", "PUT /terms"],
    leavers: [(spare, spare.new_request("POST", "/logout", ""))],
  }
}

// This fails if one shop can see or change another's data, or use a route that's for the lab.
test "each route keeps shops apart" with scenarios {
  set_time_limit(5m)
  access_test.run(with_server, set_up_customer, [:shared_reply("GET /terms")])
}

// This sends thousands of generated requests, and fails if one breaks a rule in state.stet, causes
// a panic or gets a 500.
test "no sequence of requests breaks a rule" (seed: request_search.Seed) with scenarios {
  request_search.run(with_server, seed, set_up_customer)
}
