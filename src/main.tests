// These tests, and those in scenes/, run the real server on a simulated network, disk and clock.
// The ones here cover every route, and scenes/ has a file for each subject.
import server/access_test { Customer }
import server/request_search
import server/scenarios { anonymous, as_user }
import server/two_worlds
import ./allowance { Policy }
import ./samples { faulty, lenses, prices }
import ./state { Terms }
import ./scenes/helpers {
  TestShop, accept, faulty_pair, free_if_faulty, good_pair, inspect, job_body, log_in,
  new_prescription, open_shop, record_jobs, set_terms, with_max_price,
}

const lab_settings: List<Text> = ["LAB_NAME=lab", "LAB_PASSWORD=lab password"]

pub fn with_server(scenario: fn()) { scenarios.run(main, settings: lab_settings, scenario) }

// The tests below find each route by themselves, and copy the requests that this sends.
fn set_up_customer(name: Str) -> Customer {
  lab = log_in("lab")
  opened = open_shop(lab, name)
  same_password =
    `{"password":"NAME password","new_password":"NAME password"}`.replace("NAME", name)
  shop = TestShop {
    ..opened,
    client: as_user(name).with_login(opened.client.put("/password", same_password)),
  }

  spare = log_in(name)
  set_terms(lab)

  // Each shop needs numbers of its own.
  first = 1_000_000 * (name.bytes.sum(byte => Int(byte)) + 1)
  record_jobs(lab, shop, first, first + 1)
  expect shop.quote(first + 1, faulty_pair()).status() == 200
  expect shop.submit(first, faulty_pair()).status() == 201
  expect inspect(lab, first, faulty).status() == 201

  // One held remake is accepted, and another is left for the tests to accept.
  record_jobs(lab, shop, first + 2, first + 3)
  for number in (first + 2)..=(first + 3) {
    expect shop.submit(number, free_if_faulty()).status() == 201
    expect inspect(lab, number, lenses).text_at("status") == "held"
  }

  expect accept(shop.client, first + 2, "60").status() == 200
  expect lab.get("/remakes?status=held").status() == 200
  Customer {
    people: [shop.client],
    staff: [lab],
    staff_only: [
      "GET POST /shops",
      "PUT /shops/:shop/password",
      "PUT /terms",
      "POST /jobs",
      "DELETE /jobs/:number",
      "GET /remakes",
      "POST /jobs/:number/remakes/:sequence/inspection",
    ],
    leavers: [(spare, spare.new_request("POST", "/logout", ""))],
  }
}

// This fails if one shop can see or change another's data, or use a route that's for the lab.
test "each route keeps shops apart" with scenarios {
  set_time_limit(5m)
  access_test.run(with_server, set_up_customer, [:shared_reply("GET /terms")])
}

// This sends thousands of generated requests, and fails if one breaks a rule on the data, causes
// a panic or gets a 500.
test "no sequence of requests breaks a rule" (seed: request_search.Seed) with scenarios {
  request_search.run(with_server, seed, set_up_customer)
}

// This runs in two worlds, and Ann has her remake in only one. Then Bo and a guest try every route,
// and the test fails if they're sent anything different.
test "no other shop can tell that Ann had a remake" with scenarios {
  two_worlds.run(with_server, worlds => {
    lab = log_in("lab")
    (ann, bo) = (open_shop(lab, "ann"), open_shop(lab, "bo"))
    set_terms(lab, Terms { prices, allowance: Policy { percent: 100, days: 90 } })
    record_jobs(lab, ann, 1, 1)
    record_jobs(lab, bo, 2, 2)
    _ = worlds.secretly(
      owner: ann.client,
      outsiders: [bo.client, anonymous()],
      () => ann.submit(1, new_prescription()),
    )
    for number in 1..=2 { _ = accept(bo.client, number, "60") }
    worlds.also_get(["/jobs/1", "/jobs/2"])
  })
}

// Here the secret is an order, which moves a shop's allowance and the size of the table of jobs. Bo
// has pages to turn, and asks for what depends on his own allowance and for what's refused.
test "no other shop can tell that Ann placed an order" with scenarios {
  two_worlds.run(with_server, worlds => {
    lab = log_in("lab")
    (ann, bo) = (open_shop(lab, "ann"), open_shop(lab, "bo"))
    set_terms(lab, Terms { prices, allowance: Policy { percent: 50, days: 90 } })
    record_jobs(lab, bo, 2, 4)
    _ = worlds.secretly(
      owner: ann.client,
      outsiders: [bo.client, anonymous()],
      () => lab.post("/jobs", job_body(ann, 1)),
    )

    for number in [1, 2, 2, 3] {
      _ = bo.quote(number, with_max_price(new_prescription(), "0"))
      _ = bo.quote(number, new_prescription())
      _ = bo.submit(number, new_prescription())
      _ = accept(bo.client, number, "60")
    }

    for shop in [ann, bo] {
      worlds.also_get([
        "/shops/{shop.id}/allowance",
        "/shops/{shop.id}/jobs?limit=1",
        "/shops/{shop.id}/remakes?limit=1",
      ])
    }

    worlds.also_get(["/jobs/1", "/jobs/1/remakes"])
  })
}

// A remake's place among every shop's would give that away, if it were in Bo's cursor.
test "no other shop can tell that Ann's remake was held" with scenarios {
  two_worlds.run(with_server, worlds => {
    lab = log_in("lab")
    (ann, bo) = (open_shop(lab, "ann"), open_shop(lab, "bo"))
    set_terms(lab)
    record_jobs(lab, ann, 1, 1)
    record_jobs(lab, bo, 2, 3)
    if_free = free_if_faulty()
    _ = worlds.secretly(owner: ann.client, outsiders: [bo.client, anonymous()], () => {
      _ = ann.submit(1, if_free)
      inspect(lab, 1, lenses)
    })

    for number in 1..=3 {
      _ = bo.submit(number, if_free)
      _ = bo.quote(number, good_pair(replaces: 1))
      _ = accept(bo.client, number, "0")
    }

    for shop in [ann, bo] {
      for status in ["uninspected", "held"] {
        worlds.also_get(["/shops/{shop.id}/remakes?status={status}&limit=1"])
      }
    }
  })
}
