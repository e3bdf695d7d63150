// Remakes that are late, or just in time.
import json
import time
import server/scenarios { TestClient, day, wait }
import ../allowance { Balance }
import ../main { with_server }
import ../products { Product }
import ../samples { coated, faulty, lenses, product }
import ../state { Terms }
import ./helpers {
  TestShop, accept, before_and_after_crash, days_ago, faulty_pair, free_if_faulty, good_pair,
  inspect, log_in, new_prescription, open_shop, readme_prices, record_jobs, refusal, remake_body,
  set_deadline, set_terms, verdict, with_max_price, with_ten_jobs,
}

// Runs a scene on 2027-03-01, in which the deadline is 30 days, and Ann's shop has jobs 1 to 20.
fn with_deadline(scene: fn(TestClient, TestShop)) {
  with_ten_jobs((lab, ann) => {
    set_terms(lab, Terms { prices: readme_prices, deadline: 30 })
    record_jobs(lab, ann, 11, 20)
    scene(lab, ann)
  })
}

test "a remake after the deadline pays for the new pair, and leaves the allowance" with scenarios {
  with_deadline((lab, ann) => {
    record_jobs(lab, ann, 21, 21, days_ago(30))
    record_jobs(lab, ann, 22, 22, days_ago(31))
    in_time = ann.submit(21, good_pair())
    expect verdict(in_time) == "no_fault_found allowance 0.00"
    expect verdict(ann.quote(22, good_pair()), at: "") == "no_fault_found price 60.00 late"
    late = ann.submit(22, good_pair())
    expect verdict(late) == "no_fault_found price 60.00 late"

    before_and_after_crash(() => {
      expect ann.balance() == Balance { orders: 22, earned: 2, used: 1, remaining: 1 }
      expect ann.client.get("/shops/{ann.id}/remakes").json_at("items")
        == "[{late.body},{in_time.body}]"
    })
  })
}

test "a late remake has the usual reason and changes, and the new pair's price" with scenarios {
  with_deadline((lab, ann) => {
    record_jobs(lab, ann, 21, 23, days_ago(31))
    changed = ann.submit(21, new_prescription())
    expect verdict(changed) == "changed_prescription price 60.00 late"
    expect changed.json_at("decision.changes") == `[{"eye":"right","property":"sphere"}]`
    expect verdict(ann.submit(22, remake_body(lenses, lenses, coated)))
      == "upgrade price 90.50 late"

    cheaper = Product { ..product, material: :standard }
    expect verdict(ann.submit(23, remake_body(lenses, lenses, cheaper)))
      == "no_fault_found price 40.00 late"
    expect ann.balance().used == 0
  })
}

test "a late lab error is still free, or costs just the difference" with scenarios {
  with_deadline((lab, ann) => {
    record_jobs(lab, ann, 21, 22, days_ago(31))
    free = ann.submit(21, free_if_faulty())
    expect verdict(free) == "lab_error free 0.00 late"
    expect free.json_at("decision.faults") == `[{"eye":"right","property":"axis"}]`
    expect verdict(ann.submit(22, remake_body(faulty, lenses, coated)))
      == "lab_error price 30.50 late"
    expect ann.balance().used == 0
  })
}

test "a late remake keeps to its max_price, and stays late once the deadline is lifted"
    with scenarios {
  with_deadline((lab, ann) => {
    record_jobs(lab, ann, 21, 21, days_ago(31))
    expect refusal(ann.submit(21, with_max_price(good_pair(), "59.99"))) == "409 price_too_high"
    expect ann.client.get("/jobs/21/remakes").int_at("items.size") == 0
    expect ann.submit(21, with_max_price(good_pair(), "60.00")).status() == 201

    set_deadline(lab, 0)
    reply = inspect(lab, 21, lenses)
    for at in ["decision.", "first_decision."] {
      expect verdict(reply, at) == "no_fault_found price 60.00 late"
    }

    expect ann.balance().used == 0
  })
}

test "the deadline in force applies to a job that was entered before it" with scenarios {
  with_server(() => {
    lab = log_in("lab")
    ann = open_shop(lab, "ann")
    only_prices = json.object().put("prices", readme_prices).finish()
    expect lab.put("/terms", only_prices).int_at("deadline") == 0
    record_jobs(lab, ann, 1, 20)
    record_jobs(lab, ann, 21, 21, "2022-01-07")
    expect verdict(ann.quote(21, good_pair()), at: "") == "no_fault_found allowance 0.00"

    set_deadline(lab, 30)
    expect verdict(ann.quote(21, good_pair()), at: "") == "no_fault_found price 60.00 late"
    expect lab.put("/terms", only_prices).int_at("deadline") == 30
    set_deadline(lab, 3_660)
    expect verdict(ann.quote(21, good_pair()), at: "") == "no_fault_found allowance 0.00"
  })
}

test "the deadline ends at midnight in UTC, and a remake doesn't restart it" with scenarios {
  with_deadline((_, ann) => {
    day_31 = time.parse("2027-04-01T00:00:00Z") else panic("that's a time")
    wait(day * 20)
    expect verdict(ann.logged_in_again().submit(1, good_pair())) == "no_fault_found allowance 0.00"

    wait(day_31 - 1m - Clock.now())
    later = ann.logged_in_again()
    again = good_pair(replaces: 1)

    // A wait can end a fraction of a millisecond early, so these aim at the middle of each second.
    wait(day_31 - 500ms - Clock.now())
    expect verdict(later.quote(1, again), at: "") == "no_fault_found allowance 0.00"
    wait(day_31 + 500ms - Clock.now())
    expect verdict(later.quote(1, again), at: "") == "no_fault_found price 60.00 late"
    made = later.submit(1, again)
    expect verdict(made) == "no_fault_found price 60.00 late"
    expect made.text_at("submitted_at").starts_with("2027-04-01T00:00:00")
  })
}

test "a remake that was in time stays so, though it's inspected after the deadline" with scenarios {
  with_deadline((_, ann) => {
    wait(day * 30)
    expect verdict(ann.logged_in_again().submit(1, faulty_pair())) == "lab_error free 0.00"

    wait(day * 5)
    lab = log_in("lab")
    expect verdict(inspect(lab, 1, lenses)) == "no_fault_found allowance 0.00"
    expect lab.get("/shops/{ann.id}/allowance").int_at("used") == 1
  })
}

test "a late remake gets no allowance by an inspection, and isn't charged for a lab error"
    with scenarios {
  with_deadline((lab, ann) => {
    record_jobs(lab, ann, 21, 21, days_ago(31))
    expect ann.submit(21, each(faulty_pair(), good_pair())).status() == 201
    set_deadline(lab, each(30, 0))
    for _ in 0..2 {
      expect verdict(inspect(lab, 21, lenses)) == "no_fault_found price 60.00 late"
      expect ann.balance().used == 0
      expect verdict(inspect(lab, 21, faulty)) == "lab_error free 0.00 late"
    }
  })
}

test "a late lab error that's found good is held above its max_price, whatever allowance is left"
    with scenarios {
  with_deadline((lab, ann) => {
    record_jobs(lab, ann, 21, 21, days_ago(31))
    expect ann.submit(21, free_if_faulty()).status() == 201
    held = inspect(lab, 21, lenses)
    expect held.text_at("status") == "held"
    expect verdict(held) == "lab_error free 0.00 late"
    expect verdict(held, at: "proposed.") == "no_fault_found price 60.00 late"

    set_deadline(lab, 0)
    expect verdict(accept(ann.client, 21, "60")) == "no_fault_found price 60.00 late"
    expect ann.balance() == Balance { orders: 21, earned: 2, used: 0, remaining: 2 }
  })
}

test "a remake that was made with no deadline isn't late once there is one" with scenarios {
  with_ten_jobs((lab, ann) => {
    record_jobs(lab, ann, 11, 11, days_ago(60))
    made = ann.submit(11, good_pair())
    set_deadline(lab, 30)
    expect ann.client.get("/jobs/11/remakes").json_at("items.0") == made.body
    expect verdict(inspect(lab, 11, lenses)) == "no_fault_found allowance 0.00"
    expect ann.balance().used == 1
  })
}
