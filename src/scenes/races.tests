// Requests that overlap, and those that meet a crash or a failing disk.
import tasks
import server/scenarios { Reply, TestClient }
import ../allowance { Balance }
import ../samples { faulty, lenses }
import ./helpers {
  TestShop, accept, days_ago, faulty_pair, good_pair, hold_job_2, inspect, new_prescription,
  record_jobs, refusal, standing, verdict, with_max_price, with_ten_jobs,
}

test "when three remakes want the last of the allowance, one gets it" with scenarios {
  with_ten_jobs((_, ann) => {
    replies =
      simulate(only: [], () => tasks.map_index(3, i => ann.submit(i + 1, new_prescription())))
    expect replies.map(reply => reply.text_at("decision.outcome")).sorted()
      == ["allowance", "price", "price"]
    expect ann.balance().used == 1
  })
}

test "when three remakes want the last of the allowance and won't pay, two are refused"
    with scenarios {
  with_ten_jobs((_, ann) => {
    if_free = with_max_price(new_prescription(), "0")
    replies = simulate(only: [], () => tasks.map_index(3, i => ann.submit(i + 1, if_free)))
    expect replies
        .map(reply => if reply.status() == 201 { verdict(reply) } else { refusal(reply) })
        .sorted()
      == ["409 price_too_high", "409 price_too_high", "changed_prescription allowance 0.00"]
    expect ann.client.get("/shops/{ann.id}/remakes").int_at("items.size") == 1
  })
}

test "when a pair is returned twice at once, it's remade once" with scenarios {
  with_ten_jobs((_, ann) => {
    replies = simulate(only: [], () => tasks.map_index(2, _ => ann.submit(1, new_prescription())))
    expect replies.map(reply => reply.status()).sorted() == [201, 409]
  })
}

test "when a job is removed as it's being remade, only one of those happens" with scenarios {
  with_ten_jobs((lab, ann) => {
    statuses = simulate(only: [], () => tasks.map_index(2, i => {
      if i == 0 { lab.delete("/jobs/1").status() } else { ann.submit(1, faulty_pair()).status() }
    }))

    expect statuses == [204, 404] or statuses == [409, 201]
  })
}

test "when two inspections and a remake want the last of the allowance, one gets it"
    with scenarios {
  with_ten_jobs((lab, ann) => {
    for number in 1..=2 { expect ann.submit(number, faulty_pair()).status() == 201 }
    replies = simulate(only: [], () => tasks.map_index(3, i => {
      if i < 2 { inspect(lab, i + 1, lenses) } else { ann.submit(3, good_pair()) }
    }))

    expect replies.map(reply => reply.text_at("decision.outcome")).sorted()
      == ["allowance", "price", "price"]
    expect ann.balance().used == 1
  })
}

test "when a use is restored as another remake wants it, one gets it" with scenarios {
  with_ten_jobs((lab, ann) => {
    expect ann.submit(1, good_pair()).status() == 201
    expect inspect(lab, 1, faulty).status() == 201
    replies = simulate(only: [], () => tasks.map_index(2, i => {
      if i == 0 { inspect(lab, 1, lenses) } else { ann.submit(2, good_pair()) }
    }))

    expect replies.map(reply => reply.text_at("decision.outcome")).sorted()
      == ["allowance", "price"]
    expect ann.balance().used == 1
  })
}

test "when the deadline is set as a remake is submitted, it either applies or doesn't"
    with scenarios {
  with_ten_jobs((lab, ann) => {
    record_jobs(lab, ann, 11, 11, days_ago(31))
    replies = simulate(only: [], () => tasks.map_index(2, i => {
      if i == 0 { lab.put("/terms", `{"deadline":30}`) } else { ann.submit(11, good_pair()) }
    }))

    expect replies[0].int_at("deadline") == 30
    expect (verdict(replies[1]), ann.balance().used) is ("no_fault_found allowance 0.00", 1)
      | ("no_fault_found price 60.00 late", 0)
  })
}

test "when a price is accepted as the lab finds a fault, the shop pays nothing" with scenarios {
  with_ten_jobs((lab, ann) => {
    _ = hold_job_2(lab, ann)
    replies = simulate(only: [], () => tasks.map_index(2, i => {
      if i == 0 { inspect(lab, 2, faulty) } else { accept(ann.client, 2, "60") }
    }))

    expect standing(replies[0]) == "201 inspected lab_error free 0.00"
    expect replies[1].status() == 200 or refusal(replies[1]) == "409 not_held"
    expect lab.get("/jobs/2/remakes").json_at("items.0") == replies[0].body
  })
}

fn submit_with_key(shop: TestShop, number: Int) -> Reply {
  shop.client.with_header("idempotency-key", "key-{number}")
    .post("/jobs/{number}/remakes", new_prescription())
}

// This runs many times, with a crash, a power loss, a full disk or a failed sync at each write.
test "whatever fails, a decision stands and a retry costs nothing more" with scenarios {
  set_time_limit(120s)
  with_ten_jobs((_, ann) => {
    replies = simulate(() => tasks.map_index(2, i => submit_with_key(ann, i + 1)))
    retries = tasks.map_index(2, i => submit_with_key(ann, i + 1))
    for i, reply in replies {
      if reply.end is :status(201) { expect retries[i].body == reply.body }
    }

    expect retries.map(reply => reply.text_at("decision.outcome")).sorted()
      == ["allowance", "price"]
    expect ann.balance() == Balance { orders: 10, earned: 1, used: 1, remaining: 0 }
  })
}

fn inspect_and_accept(lab: TestClient, shop: TestShop) -> List<Reply> {
  tasks.map_index(2, i => {
    if i == 0 {
      inspect(lab.with_header("idempotency-key", "inspect"), 1, faulty)
    } else {
      accept(shop.client.with_header("idempotency-key", "accept"), 2, "60")
    }
  })
}

test "whatever fails, an inspection and an acceptance stand, and a retry doesn't repeat them"
    with scenarios {
  set_time_limit(120s)
  with_ten_jobs((lab, ann) => {
    _ = hold_job_2(lab, ann)
    replies = simulate(() => inspect_and_accept(lab, ann))
    retries = inspect_and_accept(lab, ann)
    for i, reply in replies {
      if reply.end is :status(200 | 201) { expect retries[i].body == reply.body }
    }

    expect standing(retries[0]) == "201 inspected lab_error free 0.00"
    expect standing(retries[1]) == "200 inspected no_fault_found price 60.00"
    expect lab.get("/jobs/1/remakes").int_at("items.0.inspections.size") == 1
    expect ann.balance().used == 0
  })
}
