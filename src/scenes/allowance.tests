// What a shop earns, and who may see that.
import json
import server/scenarios { anonymous, day, wait }
import ../allowance { Balance, Policy }
import ../main { with_server }
import ../samples { prices }
import ../state { Terms }
import ./helpers {
  log_in, new_prescription, open_shop, record_jobs, refusal, set_terms, with_ten_jobs,
}

test "an order earns allowance for its own shop, for 90 days" with scenarios {
  with_ten_jobs((lab, ann) => {
    bo = open_shop(lab, "bo")
    record_jobs(lab, bo, 11, 20, "2026-12-02")  // Today is the 90th day.
    record_jobs(lab, bo, 21, 23, "2026-12-01")
    expect bo.balance() == Balance { orders: 10, earned: 1, used: 0, remaining: 1 }

    wait(day)
    expect bo.balance() == Balance { orders: 0, earned: 0, used: 0, remaining: 0 }
    expect ann.balance() == Balance { orders: 10, earned: 1, used: 0, remaining: 1 }
    expect bo.client.get("/shops/{ann.id}/allowance").status() == 404
    expect lab.get("/shops/{ann.id}/allowance").int_at("remaining") == 1
  })
}

// The access test can't judge this route, since its reply is only numbers.
test "an allowance is shown to its shop and the lab, and counts no other shop's rows"
    with scenarios {
  with_ten_jobs((lab, ann) => {
    bo = open_shop(lab, "bo")
    record_jobs(lab, bo, 11, 30)
    for number in 11..=12 { expect bo.submit(number, new_prescription()).status() == 201 }

    anns = Balance { orders: 10, earned: 1, used: 0, remaining: 1 }
    bos = Balance { orders: 20, earned: 2, used: 2, remaining: 0 }
    for (shop, other, expected) in [(ann, bo, anns), (bo, ann, bos)] {
      path = "/shops/{shop.id}/allowance"
      for client in [shop.client, lab] { expect client.get(path).body == json.encode(expected) }
      expect anonymous().get(path).status() == 401
      expect other.client.get(path).status() == 404
      expect other.client.get(path).body == other.client.get("/shops/nobody/allowance").body
    }

    // Bo has none left, and doesn't get Ann's.
    expect bo.submit(13, new_prescription()).text_at("decision.outcome") == "price"
    expect ann.balance() == anns
  })
}

test "until the lab has terms, a shop has no allowance to show, and its lists are empty"
    with scenarios {
  with_server(() => {
    lab = log_in("lab")
    (ann, bo) = (open_shop(lab, "ann"), open_shop(lab, "bo"))
    expect refusal(ann.client.get("/shops/{ann.id}/allowance")) == "409 no_terms"
    expect ann.client.get("/shops/{bo.id}/allowance").status() == 404
    for list in ["jobs", "remakes"] {
      page = ann.client.get("/shops/{ann.id}/{list}")
      expect page.status() == 200 and page.body == `{"items":[],"next":null}`
    }
  })
}

test "the lab sets the share and the number of days" with scenarios {
  with_ten_jobs((lab, ann) => {
    record_jobs(lab, ann, 11, 12, "2027-02-28")
    set_terms(lab, Terms { prices, allowance: Policy { percent: 35, days: 1 } })
    expect ann.balance() == Balance { orders: 10, earned: 3, used: 0, remaining: 3 }
  })
}
