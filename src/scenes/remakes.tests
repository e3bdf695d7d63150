// Quotes and new remakes.
import json
import server/scenarios { day, move_clock, wait }
import ../allowance { Balance, Policy }
import ../optics { Diopters, Lens, Lenses }
import ../products { PriceList, Product }
import ../samples { coated, faulty, lens, lenses, prices, product, stronger }
import ../state { Terms }
import ../tolerances { Tolerances }
import ./helpers {
  faulty_pair, good_pair, job_body, new_prescription, open_shop, readme_prices, record_jobs,
  refusal, remake_body, set_terms, verdict, with_max_price, with_ten_jobs,
}

test "a remake is free, uses the allowance or has a price" with scenarios {
  with_ten_jobs((_, ann) => {
    expect verdict(ann.submit(1, faulty_pair())) == "lab_error free 0.00"
    expect verdict(ann.submit(2, remake_body(lenses, lenses, coated))) == "upgrade price 90.50"
    expect verdict(ann.submit(3, remake_body(faulty, lenses, coated))) == "lab_error price 30.50"
    expect ann.balance() == Balance { orders: 10, earned: 1, used: 0, remaining: 1 }

    (good, reason) =
      each((new_prescription(), "changed_prescription"), (good_pair(), "no_fault_found"))
    expect verdict(ann.submit(4, good)) == "{reason} allowance 0.00"
    expect verdict(ann.submit(5, good)) == "{reason} price 60.00"
    expect verdict(ann.submit(6, faulty_pair())) == "lab_error free 0.00"
    expect ann.balance() == Balance { orders: 10, earned: 1, used: 1, remaining: 0 }
  })
}

test "a reply names each fault and each change, by its eye and its property" with scenarios {
  with_ten_jobs((_, ann) => {
    measured = Lenses {
      right: Lens { ..lens, height: 25 },
      left: Lens { ..lens, sphere: -3, axis: 10 },
    }

    reply = ann.submit(1, remake_body(measured, stronger))
    expect reply.json_at("decision.faults")
      == `[{"eye":"right","property":"height"},{"eye":"left","property":"sphere"},{"eye":"left","property":"axis"}]`
    expect reply.json_at("decision.changes") == `[{"eye":"right","property":"sphere"}]`
    expect reply.json_at("measured") == json.encode(measured)
    expect reply.json_at("specification.lenses") == json.encode(stronger)
  })
}

test "remakes never earn allowance" with scenarios {
  with_ten_jobs((_, ann) => {
    for replaces in 0..10 {
      expect ann.submit(1, faulty_pair(replaces)).status() == 201
      expect ann.submit(2, good_pair(replaces)).status() == 201
    }

    expect ann.balance() == Balance { orders: 10, earned: 1, used: 1, remaining: 0 }
  })
}

test "a remade pair is judged by its own specification, and comes back only once" with scenarios {
  with_ten_jobs((_, ann) => {
    expect ann.submit(1, new_prescription()).int_at("sequence") == 1
    expect ann.submit(1, faulty_pair()).text_at("error") == "already_remade"
    expect ann.submit(1, good_pair(replaces: 2)).text_at("error") == "unknown_pair"

    // The lab made the old prescription again by mistake, and then got it right.
    expect verdict(ann.submit(1, remake_body(lenses, stronger, replaces: 1)))
      == "lab_error free 0.00"
    expect verdict(ann.submit(1, remake_body(stronger, stronger, replaces: 2)))
      == "no_fault_found price 60.00"
  })
}

test "a pair is judged by the tolerances that it was made under" with scenarios {
  with_ten_jobs((lab, ann) => {
    set_terms(lab, Terms { prices, tolerances: Tolerances { ..tolerances.usual, axis: 90 } })
    expect verdict(ann.submit(1, faulty_pair())) == "lab_error free 0.00"
    expect verdict(ann.submit(1, faulty_pair(replaces: 1))) == "no_fault_found allowance 0.00"
  })
}

fn plus_form(sphere: Diopters, cylinder: Diopters) -> Lenses {
  Lenses { ..lenses, right: Lens { ..lens, sphere, cylinder, axis: 89 } }
}

test "an order in the plus form is judged in the minus form" with scenarios {
  with_ten_jobs((lab, ann) => {
    ordered = plus_form(-3.75, 1.75)
    for number in 11..=12 {
      body = job_body(ann, number).replace(json.encode(lenses), json.encode(ordered))
      expect lab.post("/jobs", body).json_at("specification.lenses.right.cylinder") == "1.75"
    }

    expect verdict(ann.submit(11, remake_body(plus_form(-3.63, 1.87), ordered)))
      == "lab_error free 0.00"
    expect verdict(ann.submit(12, remake_body(plus_form(-4.00, 1.88), ordered)))
      == "no_fault_found allowance 0.00"
  })
}

test "a job is never too old to remake" with scenarios {
  with_ten_jobs((lab, ann) => {
    record_jobs(lab, ann, 11, 12, "1969-12-31")
    expect verdict(ann.submit(11, faulty_pair())) == "lab_error free 0.00"
    expect verdict(ann.submit(12, new_prescription())) == "changed_prescription allowance 0.00"
    expect ann.balance() == Balance { orders: 10, earned: 1, used: 1, remaining: 0 }
  })
}

test "a job can be remade 20 times" with scenarios {
  with_ten_jobs((_, ann) => {
    for replaces in 0..20 { expect ann.submit(1, good_pair(replaces)).status() == 201 }

    next = good_pair(replaces: 20)
    for body in [next, with_max_price(next, "0")] {
      for reply in [ann.quote(1, body), ann.submit(1, body)] {
        expect reply.status() == 409
        expect reply.text_at("error") == "too_many_remakes"
      }
    }

    expect ann.client.get("/jobs/1/remakes").int_at("items.size") == 20
    expect ann.submit(2, faulty_pair()).status() == 201

    // Older data may have such a pair, so naming it isn't a malformed request.
    expect refusal(ann.submit(1, good_pair(replaces: 1_000))) == "409 unknown_pair"
  })
}

test "going back to a dearer product after a cheaper one is an upgrade" with scenarios {
  with_ten_jobs((lab, ann) => {
    set_terms(lab, Terms { prices: readme_prices })
    cheaper = Product { ..product, material: :standard }
    for number in 1..=2 {
      expect verdict(ann.submit(number, remake_body(faulty, lenses, cheaper)))
        == "lab_error free 0.00"
    }

    expect verdict(ann.submit(1, faulty_pair(replaces: 1))) == "lab_error price 20.00"
    expect verdict(ann.submit(2, good_pair(replaces: 1))) == "upgrade price 60.00"
    expect ann.balance().used == 0
  })
}

test "a rise in prices doesn't make the same product an upgrade" with scenarios {
  with_ten_jobs((lab, ann) => {
    set_terms(lab, Terms { prices: PriceList { ..prices, single_vision: 50 } })
    expect verdict(ann.submit(1, faulty_pair())) == "lab_error free 0.00"
  })
}

test "a use of the allowance counts for 90 days, and only against its own shop" with scenarios {
  with_ten_jobs((lab, ann) => {
    bo = open_shop(lab, "bo")
    expect ann.submit(1, new_prescription()).text_at("decision.outcome") == "allowance"
    expect bo.balance().used == 0

    wait(day * 89)
    later = ann.logged_in_again()
    expect later.balance().used == 1
    wait(day)
    expect later.balance().used == 0
  })
}

test "setting the clock back doesn't give a shop its allowance again" with scenarios {
  with_ten_jobs((_, ann) => {
    expect ann.submit(1, new_prescription()).text_at("decision.outcome") == "allowance"
    move_clock(day * -3)
    expect ann.balance() == Balance { orders: 10, earned: 1, used: 1, remaining: 0 }
    expect ann.submit(2, new_prescription()).text_at("decision.outcome") == "price"
  })
}

test "a new share applies to past orders, and changes no decision" with scenarios {
  with_ten_jobs((lab, ann) => {
    made = ann.submit(1, new_prescription())
    set_terms(lab, Terms { prices, allowance: Policy { percent: 0, days: 90 } })
    expect ann.balance() == Balance { orders: 10, earned: 0, used: 1, remaining: 0 }
    expect ann.client.get("/jobs/1/remakes").json_at("items.0") == made.body

    set_terms(lab, Terms { prices, allowance: Policy { percent: 20, days: 90 } })
    expect ann.submit(2, new_prescription()).text_at("decision.outcome") == "allowance"
    expect ann.submit(3, new_prescription()).text_at("decision.outcome") == "price"
  })
}

test "only the job's shop can ask for a remake" with scenarios {
  with_ten_jobs((lab, ann) => {
    expect open_shop(lab, "bo").submit(1, faulty_pair()).status() == 404
    expect ann.submit(11, faulty_pair()).status() == 404
    expect lab.post("/jobs/1/remakes", faulty_pair()).status() == 403
  })
}

test "a quote gives the same decision as a remake, and uses nothing" with scenarios {
  with_ten_jobs((_, ann) => {
    for number in 1..=2 {
      before = ann.balance()
      quote = ann.quote(number, new_prescription())
      expect quote.text_at("outcome") == if number == 1 { "allowance" } else { "price" }
      expect ann.balance() == before
      expect ann.submit(number, new_prescription()).json_at("decision") == quote.body
    }
  })
}

// ## The most that a shop will pay

test "a remake that was quoted as free isn't charged above its max_price" with scenarios {
  with_ten_jobs((_, ann) => {
    good = good_pair()
    if_free = with_max_price(good, "0")
    quote = ann.quote(1, if_free)
    expect quote.status() == 200
    expect quote.text_at("outcome") == "allowance"
    expect verdict(ann.submit(2, if_free)) == "no_fault_found allowance 0.00"

    for body in [if_free, with_max_price(good, "59.99")] {
      for reply in [ann.quote(1, body), ann.submit(1, body)] {
        expect refusal(reply) == "409 price_too_high"
        expect reply.text_at("message").contains("60.00")
      }
    }

    expect ann.client.get("/jobs/1/remakes").int_at("items.size") == 0

    made = ann.submit(1, with_max_price(good, "60.00"))
    expect made.status() == 201 and made.int_at("sequence") == 1
    expect verdict(made) == "no_fault_found price 60.00"
    expect refusal(ann.submit(1, if_free)) == "409 already_remade"
  })
}

test "max_price covers an upgrade after a lab error, and is the last refusal" with scenarios {
  with_ten_jobs((lab, ann) => {
    upgrade = remake_body(faulty, lenses, coated)
    if_free = with_max_price(upgrade, "0")
    expect ann.submit(1, with_max_price(upgrade, "-1")).status() == 400
    expect refusal(ann.submit(1, if_free)) == "409 price_too_high"
    expect open_shop(lab, "bo").submit(1, if_free).status() == 404
    expect lab.post("/jobs/1/remakes", if_free).status() == 403

    made = ann.submit(1, with_max_price(upgrade, "30.50"))
    expect made.status() == 201 and verdict(made) == "lab_error price 30.50"
    expect ann.balance().used == 0
  })
}

test "max_price has to be an amount, which may be above any price" with scenarios {
  with_ten_jobs((_, ann) => {
    for amount in ["null", "-0.01", "0.001", `"free"`] {
      expect ann.submit(1, with_max_price(faulty_pair(), amount)).status() == 400
    }

    expect ann.submit(1, with_max_price(faulty_pair(), "999999999999")).status() == 201
  })
}
