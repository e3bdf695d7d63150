// The lab's inspections, and how they correct who pays.
import json
import server/scenarios { day, move_clock, wait }
import ../allowance { Balance, Policy }
import ../optics { Lens, Lenses }
import ../products { PriceList, Specification }
import ../samples { coated, faulty, lens, lenses, prices, right_axis, stronger }
import ../state { Terms }
import ../tolerances { Tolerances }
import ./helpers {
  accept, axis_limit, before_and_after_crash, crash_and_restart, faulty_pair, free_if_faulty,
  good_pair, inspect, log_in, open_shop, record_jobs, refusal, remake_body, set_terms, standing,
  verdict, with_max_price, with_ten_jobs,
}

test "a new remake is uninspected, and shows its shop and its first decision" with scenarios {
  with_ten_jobs((_, ann) => {
    made = ann.submit(1, good_pair())
    expect verdict(made) == "no_fault_found allowance 0.00"
    expect made.text_at("shop") == ann.id and made.text_at("status") == "uninspected"
    expect made.json_at("first_decision") == made.json_at("decision")
    expect made.json_at("inspections") == "[]"
  })
}

test "a pair that the lab finds faulty gives its allowance back" with scenarios {
  with_ten_jobs((lab, ann) => {
    made = ann.submit(1, good_pair())
    other = ann.submit(2, good_pair())
    expect verdict(other) == "no_fault_found price 60.00"

    reply = inspect(lab, 1, faulty)
    expect standing(reply) == "201 inspected lab_error free 0.00"
    expect reply.json_at("decision.faults") == `[{"eye":"right","property":"axis"}]`
    expect reply.json_at("first_decision") == made.json_at("decision")
    expect reply.text_at("first_decision.outcome") == "allowance"
    expect reply.int_at("measured.right.axis") == 179

    before_and_after_crash(() => {
      expect ann.balance() == Balance { orders: 10, earned: 1, used: 0, remaining: 1 }
      expect ann.client.get("/shops/{ann.id}/remakes").json_at("items")
        == "[{other.body},{reply.body}]"
    })
  })
}

test "a pair that the lab finds good is paid for at the prices of its submission" with scenarios {
  with_ten_jobs((lab, ann) => {
    expect verdict(ann.submit(1, faulty_pair())) == "lab_error free 0.00"
    expect verdict(ann.submit(2, remake_body(faulty, stronger))) == "lab_error free 0.00"
    set_terms(lab, Terms { prices: PriceList { ..prices, single_vision: 45 } })

    reply = inspect(lab, 1, right_axis(1))
    expect standing(reply) == "201 inspected no_fault_found allowance 0.00"
    expect reply.json_at("decision.faults") == "[]"
    expect ann.balance().used == 1
    expect standing(inspect(lab, 2, lenses)) == "201 inspected changed_prescription price 60.00"
  })
}

test "an inspection goes by the pair's own tolerances, and the latest one counts" with scenarios {
  with_ten_jobs((lab, ann) => {
    made = ann.submit(1, with_max_price(remake_body(lenses, lenses, coated), "90.50"))
    expect verdict(made) == "upgrade price 90.50" and ann.balance().used == 0
    dearer = PriceList { ..prices, anti_reflective: 40 }
    set_terms(lab, Terms { prices: dearer, tolerances: axis_limit(10) })

    first = inspect(lab, 1, faulty)
    expect standing(first) == "201 inspected lab_error price 30.50" and ann.balance().used == 0
    second = inspect(lab, 1, lenses)
    expect standing(second) == "201 inspected upgrade price 90.50" and ann.balance().used == 0
    expect second.int_at("inspections.size") == 2
    expect second.json_at("inspections.0") == first.json_at("inspections.0")
    expect second.json_at("inspections.0.measured") == json.encode(faulty)
    expect second.json_at("inspections.1.measured") == json.encode(lenses)
    expect second.text_at("inspections.1.inspected_at").starts_with("2027-03-01T09:")
  })
}

test "an inspection is of the pair that came back, and not of the one that replaced it"
    with scenarios {
  with_ten_jobs((lab, ann) => {
    set_terms(lab, Terms { prices, tolerances: axis_limit(10) })
    expect ann.submit(1, good_pair()).status() == 201
    expect ann.submit(1, remake_body(lenses, stronger, replaces: 1)).status() == 201
    expect verdict(inspect(lab, 1, faulty, 1)) == "lab_error free 0.00"
    expect verdict(inspect(lab, 1, faulty, 2)) == "changed_prescription price 60.00"
  })
}

test "an inspection that agrees changes only the faults, and there may be five" with scenarios {
  with_ten_jobs((lab, ann) => {
    expect verdict(ann.submit(1, good_pair())) == "no_fault_found allowance 0.00"
    expect verdict(ann.submit(2, good_pair())) == "no_fault_found price 60.00"
    record_jobs(lab, ann, 11, 20)
    expect standing(inspect(lab, 2, lenses)) == "201 inspected no_fault_found price 60.00"
    expect ann.balance().remaining == 1

    expect ann.submit(3, faulty_pair()).status() == 201
    too_high = Lenses { ..lenses, left: Lens { ..lens, height: 22 } }
    for _ in 0..5 {
      reply = inspect(lab, 3, too_high)
      expect standing(reply) == "201 inspected lab_error free 0.00"
      expect reply.json_at("decision.faults") == `[{"eye":"left","property":"height"}]`
    }

    before = lab.get("/jobs/3/remakes").body
    expect refusal(inspect(lab, 3, lenses)) == "409 too_many_inspections"
    expect lab.get("/jobs/3/remakes").body == before
  })
}

test "a use counts from the inspection that led to it, and not from one that confirms it"
    with scenarios {
  with_ten_jobs((_, ann) => {
    (body, last_day) = each((faulty_pair(), 99), (good_pair(), 89))
    expect ann.submit(1, body).status() == 201
    for _ in 0..2 {
      wait(day * 10)
      expect verdict(inspect(log_in("lab"), 1, lenses)) == "no_fault_found allowance 0.00"
    }

    wait(day * (last_day - 20))
    later = ann.logged_in_again()
    expect later.balance().used == 1
    wait(day)
    expect later.balance().used == 0
  })
}

test "only the lab inspects, and only a remake that exists" with scenarios {
  with_ten_jobs((lab, ann) => {
    expect ann.submit(1, faulty_pair()).status() == 201
    expect inspect(ann.client, 1, faulty).status() == 403
    for sequence in [0, 2, -1, 1_001] { expect inspect(lab, 1, faulty, sequence).status() == 404 }
    for number in [2, 11] { expect inspect(lab, number, faulty).status() == 404 }
    expect lab.post("/jobs/1/remakes/1/inspection", `{}`).status() == 400
  })
}

// ## Uses that are given back

const on_allowance = "201 inspected no_fault_found allowance 0.00"

test "a use that was given back is restored, whatever the shop has left" with scenarios {
  with_ten_jobs((lab, ann) => {
    expect verdict(ann.submit(1, with_max_price(good_pair(), "0")))
      == "no_fault_found allowance 0.00"
    expect lab.delete("/jobs/10").status() == 204
    spent = Balance { orders: 9, earned: 0, used: 1, remaining: 0 }
    expect ann.balance() == spent
    expect verdict(inspect(lab, 1, faulty)) == "lab_error free 0.00" and ann.balance().used == 0

    if each(false, true) {
      bo = open_shop(lab, "bo")
      record_jobs(lab, bo, 11, 20)
      expect verdict(bo.submit(11, good_pair())) == "no_fault_found allowance 0.00"
    }

    crash_and_restart()
    expect standing(inspect(lab, 1, lenses)) == on_allowance
    expect ann.balance() == spent
  })
}

test "a use that's restored keeps its date" with scenarios {
  with_ten_jobs((_, ann) => {
    expect verdict(ann.submit(1, good_pair())) == "no_fault_found allowance 0.00"
    wait(day * 90)
    lab = log_in("lab")
    expect verdict(inspect(lab, 1, faulty)) == "lab_error free 0.00"
    expect standing(inspect(lab, 1, lenses)) == on_allowance
    expect ann.logged_in_again().balance()
      == Balance { orders: 0, earned: 0, used: 0, remaining: 0 }
  })
}

test "a use isn't restored once its shop has taken a new one, even if that was given back"
    with scenarios {
  with_ten_jobs((lab, ann) => {
    // The order of these mustn't depend on the clock.
    step = each(0s, -30s, -1h)
    for number in 1..=2 {
      expect verdict(ann.submit(number, good_pair())) == "no_fault_found allowance 0.00"
      expect verdict(inspect(lab, number, faulty)) == "lab_error free 0.00"
      move_clock(step)
    }

    expect standing(inspect(lab, 1, lenses)) == on_allowance
    expect standing(inspect(lab, 2, lenses)) == "201 inspected no_fault_found price 60.00"
    expect ann.balance().used == 1
  })
}

test "restoring a use doesn't stop another, and nor does a remake that takes none" with scenarios {
  with_ten_jobs((lab, ann) => {
    record_jobs(lab, ann, 11, 20)
    for number in 1..=2 { expect ann.submit(number, good_pair()).status() == 201 }
    set_terms(lab, Terms { prices, allowance: Policy { percent: 0, days: 90 } })
    for round in 0..2 {
      for number in 1..=2 {
        expect verdict(inspect(lab, number, faulty)) == "lab_error free 0.00"
      }

      expect verdict(ann.submit(3 + round, good_pair())) == "no_fault_found price 60.00"
      for number in 1..=2 {
        expect standing(inspect(lab, number, lenses)) == on_allowance
      }
    }

    expect ann.balance().used == 2
  })
}

test "another remake's hold and acceptance leave a use to be restored" with scenarios {
  with_ten_jobs((lab, ann) => {
    expect verdict(ann.submit(1, good_pair())) == "no_fault_found allowance 0.00"
    expect verdict(inspect(lab, 1, faulty)) == "lab_error free 0.00"
    set_terms(lab, Terms { prices, allowance: Policy { percent: 0, days: 90 } })

    expect ann.submit(2, free_if_faulty()).status() == 201
    expect standing(inspect(lab, 2, lenses)) == "201 held lab_error free 0.00"
    expect standing(accept(ann.client, 2, "60.00")) == "200 inspected no_fault_found price 60.00"

    expect standing(inspect(lab, 1, lenses)) == on_allowance
    expect ann.balance() == Balance { orders: 10, earned: 0, used: 1, remaining: 0 }
  })
}

// ## Changes after an inspection

test "an overturned decision and a proposal still list their changes" with scenarios {
  with_ten_jobs((lab, ann) => {
    wanted = Lenses { ..lenses, right: Lens { ..lens, sphere: -3.00 } }
    right_sphere = `[{"eye":"right","property":"sphere"}]`
    expect ann.submit(1, remake_body(faulty, wanted)).status() == 201
    for (measured, expected) in [
      (lenses, "changed_prescription allowance 0.00"),
      (faulty, "lab_error free 0.00"),
    ] {
      reply = inspect(lab, 1, measured)
      expect verdict(reply) == expected and reply.json_at("decision.changes") == right_sphere
    }

    expect ann.submit(2, with_max_price(remake_body(faulty, wanted, coated), "30.50")).status()
      == 201
    held = inspect(lab, 2, lenses)
    expect verdict(held, at: "proposed.") == "upgrade price 90.50"
    expect held.json_at("proposed.changes") == right_sphere
  })
}

// The lab's measurements, or none for a pair that's just as it was ordered.
type Findings = List<Lenses?> where it.size <= 2

test "no inspection or acceptance alters a remake's changes" (
  wanted: Specification,
  later: Tolerances,
  findings: Findings,
  is_capped: Bool,
) with scenarios {
  with_ten_jobs((lab, ann) => {
    if is_capped { expect lab.delete("/jobs/10").status() == 204 }  // so that it's held
    set_terms(lab, Terms { prices, tolerances: later })
    body = remake_body(faulty, wanted.lenses, wanted.product)
    quote = ann.quote(1, body)
    sent = if is_capped { with_max_price(body, quote.json_at("price")) } else { body }
    expect ann.submit(1, sent).status() == 201

    var replies = findings.map(found => inspect(lab, 1, found else lenses))
    for measured in [faulty, lenses] { replies.push(inspect(lab, 1, measured)) }
    if is_capped { replies.push(accept(ann.client, 1, "1000")) }
    expect lab.get("/jobs/1/remakes").json_at("items.0") == replies.last()?.body
    for reply in replies {
      for at in ["decision", "first_decision", "proposed"] {
        if at == "proposed" and reply.text_at("status") != "held" { continue }
        expect reply.json_at("{at}.changes") == quote.json_at("changes")
      }
    }
  })
}
