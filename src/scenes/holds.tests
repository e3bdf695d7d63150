// Remakes that are held, and accepting their price.
import server/scenarios { Reply }
import ../optics { Lenses }
import ../products { PriceList }
import ../samples { coated, faulty, lenses, prices }
import ../state { Terms }
import ./helpers {
  SeenRemake, accept, before_and_after_crash, faulty_pair, free_if_faulty, good_pair, hold_job_2,
  inspect, listed, open_shop, record_jobs, refusal, remake_body, set_terms, shown, standing,
  verdict, with_max_price, with_ten_jobs,
}

fn is_proposing(reply: Reply) -> Bool { reply.body.contains(`"proposed"`) }

test "a remake that would cost more than its max_price is held, and so is its job" with scenarios {
  with_ten_jobs((lab, ann) => {
    held = hold_job_2(lab, ann)
    expect standing(held) == "201 held lab_error free 0.00"
    expect held.json_at("decision") == held.json_at("first_decision")
    expect held.json_at("proposed")
      == `{"reason":"no_fault_found","outcome":"price","price":60.00,"faults":[],"changes":[],"late":false}`

    next = good_pair(replaces: 1)
    for (body, expected) in [
      (next, "409 on_hold"),
      (with_max_price(next, "0"), "409 on_hold"),
      (good_pair(), "409 already_remade"),
      (good_pair(replaces: 2), "409 unknown_pair"),
    ] {
      for reply in [ann.quote(2, body), ann.submit(2, body)] { expect refusal(reply) == expected }
    }

    expect ann.quote(3, good_pair()).status() == 200
    expect open_shop(lab, "bo").quote(2, next).status() == 404
    expect lab.post("/jobs/2/quote", next).status() == 403
  })
}

test "an earlier remake can hold its job, though too_many_remakes comes first" with scenarios {
  with_ten_jobs((lab, ann) => {
    (count, expected) = each((3, "409 on_hold"), (20, "409 too_many_remakes"))
    expect verdict(ann.submit(1, good_pair())) == "no_fault_found allowance 0.00"
    for replaces in 0..count {
      expect ann.submit(2, free_if_faulty(replaces)).status() == 201
    }

    expect inspect(lab, 2, lenses, 1).text_at("status") == "held"
    expect refusal(ann.submit(2, faulty_pair(replaces: count))) == expected
  })
}

test "each inspection drops the earlier proposal, and starts afresh" with scenarios {
  with_ten_jobs((lab, ann) => {
    expect is_proposing(hold_job_2(lab, ann))
    freed = inspect(lab, 2, faulty)
    expect standing(freed) == "201 inspected lab_error free 0.00" and not is_proposing(freed)
    expect not is_proposing(lab.get("/jobs/2/remakes"))
    expect standing(inspect(lab, 2, lenses)) == "201 held lab_error free 0.00"

    record_jobs(lab, ann, 11, 20)
    good = inspect(lab, 2, lenses)
    expect standing(good) == "201 inspected no_fault_found allowance 0.00"
      and not is_proposing(good)
    expect ann.balance().used == 2
  })
}

test "a held remake's shop accepts its price, and the job can then be remade" with scenarios {
  with_ten_jobs((lab, ann) => {
    held = hold_job_2(lab, ann)
    expect accept(lab, 2, "60.00").status() == 403
    expect accept(open_shop(lab, "bo").client, 2, "60.00").status() == 404
    for sequence in [0, 2] {
      expect accept(ann.client, 2, "60.00", sequence).status() == 404
    }

    expect ann.client.post("/jobs/2/remakes/1/accept", `{}`).status() == 400
    for amount in ["null", "-1"] { expect accept(ann.client, 2, amount).status() == 400 }
    expect refusal(accept(ann.client, 2, "59.99")) == "409 price_too_high"
    expect refusal(accept(ann.client, 1, "60.00")) == "409 not_held"
    expect lab.get("/jobs/2/remakes").json_at("items.0") == held.body

    accepted = accept(ann.client, 2, "60.00")
    expect standing(accepted) == "200 inspected no_fault_found price 60.00"
    expect not is_proposing(accepted)
    expect lab.get("/jobs/2/remakes").json_at("items.0") == accepted.body
    expect refusal(accept(ann.client, 2, "60.00")) == "409 not_held"
    expect ann.submit(2, good_pair(replaces: 1)).status() == 201
  })
}

test "a proposal is accepted as it stands, and its max_price covers later inspections"
    with scenarios {
  with_ten_jobs((lab, ann) => {
    proposed = hold_job_2(lab, ann).json_at("proposed")
    record_jobs(lab, ann, 11, 20)
    set_terms(lab, Terms { prices: PriceList { ..prices, single_vision: 45 } })
    expect accept(ann.client, 2, "60").json_at("decision") == proposed
    expect verdict(ann.submit(3, good_pair())) == "no_fault_found allowance 0.00"

    expect standing(inspect(lab, 2, faulty)) == "201 inspected lab_error free 0.00"
    expect standing(inspect(lab, 2, lenses)) == "201 inspected no_fault_found price 60.00"
  })
}

test "a fifth inspection can hold a remake, and accepting it doesn't allow a sixth" with scenarios {
  with_ten_jobs((lab, ann) => {
    expect verdict(ann.submit(10, good_pair())) == "no_fault_found allowance 0.00"
    expect ann.submit(1, free_if_faulty()).status() == 201
    for _ in 0..4 {
      expect standing(inspect(lab, 1, faulty)) == "201 inspected lab_error free 0.00"
    }

    held = inspect(lab, 1, lenses)
    expect standing(held) == "201 held lab_error free 0.00"
    expect held.json_at("proposed.price") == "60.00"
    expect refusal(inspect(lab, 1, lenses)) == "409 too_many_inspections"

    expect standing(accept(ann.client, 1, "60.00")) == "200 inspected no_fault_found price 60.00"
    expect refusal(inspect(lab, 1, lenses)) == "409 too_many_inspections"
  })
}

// ## Remakes that wait

// The sequence of each remake on this page that waits, with the one that it waits for.
fn waiting(page: Reply) -> List<(Int, Int)> {
  listed(page).filter_map(it => it.waits_for.map(held => (it.sequence, held)))
}

test "a remake waits while the one that it replaces is held" with scenarios {
  with_ten_jobs((lab, ann) => {
    first = ann.submit(1, with_max_price(remake_body(faulty, lenses, coated), "30.50"))
    second = ann.submit(1, remake_body(lenses, lenses, coated, replaces: 1))
    expect verdict(first) == "lab_error price 30.50"
    expect verdict(second) == "no_fault_found allowance 0.00"

    held = inspect(lab, 1, lenses)
    expect held.text_at("status") == "held" and held.json_at("proposed.price") == "90.50"
    for reply in [first, second, held] { expect shown(reply).waits_for is none }

    lists = ["/jobs/1/remakes", "/shops/{ann.id}/remakes"]
    uninspected = "/remakes?status=uninspected"
    before_and_after_crash(() => {
      for path in lists { expect waiting(ann.client.get(path)) == [(2, 1)] }
      expect waiting(lab.get(uninspected)) == [(2, 1)]
      expect lab.get(uninspected).json_at("items.0").replace(`"waits_for":1,`, "") == second.body
    })

    inspected = inspect(lab, 1, lenses, 2)
    expect standing(inspected) == "201 inspected no_fault_found allowance 0.00"
    expect shown(inspected).waits_for == 1

    expect shown(accept(ann.client, 1, "90.50")).waits_for is none
    for path in lists { expect waiting(ann.client.get(path)).is_empty() }
  })
}

test "a remake waits for the first of its own job's earlier remakes that's held" with scenarios {
  with_ten_jobs((lab, ann) => {
    expect verdict(ann.submit(10, good_pair())) == "no_fault_found allowance 0.00"
    for (number, replaces) in [(1, 0), (1, 1), (1, 2), (2, 0)] {
      expect ann.submit(number, free_if_faulty(replaces)).status() == 201
    }

    steps: List<(Int, Lenses, List<(Int, Int)>)> = [
      (2, lenses, [(3, 2)]),
      (1, lenses, [(2, 1), (3, 1)]),
      (1, faulty, [(3, 2)]),
    ]
    for (sequence, measured, expected) in steps {
      expect inspect(lab, 1, measured, sequence).status() == 201
      expect waiting(lab.get("/jobs/1/remakes")) == expected
      expect waiting(lab.get("/jobs/2/remakes")).is_empty()
    }
  })
}

test "a job with two held remakes stays on hold until both are accepted" with scenarios {
  with_ten_jobs((lab, ann) => {
    expect verdict(ann.submit(10, good_pair())) == "no_fault_found allowance 0.00"
    for replaces in 0..2 {
      expect ann.submit(1, free_if_faulty(replaces)).status() == 201
    }

    for sequence in 1..=2 {
      expect shown(inspect(lab, 1, lenses, sequence)).status == :held
    }

    expect waiting(lab.get("/jobs/1/remakes")) == [(2, 1)]

    next = faulty_pair(replaces: 2)
    expect accept(ann.client, 1, "60.00").status() == 200
    expect listed(lab.get("/jobs/1/remakes"))[1]
      == SeenRemake { job: 1, sequence: 2, status: :held, waits_for: none }
    expect refusal(ann.quote(1, next)) == "409 on_hold"

    expect accept(ann.client, 1, "60.00", 2).status() == 200
    expect verdict(ann.quote(1, next), at: "") == "lab_error free 0.00"
  })
}

type TwoJobs = Int where 1 <= it <= 2
type FourRemakes = Int where 1 <= it <= 4
type HoldAction = find_good | find_faulty | accept
data HoldStep { number: TwoJobs, sequence: FourRemakes, action: HoldAction }
type HoldSteps = List<HoldStep> where it.size <= 8

test "wherever a remake is shown, it waits just while an earlier one of its job is held" (
  steps: HoldSteps,
) with scenarios {
  with_ten_jobs((lab, ann) => {
    expect verdict(ann.submit(10, good_pair())) == "no_fault_found allowance 0.00"
    for number in 1..=2 {
      for replaces in 0..4 {
        expect ann.submit(number, free_if_faulty(replaces)).status() == 201
      }
    }

    // Drawn steps seldom accept a remake that waits, so this starts by doing that.
    opening = [(1, HoldAction.find_good), (3, :find_good), (3, :accept)].map(
      ((sequence, action)) => HoldStep { number: 1, sequence, action }
    )
    for HoldStep { number, sequence, action } in opening + steps {
      reply = match action {
        :find_good => inspect(lab, number, lenses, sequence)
        :find_faulty => inspect(lab, number, faulty, sequence)
        :accept => accept(ann.client, number, "60", sequence)
      }

      if reply.status() == 409 { continue }
      own = listed(ann.client.get("/shops/{ann.id}/remakes"))
      var seen = own + [shown(reply)]
      for path in [
        "/jobs/{number}/remakes",
        "/shops/{ann.id}/remakes?status=inspected",
        "/remakes?status=uninspected",
        "/remakes?status=held",
      ] {
        seen.append(listed(lab.get(path)))
      }

      for remake in seen {
        held = own.filter(it => it.job == remake.job and it.status == :held).map(it => it.sequence)
        expect remake.waits_for == held.filter(earlier => earlier < remake.sequence).min()
      }
    }
  })
}
