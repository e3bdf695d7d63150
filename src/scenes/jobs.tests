// Entering, reading and removing jobs.
import json
import server/scenarios
import ../allowance { Balance }
import ../main { with_server }
import ../optics { Lenses }
import ../samples { lenses, prices, right_axis, specification }
import ../state { Terms }
import ../tolerances { Tolerances }
import ./helpers {
  TestShop, axis_limit, faulty_pair, job_body, log_in, new_prescription, open_shop, record_jobs,
  refusal, remake_body, set_terms, verdict, with_ten_jobs,
}

test "a job is seen by its shop and the lab, and by no other shop" with scenarios {
  with_ten_jobs((lab, ann) => {
    for client in [lab, ann.client] {
      job = client.get("/jobs/1")
      expect job.text_at("ordered_on") == "2027-03-01"
      expect job.json_at("specification") == json.encode(specification)
    }

    bo = open_shop(lab, "bo").client
    expect bo.get("/jobs/1").status() == 404
    expect bo.get("/jobs/1").body == bo.get("/jobs/11").body
  })
}

test "a job needs the lab, a shop, a new number and a date that has come" with scenarios {
  with_ten_jobs((lab, ann) => {
    expect ann.client.post("/jobs", job_body(ann, 11)).status() == 403
    expect lab.post("/jobs", job_body(TestShop { ..ann, id: "x" }, 11)).text_at("error")
      == "unknown_shop"
    expect lab.post("/jobs", job_body(open_shop(lab, "bo"), 1)).text_at("error") == "job_exists"
    expect lab.post("/jobs", job_body(ann, 11, "2027-03-02")).text_at("error") == "future_order"
    expect lab.post("/jobs", job_body(ann, 11, "2027-03-01")).status() == 201
  })
}

test "a job's null date and tolerances are taken as left out" with scenarios {
  with_ten_jobs((lab, ann) => {
    body = job_body(ann, 11).replace(`"shop"`, `"ordered_on":null,"tolerances":null,"shop"`)
    job = lab.post("/jobs", body)
    expect job.status() == 201 and job.text_at("ordered_on") == "2027-03-01"
    expect job.json_at("tolerances") == json.encode(tolerances.usual)
  })
}

test "a job's number is at least 1, and has up to 15 digits" with scenarios {
  with_ten_jobs((lab, ann) => {
    for number in [0, 1_000_000_000_000_000] {
      expect lab.post("/jobs", job_body(ann, number)).status() == 400
      expect lab.get("/jobs/{number}").status() == 404
    }
  })
}

test "a job can't hold a patient's name" with scenarios {
  with_ten_jobs((lab, ann) => {
    body = job_body(ann, 11).replace(`"shop"`, `"patient":"Pat","shop"`)
    expect lab.post("/jobs", body).status() == 400
  })
}

test "the lab can remove a job until it's remade, and it then earns nothing" with scenarios {
  with_ten_jobs((lab, ann) => {
    expect ann.submit(1, new_prescription()).status() == 201
    expect lab.delete("/jobs/1").text_at("error") == "has_remakes"
    expect ann.client.delete("/jobs/2").status() == 403
    expect lab.delete("/jobs/2").status() == 204
    expect lab.delete("/jobs/2").status() == 404
    expect ann.submit(2, faulty_pair()).status() == 404
    expect ann.balance() == Balance { orders: 9, earned: 0, used: 1, remaining: 0 }
  })
}

test "a job that's entered again keeps the tolerances that are sent with it" with scenarios {
  with_ten_jobs((lab, ann) => {
    set_terms(lab, Terms { prices, tolerances: axis_limit(5) })
    original = lab.get("/jobs/1")
    for number in 1..=2 { expect lab.delete("/jobs/{number}").status() == 204 }

    kept = lab.post("/jobs", original.body)
    expect kept.status() == 201
    expect kept.int_at("tolerances.axis") == 2
    widened = lab.post("/jobs", job_body(ann, 2, "2027-03-01"))
    expect widened.status() == 201 and widened.int_at("tolerances.axis") == 5

    four_degrees_off = remake_body(right_axis(3), lenses)
    quote = ann.quote(2, four_degrees_off)
    expect quote.text_at("reason") == "no_fault_found" and quote.text_at("outcome") == "allowance"
    made = ann.submit(1, four_degrees_off)
    expect verdict(made) == "lab_error free 0.00"
    expect made.int_at("tolerances.axis") == 5
    expect lab.get("/terms").int_at("tolerances.axis") == 5
  })
}

test "sending a job back as it was read changes nothing, whatever the tolerances have become" (
  first: Tolerances,
  later: Tolerances,
  measured: Lenses,
) with scenarios {
  with_server(() => {
    lab = log_in("lab")
    ann = open_shop(lab, "ann")
    set_terms(lab, Terms { prices, tolerances: first })
    record_jobs(lab, ann, 1, 1, "2027-02-01")
    set_terms(lab, Terms { prices, tolerances: later })
    returned = remake_body(measured, lenses)
    (job, quote) = (lab.get("/jobs/1"), ann.quote(1, returned))
    expect quote.status() == 200

    expect lab.delete("/jobs/1").status() == 204
    expect lab.post("/jobs", job.body).status() == 201
    expect lab.get("/jobs/1").body == job.body
    expect ann.quote(1, returned).body == quote.body
    expect lab.get("/terms").json_at("tolerances") == json.encode(later)
  })
}

test "a job with its own tolerances needs them whole, and needs the lab's terms" with scenarios {
  with_server(() => {
    lab = log_in("lab")
    body = job_body(open_shop(lab, "ann"), 1)
      .replace(`"shop"`, `"tolerances":` + json.encode(axis_limit(1)) + `,"shop"`)
    expect refusal(lab.post("/jobs", body)) == "409 no_terms"

    set_terms(lab)
    expect lab.post("/jobs", body.replace(`"power":0.13,`, "")).status() == 400
    expect lab.post("/jobs", body).int_at("tolerances.axis") == 1
  })
}
