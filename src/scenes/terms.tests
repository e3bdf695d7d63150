// Setting and reading the lab's terms.
import json
import tasks
import server/scenarios
import ../allowance { Policy }
import ../main { with_server }
import ../products { PriceList }
import ../samples { prices }
import ../state { Terms, TermsChange }
import ../tolerances
import ./helpers {
  axis_limit, crash_and_restart, log_in, open_shop, record_jobs, refusal, set_deadline, set_terms,
  with_ten_jobs,
}

test "the lab sets the terms, and a shop can read them" with scenarios {
  with_server(() => {
    lab = log_in("lab")
    ann = open_shop(lab, "ann").client
    expect ann.get("/terms").text_at("error") == "no_terms"

    body = json.object().put("prices", prices).finish()
    expect ann.put("/terms", body).status() == 403
    expect lab.put("/terms", body.replace("30.50", "-1")).status() == 400
    expect lab.put("/terms", body).status() == 200
    expect ann.get("/terms").json_at("prices.anti_reflective") == "30.50"
    expect ann.get("/terms").json_at("tolerances.power") == "0.13"
  })
}

test "terms that are left out stay as they were" with scenarios {
  with_server(() => {
    lab = log_in("lab")
    ann = open_shop(lab, "ann")
    first = Terms { prices, tolerances: axis_limit(1), allowance: Policy { percent: 50, days: 30 } }
    set_terms(lab, first)
    record_jobs(lab, ann, 1, 10)

    second = Terms { ..first, prices: PriceList { ..prices, single_vision: 45 } }
    third = Terms { ..second, allowance: Policy { percent: 20, days: 90 } }
    for (body, expected, remaining) in [
      (json.object().put("prices", second.prices).finish(), second, 5),
      (json.object().put("allowance", third.allowance).finish(), third, 2),
      (json.object().finish(), third, 2),
    ] {
      reply = lab.put("/terms", body)
      expect ann.balance().remaining == remaining
      expect reply.status() == 200 and reply.body == json.encode(expected)
      expect ann.client.get("/terms").body == reply.body

      crash_and_restart()
      expect ann.client.get("/terms").body == reply.body
      expect ann.balance().remaining == remaining
    }
  })
}

test "the first terms need prices, and take the defaults for the rest" with scenarios {
  with_server(() => {
    lab = log_in("lab")
    refused = lab.put("/terms", `{"allowance":{"percent":50,"days":30}}`)
    expect refused.status() == 400 and refused.text_at("field") == "prices"
    expect refusal(lab.get("/terms")) == "409 no_terms"

    reply = lab.put("/terms", json.object().put("prices", prices).finish())
    expect reply.status() == 200
    expect reply.json_at("tolerances") == json.encode(tolerances.usual)
    expect reply.json_at("allowance") == `{"percent":10,"days":90}`
    expect reply.int_at("deadline") == 0
  })
}

test "a term that's given has to be whole" with scenarios {
  with_ten_jobs((lab, _) => {
    for body in [
      `{"prices":{"single_vision":45}}`,
      `{"tolerances":{"axis":1}}`,
      `{"allowance":{"percent":50}}`,
      `{"allowance":null}`,
    ] {
      expect lab.put("/terms", body).status() == 400
    }

    expect lab.get("/terms").body == json.encode(Terms { prices })
  })
}

test "the deadline is set alone, and stays when it's left out" with scenarios {
  with_ten_jobs((lab, ann) => {
    first = Terms { prices, tolerances: axis_limit(1), allowance: Policy { percent: 50, days: 30 } }
    set_terms(lab, first)
    expected = json.encode(Terms { ..first, deadline: 30 })
    expect lab.put("/terms", `{"deadline": 30}`).body == expected
    expect lab.put("/terms", json.object().put("prices", prices).finish()).body == expected
    expect ann.client.put("/terms", `{"deadline": 0}`).status() == 403

    crash_and_restart()
    expect ann.client.get("/terms").body == expected
  })
}

test "a deadline is a whole number of days, from 0 to 3,660" with scenarios {
  with_ten_jobs((lab, _) => {
    for days in [0, 3_660] { set_deadline(lab, days) }
    for days in ["-1", "3661", "1.5", "null", `"30"`, "true"] {
      body = `{"allowance":{"percent":50,"days":30},"deadline":` + days + "}"
      expect lab.put("/terms", body).status() == 400
    }

    expect lab.get("/terms").body == json.encode(Terms { prices, deadline: 3_660 })
  })
}

test "when two terms are changed at once, both changes stand" with scenarios {
  with_ten_jobs((lab, _) => {
    both = Terms { prices, tolerances: axis_limit(1), allowance: Policy { percent: 50, days: 30 } }
    bodies = [
      json.object().put("tolerances", both.tolerances).finish(),
      json.object().put("allowance", both.allowance).finish(),
    ]
    _ = simulate(only: [], () => tasks.map_index(2, i => lab.put("/terms", bodies[i])))
    expect lab.get("/terms").body == json.encode(both)
  })
}

type TermsChanges = List<TermsChange> where it.size <= 4

test "each term in force is the last one that the lab sent" (first: Terms, later: TermsChanges)
    with scenarios {
  with_server(() => {
    lab = log_in("lab")
    set_terms(lab, first)
    statuses = later.map(sent => lab.put("/terms", json.encode(sent)).status())
    expect json.decode<Terms>(lab.get("/terms").body) == Terms {
      prices: later.filter_map(sent => sent.prices).last() else first.prices,
      tolerances: later.filter_map(sent => sent.tolerances).last() else first.tolerances,
      allowance: later.filter_map(sent => sent.allowance).last() else first.allowance,
      deadline: later.filter_map(sent => sent.deadline).last() else first.deadline,
    }

    expect statuses.all(status => status == 200)
  })
}
