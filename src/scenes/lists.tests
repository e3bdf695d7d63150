// The order, pages and filters of the lists.
import server/scenarios { Reply, move_clock, wait }
import ../products { PriceList }
import ../samples { coated, faulty, lenses, prices }
import ../state { Terms }
import ./helpers {
  faulty_pair, hold_job_2, inspect, listed, new_prescription, open_shop, record_jobs, remake_body,
  set_terms, with_ten_jobs,
}

test "a shop's jobs are listed a page at a time, newest first" with scenarios {
  with_ten_jobs((lab, ann) => {
    bo = open_shop(lab, "bo")
    record_jobs(lab, bo, 11, 11)
    record_jobs(lab, ann, 12, 12, "2027-01-01")
    expect lab.get("/shops").int_at("items.size") == 2

    first = ann.client.get("/shops/{ann.id}/jobs?limit=10")
    expect first.int_at("items.0.number") == 10
    last = ann.client.get("/shops/{ann.id}/jobs?from={first.text_at("next")}")
    expect last.int_at("items.size") == 1 and last.int_at("items.0.number") == 12
    expect last.json_at("next") == "null"
    expect bo.client.get("/shops/{ann.id}/jobs").status() == 404
  })
}

test "a page has 50 items, unless its limit asks for 1 to 200" with scenarios {
  with_ten_jobs((lab, ann) => {
    record_jobs(lab, ann, 11, 51)
    path = "/shops/{ann.id}/jobs"
    first = ann.client.get(path)
    expect first.int_at("items.size") == 50
    for i in 0..50 { expect first.int_at("items.{i}.number") == 51 - i }
    last = ann.client.get("{path}?from={first.text_at("next")}")
    expect last.int_at("items.size") == 1 and last.int_at("items.0.number") == 1

    for limit in [0, 201] {
      expect ann.client.get("{path}?limit={limit}").status() == 400
    }

    expect ann.client.get("{path}?limit=200").int_at("items.size") == 51
  })
}

test "a day's jobs are listed by number, in whatever order they were entered" with scenarios {
  with_ten_jobs((lab, ann) => {
    for number in [900, 800] { record_jobs(lab, ann, number, number) }
    page = ann.client.get("/shops/{ann.id}/jobs")
    expect page.int_at("items.0.number") == 900 and page.int_at("items.1.number") == 800
  })
}

test "remakes are listed by job and by shop, as they were decided" with scenarios {
  with_ten_jobs((lab, ann) => {
    first = ann.submit(2, faulty_pair())
    wait(1s)
    second = ann.submit(2, remake_body(lenses, lenses, coated, replaces: 1))
    wait(1s)
    third = ann.submit(1, new_prescription())
    set_terms(lab, Terms { prices: PriceList { ..prices, anti_reflective: 99 } })

    for client in [lab, ann.client] {
      expect client.get("/jobs/2/remakes").json_at("items") == "[{first.body},{second.body}]"
      expect client.get("/shops/{ann.id}/remakes").json_at("items")
        == "[{third.body},{second.body},{first.body}]"
    }

    bo = open_shop(lab, "bo")
    expect bo.client.get("/jobs/2/remakes").status() == 404
    expect bo.client.get("/shops/{ann.id}/remakes").status() == 404
    expect bo.client.get("/shops/{bo.id}/remakes").int_at("items.size") == 0
  })
}

test "a shop's remakes are listed newest first, even if the clock stands still or goes back"
    with scenarios {
  with_ten_jobs((_, ann) => {
    // The store's time stands still through a short step back, and follows a long one.
    step = each(-30s, -1h)
    var made = List<Text>()
    for number in [5, 9, 3] {
      made.push(ann.submit(number, new_prescription()).body)
      move_clock(step)
    }

    expect ann.client.get("/shops/{ann.id}/remakes").json_at("items")
      == "[{made.reversed().join(",")}]"
  })
}

fn job_numbers(page: Reply) -> List<Int> { listed(page).map(remake => remake.job) }

test "the lab lists every shop's remakes by status, and a shop lists its own" with scenarios {
  with_ten_jobs((lab, ann) => {
    bo = open_shop(lab, "bo")
    record_jobs(lab, bo, 11, 11)
    step = each(1s, -30s, -1h)
    for (shop, number) in [(ann, 2), (bo, 11), (ann, 1)] {
      expect shop.submit(number, faulty_pair()).status() == 201
      move_clock(step)
    }

    first = lab.get("/remakes?status=uninspected&limit=2")
    expect job_numbers(first) == [2, 11]
    expect first.text_at("items.0.shop") == ann.id and first.text_at("items.1.shop") == bo.id
    last = lab.get("/remakes?status=uninspected&limit=2&from={first.text_at("next")}")
    expect job_numbers(last) == [1] and last.json_at("next") == "null"

    inspected = inspect(lab, 11, faulty)
    expect job_numbers(lab.get("/remakes?status=uninspected")) == [2, 1]
    expect lab.get("/remakes?status=inspected").json_at("items") == "[{inspected.body}]"
    own = "/shops/{ann.id}/remakes"
    for client in [lab, ann.client] {
      expect job_numbers(client.get("{own}?status=uninspected")) == [1, 2]
      expect job_numbers(client.get("{own}?status=inspected")).is_empty()
    }

    expect ann.client.get("/remakes?status=uninspected").status() == 403
    expect bo.client.get("{own}?status=uninspected").status() == 404
  })
}

test "a list's status has to be a known one, and the lab's list needs one" with scenarios {
  with_ten_jobs((lab, ann) => {
    _ = hold_job_2(lab, ann)
    own = "/shops/{ann.id}/remakes"
    for path in ["/remakes", "/remakes?status=", "/remakes?status=lost", "{own}?status=lost"] {
      expect lab.get(path).status() == 400
    }

    for path in ["/remakes", own] {
      expect job_numbers(lab.get("{path}?status=held")) == [2]
      expect job_numbers(lab.get("{path}?status=closed")).is_empty()
    }

    expect job_numbers(lab.get("{own}?status=")) == [2, 1]
  })
}

test "a cursor from another shop's list shows none of that shop's rows" with scenarios {
  with_ten_jobs((lab, ann) => {
    bo = open_shop(lab, "bo")
    record_jobs(lab, bo, 11, 12)
    for (shop, number) in [(ann, 1), (bo, 11)] {
      for replaces in 0..2 {
        expect shop.submit(number, faulty_pair(replaces)).status() == 201
      }
    }

    for (anns, bos) in [
      ("/shops/{ann.id}/jobs", "/shops/{bo.id}/jobs"),
      ("/shops/{ann.id}/remakes", "/shops/{bo.id}/remakes"),
      ("/jobs/1/remakes", "/jobs/11/remakes"),
    ] {
      anns_cursor = ann.client.get("{anns}?limit=1").text_at("next")
      bos_cursor = bo.client.get("{bos}?limit=1").text_at("next")
      expect bo.client.get("{bos}?from={anns_cursor}").body == bo.client.get(bos).body
      expect ann.client.get("{anns}?from={bos_cursor}").body == ann.client.get(anns).body
    }
  })
}
