// Shops' accounts and passwords.
import server/scenarios { anonymous, as_user }
import ../main { with_server }
import ./helpers {
  crash_and_restart, credentials, job_body, log_in, open_shop, refusal, with_ten_jobs,
}

test "only the lab opens a shop, and its account survives a crash" with scenarios {
  with_server(() => {
    lab = log_in("lab")
    ann = open_shop(lab, "ann")
    expect anonymous().post("/shops", credentials("bo")).status() == 401
    expect ann.client.post("/shops", credentials("bo")).status() == 403
    expect lab.post("/shops", credentials("ann")).status() == 409

    crash_and_restart()
    expect anonymous().post("/login", credentials("ann")).text_at("id") == ann.id
  })
}

test "a shop changes its password, and the lab can reset it" with scenarios {
  with_server(() => {
    lab = log_in("lab")
    ann = open_shop(lab, "ann")
    expect ann.client.put("/password", `{"password":"a guess","new_password":"another one"}`)
        .status()
      == 403

    changed =
      ann.client.put("/password", `{"password":"ann password","new_password":"another one"}`)
    expect anonymous().post("/login", credentials("ann")).status() == 401

    expect lab.put("/shops/nobody/password", `{"password":"ann password"}`).status() == 404
    expect lab.put("/shops/{ann.id}/password", `{"password":"ann password"}`).status() == 204
    expect as_user("ann").with_login(changed).get("/terms").status() == 401
    expect anonymous().post("/login", credentials("ann")).status() == 200
  })
}

// ## Repeated requests

test "opening a shop or resetting its password isn't done again under the same key" with scenarios {
  with_server(() => {
    lab = log_in("lab")
    opening = lab.with_header("idempotency-key", "open")
    id = opening.post("/shops", credentials("ann")).text_at("id")
    expect opening.post("/shops", credentials("ann")).text_at("error") == "already_done"

    resetting = lab.with_header("idempotency-key", "reset")
    (path, body) = ("/shops/{id}/password", `{"password":"ann password"}`)
    expect resetting.put(path, body).status() == 204
    ann = log_in("ann")
    expect resetting.put(path, body).text_at("error") == "already_done"
    expect ann.get("/shops/{id}/jobs").status() == 200
  })
}

test "another shop isn't opened or reset under a used key, though it gets already_done"
    with scenarios {
  with_server(() => {
    lab = log_in("lab")
    opening = lab.with_header("idempotency-key", "open")
    ann_id = opening.post("/shops", credentials("ann")).text_at("id")
    expect refusal(opening.post("/shops", credentials("bo"))) == "409 already_done"
    expect lab.get("/shops").int_at("items.size") == 1

    bo = open_shop(lab, "bo")
    (resetting, body) = (lab.with_header("idempotency-key", "reset"), `{"password":"another one"}`)
    expect resetting.put("/shops/{ann_id}/password", body).status() == 204
    expect refusal(resetting.put("/shops/{bo.id}/password", body)) == "409 already_done"
    expect anonymous().post("/login", credentials("bo")).status() == 200
  })
}

test "a different request under a used key is otherwise refused as such" with scenarios {
  with_ten_jobs((lab, ann) => {
    keyed = lab.with_header("idempotency-key", "key")
    expect keyed.post("/jobs", job_body(ann, 11)).status() == 201
    expect refusal(keyed.post("/jobs", job_body(ann, 12))) == "409 key_reused"
    expect refusal(keyed.post("/shops", credentials("bo"))) == "409 key_reused"
  })
}

test "a repeated login, change of password or logout doesn't get the first reply" with scenarios {
  with_server(() => {
    guest = anonymous().with_header("idempotency-key", "in")
    login = guest.post("/login", credentials("lab"))
    expect guest.post("/login", credentials("lab")).text_at("token") != login.text_at("token")

    keyed = as_user("lab").with_header("idempotency-key", "change")
    body = `{"password":"lab password","new_password":"another one"}`
    changed = keyed.with_login(login).put("/password", body)
    expect changed.status() == 200
    expect keyed.with_login(login).put("/password", body).status() == 401
    expect keyed.with_login(changed).put("/password", body).status() == 403

    leaving = as_user("lab").with_login(changed).with_header("idempotency-key", "out")
    for expected in [204, 401] { expect leaving.post("/logout", "").status() == expected }
  })
}
