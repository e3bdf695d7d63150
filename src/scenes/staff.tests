// Staff who leave. Rule 15 of NOTES.md has no proof, so it rests on these.
import server/scenarios {
  TestClient, anonymous, fill_in_path, power_loss, run_command, send_sigterm, served_routes, start,
}
import ../main { with_server }
import ./helpers { credentials, job_body, log_in, refusal, with_ten_jobs }

// Restarts the server with that LAB_NAME, whose password is the usual one, and that LAB_REVOKE.
fn restart(lab_name: Str, revoked: Str) {
  start(["LAB_NAME={lab_name}", "LAB_PASSWORD={lab_name} password", "LAB_REVOKE={revoked}"])
}

fn expect_shut_out(name: Str, signed_in: TestClient) {
  expect signed_in.get("/terms").status() == 401
  expect refusal(anonymous().post("/login", credentials(name))) == "403 shut_out"
}

test "a revoked account is shut out for good, and what it entered stays" with scenarios {
  with_ten_jobs((lab, ann) => {
    job = lab.get("/jobs/1").body
    for (lab_name, revoked) in [("lab2", "lab"), ("lab", ""), ("lab", "lab")] {
      restart(lab_name, revoked)
      expect_shut_out("lab", lab)
      for client in [log_in("lab2"), ann.client] { expect client.get("/jobs/1").body == job }
    }
  })
}

test "revoking a name that isn't staff's stops the start, and changes nothing" with scenarios {
  with_ten_jobs((lab, ann) => {
    send_sigterm()
    for name in ["ann", "nobody", "lab2", "no body"] {
      ended = run_command("LAB_NAME=lab2 'LAB_PASSWORD=lab2 password' 'LAB_REVOKE={name}'")
      expect ended.exit_code == 2 and ended.stderr.contains(name) and ended.stdout.is_empty()
    }

    restart("lab", "")
    for client in [lab, ann.client] { expect client.get("/terms").status() == 200 }
    expect anonymous().post("/login", credentials("lab2")).status() == 401
  })
}

test "a revoked account can't use any route, or repeat an earlier request" with scenarios {
  with_ten_jobs((lab, ann) => {
    (keyed, body) = (lab.with_header("idempotency-key", "job"), job_body(ann, 11))
    expect keyed.post("/jobs", body).status() == 201
    restart("lab2", "lab")
    expect keyed.post("/jobs", body).status() == 401

    routes = served_routes().filter(((_, pattern)) => pattern is not "/login" | "/healthz")
    expect routes.has(("PUT", "/terms"))
    for (method, pattern) in routes {
      for path in fill_in_path(pattern, ["1", ann.id]) {
        expect lab.call(method, path, "").status() == 401
      }
    }
  })
}

test "whatever fails as an account is revoked, it's never answered again" with scenarios {
  set_time_limit(120s)
  with_server(() => {
    lab = log_in("lab")
    send_sigterm()
    reply = simulate(() => {
      restart("lab", "lab")
      lab.get("/shops")
    })

    if reply.end is :status(status) { expect status == 401 }
    restart("lab", "")
    expect_shut_out("lab", lab)
  })
}

test "an account is revoked by its name in any case, and nothing brings it back" with scenarios {
  with_server(() => {
    lab = log_in("lab")
    id = anonymous().post("/login", credentials("lab")).text_at("id")
    restart("lab2", "LAB")
    other = log_in("lab2")
    expect other.put("/shops/{id}/password", `{"password":"lab password"}`).status() == 403
    expect refusal(other.post("/shops", credentials("lab"))) == "409 taken"

    restart("Lab", "")
    expect_shut_out("lab", lab)
    expect anonymous().post("/login", credentials("Lab")).status() == 401
  })
}

test "LAB_REVOKE ignores the spaces around a name, and a space alone stops the start"
    with scenarios {
  with_server(() => {
    lab = log_in("lab")
    restart("lab2", " LAB ")
    expect_shut_out("lab", lab)

    send_sigterm()
    expect run_command("'LAB_REVOKE= '").exit_code == 2
  })
}

type StaffName = lab | lab2 | lab3
data Restart { lab_name: StaffName, revoked: StaffName?, is_after_power_loss: Bool }
type Restarts = List<Restart> where it.size <= 5

test "after any restarts, a staff account works just if it was never revoked" (restarts: Restarts)
    with scenarios {
  with_server(() => {
    var clients = Map.of_pairs([(StaffName.lab, log_in("lab"))]), gone = Set<StaffName>()
    for Restart { lab_name, revoked, is_after_power_loss } in restarts {
      if revoked is some(staff) {
        if not clients.has(staff) { continue }  // That start is refused, as is tested above.
        gone.add(staff)
      }

      if is_after_power_loss { power_loss() }
      restart(lab_name.name, revoked?.name else "")
      if not clients.has(lab_name) { clients[lab_name] = log_in(lab_name.name) }
      for staff, client in clients {
        if gone.has(staff) {
          expect_shut_out(staff.name, client)
        } else {
          expect client.get("/shops").status() == 200
        }
      }
    }
  })
}
