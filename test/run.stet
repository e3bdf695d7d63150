// A check of the built server, for what a simulation can't show: real sockets and files, and the
// largest values that it takes.
//
// It runs in an empty folder, with the program's path in PROGRAM, a free port in PORT, and its
// address in URL.
import exec
import json { Json }
import settings
import time
import unix
import web

data Login is Json { name: Text, password: Text }
data Session is Json { id: Text, token: Text }
data Shop is Json { id: Text }
data Job is Json { number: Int }
data Decision is Json { outcome: Text, price: Money, late: Bool = false }
data Inspection is Json { inspected_at: Moment }
data Remake is Json { decision: Decision, inspections: List<Inspection>, waits_for: Int? }
data Remakes is Json { items: List<Remake> }
data Balance is Json { orders: Int, used: Int, remaining: Int }

type Money = Decimal(2)

const last_job = 999_999_999_999_999
const remade_jobs = 50
const max_remakes = 20

const dearest_terms = `{"deadline":3660,"allowance":{"percent":100,"days":3660},"prices":{"single_vision":1000000,"bifocal":1000000,"progressive":1000000,"standard":1000000,"polycarbonate":1000000,"high_index":1000000,"anti_reflective":1000000,"photochromic":1000000,"polarized":1000000}}`

const strongest_lens =
  `{"sphere":50,"cylinder":50,"axis":180,"addition":50,"pupil_distance":100,"height":100}`

const weakest_lens =
  `{"sphere":-50,"cylinder":-1,"axis":0,"addition":0,"pupil_distance":0,"height":0}`

const dearest_product = `{"design":"progressive","material":"high_index","anti_reflective":true,"photochromic":true,"polarized":true}`

const lab_login = Login { name: "lab", password: "the lab's password" }
const shop_login = Login { name: "ann", password: "a long password" }

// Starts the server, and waits until it says that it's ready.
fn start() -> exec.Child {
  program = settings.program("PROGRAM") else panic("PROGRAM isn't set")
  options = exec.Start {
    output: :pipe,
    error: :inherit,
    settings: [
      exec.EnvVar { name: "LAB_NAME", value: "lab" },
      exec.EnvVar { name: "LAB_PASSWORD", value: "the lab's password" },
    ],
    overrides: exec.any_environment(),
  }

  :started(server) = exec.start(program, options) else panic("the server didn't start")
  if Exec.stream(server, :output)?.next() is none { panic("the server didn't start") }
  server
}

fn log_in(login: Login) -> web.Client {
  url = settings.url("URL") else panic("URL isn't set")
  var api = web.Client { site: web.site(url) }
  token = api.post_json<Session>("/login", json.encode(login)).token
  api.auth = web.bearer_from_secret(copy token, url)
  api
}

// No proof covers the store's count of a range of an index, so this has it count one of thousands
// of rows, next to others that don't count. No date is near the start of the window, so that it
// doesn't matter if midnight passes.
const busy_login = Login { name: "bo", password: "a long password" }
const recent_orders = 2_000
const old_orders = 1_000

fn record_many_orders(lab: web.Client, shop_id: Str, specification: json.Tree) {
  today = time.date(Clock.now())
  for i in 0..(recent_orders + old_orders) {
    age = if i < recent_orders { i } else { 2_000 + i }
    job = json.object()
      .put("number", i + 1)
      .put("shop", shop_id)
      .put("ordered_on", today.plus_days(-age) else panic("the clock is set to a real date"))
      .put("specification", specification)
    _ = lab.post_json<Job>("/jobs", job.finish())
  }
}

fn check_many_orders(lab: web.Client, shop_id: Str) {
  balance = lab.get_json<Balance>("/shops/{shop_id}/allowance")
  if balance != (Balance { orders: recent_orders, used: 0, remaining: recent_orders }) {
    panic("a busy shop's orders are miscounted")
  }
}

// The oldest of those orders is past even the longest deadline, so none of its remakes gets any of
// the shop's allowance.
fn remake_oldest_order(lenses: json.Tree, specification: json.Tree) {
  shop = log_in(busy_login)
  for replaces in 0..max_remakes {
    body = json.object()
      .put("replaces", replaces)
      .put("measured", lenses)
      .put("specification", specification)
    remake = shop.post_json<Remake>("/jobs/{recent_orders + old_orders}/remakes", body.finish())
    if remake.decision != (Decision { outcome: "price", price: 5_000_000, late: true }) {
      panic("a late remake has the wrong price")
    }
  }
}

// This fills the largest page with remakes that have had all five inspections. The last agrees with
// the shop, so each ends as it began.
const inspected_jobs = 10

fn inspect_many(lab: web.Client) {
  for number in (last_job - inspected_jobs + 1)..=last_job {
    for sequence in 1..=max_remakes {
      for lens in [weakest_lens, weakest_lens, strongest_lens, weakest_lens, strongest_lens] {
        measured = json.parse(lens).root().tree()
        body = json
          .object()
          .object("measured", json.object().put("right", measured).put("left", measured))
          .finish()
        remake = lab.post_json<Remake>("/jobs/{number}/remakes/{sequence}/inspection", body)
        expected = if lens == weakest_lens {
          Decision { outcome: "free", price: 0 }
        } else if sequence == 1 {
          Decision { outcome: "allowance", price: 0 }
        } else {
          Decision { outcome: "price", price: 5_000_000 }
        }

        if remake.decision != expected { panic("an inspected remake has the wrong price") }
      }
    }
  }
}

// This fills the largest page with held remakes, which are late and so can't use allowance. Every
// one but a job's first waits.
const held_jobs = 10

fn hold_many(lab: web.Client, lenses: json.Tree, specification: json.Tree) {
  shop = log_in(busy_login)
  weakest = json.parse(weakest_lens).root().tree()
  for number in (recent_orders + 1)..=(recent_orders + held_jobs) {
    for replaces in 0..max_remakes {
      body = json.object()
        .put("replaces", replaces)
        .object("measured", json.object().put("right", weakest).put("left", weakest))
        .put("specification", specification)
        .put("max_price", 0)
      _ = shop.post_json<Remake>("/jobs/{number}/remakes", body.finish())
    }

    for sequence in 1..=max_remakes {
      body = json.object().put("measured", lenses).finish()
      _ = lab.post_json<Remake>("/jobs/{number}/remakes/{sequence}/inspection", body)
    }
  }
}

fn check_many_held(lab: web.Client) {
  held = lab.get_json<Remakes>("/remakes?status=held&limit=200").items
  if held.size != 200 { panic("holds are lost") }
  for i, remake in held {
    expected: Int? = if i % max_remakes == 0 { none } else { 1 }
    if remake.waits_for != expected { panic("a remake has the wrong waits_for") }
  }
}

fn main() {
  var server = start()
  lab = log_in(lab_login)
  shop_id = lab.post_json<Shop>("/shops", json.encode(shop_login)).id
  _ = lab.request("/terms", web.Request { method: "PUT", body: :json(dearest_terms) })

  lenses = json.parse("\{\"right\":{strongest_lens},\"left\":{strongest_lens}}").root().tree()
  specification =
    json.object().put("lenses", lenses).put("product", json.parse(dearest_product).root().tree())
  shop = log_in(shop_login)
  for number in (last_job - remade_jobs + 1)..=last_job {
    job = json.object()
      .put("number", number)
      .put("shop", shop_id)
      .object("specification", specification)
    _ = lab.post_json<Job>("/jobs", job.finish())

    // Each order earns one free remake, and its others cost the full price.
    for replaces in 0..max_remakes {
      body = json.object()
        .put("replaces", replaces)
        .put("measured", lenses)
        .object("specification", specification)
      decision = shop.post_json<Remake>("/jobs/{number}/remakes", body.finish()).decision
      expected = if replaces == 0 {
        Decision { outcome: "allowance", price: 0 }
      } else {
        Decision { outcome: "price", price: 5_000_000 }
      }

      if decision != expected { panic("a remake has the wrong price") }
    }
  }

  inspect_many(lab)

  busy_id = lab.post_json<Shop>("/shops", json.encode(busy_login)).id
  ordered = json.parse(specification.finish()).root().tree()
  record_many_orders(lab, busy_id, ordered)
  remake_oldest_order(lenses, ordered)
  hold_many(lab, lenses, ordered)
  check_many_orders(lab, busy_id)

  // It's all really on the disk.
  _ = exec.stop(server, :kill, 0s)
  server = start()
  balance = shop.get_json<Balance>("/shops/{shop_id}/allowance")
  if balance != (Balance { orders: remade_jobs, used: remade_jobs, remaining: 0 }) {
    panic("the allowance is wrong")
  }

  check_many_orders(lab, busy_id)
  check_many_held(lab)
  page = shop.get_json<Remakes>("/shops/{shop_id}/remakes?limit=200")
  if page.items.size != 200 { panic("remakes are lost") }

  inspected = lab.get_json<Remakes>("/remakes?status=inspected&limit=200")
  if inspected.items.count(remake => remake.inspections.size == 5) != 200 {
    panic("inspections are lost")
  }

  // On Windows, :term is a kill.
  stopped = exec.stop(server, :term, 10s)
  if stopped is not :exited(0) and Process.system() is not :windows {
    panic("the server didn't stop cleanly")
  }
}
