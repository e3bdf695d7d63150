// A check of the built server, for what a simulation can't show: real sockets and files, and the
// largest values that it takes.
//
// It runs in an empty folder, with the program's path in PROGRAM, a free port in PORT, and its
// address in URL.
import exec
import json { Json }
import settings
import time
import unix
import web

data Login is Json { name: Text, password: Text }
data Session is Json { id: Text, token: Text }
data Account is Json { id: Text }
data Job is Json { number: Int }
data Decision is Json { outcome: Text, price: Money, late: Bool = false }
data Inspection is Json { inspected_at: Moment }
data Remake is Json { decision: Decision, inspections: List<Inspection>, waits_for: Int? }
data Remakes is Json { items: List<Remake> }
data Balance is Json { orders: Int, used: Int, remaining: Int }

type Money = Decimal(2)

const last_job = 999_999_999_999_999
const max_remakes = 20
const largest_page = 200

// An order this many days old is past the longest deadline, and earns no allowance.
const old_age = 4_000

const dearest_terms = `{"deadline":3660,"allowance":{"percent":100,"days":3660},"prices":{"single_vision":1000000,"bifocal":1000000,"progressive":1000000,"standard":1000000,"polycarbonate":1000000,"high_index":1000000,"anti_reflective":1000000,"photochromic":1000000,"polarized":1000000}}`

const strongest_lens =
  `{"sphere":50,"cylinder":50,"axis":180,"addition":50,"pupil_distance":100,"height":100}`

const weakest_lens =
  `{"sphere":-50,"cylinder":-1,"axis":0,"addition":0,"pupil_distance":0,"height":0}`

const dearest_product = `{"design":"progressive","material":"high_index","anti_reflective":true,"photochromic":true,"polarized":true}`

const free = Decision { outcome: "free", price: 0 }
const on_allowance = Decision { outcome: "allowance", price: 0 }
const full_price = Decision { outcome: "price", price: 5_000_000 }

const lab_login = Login { name: "lab", password: "the lab's password" }

// Starts the server, and waits until it says that it's ready.
fn start() -> exec.Child {
  program = settings.program("PROGRAM") else panic("PROGRAM isn't set")
  options = exec.Start {
    output: :pipe,
    error: :inherit,
    settings: [
      exec.EnvVar { name: "LAB_NAME", value: "lab" },
      exec.EnvVar { name: "LAB_PASSWORD", value: "the lab's password" },
    ],
    overrides: exec.any_environment(),
  }

  :started(server) = exec.start(program, options) else panic("the server didn't start")
  if Exec.stream(server, :output)?.next() is none { panic("the server didn't start") }
  server
}

fn log_in(login: Login) -> web.Client {
  url = settings.url("URL") else panic("URL isn't set")
  var api = web.Client { site: web.site(url) }
  token = api.post_json<Session>("/login", json.encode(login)).token
  api.auth = web.bearer_from_secret(copy token, url)
  api
}

// ## Requests

data Shop { id: Text, api: web.Client }

fn open_shop(lab: web.Client, name: Str) -> Shop {
  login = Login { name, password: "a long password" }
  id = lab.post_json<Account>("/shops", json.encode(login)).id
  Shop { id, api: log_in(login) }
}

fn tree(text: Str) -> json.Tree { json.parse(text).root().tree() }
fn pair_of(lens: Str) -> json.Tree { tree("\{\"right\":{lens},\"left\":{lens}}") }

// Every pair is ordered with the strongest lenses, so one that measures as the weakest is faulty.
fn specification() -> json.Tree {
  tree(
    json.object()
      .put("lenses", pair_of(strongest_lens))
      .put("product", tree(dearest_product))
      .finish()
  )
}

// `age` is in days. Without it, the server dates the job.
fn record_job(lab: web.Client, shop: Shop, number: Int, age: Int? = none) {
  var job =
    json.object().put("number", number).put("shop", shop.id).put("specification", specification())
  if age is some(days) {
    job = job.put("ordered_on", time.date(Clock.now() - 24h * days))
  }

  _ = lab.post_json<Job>("/jobs", job.finish())
}

fn submit(shop: Shop, number: Int, replaces: Int, lens: Str, max_price: Int? = none) -> Decision {
  var body = json.object()
    .put("replaces", replaces)
    .put("measured", pair_of(lens))
    .put("specification", specification())
  if max_price is some(most) { body = body.put("max_price", most) }
  shop.api.post_json<Remake>("/jobs/{number}/remakes", body.finish()).decision
}

fn inspect(lab: web.Client, number: Int, sequence: Int, lens: Str) -> Decision {
  body = json.object().put("measured", pair_of(lens)).finish()
  lab.post_json<Remake>("/jobs/{number}/remakes/{sequence}/inspection", body).decision
}

fn check_balance(api: web.Client, shop: Shop, expected: Balance) {
  if api.get_json<Balance>("/shops/{shop.id}/allowance") != expected {
    panic("a shop's allowance is miscounted")
  }
}

// ## Jobs with every remake that they can have
// These have the highest numbers.

const remade_jobs = 50

// Each order earns one free remake, and its others cost the full price.
fn good_pair_decision(sequence: Int) -> Decision {
  if sequence == 1 { on_allowance } else { full_price }
}

fn remake_many(lab: web.Client, shop: Shop) {
  for number in (last_job - remade_jobs + 1)..=last_job {
    record_job(lab, shop, number)
    for replaces in 0..max_remakes {
      if submit(shop, number, replaces, strongest_lens) != good_pair_decision(replaces + 1) {
        panic("a remake has the wrong price")
      }
    }
  }
}

fn check_many_remade(shop: Shop) {
  check_balance(shop.api, shop, Balance { orders: remade_jobs, used: remade_jobs, remaining: 0 })
  page = shop.api.get_json<Remakes>("/shops/{shop.id}/remakes?limit={largest_page}")
  if page.items.size != largest_page { panic("remakes are lost") }
}

// This gives a page of those remakes all five inspections. The last agrees with the shop, so each
// ends as it began.
fn inspect_many(lab: web.Client) {
  for number in (last_job - largest_page / max_remakes + 1)..=last_job {
    for sequence in 1..=max_remakes {
      for lens in [weakest_lens, weakest_lens, strongest_lens, weakest_lens, strongest_lens] {
        expected = if lens == weakest_lens { free } else { good_pair_decision(sequence) }
        if inspect(lab, number, sequence, lens) != expected {
          panic("an inspected remake has the wrong price")
        }
      }
    }
  }
}

fn check_many_inspected(lab: web.Client) {
  page = lab.get_json<Remakes>("/remakes?status=inspected&limit={largest_page}")
  if page.items.count(remake => remake.inspections.size == 5) != largest_page {
    panic("inspections are lost")
  }
}

// ## Thousands of orders
// No proof covers the store's count of a range of an index, so this has it count one of thousands
// of rows, next to others that don't count. No date is near the start of the window, so that it
// doesn't matter if midnight passes.

const recent_orders = 2_000
const old_orders = 1_000

fn record_many_orders(lab: web.Client, shop: Shop) {
  for i in 0..recent_orders { record_job(lab, shop, 1 + i, age: i) }
  for i in 0..old_orders {
    record_job(lab, shop, 1 + recent_orders + i, age: old_age + i)
  }
}

fn check_many_orders(lab: web.Client, shop: Shop) {
  check_balance(lab, shop, Balance { orders: recent_orders, used: 0, remaining: recent_orders })
}

// ## Late remakes
// Each of these enters old jobs of its own. Their remakes get no allowance, however much the shop
// has left.

const late_job = 10_000
const first_held_job = 20_000

fn remake_late(lab: web.Client, shop: Shop) {
  record_job(lab, shop, late_job, old_age)
  for replaces in 0..max_remakes {
    if submit(shop, late_job, replaces, strongest_lens) != (Decision { ..full_price, late: true }) {
      panic("a late remake has the wrong price")
    }
  }
}

// This fills the largest page with held remakes. Every one but a job's first waits.
fn hold_many(lab: web.Client, shop: Shop) {
  for number in first_held_job..(first_held_job + largest_page / max_remakes) {
    record_job(lab, shop, number, old_age)
    for replaces in 0..max_remakes {
      _ = submit(shop, number, replaces, weakest_lens, max_price: 0)
    }

    for sequence in 1..=max_remakes { _ = inspect(lab, number, sequence, strongest_lens) }
  }
}

fn check_many_held(lab: web.Client) {
  held = lab.get_json<Remakes>("/remakes?status=held&limit={largest_page}").items
  if held.size != largest_page { panic("holds are lost") }
  for i, remake in held {
    expected: Int? = if i % max_remakes == 0 { none } else { 1 }
    if remake.waits_for != expected { panic("a remake has the wrong waits_for") }
  }
}

fn main() {
  var server = start()
  lab = log_in(lab_login)
  _ = lab.request("/terms", web.Request { method: "PUT", body: :json(dearest_terms) })

  ann = open_shop(lab, "ann")
  remake_many(lab, ann)
  inspect_many(lab)

  bo = open_shop(lab, "bo")
  record_many_orders(lab, bo)
  remake_late(lab, bo)
  hold_many(lab, bo)
  check_many_orders(lab, bo)

  // It's all really on the disk.
  _ = exec.stop(server, :kill, 0s)
  server = start()
  check_many_remade(ann)
  check_many_inspected(lab)
  check_many_orders(lab, bo)
  check_many_held(lab)

  // On Windows, :term is a kill.
  stopped = exec.stop(server, :term, 10s)
  if stopped is not :exited(0) and Process.system() is not :windows {
    panic("the server didn't stop cleanly")
  }
}
