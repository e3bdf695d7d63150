# Lens Remake Allowance

An HTTP service for an eyeglass lens laboratory. The lab records each shop's orders. When a pair comes back, the shop sends its measurements and the new specification, and the service decides who pays. The lab may then measure the pair itself, and its figures settle it. Jobs are known only by number, and nothing about a patient is accepted.

| The returned pair | The new product | `reason` | `outcome` |
|-|-|-|-|
| is outside tolerance | costs no more | `lab_error` | `free` |
| is outside tolerance | costs more | `lab_error` | `price`: the difference |
| is good | costs more | `upgrade` | `price`: the new pair's |
| is good | costs no more | `changed_prescription` or `no_fault_found` | `allowance` if any is left and the remake isn't late, or else `price`: the new pair's |

**A remake can't be withdrawn.** NOTES.md has the finer rules.

## Running it

    stet build
    LAB_NAME=lab LAB_PASSWORD='a long lab password' tmp/main

It listens on 127.0.0.1:8080 and keeps its data in data/. HOST, PORT and DATA change those, and HOSTS lists the names that it answers to. LAB_NAME and LAB_PASSWORD add an account for the lab's staff, the first time that each name is used.

In another shell, the lab sets its prices, opens a shop's account and records an order:

    field() { python3 -c "import json, sys; print(json.load(sys.stdin)['$1'])"; }
    api=127.0.0.1:8080
    lab="Authorization: Bearer $(curl -s $api/login --json '{"name": "lab", "password": "a long lab password"}' | field token)"
    curl $api/terms -X PUT -H "$lab" --json '{"prices": {
      "single_vision": 40, "bifocal": 70, "progressive": 150,
      "standard": 0, "polycarbonate": 20, "high_index": 55,
      "anti_reflective": 30.50, "photochromic": 60, "polarized": 48}}'

    account='{"name": "high-street", "password": "a long shop password"}'
    id=$(curl -s $api/shops -H "$lab" --json "$account" | field id)

    lens() { echo '{"sphere": -2.00, "cylinder": -1.75, "axis": '$1', "addition": 0, "pupil_distance": 31.5, "height": 20}'; }
    pair() { echo '{"right": '$(lens $1)', "left": '$(lens 90)'}'; }
    order='{"lenses": '$(pair 179)', "product": {"design": "single_vision", "material": "polycarbonate"}}'
    curl $api/jobs -H "$lab" --json '{"number": 1001, "shop": "'$id'", "specification": '"$order"'}'

The shop asks about a right lens that measures 1 degree, and then returns one that measures 5:

    shop="Authorization: Bearer $(curl -s $api/login --json "$account" | field token)"
    curl $api/jobs/1001/quote -H "$shop" --json '{"measured": '"$(pair 1)"', "specification": '"$order"'}'
    curl $api/jobs/1001/remakes -H "$shop" --json '{"measured": '"$(pair 5)"', "specification": '"$order"'}'
    curl $api/shops/$id/allowance -H "$shop"

The first is two degrees from 179, which is within tolerance, and one order has earned no allowance, so it would cost 60.00. The second is free:

    {"reason":"lab_error","outcome":"free","price":0.00,"faults":[{"eye":"right","property":"axis"}],"changes":[],"late":false}

When that pair arrives, the lab finds that it measures 1 degree after all:

    curl $api/jobs/1001/remakes/1/inspection -H "$lab" --json '{"measured": '"$(pair 1)"'}'

The remake is now `inspected`. Its `first_decision` is the one above, and its `decision` is:

    {"reason":"no_fault_found","outcome":"price","price":60.00,"faults":[],"changes":[],"late":false}

## When someone leaves

Restart the server with LAB_REVOKE set to their account's name. That ends the account's access for good, before any request is answered. Its tokens get 401 and its password gets 403 `shut_out`, even if LAB_NAME names it. What it entered stays.

Revoking it again is harmless, and an empty LAB_REVOKE is as if unset. Any name that isn't a staff account's stops the start, with a message that gives it. Shops' accounts aren't touched, so reset any shop's password that the leaver knows.

## The deadline

The lab may limit how long a job is covered:

    curl $api/terms -X PUT -H "$lab" --json '{"deadline": 30}'

`deadline` is a whole number of days, from 0 to 3,660. 0, the default, means that there's none. A remake is late if it's submitted more than that many days after its job's `ordered_on`, going by dates in UTC and by the deadline that's then in force. A remake doesn't restart the count.

A late remake is still accepted, but it can't use allowance, so a good pair costs the whole price of the new one. A lab error is still free, or costs the difference to a dearer product. `max_price` works as usual, and the deadline doesn't change which orders earn allowance.

Every decision has `late`, in a quote too. It's settled when the remake is submitted, and no inspection or change of terms alters it. Remakes from before there were deadlines aren't late.

## Inspections

The pair is judged by its own tolerances, and at the prices in force when the remake was submitted. The lab may inspect a remake five times, and the latest counts.

| Its `decision` says | The lab finds | Then |
|-|-|-|
| the same as the lab | either | only `faults` changes |
| good | a lab error | it's free, or costs the difference to a dearer product, and any allowance that it used comes back |
| lab error | good | an upgrade costs the new pair's price. Anything else has its old use restored, if it can. Otherwise it uses allowance if any is left now and the remake wasn't late, counted from that day, or else costs the new pair's price |

A use that an inspection gave back is restored with its old date, whatever the shop has left. It can't be once any of that shop's remakes has taken a new use since, even one that has been given back too. Restoring a use isn't taking a new one.

If the new price is above the remake's `max_price`, the remake is `held`, and the lab shouldn't make it. Its `decision` stays, and `proposed` has the new one, until the shop accepts that or the lab inspects again. Meanwhile, a quote or a remake of that job gets 409 `on_hold`. A remake without a `max_price` is never held.

The job may already have later remakes. Wherever one of those is shown, it has `waits_for`: the lowest `sequence` among its job's earlier remakes that are held now. With none, that's left out. **Don't make a remake that waits.** Its status, decision and allowance stay as they were, and it can be inspected and accepted as usual.

**Inspect a pair before making its remake,** since a held remake is never charged more unless its shop accepts.

## Routes

| Route | Who | What |
|-|-|-|
| `POST /login`, `POST /logout` | anyone with an account | `name` and `password` get a bearer `token` and the account's `id` |
| `PUT /password` | anyone signed in | takes `password` and `new_password` |
| `GET /terms` | anyone signed in | the `prices`, `tolerances`, `allowance` and `deadline` |
| `PUT /terms` | lab | replaces those that are given, each whole, and answers with all four. The first terms need `prices`, and take the defaults for what's left out |
| `POST /shops`, `GET /shops` | lab | opens a shop with a `name` and a `password`, or lists them |
| `PUT /shops/:shop/password` | lab | resets a shop's `password` |
| `POST /jobs` | lab | takes `number`, `shop`, `specification`, and optionally `ordered_on` and `tolerances`, which are otherwise today's |
| `DELETE /jobs/:number` | lab | removes a job that has no remake |
| `POST /jobs/:number/remakes` | the job's shop | takes `measured`, `specification`, `replaces` and `max_price`, and answers with the remake and its `decision` |
| `POST /jobs/:number/quote` | the job's shop | takes the same, answers with the decision, and saves nothing |
| `POST /jobs/:number/remakes/:sequence/inspection` | lab | takes `measured`, of the pair that this remake replaced, and answers with the remake. A sixth gets 409 `too_many_inspections` |
| `POST /jobs/:number/remakes/:sequence/accept` | the job's shop | takes a new `max_price`, and makes a held remake's proposal its decision. It may get 409 `not_held` or `price_too_high` |
| `GET /remakes?status=` | lab | every shop's remakes of that status, oldest submitted first |
| `GET /jobs/:number`, `…/remakes` | its shop, lab | a job, or its remakes |
| `GET /shops/:shop/jobs`, `…/remakes` | that shop, lab | newest first; jobs go by `ordered_on`, and within a day by highest number. Remakes take an optional `status` |
| `GET /shops/:shop/allowance` | that shop, lab | recent `orders`, and remakes `earned`, `used` and `remaining` |
| `GET /healthz` | anyone | whether the server is up |

- `replaces` says which pair came back: 0, the default, for the original, or else a remake's `sequence`. The measurements are compared with that pair's specification, and a pair can come back only once.
- A remake shows its `shop`, its `first_decision`, its `inspections`, oldest first, and its `status`, which is `uninspected`, `inspected`, `held` or `closed`. Its `measured` is always the shop's.
- A job can be remade 20 times, and a quote or a remake then gets 409 `too_many_remakes`. A job that already has more keeps them all, and they're still listed and counted. There's no daily limit.
- `max_price` is optional, and is the most that the shop will pay, so 0 means only if it costs nothing. A higher price gets 409 `price_too_high`, with that price in the message, and nothing is saved. Every other refusal comes first, and `on_hold` is the last of those.
- To correct a job that has no remake, read it with `GET /jobs/:number`, remove it, and send what you read, with the correction, to `POST /jobs`. Leave in its `ordered_on` and `tolerances`, or it gets today's. A job's tolerances apply to its original pair alone, and a remake always gets those in force.
- Powers are in diopters, to two places, and a cylinder may be in plus or minus form. Centering is in millimeters, to one place.
- A product has a `design` and a `material`, and may set `anti_reflective`, `photochromic` or `polarized`. A pair costs the sum of their prices.
- By default a power may be off by 0.13 diopters or 2%, whichever is more, and centering by 1 mm. An axis may be off by 2 degrees, or up to 14 for a weak cylinder. A lens exactly at a limit is good. The allowance is 10% of the last 90 days' orders.
- A list has `items` and `next`. Pass `next` as `?from=` for the following page, and `limit` for up to 200 items.
- An error has an `error` code and a `message`.

## Repeating a request

A write that succeeded, and is repeated under the same `idempotency-key` header within a day, isn't done again. It gets the first reply, so a remake's `status` and `waits_for` are as they were then. **Each different request needs its own key.** Under a used one it gets 409 `key_reused`, and isn't done. The exceptions are:

- Opening a shop again under the same key gets 409 `already_done`, and so does resetting a password again. That's so even for a different shop or password, and then it wasn't done.
- A repeat of a successful `PUT /password` gets 401 with the old token, or 403 with the new one, though the password was changed.
- A repeated `POST /login` gets a new token, and a repeated `POST /logout` gets 401.

## Limits

- Remakes from before there were inspections didn't keep their prices or `max_price`. They're `closed`: they still count as they did, and an inspection gets 409 `closed`. A build from that time won't start once this one has saved a remake.
- A build from before there were deadlines won't start once the lab has set one.
- Uses that were given back before they could be restored are decided afresh. A build from that time won't start while there's a use to restore.
- Until the lab inspects a pair, the shop's measurements stand.
- The machine's clock is trusted. A use of the allowance that's made while it's slow gets that earlier date, so it stops counting early, and the same orders can earn another. Whether a remake is late goes by that clock too, and isn't corrected afterwards.
- Only power, angle and centering make a lab error. A pair in the wrong material, or with a treatment missing, is paid for as a good one.

## What's checked

The proofs trust the library's store and sign-in, the machine's clock, and the measurements that are sent.

### Proved, for every input

These are about the functions that the routes call. That a route passes on what was asked, and sends back what it was given, is only tested.

**Lenses and prices**
- Two axes are compared the shorter way around.
- Lenses are found faulty just when a power, the axis or the centering is outside tolerance. It doesn't matter whether a cylinder is written in plus or minus form.
- A pair costs exactly the sum of its design, its material and its treatments, and leaving a treatment off never costs more.

**Quotes and remakes**
- A quote or a new remake follows the table at the top of this page, and never costs more than a new pair.
- Its `faults` and `changes` name each eye and property that's outside tolerance once, and name no other.
- It's accepted just when all of these hold: the lab has set its terms, the pair is the latest of the shop's own job, the job has fewer than 20 remakes and none that's held, and the price isn't above a `max_price` that was sent.
- A remake is saved with the decision that a quote would have given at that moment. One that's refused changes nothing.

**The deadline**
- A quote or a remake is late just when there's a deadline, and more than that many days have passed since its job was ordered.
- One that's in time gets the same decision as it would with no deadline, given the same jobs and earlier remakes. The deadline never causes it to be refused.
- An inspection goes by whether the remake was late, and not by today's deadline.

**Inspections**
- The lab, and nobody else, can inspect any remake that isn't closed and has had fewer than five inspections.
- An inspection decides whether the pair was a lab error, its `faults`, the `outcome` and the `price` as the table under Inspections says. If it agrees with the decision, `changes` stays as it was. If not, the new decision or proposal has `changes` that name each eye and property of the new specification that's outside tolerance once, and no other. Which `reason` a good pair then gets isn't proved.
- An inspection that gives back a use saves its date. While that's saved, a later one decides as if there were allowance, and dates the use as before. An inspection or a remake that takes a new use forgets all such dates for its own shop, and otherwise none is forgotten until it's restored. That no other request forgets one isn't proved.
- The remake is held just when the new price is above its `max_price`.
- A held remake's shop, and nobody else, can accept it, just when the new `max_price` covers the proposal. That proposal becomes the decision.
- A refused inspection or acceptance changes nothing.
- A remake waits just while an earlier remake of its job is held, and it's for the first of those.

**The allowance and the terms**
- The right orders and uses are picked out for a shop's allowance: its own jobs from the last `days` days, and its own remakes that took allowance in that time and still use it. Counting them is only tested.
- Once the lab has terms, a change sets each one that was sent, and leaves the others as they were.
- The tolerances that are chosen for a new job are those that were sent, or else those in force.

**Who sees what**
- A job, a list of jobs or remakes, or an allowance is given only to its own shop and the lab. Only the lab is given the list of every shop's remakes.
- A shop's or a job's list has only its own rows, and a shop's list has only the status that was asked for. For a shop's lists, the proof supposes that the store can read its index.
- A refusal tells a shop nothing about other shops. That covers those reads, quotes, remakes and acceptances, except for a `price_too_high` that depends on the count of the shop's allowance, which is only tested.

### Proved for every route, and checked again on every write

These rules are about each remake or job as it's added or changed. Remakes from before there were inspections never change, and nothing here proves that their decisions were right. A pair's measurements are the lab's latest, or until it has any, the shop's.

**Who pays**
- A pair that measures outside tolerance never uses allowance. It costs just the difference to a dearer product, at the prices in force when its remake was submitted, and otherwise nothing.
- A good pair is remade only out of the allowance, or for the full price of the new pair. For a held remake, that's true of its proposal.
- A remake takes a new use, when it's submitted or inspected, only if that keeps the shop within its share, going by the count of its orders and uses.
- A use is restored only to the remake that had it, with the same date, and never if its shop has taken a new one since it was given back.
- A remake that's free or uses allowance costs 0.
- A remake's decision never costs more than its `max_price`.
- A new remake is late just when its job's deadline has passed. That never changes, in its decision or in a proposal.
- A late remake never uses allowance.

The proofs of these start from new data, or from data that was saved before there were inspections, and follow every change from there. Those on late remakes also cover data from before there were deadlines.

**What can change**
- A remake leaves every job and the lab's terms as they were, so it doesn't change what any shop has earned.
- A remake replaces one pair of one of its shop's own jobs. No pair is replaced twice, and neither a remake nor its job can be removed.
- Only the lab's inspection, or its shop's acceptance of the proposal, changes a remake. Neither changes another remake, or the shop's measurements, the specification, the first decision or an earlier inspection.
- A job gets no remake after its 20th, or while one of its remakes is held.
- A new remake has the tolerances that are in force. A job is entered only once the lab has terms, and isn't dated in the future.
- Only an account with the lab's role changes terms, shops and jobs.

### Only tested
- The store's count of a shop's recent orders and uses. It's compared with a plain count, and tried on thousands of orders in the built server.
- That any series of uses that are taken, given back and restored stays within what the shop had earned when each was first taken. The rule for each step is proved.
- That the lab's first terms are the ones that it sent, with the defaults for the rest.
- The `reason` of a pair that an inspection finds good after all.
- That a remake's `status` tells `uninspected`, `inspected` and `closed` apart, and so that it's in the right list.
- That a list misses no row and is in order, and that its cursor gives nothing away. That the lab's list has only the status that was asked for.
- That the whole of each reply, on every route, is the same whether or not another shop has an order or a remake. Timing isn't tested.
- That a shop's account doesn't have the lab's role, and that only the lab lists shops and resets their passwords.
- That a revoked account is shut out of every route, through restarts and crashes.
- Passwords and JSON, and that races, crashes and retries don't lose or repeat a decision.
