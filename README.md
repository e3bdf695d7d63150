# Lens Remake Allowance

This HTTP service decides who pays when an eyeglass lens laboratory remakes a pair. The lab records each shop's orders, which earn the shop an allowance of free remakes. When a pair comes back, the shop sends its measurements and the new specification. The lab may then measure the pair itself, and its figures settle it. Jobs are known only by number, and nothing about a patient is accepted.

| The returned pair | The new product | `reason` | `outcome` |
|-|-|-|-|
| is outside tolerance | costs no more | `lab_error` | `free` |
| is outside tolerance | costs more | `lab_error` | `price`: the difference |
| is good | costs more | `upgrade` | `price`: the new pair's |
| is good | costs no more | `changed_prescription` or `no_fault_found` | `allowance` if any is left and the remake isn't late, or else `price`: the new pair's |

NOTES.md has the finer rules.

## An example

Build and start the server:

    stet build
    LAB_NAME=lab LAB_PASSWORD='a long lab password' tmp/main

In another shell, the lab sets its prices, opens a shop's account and records an order:

    field() { python3 -c "import json, sys; print(json.load(sys.stdin)['$1'])"; }
    api=127.0.0.1:8080
    lab="Authorization: Bearer $(curl -s $api/login --json '{"name": "lab", "password": "a long lab password"}' | field token)"
    curl $api/terms -X PUT -H "$lab" --json '{"prices": {
      "single_vision": 40, "bifocal": 70, "progressive": 150,
      "standard": 0, "polycarbonate": 20, "high_index": 55,
      "anti_reflective": 30.50, "photochromic": 60, "polarized": 48}}'

    account='{"name": "high-street", "password": "a long shop password"}'
    id=$(curl -s $api/shops -H "$lab" --json "$account" | field id)

    lens() { echo '{"sphere": -2.00, "cylinder": -1.75, "axis": '$1', "addition": 0, "pupil_distance": 31.5, "height": 20}'; }
    pair() { echo '{"right": '$(lens $1)', "left": '$(lens 90)'}'; }
    order='{"lenses": '$(pair 179)', "product": {"design": "single_vision", "material": "polycarbonate"}}'
    curl $api/jobs -H "$lab" --json '{"number": 1001, "shop": "'$id'", "specification": '"$order"'}'

The shop asks about a right lens that measures 1 degree, and then returns one that measures 5:

    shop="Authorization: Bearer $(curl -s $api/login --json "$account" | field token)"
    curl $api/jobs/1001/quote -H "$shop" --json '{"measured": '"$(pair 1)"', "specification": '"$order"'}'
    curl $api/jobs/1001/remakes -H "$shop" --json '{"measured": '"$(pair 5)"', "specification": '"$order"'}'

The first is two degrees from 179, which is within tolerance, and one order has earned no allowance, so it would cost 60.00. The second has this `decision`:

    {"reason":"lab_error","outcome":"free","price":0.00,"faults":[{"eye":"right","property":"axis"}],"changes":[],"late":false}

When that pair arrives, the lab finds that it measures 1 degree after all:

    curl $api/jobs/1001/remakes/1/inspection -H "$lab" --json '{"measured": '"$(pair 1)"'}'

The remake keeps the decision above as its `first_decision`, and its `decision` is now:

    {"reason":"no_fault_found","outcome":"price","price":60.00,"faults":[],"changes":[],"late":false}

## The daily work

### Terms and jobs
A pair costs the sum of its design, its material and its treatments. By default the allowance is 10% of the last 90 days' orders. A power may be off by 0.13 diopters or 2%, whichever is more, and centering by 1 mm. An axis may be off by 2 degrees, or up to 14 for a weak cylinder. A lens exactly at a limit is good.

A pair is judged by the tolerances in force when its job or remake was entered. The lab may give a job others, which apply to its original pair alone.

A job can't be dated in the future, or edited. To correct one that has no remake, read it, remove it, and send what you read, with the correction, to `POST /jobs`. **Leave in its `ordered_on` and `tolerances`,** or it gets today's.

### Remakes
**A remake can't be withdrawn,** so a shop that's unsure should ask for a quote, which saves nothing.

- `replaces` says which pair came back. It's 0, the default, for the original, or else a remake's `sequence`. A pair can come back only once.
- `max_price` is optional, and is the most that the shop will pay. A higher price gets 409 `price_too_high`, and nothing is saved. Every other refusal comes first, and `on_hold` is the last of those.
- A job can be remade 20 times, and then gets 409 `too_many_remakes`.

**Only power, angle and centering make a lab error.** A pair in the wrong material, or with a treatment missing, is paid for as a good one.

### Inspections
The shop's measurements stand until the lab inspects the pair. The lab may do that five times, and the latest counts. Prices are those in force when the remake was submitted.

| Its `decision` says | The lab finds | Then |
|-|-|-|
| the same as the lab | either | Only `faults` changes. |
| good | a lab error | It's free, or costs the difference to a dearer product, and any use of the allowance is given back. |
| lab error | good | An upgrade costs the new pair's price. Anything else has its old use restored, if it can. Otherwise it takes a new use, dated that day, if one is left and the remake wasn't late, or else costs the new pair's price. |

A use is restored with its old date, whatever the shop has left. It can't be once the shop has taken a new use, even one that was given back too. Restoring a use isn't taking a new one.

If the new price is above the remake's `max_price`, the remake is `held`. Its `decision` stays, and `proposed` has the new one, until the shop accepts that or the lab inspects again. Meanwhile, a quote or a remake of that job gets 409 `on_hold`. The job's later remakes show `waits_for`, which is the lowest `sequence` among the earlier ones that are held. They're otherwise unchanged.

**Don't make a remake that's held, or one that waits. Inspect a pair before making its remake,** since a held remake is never charged more unless its shop accepts.

### The deadline
The terms' `deadline` is from 0 to 3,660 days, and the default of 0 means that there's none. A remake is `late` if it's submitted more than that many days after its job's `ordered_on`, going by dates in UTC and the deadline then in force. A remake doesn't restart the count, and nothing later changes whether it was late.

A late remake is still accepted, but can't use allowance, so a good pair costs the whole price of the new one. A lab error is still free, or costs the difference to a dearer product.

## Routes

| Route | Who | What it does |
|-|-|-|
| `POST /login`, `POST /logout` | anyone with an account | A `name` and a `password` get a bearer `token`. |
| `PUT /password` | anyone signed in | Takes `password` and `new_password`. |
| `GET /terms` | anyone signed in | Shows `prices`, `tolerances`, `allowance` and `deadline`. |
| `PUT /terms` | lab | Replaces those that are given, each whole. The first terms need `prices`. |
| `POST /shops`, `GET /shops` | lab | Opens a shop, or lists them. |
| `PUT /shops/:shop/password` | lab | Resets a shop's `password`. |
| `POST /jobs` | lab | Takes `number`, `shop`, `specification`, and optionally `ordered_on` and `tolerances`. |
| `DELETE /jobs/:number` | lab | Removes a job that has no remake. |
| `POST /jobs/:number/remakes`, `…/quote` | its shop | Takes `measured`, `specification`, `replaces` and `max_price`. |
| `POST /jobs/:number/remakes/:sequence/inspection` | lab | Takes `measured`, of the pair that came back. |
| `POST /jobs/:number/remakes/:sequence/accept` | its shop | Takes a new `max_price`, and accepts the proposal. |
| `GET /remakes?status=` | lab | Lists every shop's remakes that are `uninspected`, `inspected`, `held` or `closed`, oldest first. |
| `GET /jobs/:number`, `…/remakes` | its shop, lab | Shows a job, or its remakes. |
| `GET /shops/:shop/jobs`, `…/remakes` | that shop, lab | Lists the newest first. Remakes take an optional `status`. |
| `GET /shops/:shop/allowance` | that shop, lab | Shows `orders`, `earned`, `used` and `remaining`. |
| `GET /healthz` | anyone | Says that the server is up. |

A product has a `design` and a `material`, and may set `anti_reflective`, `photochromic` or `polarized`. Powers are in diopters, to two places, in plus or minus form, and centering is in millimeters, to one place. A list has `items` and `next`. Pass `next` as `?from=` for the following page, and `limit` for up to 200 items. An error has an `error` code and a `message`.

### Repeating a request
A write that succeeded, and is repeated under the same `idempotency-key` header within a day, isn't done again. It gets the first reply, so a remake's `status` and `waits_for` may be out of date. **Each different request needs its own key,** or it gets 409 `key_reused` and isn't done. These are the exceptions:

- Opening a shop or resetting a password again under the same key gets 409 `already_done`. That's so even for a different shop or password, and then it wasn't done.
- A repeated `PUT /password` gets 401 with the old token, or 403 with the new one, though the password was changed.
- A repeated login gets a new token, and a repeated logout gets 401.

## Running the server

It listens on 127.0.0.1:8080 and keeps its data in data/. HOST, PORT and DATA change those, and HOSTS lists the names that it answers to. LAB_NAME and LAB_PASSWORD add a staff account, the first time that each name is used.

- **Set DATA_THERE=1 after the first start.** A mistyped DATA then stops the server, where it would otherwise start an empty one.
- **Behind a proxy, set STET_BEHIND_PROXY** to `https` or `http`, for how clients reach the proxy, and have the proxy send `x-forwarded-for`. Otherwise all clients count as one, and one's wrong passwords can hold up everyone's logins. Set HOSTS too.
- **`/healthz` answers 200 even while nothing can be saved,** so also watch for writes that get 503 or 507.
- **Keep the clock right.** A use that's taken while it's slow stops counting early, so the same orders can earn another. Whether a remake is late goes by that clock too, and isn't corrected afterwards.

### Backups
Stop the server, run this, and start it again. Keep the file private, and on another machine. The log's warning about backups doesn't know of this one.

    tar -czf backup.tar.gz data

To restore it, stop the server, run this, and start it again:

    mv data data.old && tar -xzf backup.tar.gz

**Everything since the backup is lost, including revocations and changes of password.** Repeat those before anyone else can reach the server.

### When someone leaves
Restart the server with LAB_REVOKE set to their account's name. From then on, its tokens get 401 and its password gets 403 `shut_out`, even if LAB_NAME names it. What it entered stays. A name that isn't a staff account's stops the start. Shops' accounts aren't touched, so **reset any shop's password that the leaver knows.**

### Older builds
Data from older builds still opens, but going back may need a backup.

- Remakes from before inspections are `closed`. They still count, and an inspection gets 409 `closed`. A build from that time won't start once this one has saved a remake.
- Remakes from before deadlines aren't late. A build from that time won't start once the lab has set a deadline.
- Uses that were given back before they could be restored are decided afresh. A build from that time won't start while there's a use to restore.
- A job that already has more than 20 remakes keeps them all.

## What's checked

The proofs trust the library's store and sign-in, the machine's clock, and the measurements that are sent.

### Proved of the functions that the routes call
- **Lenses.** A pair is found faulty just when a power, an axis or the centering is outside tolerance, in either cylinder form. Axes are compared the shorter way around. A decision's `faults` and `changes` name just what's outside tolerance, and an inspection that agrees with it leaves `changes` alone.
- **Prices.** A pair costs the sum of its parts. A quote or a new remake follows the table at the top, and never costs more than a new pair.
- **Remakes.** One is accepted just when the lab has terms, the pair is the latest of the shop's own job, the job has fewer than 20 remakes and none that's held, and the price is within any `max_price`. It's saved as it would have been quoted.
- **The deadline.** A remake is late just when its job's deadline has passed. One that's in time is decided as it would be with no deadline, given the same jobs and earlier remakes.
- **Inspections.** The lab, and nobody else, can inspect any remake that isn't closed and has had fewer than five inspections. The `outcome` and `price` follow the table under Inspections, and a use is given back and restored as that section says.
- **Holds.** An inspection holds a remake just when its new price is above its `max_price`. A remake waits just while an earlier one of its job is held. Its shop alone can accept the proposal, just when the new `max_price` covers it.
- **Refusals.** A refused remake, inspection or acceptance changes nothing.
- **The allowance and the terms.** The right orders and uses are picked out for a shop's allowance. Once the lab has terms, a change sets just those that were sent.
- **Privacy.** A job, a list of jobs or remakes, or an allowance is given only to its own shop and the lab. A shop's or a job's list has only its own rows, supposing that the store can read its index. A refused read, quote, remake or acceptance tells a shop nothing about others, apart from the case below that's only tested.

### Proved for every route, and checked again on every write
These cover each job or remake as it's added or changed, starting from new data or from data that's older than inspections. Nothing proves that closed remakes were decided rightly.

- A pair that measures outside tolerance never uses allowance, and costs just the difference to a dearer product. A good pair uses allowance or costs the full price, which for a held remake is true of its proposal.
- A remake never costs both allowance and money, or more than its `max_price`.
- A new use keeps the shop within its share, going by the count of its orders and uses. A use is restored only to the remake that had it, with the same date, and never once its shop has taken a new one.
- Whether a remake is late never changes, and a late one never uses allowance.
- A remake replaces one pair of its shop's own job, and earns nothing. Neither it nor its job can be removed, and no pair is replaced twice. A job gets no remake after its 20th, or while one is held.
- Only the lab's inspection or the shop's acceptance changes a remake, and neither alters its history or another remake.
- Only the lab changes terms, shops and jobs, and no job is dated in the future.

### Only tested
- Each route passes on what was asked, and sends back what was decided.
- The store counts a shop's orders and uses correctly, so a `price_too_high` that depends on them tells nothing about other shops.
- A whole series of uses that are taken, given back and restored stays within what the shop had earned, and no other request forgets a use that could be restored.
- The first terms are those that were sent, and a pair that's found good after all gets the right `reason`.
- A remake shows the right `status`. A list is complete and in order, the lab's has only the status that was asked for, and a cursor gives nothing away.
- A reply is the same whether or not another shop has an order or a remake. Timing isn't tested.
- Passwords work, a shop never has the lab's role or lists shops or resets their passwords, and a revoked account stays shut out.
- Races, crashes and retries don't lose or repeat a decision.
