# Notes

## Rules that must always hold
Comments in src/ give a rule's number beside its check and its proof, so `git grep -iw 'rule 3' src` finds them. Most are in src/state/rules.stet.

1. A lens made outside tolerance never costs the shop any allowance. That goes by the lab's latest inspection, or until there's one, by the shop's measurements.
2. Angles wrap around, so 179 degrees and 1 degree are two degrees apart.
3. A shop never takes a new use beyond what its recent orders have earned, even by an inspection, going by the machine's clock. Giving back and restoring uses never leaves it more free remakes than its orders earned when each use was first taken.
4. Remakes never earn allowance.
5. Each remake belongs to exactly one original job, and no returned pair is paid for twice.
6. A shop never sees another shop's jobs, or spends its allowance.
7. Only the lab changes terms, shops and jobs, and inspects a pair.
8. A term that the lab didn't send never changes.
9. A shop is never charged more than the `max_price` that it last sent for a remake, even by an inspection, and a refused remake changes nothing.
10. A job gets no remake after its 20th.
11. A remake never costs both allowance and money, and a lab error never costs more than the difference to a dearer product, even if it's late.
12. Only an inspection, or its shop's acceptance, changes a remake. Neither changes another remake, or alters the shop's measurements, the specification, the first decision or an earlier inspection.
13. A job gets no remake while one of its remakes is held, and a remake shows that it waits just while an earlier one of its job is held.
14. Whether a remake is late is settled when it's submitted, and never changes. A late one never uses allowance, and one that was in time costs what it would with no deadline, whenever either is inspected.
15. A revoked account can never read or change anything again.

## Other rules
**Jobs**
- A job number is unique across the lab, and has up to 15 digits.
- A job can't be entered until the lab has set its terms, even with tolerances of its own. Those may be narrower or wider than the lab's, and needn't ever have been in force.
- A single vision lens can't be ordered with an addition.

**Lenses and prices**
- A pair is a lab error if either lens is outside tolerance in any way, and both lenses are then remade.
- Powers are compared in the minus form, even when the order is written in the plus form, and a percentage is of the minus form's power. So an order of -3.75 +1.75 x 89 that measures -3.63 +1.87 x 89 is a lab error, and one that measures -4.00 +1.88 x 89 is good.
- An axis isn't compared if the ordered or the measured cylinder is 0.
- A new specification that's within tolerance of the old one isn't a changed prescription.
- An upgrade is a product that costs more than the returned pair's, with both at the prices in force when the remake is submitted. A cheaper product earns no refund, and going back to the dearer one later is an upgrade.
- The message of a `price_too_high` has the price.
- A quote reserves nothing, so the allowance or the prices may have changed, or the deadline passed, by the time that the remake is submitted.

**The allowance**
- What a shop has earned is rounded down, and one use covers a whole pair, whatever it costs.
- Days are in UTC, and today is one of the days that count. A use counts for that many days from its own date, even once the orders that earned it have dropped out. If the clock is set back, orders and uses that are then in the future still count.
- A change to the allowance or the deadline applies at once, even partway through a day, and to jobs that are already entered. It doesn't itself change a decision that has been made, and the deadline has no bearing on which orders earn allowance.
- Allowance that comes back, or is earned later, doesn't go to a remake that already has a price. A held remake gets it only if it was in time and the lab inspects it again, and not by being accepted.
- A use can be restored however old it is, and however often it was given back.

**Inspections**
- Any of a job's remakes can be inspected, however old it is, and even once its own pair has come back. An inspection that holds it, or changes nothing, still counts as one of its five.
- A shop can't dispute an inspection.
- A sixth inspection gets 409 `too_many_inspections`. Accepting a remake that isn't held, or is closed, gets 409 `not_held`, and accepting below the proposed price gets 409 `price_too_high`.
- A remake's `measured` is always the shop's, and its `inspections` are oldest first. One that waits can be inspected and accepted as usual, and any other has no `waits_for`.

**Requests and lists**
- A null `max_price`, or a null in `PUT /terms`, gets 400. A job's null `ordered_on` or `tolerances` is taken as left out, and so is an empty `status` on a shop's list.
- A shop's jobs are listed by `ordered_on`, and within a day by highest number. A page has 50 items unless `limit` is given.
- The lab's list of remakes is in the order that they were submitted, whatever the clock did. Closed ones go by `submitted_at`.

**Staff**
- LAB_REVOKE ignores case and surrounding spaces, as a login does. It names one account, which has to be there before that start, and may be the lab's only one. Revoking it again is harmless, and an empty LAB_REVOKE is as if unset. A start that it stops adds nobody by LAB_NAME.
- A revoked account's name can't be used again, even by a shop.
