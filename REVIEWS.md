# Reviews

## 2027-01-07, at 04b0c21

**No bug found.**

### What was tried
In the built server, unless it says otherwise:
- 48,000 random steps against a separate model, with 63 kills and restarts. They covered the edges of the tolerances, the allowance's days, the deadline and `max_price`, both cylinder forms, changes of terms, inspections, acceptances, and the lists of jobs and remakes. Every answer matched.
- Odd numbers, dates, nulls, names and queries. A stranger and another shop on the routes for terms, shops, jobs and remakes. Repeats under one `idempotency-key`. README.md's example.
- 32 callers racing for 4 uses of the allowance, and 16 racing to submit, inspect or accept one remake.
- Data carried through three earlier builds into this one, and going back to the last of them. A journal that was cut short, altered or missing, and a second server on the same data, were each refused at the start.
- 100,000 jobs and as many remakes for one shop. The counts were exact, a restart took under 1 s, and another remake took 3 ms.
- In simulation, a slow clock, a fast one, and inspections 90 days on.

### For the owner to decide
Each was seen, and could hurt the lab or a shop. None breaks SPEC.md, README.md or NOTES.md. The pair is README.md's, at 60.00.

1. **Should a late lab error be free?** With a `deadline` of 30, a five-year-old job that's reported with a right axis of 5 is remade free, with a new prescription too. The deadline's ticket says that a late remake pays the whole price, and NOTES.md's rule 11 says that a lab error doesn't. This is the open question in NOTES.md.
2. **Should a false report be able to escape payment?** That job got 20 free remakes in a row, each reported faulty with a `max_price` of 0. When the lab found the first pair good, that remake was held, but its `decision` stayed at 0.00. Only the shop can accept the price, so a pair that the lab makes before it inspects may never be charged for.
3. **Should staff's access be able to end?** Nothing removes a lab account. After a restart with a new LAB_NAME, the old account still signed in as the lab, and the new one got 403 `outranked` when it tried to reset that password. Someone who leaves keeps the lab's powers, unless whoever knows that account's password changes it.
4. **Should a mistaken inspection be able to cost a shop for good?** A remake used allowance on day 0. On day 90 the lab recorded its pair as faulty, and at once corrected that to good. The remake then cost 60.00, since the shop had no allowance left that day. Also, a mistake in a fifth inspection can't be corrected.
5. **Should a corrected job keep its date by itself?** A five-year-old job that was removed and entered again without `ordered_on` went from late, at 60.00, to in time and out of the allowance.
6. **Should the lab be able to undo what a wrong clock did?** With the clock 31 days fast, that day's job was late and cost 60.00, and it stayed so once the clock was right. With it 3 days slow for one remake, ten orders gave a second free remake on day 87.
7. **Should a missing treatment or the wrong material be a lab error?** A shop has no way to report either. So a late pair that was ordered with `anti_reflective`, and made without it, costs the shop 90.50 to put right.

### Gaps in the proofs
These slips were made in a scratch copy, and `stet prove` passed with all of them. The committed code has none of them. README.md now says that these parts aren't proved.
- An inspection that overturns a decision empties its `changes`. All of `stet test` passed with that one too.
- An inspection that finds a lab error good always gives `no_fault_found`, even for an upgrade. A test catches it.
- An inspected remake shows as `closed`. Tests catch it.
- The first terms ignore their `deadline`. A test catches it.
