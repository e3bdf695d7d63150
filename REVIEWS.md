# Reviews

## 2027-01-07, at 04b0c21

**No bug found.**

### What was tried
In the built server, unless it says otherwise:
- 48,000 random steps against a separate model, with 63 kills and restarts. They covered the edges of the tolerances, the allowance's days, the deadline and `max_price`, both cylinder forms, changes of terms, inspections, acceptances, and the lists of jobs and remakes. Every answer matched.
- Odd numbers, dates, nulls, names and queries. A stranger and another shop on the routes for terms, shops, jobs and remakes. Repeats under one `idempotency-key`. README.md's example.
- 32 callers racing for 4 uses of the allowance, and 16 racing to submit, inspect or accept one remake.
- Data carried through three earlier builds into this one, and going back to the last of them. A journal that was cut short, altered or missing, and a second server on the same data, were each refused at the start.
- 100,000 jobs and as many remakes for one shop. The counts were exact, a restart took under 1 s, and another remake took 3 ms.
- In simulation, a slow clock, a fast one, and inspections 90 days on.

### For the owner to decide
Each was seen, and could hurt the lab or a shop. None breaks SPEC.md, README.md or NOTES.md. The pair is README.md's, at 60.00.

1. **Should a late lab error be free?** With a `deadline` of 30, a five-year-old job that's reported with a right axis of 5 is remade free, with a new prescription too. The deadline's ticket says that a late remake pays the whole price, and NOTES.md's rule 11 says that a lab error doesn't. This is the open question in NOTES.md.
2. **Should a false report be able to escape payment?** That job got 20 free remakes in a row, each reported faulty with a `max_price` of 0. When the lab found the first pair good, that remake was held, but its `decision` stayed at 0.00. Only the shop can accept the price, so a pair that the lab makes before it inspects may never be charged for.
3. **Should staff's access be able to end?** Nothing removes a lab account. After a restart with a new LAB_NAME, the old account still signed in as the lab, and the new one got 403 `outranked` when it tried to reset that password. Someone who leaves keeps the lab's powers, unless whoever knows that account's password changes it.
4. **Should a mistaken inspection be able to cost a shop for good?** A remake used allowance on day 0. On day 90 the lab recorded its pair as faulty, and at once corrected that to good. The remake then cost 60.00, since the shop had no allowance left that day. Also, a mistake in a fifth inspection can't be corrected.
5. **Should a corrected job keep its date by itself?** A five-year-old job that was removed and entered again without `ordered_on` went from late, at 60.00, to in time and out of the allowance.
6. **Should the lab be able to undo what a wrong clock did?** With the clock 31 days fast, that day's job was late and cost 60.00, and it stayed so once the clock was right. With it 3 days slow for one remake, ten orders gave a second free remake on day 87.
7. **Should a missing treatment or the wrong material be a lab error?** A shop has no way to report either. So a late pair that was ordered with `anti_reflective`, and made without it, costs the shop 90.50 to put right.

### Gaps in the proofs
These slips were made in a scratch copy, and `stet prove` passed with all of them. The committed code has none of them. README.md now says that these parts aren't proved.
- An inspection that overturns a decision empties its `changes`. All of `stet test` passed with that one too.
- An inspection that finds a lab error good always gives `no_fault_found`, even for an upgrade. A test catches it.
- An inspected remake shows as `closed`. Tests catch it.
- The first terms ignore their `deadline`. A test catches it.

## 2027-01-07, at 1f27fa9

**No bug found.** This looked where the review above didn't: accounts, retries, cursors, HTTP and failing storage.

### What was tried
In the built server, unless it says otherwise:
- Odd names and passwords, 21 sessions of one shop, a logout across a kill, and a LAB_NAME that a shop already has. No password or token was in the data or the log. 40 resets raced a thief's logins and change of password, and none of the thief's sessions survived.
- One `idempotency-key` across shops, sessions, requests, a reset and a kill. In simulation, a key just before and after its day, and a session before and after its 30 days.
- 40,000 altered or borrowed cursors. None caused an error, or showed another shop's row.
- Repeated and huge JSON fields, odd paths, HEAD, and chunked, pipelined, oversized and cut-off requests.
- 16 callers making 81,000 writes and retrying under their keys, through 28 kills and 12 clean stops. Every job, remake, inspection and acceptance was there once, and no shop went over its share. A list that was paged meanwhile missed and repeated no row.
- A file that couldn't grow, and full memory, at 158,000 remakes in 64 MB. Writes got 507, and those that had been accepted were there after a restart. The data folder was also moved, removed and replaced while in use, which got 503, and reached through a link.
- Going back to the build before deadlines, with a late remake saved and the deadline at 0 again. It refused to start, and lost nothing.
- The timing of a 404, which README.md says isn't tested. Another shop's job took about 0.1 µs longer than a missing one, out of 42 µs, and the two overlapped even over 1,500 tries of each number.

### For the owner to decide
Each was seen, and could hurt the lab or a shop. The numbers go on from the review above, and the pair is README.md's, at 60.00.

8. **Should the lab be able to void a remake that was sent by mistake?** NOTES.md says that a remake can't be withdrawn, so these slips are permanent:
   - Job 11's good pair, with a right sphere of -4.00, was sent under job 1's number. It was a free `lab_error`, and stayed so when the lab measured that pair. Job 1's own pair then got 409 `already_remade`. With `replaces` 1 it was judged by job 11's prescription, so it was quoted as a free `lab_error` though it was good.
   - A new sphere of +2.50 was sent for -2.50, and took the shop's one use of allowance. Correcting it at once took a second remake, which cost 60.00.
   - Once a shop has sent any remake of a job, even a false and free one, the lab can't remove that job. So a canceled order goes on earning allowance.
9. **Should a hold cover the job's later remakes?** NOTES.md says that it doesn't, and a shop can get an upgrade out of its allowance that way. It reported a good pair as faulty and added `anti_reflective`, for 30.50. It at once returned that new pair as good, which used allowance. The lab found the first pair good, and remake 1 was held at 90.50. But remake 2, the same coated pair, stayed `uninspected` at 0.00, and nothing in it shows that the pair it replaces is held and shouldn't have been made.
10. **Should README.md give the exceptions to its sentence on repeats?** It says that a repeated `idempotency-key` gets the first reply. These are the server library's ways, and none did anything twice:
    - With a key that had reset one shop's password, a reset of another shop got 409 `already_done`. It wasn't done: that shop's old password and session still worked. On a remake, a different request under a used key gets 409 `key_reused`.
    - A repeat of `PUT /password` got 401 with the old token, and 403 "the password is wrong" with the new one, though the change had been made.
    - An account gets 429 for a new key once it has used 100,000 in a day, which a lab could meet while it enters its earlier orders.
11. **Should `/healthz` fail when nothing can be saved?** With the data folder moved or removed, writes got 503, and it still answered 200 `ok`. So a monitor wouldn't notice.
12. **Should README.md say how to run it safely?** It mentions none of these:
    - Backups, though the log warns at each start that it knows of none.
    - DATA_THERE=1. Without it, a mistyped DATA started an empty server that the lab could sign in to, with only a warning in the log.
    - STET_BEHIND_PROXY. While someone guessed at the `lab` account's password, the right one got 429 from the same address. Behind a proxy, everyone has the same address unless that's set.
