# Notes

## Open questions
SPEC.md is a short brief. These answers are ours, and the owner should confirm them.
- **Who records an original job?** The lab does, since orders earn allowance. A shop names the job by its number.
- **Are a shop's measurements believed?** Yes. They're saved with the remake for the lab to see, but there's no way to dispute a decision.
- **What does an upgrade cost?** The whole price of the new pair if the returned one was good, even if the prescription changed too. After a lab error, only the difference in price.
- **What if nothing was wrong and nothing changed,** as with a scratched lens? It's paid for as a changed prescription is.
- **How many free remakes, and how recent?** The lab sets both. Unless it says otherwise, it's 10% of the last 90 days' orders, rounded down.
- **Can a job be too old to remake?** No, since the spec gives no deadline.

## Rules that must always hold
1. A lens made outside tolerance never costs the shop any allowance.
2. Angles wrap around, so 179 degrees and 1 degree are two degrees apart.
3. A shop is never given more free remakes than its recent orders have earned.
4. Remakes never earn allowance.
5. Each remake belongs to exactly one original job, and no returned pair is paid for twice.
6. A shop never sees another shop's jobs, or spends its allowance.
