// Proves that a refusal tells a shop nothing about another (NOTES.md, rule 6). Nothing calls this
// code. Add a claim here for each new method that takes a Viewer. `add_remake` claims to refuse as
// `quote` does, and `accept` as `accepted` does. `inspect` and `all_remakes_with_status` refuse a
// shop before they read anything.
part of state

// How a call was refused, or none if it wasn't.
inline fn refusal<T>(call: fn() -> T fails error.Error) -> error.Error? {
  _ = call() catch failure { return failure }
  none
}

// Whether two states have the same terms, and the same rows for this shop. They may have any other
// shops, with any jobs and remakes. This doesn't call `may_see`, or a mistake there would change
// the rule along with the code.
spec fn differ_only_in_others(a: State, b: State, viewer: Viewer) -> Bool {
  not viewer.is_lab
    and a.terms == b.terms
    and a.shops.row(viewer.id) == b.shops.row(viewer.id)
    and every number: Int {
      if a.jobs.row(number)?.shop == viewer.id or b.jobs.row(number)?.shop == viewer.id {
        a.jobs.row(number) == b.jobs.row(number) and every sequence: Int {
          a.remakes.row((number, sequence)) == b.remakes.row((number, sequence))
        }
      }
    }
}

pub proof fn job_refusals_keep_secrets(
  a: State,
  b: State,
  viewer: Viewer,
  number: JobNumber,
  sequence: Int,
  wanted: Wanted,
) {
  require differ_only_in_others(a, b, viewer)

  claim identical(refusal(() => a.job(viewer, number)), refusal(() => b.job(viewer, number)))
  claim identical(
    refusal(() => a.remakes_of_job(viewer, number, wanted)),
    refusal(() => b.remakes_of_job(viewer, number, wanted)),
  )
  claim identical(
    refusal(() => a.waits_for(viewer, number, sequence)),
    refusal(() => b.waits_for(viewer, number, sequence)),
  )
}

pub proof fn shop_refusals_keep_secrets(
  a: State,
  b: State,
  viewer: Viewer,
  shop: Str,
  wanted: Wanted,
  status: Status?,
  today: Date,
) {
  require differ_only_in_others(a, b, viewer)

  claim identical(
    refusal(() => a.jobs_of_shop(viewer, shop, wanted)),
    refusal(() => b.jobs_of_shop(viewer, shop, wanted)),
  )
  claim identical(
    refusal(() => a.remakes_of_shop(viewer, shop, wanted, status)),
    refusal(() => b.remakes_of_shop(viewer, shop, wanted, status)),
  )
  claim identical(
    refusal(() => a.balance(viewer, shop, today)),
    refusal(() => b.balance(viewer, shop, today)),
  )
}

pub proof fn quote_refusals_keep_secrets(
  a: State,
  b: State,
  viewer: Viewer,
  number: JobNumber,
  replaces: Sequence,
  submission: Submission,
  now: Moment,
) {
  require differ_only_in_others(a, b, viewer)

  // Whether a price is too high depends on the shop's own allowance. No proof covers the store's
  // counts, so it's only tested that other shops don't change that.
  spec is_down_to_allowance = submission.max_price is not none
    and a.may_return(viewer.id, number, replaces)
    and b.may_return(viewer.id, number, replaces)
    and a.has_room(viewer.id, time.date(now)) != b.has_room(viewer.id, time.date(now))

  claim if refusal(() => a.quote(viewer, number, replaces, submission, now)) returns one
      and refusal(() => b.quote(viewer, number, replaces, submission, now)) returns other {
    identical(one, other) or is_down_to_allowance
  }
}

pub proof fn acceptance_refusals_keep_secrets(
  a: State,
  b: State,
  viewer: Viewer,
  number: JobNumber,
  sequence: Sequence,
  max_price: MaxPrice,
) {
  require differ_only_in_others(a, b, viewer)

  claim identical(
    refusal(() => a.accepted(viewer, number, sequence, max_price)),
    refusal(() => b.accepted(viewer, number, sequence, max_price)),
  )
}
