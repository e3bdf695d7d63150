// The rules that every change has to keep, whichever route made it. If one is broken, nothing is
// saved, and the log names the first. "Rule 7" in a comment is that rule of NOTES.md.
//
// Each has a check, which is in checks.stet and runs on every write, and then a `proved require`,
// which proves that no route can fail that check. Those lines can't be moved to a helper, since
// only the ones in `rules` itself are proved for each route.
// - `keeps_rule` is for a rule that's proved from any saved rows at all.
// - `guard_rule` is for one whose proof supposes that the saved remakes were right, which
//   `keeps_rule` can't do. invariants.stet says what that means, and why it's so.
part of state

pub State is saved_state.Stored {
  keeps_members = true

  fn rules(before: State, after: State, edit tx: Tx) {
    // A new table won't compile until it's listed here.
    State { terms: _, shops: _, jobs: _, remakes: _, given_back: _ } = after

    // ## Jobs and terms

    // Rule 7.
    by_lab = tx.role >= lab_role or leaves_terms_shops_and_jobs(before, after)
    kept_by_lab = tx.keeps_rule("only the lab changes terms, shops and jobs", by_lab)
    proved require kept_by_lab

    kept_jobs = tx.keeps_rule("a job is never changed", edits_no_job(before, after))
    proved require kept_jobs

    kept_dates =
      tx.keeps_rule("a job isn't dated in the future", dates_no_job_after(before, after, tx.now))
    proved require kept_dates

    kept_terms = tx.keeps_rule(
      "a job is entered only once the lab has terms",
      adds_no_job_without_terms(before, after),
    )
    proved require kept_terms

    // Rule 5.
    kept_remade_jobs = tx.keeps_rule(
      "a job that has a remake is never removed",
      removes_no_remade_job(before, after),
    )
    proved require kept_remade_jobs

    // Rule 4. `remakes_earn_nothing` shows why this is enough.
    kept_earnings = tx.keeps_rule(
      "a remake leaves the jobs and the terms as they were",
      remakes_leave_jobs_and_terms(before, after),
    )
    proved require kept_earnings

    // ## Changes to a saved remake

    // These three are rule 12, and the second is also rule 7.
    kept_history =
      tx.keeps_rule("a remake's history is never changed", keeps_histories(before, after))
    proved require kept_history

    kept_reviewed = tx.keeps_rule(
      "only the lab's inspection or the shop's acceptance changes a remake",
      only_inspects_or_accepts(before, after, tx),
    )
    proved require kept_reviewed

    kept_others =
      tx.keeps_rule("a change to a remake changes no other", edits_a_remake_alone(before, after))
    proved require kept_others

    // ## New remakes

    kept_open = tx.keeps_rule(
      "a new remake keeps its prices and its first decision",
      new_remakes_are_open(before, after),
    )
    proved require kept_open

    // Rule 5 and rule 6.
    kept_own_job = tx.keeps_rule(
      "a remake replaces a pair of the shop's own job",
      new_remakes_are_of_own_job(before, after, tx.user_id),
    )
    proved require kept_own_job

    // Rule 10.
    kept_quota =
      tx.keeps_rule("a job gets no remake after its 20th", new_remakes_fit_quota(before, after))
    proved require kept_quota

    // Rule 13.
    kept_holds = tx.keeps_rule(
      "a job gets no remake while one of its remakes is held",
      remakes_no_job_on_hold(before, after),
    )
    proved require kept_holds

    kept_tolerances = tx.keeps_rule(
      "a remake has the tolerances in force",
      remakes_have_tolerances_in_force(before, after),
    )
    proved require kept_tolerances

    // ## Who pays

    // Only a test can skip its proof, as package.stet says.
    spec prices_were_valid = not tx.skips_proof and before.has_valid_prices()

    // Rule 1.
    only_good_pairs = only_good_pairs_use_allowance(before, after)
    tx.guard_rule("a lab error never uses allowance", only_good_pairs)
    proved require if prices_were_valid { only_good_pairs }

    is_paid_for = good_pairs_are_paid_for(before, after)
    tx.guard_rule("a good pair uses allowance or costs the full price", is_paid_for)
    proved require if prices_were_valid { is_paid_for }

    // These two are rule 11.
    is_just_difference = lab_errors_cost_the_difference(before, after)
    tx.guard_rule("a lab error costs just the difference to a dearer product", is_just_difference)
    proved require if prices_were_valid { is_just_difference }

    is_paid_once = remakes_are_paid_for_once(before, after)
    tx.guard_rule("a remake that's free or uses allowance costs nothing", is_paid_once)
    proved require if prices_were_valid { is_paid_once }

    // Rule 9.
    is_agreed = remakes_fit_max_price(before, after)
    tx.guard_rule("a remake costs no more than its max_price", is_agreed)
    proved require if prices_were_valid { is_agreed }

    // ## The allowance

    // These three are rule 3. By the last two, a use that's restored was counted when each of its
    // shop's later ones was taken.
    takes_none = takes_no_new_use(before, after)
    is_within_share = takes_none or takes_one_earned_use(before, after, tx.now)
    tx.guard_rule("a shop uses no more allowance than it has earned", is_within_share)
    proved require if prices_were_valid { is_within_share }

    kept_given_back = tx.keeps_rule(
      "only a use that a remake had is given back",
      gives_back_only_real_uses(before, after),
    )
    proved require kept_given_back

    leaves_none = takes_none or leaves_no_use_to_restore(before, after)
    tx.guard_rule("a new use leaves its shop none to restore", leaves_none)
    proved require if prices_were_valid { leaves_none }

    // ## Late remakes

    spec lateness_was_valid = not tx.skips_proof and before.has_valid_lateness()

    // These three are rule 14.
    kept_deadline = tx.keeps_rule(
      "a new remake is late just if its job's deadline has passed",
      new_remakes_follow_deadline(before, after, tx.now),
    )
    proved require kept_deadline

    stays_late = keeps_lateness(before, after)
    tx.guard_rule("whether a remake is late never changes", stays_late)
    proved require if lateness_was_valid { stays_late }

    only_in_time = late_remakes_use_no_allowance(before, after)
    tx.guard_rule("a late remake never uses allowance", only_in_time)
    proved require if lateness_was_valid { only_in_time }

    // ## What the next change may suppose

    proved require if prices_were_valid { after.has_valid_prices() }
    proved require if lateness_was_valid { after.has_valid_lateness() }
  }
}
