// The stored data, and the rules that it follows. Rows are kept in memory, and each change is
// synced to a log on disk before its response is sent. The parts are in state/.

// Each kind of row, with its indexes.
part state/terms, state/shops, state/jobs, state/remakes

// What happens to a remake, and to its shop's allowance.
part state/submissions, state/inspections, state/holds, state/balances, state/given_back

// Reading rows a page at a time, and the proof that a refusal hides other shops' rows.
part state/lists, state/privacy

// The rules on every change, their checks, and what their proofs suppose.
part state/rules, state/checks, state/invariants

import error
import json { Json }
import time { Date }
import server/http
import server/saved_state { Tx }
import server/store
import ./access { Viewer, lab_role }
import ./allowance { Balance, Policy }
import ./deadline { Deadline }
import ./decision { Decision, MaxPrice, Pair, Submission }
import ./optics { Lenses }
import ./paging { Wanted }
import ./products { PriceList, Product }
import ./review { Inspection, Review, Status, max_inspections }
import ./tolerances { Tolerances }

// The tables are private, so other modules reach a row only through State's methods.
pub type State {
  terms: Terms? = none,
  shops: store.Table<Text, Shop> = store.Table(),  // by the id of the shop's account
  jobs: store.Table<Int, Job, store.InMemory, JobIndexes> = store.Table(),  // by job number

  // By job number and sequence. These are kept apart from the jobs, which alone earn allowance.
  remakes: store.Table<(Int, Int), Remake, store.InMemory, RemakeIndexes> = store.Table(),

  // The date of each use that an inspection gave back and another may restore, by shop, job number
  // and sequence. state/given_back.stet explains it.
  given_back: store.Table<(Text, Int, Int), Moment> = store.Table(),
}

pub State is store.Tables

pub const database = saved_state.Database<State>.new()
