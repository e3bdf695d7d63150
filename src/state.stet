// The stored data, and the rules that it follows. Rows are kept in memory, and each change is
// synced to a log on disk before its response is sent.
import error
import json { Json }
import server/saved_state { Tx }
import server/store
import ./products { PriceList }
import ./tolerances { Tolerances }

// The role of the lab's staff. A shop's account has role 0.
pub const lab_role = 1

// Prices have no default, so that no shop is charged one that the lab didn't choose.
pub data Terms is Json { prices: PriceList, tolerances: Tolerances = tolerances.usual }

pub data Shop { name: Text }

// The tables are private, so other modules reach a row only through the methods below.
pub type State {
  terms: Terms? = none,
  shops: store.Table<Text, Shop> = store.Table(),  // by the id of the shop's account
}

pub State is store.Tables

pub const database = saved_state.Database<State>.new()

pub State is saved_state.Stored {
  keeps_members = true

  // This runs after every change, whichever route made it. If a rule is broken, nothing is saved.
  fn rules(before: State, after: State, edit tx: Tx) {
    State { terms, shops } = after  // A new table won't compile until it's listed here.
    is_lab = tx.role >= lab_role

    tx.guard_rule("only the lab sets the terms", is_lab or terms == before.terms)
    tx.guard_rule("only the lab adds shops", shops.all_changes(before.shops, (_, _, _) => is_lab))
  }
}

// ## Terms

pub fn State.current_terms(self) -> Terms {
  @terms else fail error.conflict("The lab hasn't set its terms yet.", code: "no_terms")
}

pub fn State.set_terms(edit self, take terms: Terms) { @terms = terms }

// ## Shops

pub fn State.add_shop(edit self, id: Str, take shop: Shop) { @shops.insert(id, shop) }
