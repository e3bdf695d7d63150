// A service that decides who pays for a remade pair of glasses, and meters each shop's free
// remakes. NOTES.md lists the rules that must always hold, and these enforce them:
// - optics.stet and tolerances.stet say whether a lens is within tolerance.
// - decision.stet says who pays, and allowance.stet how many free remakes a shop has.
// - deadline.stet says when a remake is too late to use one of those.
// - state/inspections.stet corrects who pays once the lab has measured a pair, or holds the remake.
// - state/rules.stet refuses a change that breaks a rule, whichever route makes it.
// - access.stet says who may see a shop's rows, and state/privacy.stet proves that refusals hide
//   them.
// - staff.stet ends the access of someone who has left.

import cores
import settings
import system
import server/auth
import server/config
import server/http
import server/members
import server/saved_state
import ./access { lab_role }
import ./accounts
import ./jobs
import ./remakes
import ./shops
import ./staff
import ./state { database }
import ./terms

fn add_routes(edit router: http.Router<Text>) {
  accounts.add_routes(edit router)
  shops.add_routes(edit router)
  terms.add_routes(edit router)
  jobs.add_routes(edit router)
  remakes.add_routes(edit router)
  router.health("/healthz", () => true)
}

fn sign_in(request: http.SignInRequest) -> auth.SignIn<Text> {
  members.identify_caller(request, database.members())
}

// HOSTS lists the names that the server answers to, and DATA is the folder for its data. LAB_NAME
// and LAB_PASSWORD add an account for the lab's staff, and LAB_REVOKE ends one's access.
fn main() {
  system.private_file_modes()  // so that this machine's other users can't read what it saves
  host = settings.host("HOST") else "127.0.0.1"
  port = settings.port("PORT") else 8080

  http_config = http.Config { max_body: 65_536, staff_role: lab_role }

  // Check the settings first, since opening the data may upgrade it, and that can't be undone.
  http_config.validate(host)
  with saved_state.Store = database.open() {
    staff.update_from_settings()

    // Up to four cores serve requests. They share what's provided above, and each has its own
    // copy of anything that's created inside this call.
    cores.each(config.core_count(port), _ => {
      http.serve(
        host,
        port,
        http_config,
        sign_in,
        http.coded_errors,
        add_routes,
        store: database.upkeep(),
      )
    })
  }
}
