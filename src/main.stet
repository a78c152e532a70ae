// A locksmith shop's register of restricted keys. state.stet has the stored data, rules.stet has
// what every change to it has to obey, and names.stet has the rules on names. Most other modules
// have routes. NOTES.md lists what must always hold.

import cores
import settings
import system
import server/auth
import server/config
import server/http
import server/members
import server/saved_state
import ./access
import ./accounts
import ./buildings
import ./issuing
import ./keys
import ./locksmiths
import ./patterns
import ./privacy
import ./rekeying
import ./requests
import ./review
import ./signatories
import ./state { database, locksmith_role, manager_role }

// Accounts aren't in the State, so its rules can't say this: only the manager hires and dismisses,
// and nobody is promoted to manager.
claim before members.set_role(_, _, role, _, _) inside http.run_route {
  access.permit_manager returned _ and role < manager_role
}

fn add_routes(edit router: http.Router<Text>) {
  accounts.add_routes(edit router)
  locksmiths.add_routes(edit router)
  buildings.add_routes(edit router)
  signatories.add_routes(edit router)
  patterns.add_routes(edit router)
  requests.add_routes(edit router)
  issuing.add_routes(edit router)
  keys.add_routes(edit router)
  rekeying.add_routes(edit router)
  review.add_routes(edit router)
  router.health("/healthz", () => true)
}

fn sign_in(request: http.SignInRequest) -> auth.SignIn<Text> {
  members.identify_caller(request, database.members())
}

// HOSTS lists the names that the server answers to, and DATA is the folder for its data.
pub fn main() {
  system.private_file_modes()  // so that this machine's other users can't read what it saves
  host = settings.host("HOST") else "127.0.0.1"
  port = settings.port("PORT") else 8080
  http_config = http.Config { max_body: 65_536, staff_role: locksmith_role, logged_params: ["id"] }

  // Check the settings first, since opening the data may upgrade it, and that can't be undone.
  http_config.validate(host)
  with saved_state.Store = database.open() {
    members.add_admin_from_env("MANAGER_NAME", "MANAGER_PASSWORD", database, role: manager_role)
    cores.each(config.core_count(port), _ => {
      http.serve(
        host,
        port,
        http_config,
        sign_in,
        http.coded_errors,
        add_routes,
        store: database.upkeep(),
      )
    })
  }
}
