// A service that divides a planned load test among generator machines, and combines their results.
// NOTES.md lists what must always hold, and README.md says what's proved and what's tested.

import cores
import settings
import system
import server/config
import server/http
import server/members
import server/saved_state
import server/saved_state_disk
import ./access
import ./accounts
import ./generator_routes
import ./load_test_routes
import ./privacy  // so that its proofs are part of the program
import ./result_routes
import ./state { admin_role, database }
import ./target_routes

fn add_routes(edit router: http.Router<Text>) {
  accounts.add_routes(edit router)
  target_routes.add_routes(edit router)
  load_test_routes.add_routes(edit router)
  generator_routes.add_routes(edit router)
  result_routes.add_routes(edit router)
  router.health("/healthz", () => true)
}

fn main() {
  system.private_file_modes()  // so that this machine's other users can't read what it saves
  host = settings.host("HOST") else "127.0.0.1"
  port = settings.port("PORT") else 8080
  http_config = http.Config { max_body: 65_536, logged_params: ["id"], staff_role: admin_role }

  // Check the settings first, since opening the data may upgrade it, and that can't be undone.
  http_config.validate(host)
  options = saved_state.Options { members: members.Options { max_members: accounts.max_accounts } }
  with saved_state.Store = saved_state_disk.open(database, options) {
    members.add_admin_from_env("ADMIN_NAME", "ADMIN_PASSWORD", database, admin_role)
    cores.each(config.core_count(port), _ => {
      http.serve(
        host,
        port,
        http_config,
        access.sign_in,
        http.coded_errors,
        add_routes,
        store: database.upkeep(),
      )
    })
  }
}
