// An HTTP service that follows the wear along a logging crew's wire ropes. NOTES.md lists the rules
// that must always hold, and README.md says what checks each of them.

import cores
import settings
import system
import server/config
import server/http
import server/saved_state
import server/saved_state_disk
import ./access
import ./foreman_routes
import ./report_routes
import ./state { database }
import ./upgrade
import ./winch_routes

fn add_routes(edit router: http.Router<Text>) {
  report_routes.add_routes(edit router)
  foreman_routes.add_routes(edit router)
  winch_routes.add_routes(edit router)
  router.health("/healthz", () => true)
}

// A crew may be out of range for weeks, and a second cut or reversal can't be taken back. So an
// entry's idempotency key lasts as long as the entry.
const store_options = saved_state.Options {
  idempotency_key_ttl: forever,
  max_idempotency_keys_per_caller: system.no_limit,
}

// HOSTS lists the names that the server answers to, and DATA is the folder for its data.
fn main() {
  system.private_file_modes()  // so that this machine's other users can't read what it saves
  host = settings.host("HOST") else "127.0.0.1"
  port = settings.port("PORT") else 8080
  http_config = http.Config {
    max_body: 65_536,
    staff_role: access.foreman_role,
    logged_params: ["id"],
  }

  tokens = access.read_tokens()

  // Check the settings first, since opening the data may upgrade it, and that can't be undone.
  http_config.validate(host)
  with saved_state.Store = saved_state_disk.open(database, store_options) {
    upgrade.find_true_wear()
    cores.each(config.core_count(port), _ => {
      http.serve(
        host,
        port,
        http_config,
        request => tokens.sign_in(request),
        http.coded_errors,
        add_routes,
        store: database.upkeep(),
      )
    })
  }
}
