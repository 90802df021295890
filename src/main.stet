// Tracks the crop returns that sampled villages owe, and which of them hold up a district's
// estimate. NOTES.md lists the rules that must always hold, and README.md says what checks each.

import cores
import settings
import system
import server/auth
import server/config
import server/http
import server/members
import server/saved_state
import ./accounts
import ./chase_route
import ./figures
import ./rounds
import ./groups
import ./staff
import ./state { admin_role, database }
import ./villages

// A phone can be out of reach for weeks before it retries a write.
const days_to_keep_keys = 90

const store_options = saved_state.Options {
  idempotency_key_ttl: 24h * days_to_keep_keys,

  // This counts all the keys that are kept, so it allows an account 100,000 for each of those days.
  max_idempotency_keys_per_caller: 100_000 * days_to_keep_keys,
}

fn add_routes(edit router: http.Router<Text>) {
  accounts.add_routes(edit router)
  staff.add_routes(edit router)
  rounds.add_routes(edit router)
  groups.add_routes(edit router)
  villages.add_routes(edit router)
  figures.add_routes(edit router)
  chase_route.add_routes(edit router)
  router.health("/healthz", () => true)
}

fn sign_in(request: http.SignInRequest) -> auth.SignIn<Text> {
  members.identify_caller(request, database.members())
}

pub fn main() {
  system.private_file_modes()  // so that this machine's other users can't read what it saves
  host = settings.host("HOST") else "127.0.0.1"
  port = settings.port("PORT") else 8080
  http_config = http.Config { max_body: 65_536, logged_params: ["id"], staff_role: admin_role }

  // Check the settings first, since opening the data may upgrade it, and that can't be undone.
  http_config.validate(host)
  with saved_state.Store = database.open(store_options) {
    members.add_admin_from_env("ADMIN_NAME", "ADMIN_PASSWORD", database, role: admin_role)
    cores.each(config.core_count(port), _ => {
      http.serve(
        host,
        port,
        http_config,
        sign_in,
        http.coded_errors,
        add_routes,
        store: database.upkeep(),
      )
    })
  }
}
