// Merges the calendars that booking sites keep for the same properties. README.md describes the
// API, and NOTES.md lists the rules that must always hold.

import cores
import settings
import system
import server/config
import server/http
import server/saved_state
import ./access
import ./bookings
import ./calendars
import ./clashes
import ./feed_routes
import ./history
import ./properties
import ./reviews
import ./sites
import ./state { database, operator_role }
import ./uploads

fn add_routes(edit router: http.Router<Text>) {
  properties.add_routes(edit router)
  bookings.add_routes(edit router)
  sites.add_routes(edit router)
  feed_routes.add_routes(edit router)
  uploads.add_routes(edit router)
  reviews.add_routes(edit router)
  clashes.add_routes(edit router)
  calendars.add_routes(edit router)
  history.add_routes(edit router)
  router.health("/healthz", () => true)
}

fn main() {
  system.private_file_modes()
  host = settings.host("HOST") else "127.0.0.1"
  port = settings.port("PORT") else 8080
  operators = config.tokens_from_env("OPERATOR_TOKENS")
  http_config = http.Config {
    max_body: 65_536,
    cpu: 2s,  // The largest uploads, to a property with every feed full, take up to 1.4 s.
    staff_role: operator_role,
    logged_params: ["property", "site"],
  }

  // Check the settings first, since opening the data may upgrade it, and that can't be undone.
  http_config.validate(host)
  with saved_state.Store = database.open() {
    cores.each(config.core_count(port), _ => {
      http.serve(
        host,
        port,
        http_config,
        request => access.sign_in(operators, request),
        http.coded_errors,
        add_routes,
        store: database.upkeep(),
      )
    })
  }
}
