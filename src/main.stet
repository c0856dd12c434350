// Brings a beamline's motorized stages to a saved arrangement, one cleared move at a time.
// NOTES.md lists what must never happen, and README.md says what stops each of those things.

import cores
import settings
import system
import server/config
import server/http
import server/saved_state
import ./access
import ./arrangement_routes
import ./key_routes
import ./poll_route
import ./run_routes
import ./stage_routes
import ./state { database }
import ./watchdog

fn add_routes(edit router: http.Router<Text>) {
  stage_routes.add_routes(edit router)
  arrangement_routes.add_routes(edit router)
  key_routes.add_routes(edit router)
  run_routes.add_routes(edit router)
  poll_route.add_routes(edit router)
  router.background(watchdog.watch)
  router.health("/healthz", () => true)
}

fn main() {
  system.private_file_modes()  // so that this machine's other users can't read what it saves
  host = settings.host("HOST") else "127.0.0.1"
  port = settings.port("PORT") else 8080
  engineers = config.tokens_from_env("ENGINEER_TOKENS")
  http_config = http.Config { max_body: 65_536, logged_params: ["name", "id"] }

  // Check the settings first, since opening the data may upgrade it, and that can't be undone.
  http_config.validate(host)
  with saved_state.Store = database.open() {
    cores.each(config.core_count(port), _ => {
      http.serve(
        host,
        port,
        http_config,
        request => access.sign_in(engineers, request),
        http.coded_errors,
        add_routes,
        store: database.upkeep(),
      )
    })
  }
}
