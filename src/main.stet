// A service that guides console agents through reviving hung test boards. NOTES.md lists what must
// always hold, and README.md says what's proved and what's only tested.
import cores
import settings
import system
import server/config
import server/http
import server/saved_state
import server/saved_state_disk
import ./access
import ./board_routes
import ./check_in_routes
import ./history_routes
import ./kind_routes
import ./message_routes
import ./protection_routes
import ./state { database }
import ./supply_routes

fn add_routes(edit router: http.Router<Text>) {
  supply_routes.add_routes(edit router)
  kind_routes.add_routes(edit router)
  board_routes.add_routes(edit router)
  protection_routes.add_routes(edit router)
  message_routes.add_routes(edit router)
  check_in_routes.add_routes(edit router)
  history_routes.add_routes(edit router)
  router.health("/healthz", () => true)
}

fn main() {
  system.private_file_modes()  // so that this machine's other users can't read what it saves
  host = settings.host("HOST") else "127.0.0.1"
  port = settings.port("PORT") else 8080
  tokens = access.read_tokens()
  http_config = http.Config {
    max_body: 65_536,
    staff_role: access.engineer_role,
    logged_params: ["name", "id"],
  }

  // Check the settings first, since opening the data may upgrade it, and that can't be undone.
  http_config.validate(host)
  with saved_state.Store = saved_state_disk.open(database) {
    cores.each(config.core_count(port), _ => {
      http.serve(
        host,
        port,
        http_config,
        request => access.sign_in(tokens, request),
        http.coded_errors,
        add_routes,
        store: database.upkeep(),
      )
    })
  }
}
