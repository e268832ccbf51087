// Follows which accounts recover which others, so that an assistant's departure never locks a
// client out. NOTES.md lists the rules, and README.md says what checks each of them.

import cores
import keys
import settings
import server/config
import server/db { Db }
import server/http
import ./access { Credential }
import ./accounts
import ./clients
import ./database
import ./devices
import ./handover_routes
import ./methods
import ./moves
import ./overview
import ./staff
import ./standings
import ./weak_points

fn add_routes(edit router: http.Router<Credential>) {
  staff.add_routes(edit router)
  clients.add_routes(edit router)
  devices.add_routes(edit router)
  accounts.add_routes(edit router)
  methods.add_routes(edit router)
  moves.add_routes(edit router)
  standings.add_routes(edit router)
  handover_routes.add_routes(edit router)
  overview.add_routes(edit router)
  weak_points.add_routes(edit router)
  router.health("/healthz", () => true)
}

// HOSTS lists the names that the server answers to, and DATABASE_URL names the database.
fn main() {
  host = settings.host("HOST") else "127.0.0.1"
  port = settings.port("PORT") else 8080
  admin_token = Keys.get("ADMIN_TOKEN") else fail config.invalid("ADMIN_TOKEN", "it isn't set")
  if not keys.has_min_size(admin_token, 16) {
    fail config.invalid("ADMIN_TOKEN", "it's under 16 bytes, so it could be guessed")
  }

  // Check the settings first, since a migration can't be undone.
  http_config = http.Config { max_body: 65_536 }
  http_config.validate(host)

  // Writes take turns by a lock (`access.take_turn`), and each has to see what was saved while it
  // waited. A serializable transaction wouldn't.
  var opened = db.open_from_settings(db.all_read_committed())
  opened.migrate<database.Migrations>()

  cores.each(config.core_count(port), _ => {
    with Db = opened {
      http.serve(
        host,
        port,
        http_config,
        request => access.sign_in(request, admin_token),
        http.json_errors,
        add_routes,
      )
    }
  })
}
