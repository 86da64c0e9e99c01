// A game wiki that tracks when each statistic was true. Any number of copies can share the
// database. database.stet has the tables, and access.stet says who may do what.

import cores
import keys
import settings
import server/config
import server/db { Db }
import server/http
import ./access { Role }
import ./accounts
import ./database
import ./guide_status
import ./guides
import ./items
import ./patch_notes
import ./patches
import ./reading
import ./reports
import ./retirements
import ./rulings
import ./suggestions

fn add_routes(edit router: http.Router<Text>) {
  patches.add_routes(edit router)
  accounts.add_routes(edit router)
  items.add_routes(edit router)
  retirements.add_routes(edit router)
  reports.add_routes(edit router)
  rulings.add_routes(edit router)
  guides.add_routes(edit router)

  // These read many timelines. Other requests get a turn after each batch of them.
  router.with(http.Options { cpu: 10s }, group => {
    reading.add_routes(edit group)
    guide_status.add_routes(edit group)
    suggestions.add_routes(edit group)
    patch_notes.add_routes(edit group)
  })

  router.health("/healthz", () => true)
}

// HOSTS lists the names that the server answers to, and DATABASE_URL names the database.
pub fn main() {
  host = settings.host("HOST") else "127.0.0.1"
  port = settings.port("PORT") else 8080
  admin_token = Keys.get("ADMIN_TOKEN") else fail config.invalid("ADMIN_TOKEN", "it isn't set")
  if not keys.has_min_size(admin_token, 16) {
    fail config.invalid("ADMIN_TOKEN", "it's under 16 bytes, so it could be guessed")
  }

  http_config = http.Config { max_body: 65_536, staff_role: Int(Role.moderator) }

  // Check the settings first, since a migration can't be undone.
  http_config.validate(host)

  // Transactions behave as if they ran one at a time, across all copies of the server. So what a
  // handler has checked is still true when it commits.
  var opened = db.open_from_settings(db.all_serializable())
  opened.migrate<database.Migrations>()

  cores.each(config.core_count(port), _ => {
    with Db = opened {
      http.serve(
        host,
        port,
        http_config,
        request => access.sign_in(request, admin_token),
        http.json_errors,
        add_routes,
      )
    }
  })
}
