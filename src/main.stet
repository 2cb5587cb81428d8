// A service that follows a mill's yarn through outside workshops, in dry grams. Any number of
// copies can share the database. NOTES.md lists the rules that must always hold.

import cores
import keys
import settings
import system
import server/config
import server/db { Db }
import server/http
import ./access
import ./calendar
import ./database
import ./trails
import ./statements
import ./corrections
import ./voids
import ./closings
import ./reports
import ./scales
import ./job_pages
import ./jobs
import ./processes
import ./accounts
import ./workshops

fn add_routes(edit router: http.Router<access.Bearer>) {
  workshops.add_routes(edit router)
  accounts.add_routes(edit router)
  processes.add_routes(edit router)
  jobs.add_routes(edit router)
  job_pages.add_routes(edit router)
  scales.add_routes(edit router)
  reports.add_routes(edit router)
  closings.add_routes(edit router)
  voids.add_routes(edit router)
  corrections.add_routes(edit router)
  statements.add_routes(edit router)
  trails.add_routes(edit router)
  router.health("/healthz", () => true)
}

// HOSTS lists the names that the server answers to, and DATABASE_URL names the database.
pub fn main() {
  system.private_file_modes()  // so that this machine's other users can't read what it saves
  host = settings.host("HOST") else "127.0.0.1"
  port = settings.port("PORT") else 8080
  admin_token = Keys.get("ADMIN_TOKEN") else fail config.invalid("ADMIN_TOKEN", "it isn't set")
  if not keys.has_min_size(admin_token, 16) {
    fail config.invalid("ADMIN_TOKEN", "it's under 16 bytes, so it could be guessed")
  }

  mill_zone = calendar.zone_from_settings()
  http_config = http.Config { max_body: 65_536 }

  // Check the settings first, since a migration can't be undone.
  http_config.validate(host)

  // Transactions behave as if they ran one at a time, across all copies of the server. So what a
  // handler has checked is still true when it commits.
  var opened = db.open_from_settings(db.all_serializable())
  opened.migrate<database.Migrations>()

  // Up to four cores serve requests. They share what's created above, and the database's
  // connections. Each has its own copy of anything that's created inside this call.
  cores.each(config.core_count(port), _ => {
    with Db = opened, settings.Given = settings.give(mill_zone) {
      http.serve(
        host,
        port,
        http_config,
        request => access.sign_in(request, admin_token),
        http.json_errors,
        add_routes,
      )
    }
  })
}
