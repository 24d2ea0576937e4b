// A hangar work planner, as an HTTP API on Postgres. Any number of copies can share the database.

import cores
import keys
import settings
import system
import server/config
import server/db { Db }
import server/http
import ./access
import ./accounts
import ./database
import ./panels
import ./signing
import ./step_sets
import ./jobs
import ./visits
import ./templates

// No route changes a job or a step until its transaction has locked an aircraft.
claim before access.jobs_for(_) inside db.change { access.lock_aircraft returned _ }
claim before access.jobs_to_sign(_) inside db.change { access.lock_aircraft returned _ }
claim before access.needs_for(_) inside db.change { access.lock_aircraft returned _ }
claim before access.step_sets_for(_) inside db.change { access.lock_aircraft returned _ }
claim before access.step_sets_to_sign(_) inside db.change { access.lock_aircraft returned _ }

fn add_routes(edit router: http.Router<Text>) {
  accounts.add_routes(edit router)
  templates.add_routes(edit router)
  visits.add_routes(edit router)
  jobs.add_routes(edit router)
  step_sets.add_routes(edit router)
  signing.add_routes(edit router)
  panels.add_routes(edit router)
  router.health("/healthz", () => true)
}

// HOSTS lists the names that the server answers to, and DATABASE_URL names the database.
pub fn main() {
  system.private_file_modes()
  host = settings.host("HOST") else "127.0.0.1"
  port = settings.port("PORT") else 8080
  admin_token = Keys.get("ADMIN_TOKEN") else fail config.invalid("ADMIN_TOKEN", "it isn't set")
  if not keys.has_min_size(admin_token, 16) {
    fail config.invalid("ADMIN_TOKEN", "it's under 16 bytes, so it could be guessed")
  }

  http_config = http.Config { max_body: 65_536, staff_role: access.admin_rank }

  // Check the settings first, since a migration can't be undone.
  http_config.validate(host)

  // An aircraft's changes take turns by its lock. They read the same few rows, so serializable
  // transactions would keep being rolled back, and some would run out of tries.
  var opened = db.open_from_settings(db.all_read_committed())
  opened.migrate<database.Migrations>()

  cores.each(config.core_count(port), _ => {
    with Db = opened {
      http.serve(
        host,
        port,
        http_config,
        request => access.sign_in(request, admin_token),
        http.json_errors,
        add_routes,
      )
    }
  })
}
