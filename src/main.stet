// A monsoon service on Postgres, which carries rainfall down a river network and forecasts what
// reaches each town. Any number of copies can share the database. NOTES.md lists the rules that
// must always hold, and README.md says what keeps each of them.

import cores
import keys
import settings
import system
import server/config
import server/db { Db, Tx }
import server/http
import server/slots { SlotTable, Slots }
import ./access { Role }
import ./accounts
import ./catchments
import ./database
import ./districts
import ./rainfall
import ./releases
import ./reservoirs
import ./river_reports
import ./snapshot
import ./town_reports
import ./towns

// Any other way of changing a link would have to check that it makes no circle, as these do.
claim never uses access.editable_catchments except [
  catchments.add_catchment,
  catchments.change_catchment,
  catchments.remove_catchment,
]

fn add_routes(edit router: http.Router<Text>) {
  accounts.add_routes(edit router)
  catchments.add_routes(edit router)
  rainfall.add_routes(edit router)
  reservoirs.add_routes(edit router)
  releases.add_routes(edit router)
  districts.add_routes(edit router)
  towns.add_routes(edit router)
  router.with(snapshot.route_options, group => {
    river_reports.add_routes(edit group)
    town_reports.add_routes(edit group)
  })

  router.health("/healthz", () => true)
}

// HOSTS lists the names that the server answers to, and DATABASE_URL names the database.
fn main() {
  system.private_file_modes()  // so that this machine's other users can't read what it saves
  host = settings.host("HOST") else "127.0.0.1"
  port = settings.port("PORT") else 8080
  admin_token = Keys.get("ADMIN_TOKEN") else fail config.invalid("ADMIN_TOKEN", "it isn't set")
  if not keys.has_min_size(admin_token, 16) {
    fail config.invalid("ADMIN_TOKEN", "it's under 16 bytes, so it could be guessed")
  }

  http_config = http.Config { max_body: 65_536, staff_role: Int(Role.hydrologist) }

  // Check the settings first, since a migration can't be undone.
  http_config.validate(host)

  // Transactions behave as if they ran one at a time, across all copies of the server. So what a
  // handler has checked is still true when it commits.
  var opened = db.open_from_settings(db.all_serializable())
  opened.migrate<database.Migrations>()

  // Up to four cores serve requests. They share what's created above, and the database's
  // connections. Each has its own copy of anything that's created inside this call
  // (`stet doc SERVICE.cores`).
  with Slots = SlotTable.new() {
    cores.each(config.core_count(port), _ => {
      with Db = opened {
        http.serve(
          host,
          port,
          http_config,
          request => access.sign_in(request, admin_token),
          http.json_errors,
          add_routes,
        )
      }
    })
  }
}
