// Miles on Every Tire: a fleet workshop's service, which works out each tire's mileage from where
// it was fitted and which trucks pulled it. Any number of copies can share the database.
//
// NOTES.md has the rules that must always hold. Those about records are constraints in
// database.stet. Those about miles and wear are claims in odometer, mileage, wear, outlook and
// partners, and those about the work list are claims in wheels, requirements, storeroom and jobs.
// None of those modules uses the database. tire_history and fleet_history load the records for
// them, and forecast_records says which a forecast needs. predictions and forecast carry the claims
// about worn tires and partners to the replies.

import cores
import keys
import settings
import system
import server/config
import server/db { Db }
import server/http
import server/slots { Slots }
import ./access { Role }
import ./accounts
import ./couplings
import ./database
import ./fittings
import ./forecast
import ./intervals
import ./readings
import ./refusals
import ./tire_mileage
import ./tires
import ./treads
import ./vehicles
import ./work
import ./workshop

fn add_routes(edit router: http.Router<Text>) {
  accounts.add_routes(edit router)
  tires.add_routes(edit router)
  vehicles.add_routes(edit router)
  fittings.add_routes(edit router)
  couplings.add_routes(edit router)
  readings.add_routes(edit router)
  tire_mileage.add_routes(edit router)
  intervals.add_routes(edit router)
  treads.add_routes(edit router)
  workshop.add_routes(edit router)
  forecast.add_routes(edit router)
  work.add_routes(edit router)
  router.health("/healthz", () => true)
}

// HOSTS lists the names that the server answers to, and DATABASE_URL names the database.
fn main() {
  system.private_file_modes()  // so that this machine's other users can't read what it saves
  host = settings.host("HOST") else "127.0.0.1"
  port = settings.port("PORT") else 8080
  admin_token = Keys.get("ADMIN_TOKEN") else fail config.invalid("ADMIN_TOKEN", "it isn't set")
  if not keys.has_min_size(admin_token, 16) {
    fail config.invalid("ADMIN_TOKEN", "it's under 16 bytes, so it could be guessed")
  }

  http_config = http.Config { max_body: 65_536, staff_role: Int(Role.manager) }

  // Check the settings first, since a migration can't be undone.
  http_config.validate(host)

  // Transactions behave as if they ran one at a time, across all copies of the server. So what a
  // handler has checked is still true when it commits.
  var opened = db.open_from_settings(db.all_serializable())
  opened.migrate<database.Migrations>()

  // Up to four cores serve requests. They share what's created above, and the database's
  // connections. Each has its own copy of anything that's created inside this call
  // (`stet doc SERVICE.cores`).
  with Slots = slots.SlotTable.new() {
    cores.each(config.core_count(port), _ => {
      with Db = opened {
        http.serve(
          host,
          port,
          http_config,
          request => access.sign_in(request, admin_token),
          refusals.respond,
          add_routes,
        )
      }
    })
  }
}
