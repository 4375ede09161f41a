// A ready-mix supplier's service, which fills pour orders truck by truck. Any number of copies can
// share the database. rules/ decides, routes/ reads requests, pours.stet loads and saves orders,
// database.stet has the tables, and access.stet says who may reach which rows.

import cores
import keys
import settings
import system
import server/config
import server/db { Db, Tx }
import server/http
import ./access { Role }
import ./database
import ./pours
import ./routes/accounts
import ./routes/bills
import ./routes/corrections
import ./routes/diversions
import ./routes/mixes
import ./routes/orders
import ./routes/sites
import ./routes/tariffs
import ./routes/tickets
import ./routes/trucks

// Once an order is placed, only `pours.save` writes it, so every change has been through rules/.
// Don't list a function here that updates an order or a ticket.
claim never uses Db.write except [
  pours.save,
  pours.save_correction,
  orders.place_order,
  bills.save_invoice,
  accounts.add_builder,
  accounts.add_account,
  accounts.replace_token,
  mixes.add_mix,
  mixes.set_price,
  sites.add_site,
  sites.set_travel,
  tariffs.set_tariff,
  trucks.add_truck,
]

fn add_routes(edit router: http.Router<Text>) {
  accounts.add_routes(edit router)
  mixes.add_routes(edit router)
  sites.add_routes(edit router)
  tariffs.add_routes(edit router)
  trucks.add_routes(edit router)
  orders.add_routes(edit router)
  tickets.add_routes(edit router)
  corrections.add_routes(edit router)
  diversions.add_routes(edit router)
  bills.add_routes(edit router)
  router.health("/healthz", () => true)
}

// HOSTS lists the names that the server answers to, and DATABASE_URL names the database.
pub fn main() {
  system.private_file_modes()  // so that this machine's other users can't read what it saves
  host = settings.host("HOST") else "127.0.0.1"
  port = settings.port("PORT") else 8080
  admin_token = Keys.get("ADMIN_TOKEN") else fail config.invalid("ADMIN_TOKEN", "it isn't set")
  if not keys.has_min_size(admin_token, 16) {
    fail config.invalid("ADMIN_TOKEN", "it's under 16 bytes, so it could be guessed")
  }

  http_config = http.Config { max_body: 65_536, staff_role: Int(Role.plant) }

  // Check the settings first, since a migration can't be undone.
  http_config.validate(host)

  // Transactions behave as if they ran one at a time, across all copies of the server. So what a
  // handler has checked is still true when it commits.
  var opened = db.open_from_settings(db.all_serializable())
  opened.migrate<database.Migrations>()

  // Up to four cores serve requests. They share what's created above, and the database's
  // connections. Each has its own copy of anything that's created inside this call
  // (`stet doc SERVICE.cores`).
  cores.each(config.core_count(port), _ => {
    with Db = opened {
      http.serve(
        host,
        port,
        http_config,
        request => access.sign_in(request, admin_token),
        http.json_errors,
        add_routes,
      )
    }
  })
}
