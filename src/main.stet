// Traces a trucking fleet's fuel from the pump to the regions where it was burned. NOTES.md has the
// rules that must always hold. Any number of copies can share the database.

import cores
import keys
import semaphore { Semaphore }
import settings
import system
import server/config
import server/db { Db, Tx }
import server/http
import server/kept_replies
import ./access { Login, Role }
import ./accounts
import ./amendments
import ./database
import ./entries
import ./filing
import ./rates
import ./regions
import ./tax_return
import ./time_zone
import ./trucks
import ./turns

// Only a close files an original, so none is filed without its lock and its checks.
claim never uses filing.file except [filing.close]
claim never uses access.closed_quarters except [tax_return.filed]
claim never uses access.closed_quarters_to_edit except [filing.file]

// The same goes for an amended return, and nothing else opens a closed quarter to corrections.
claim never uses amendments.file except [amendments.rework]
claim never uses amendments.rework except [amendments.amend]
claim never uses amendments.use_key_and_begin except [amendments.amend]
claim never uses access.amended_returns_to_edit except [amendments.file]
claim never uses access.amendments_to_edit except [amendments.use_key_and_begin]

fn add_routes(edit router: http.Router<Login>) {
  accounts.add_routes(edit router)
  regions.add_routes(edit router)
  trucks.add_routes(edit router)
  entries.add_routes(edit router)
  rates.add_routes(edit router)
  time_zone.add_routes(edit router)
  filing.add_routes(edit router)
  amendments.add_routes(edit router)
  router.health("/healthz", () => true)
  kept_replies.delete_when_expired(edit router)
}

// HOSTS lists the names that the server answers to, and DATABASE_URL names the database.
fn main() {
  system.private_file_modes()  // so that this machine's other users can't read what it saves
  host = settings.host("HOST") else "127.0.0.1"
  port = settings.port("PORT") else 8080
  admin_token = Keys.get("ADMIN_TOKEN") else fail config.invalid("ADMIN_TOKEN", "it isn't set")
  if not keys.has_min_size(admin_token, 16) {
    fail config.invalid("ADMIN_TOKEN", "it's under 16 bytes, so it could be guessed")
  }

  http_config = http.Config { max_body: 65_536, staff_role: Int(Role.clerk) }

  // Check the settings first, since a migration can't be undone.
  http_config.validate(host)

  // Three locks keep a handler's checks true until it commits: its caller's token, the one in
  // books.stet, and the truck's row. Serializable would restart a long close whenever a driver
  // wrote.
  var opened = db.open_from_settings(db.all_read_committed())
  opened.migrate<database.Migrations>()

  // Up to four cores serve requests. They share what's created above, and the database's
  // connections. Each has its own copy of anything that's created inside this call
  // (`stet doc SERVICE.cores`).
  with turns.PlacesInLine = Semaphore.new(turns.max_in_line),
      turns.HeadOfLine = Semaphore.new(1),
      turns.Others = Semaphore.new(turns.max_others) {
    cores.each(config.core_count(port), _ => {
      with Db = opened {
        http.serve(
          host,
          port,
          http_config,
          request => access.sign_in(request, admin_token),
          http.json_errors,
          add_routes,
        )
      }
    })
  }
}
