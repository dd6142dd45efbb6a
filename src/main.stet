// Bus Trips Owed: matches the trips that bus companies ran to the ones that the city ordered, and
// works out what each is paid. NOTES.md lists the rules that must always hold.

import cores
import keys
import settings
import system
import server/config
import server/db { Db }
import server/http
import ./access { Role }
import ./accounts
import ./challenges
import ./closing
import ./companies
import ./contracts
import ./corrections
import ./database
import ./days
import ./excuses
import ./holidays
import ./orders
import ./records
import ./service_day { CityClock }
import ./statements
import ./time_zone
import ./upgrade

fn add_routes(edit router: http.Router<Text>) {
  // Everything that can be added has a natural key, so a repeated request adds nothing.
  router.ignore_idempotency_keys()
  companies.add_routes(edit router)
  accounts.add_routes(edit router)
  contracts.add_routes(edit router)
  orders.add_routes(edit router)
  holidays.add_routes(edit router)
  records.add_routes(edit router)
  days.add_routes(edit router)
  challenges.add_routes(edit router)
  excuses.add_routes(edit router)
  statements.add_routes(edit router)
  closing.add_routes(edit router)
  corrections.add_routes(edit router)
  router.health("/healthz", () => true)
}

// HOSTS lists the names that the server answers to, and DATABASE_URL names the database.
fn main() {
  system.private_file_modes()  // so that this machine's other users can't read what it saves
  host = settings.host("HOST") else "127.0.0.1"
  port = settings.port("PORT") else 8080
  admin_token = Keys.get("ADMIN_TOKEN") else fail config.invalid("ADMIN_TOKEN", "it isn't set")
  if not keys.has_min_size(admin_token, 16) {
    fail config.invalid("ADMIN_TOKEN", "it's under 16 bytes, so it could be guessed")
  }

  offset_hours = settings.int("UTC_OFFSET_HOURS", -12, 14) else -3
  clock = CityClock { utc_offset: 1h * offset_hours }
  http_config = http.Config { max_body: 65_536, staff_role: Int(Role.admin) }

  // Check the settings first, since a migration can't be undone.
  http_config.validate(host)

  // Writers take turns by `access.take_turn`. If they were serializable instead, a long read of a
  // month's records would keep conflicting with uploads.
  var opened = db.open_from_settings(db.all_read_committed())
  opened.migrate<database.Migrations>()
  with Db = opened {
    time_zone.agree_with_database(offset_hours)
    upgrade.save_closed_days()
  }

  cores.each(config.core_count(port), _ => {
    with Db = opened, settings.Given = settings.give(clock) {
      http.serve(
        host,
        port,
        http_config,
        request => access.sign_in(request, admin_token),
        http.json_errors,
        add_routes,
      )
    }
  })
}
