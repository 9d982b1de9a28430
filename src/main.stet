// An HTTP service where class volunteers reserve alumni to contact. Any number of copies can share
// the database. NOTES.md lists the rules that must always hold, and README.md what keeps each one.

import cores
import keys
import settings
import system
import server/config
import server/db { Db, Tx }
import server/http
import ./access { Login, Role }
import ./accounts
import ./alumni
import ./campaigns
import ./cap
import ./choices
import ./contacts
import ./database
import ./merging
import ./people/choosing
import ./people/granting
import ./quota
import ./reachable
import ./reservations

// No route, however new, can call these without going through the claims that guard them.
claim never uses granting.save_grant except [granting.reserve]
claim never uses choosing.change_consent except [choosing.apply]
claim never uses choosing.apply except [choices.choose, choices.opt_out]
claim never uses contacts.save_contact except [contacts.log_contact]
claim never uses merging.move_into except [merging.merge]

fn add_routes(edit router: http.Router<Login>) {
  accounts.add_routes(edit router)
  alumni.add_routes(edit router)
  campaigns.add_routes(edit router)
  cap.add_routes(edit router)
  quota.add_routes(edit router)
  reservations.add_routes(edit router)
  choices.add_routes(edit router)
  contacts.add_routes(edit router)
  merging.add_routes(edit router)
  reachable.add_routes(edit router)
  router.health("/healthz", () => true)
}

// HOSTS lists the names that the server answers to, and DATABASE_URL names the database.
fn main() {
  system.private_file_modes()  // so that this machine's other users can't read what it saves
  host = settings.host("HOST") else "127.0.0.1"
  port = settings.port("PORT") else 8080
  admin_token = Keys.get("ADMIN_TOKEN") else fail config.invalid("ADMIN_TOKEN", "it isn't set")
  if not keys.has_min_size(admin_token, 16) {
    fail config.invalid("ADMIN_TOKEN", "it's under 16 bytes, so it could be guessed")
  }

  // The longest note fits in a body even if JSON escapes all of it.
  http_config = http.Config { max_body: 131_072, staff_role: Int(Role.staff) }

  // Check the settings first, since a migration can't be undone.
  http_config.validate(host)

  // Transactions behave as if they ran one at a time, across all copies of the server. So what a
  // handler has checked is still true when it commits.
  var opened = db.open_from_settings(db.all_serializable())

  // A change to the cap reviews every open reservation. While volunteers are busy, it only gets
  // through if their writes wait for as long as it takes.
  opened.max_write_pause = 10s
  opened.migrate<database.Migrations>()

  // Up to four cores serve requests. They share what's created above, and the database's
  // connections. Each has its own copy of anything that's created inside this call.
  cores.each(config.core_count(port), _ => {
    with Db = opened {
      http.serve(
        host,
        port,
        http_config,
        request => access.sign_in(request, admin_token),
        http.json_errors,
        add_routes,
      )
    }
  })
}
