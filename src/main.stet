// An HTTP service that finds a marketing site's buried pages and dead ends. Any number of copies
// can share the database. NOTES.md lists the rules that must always hold.

import cores
import keys
import settings
import system
import server/config
import server/db { Db, Tx }
import server/http
import ./access { Role }
import ./accounts
import ./database
import ./marks
import ./options
import ./removals
import ./reports
import ./turns
import ./uploads

// Only these functions write to the database. One that changes anything but accounts has to take
// the site's lock first, and to claim that it does.
claim never uses Db.write except [
  accounts.add_account,
  accounts.replace_token,
  accounts.end_token,
  uploads.upload_pages,
  uploads.replace_arrivals,
  removals.delete_pages,
  marks.set_marks,
  marks.decline_links,
  marks.take_back_link,
]

// No write is made with a token that has been ended.
claim before Db.write inside db.change { access.hold_token returned _ }

// A route neither writes nor reads the site until it has found no option that it doesn't take.
claim before Db.write inside db.change { options.refuse_unknown returned _ }
claim before access.select_site(_) inside http.run_route { options.refuse_unknown returned _ }

fn add_routes(edit router: http.Router<access.Bearer>) {
  accounts.add_routes(edit router)
  uploads.add_routes(edit router)
  reports.add_routes(edit router)
  removals.add_routes(edit router)
  marks.add_routes(edit router)
  router.health("/healthz", () => true)
}

// HOSTS lists the names that the server answers to, and DATABASE_URL names the database.
fn main() {
  system.private_file_modes()  // so that this machine's other users can't read what it saves
  host = settings.host("HOST") else "127.0.0.1"
  port = settings.port("PORT") else 8080
  admin_token = Keys.get("ADMIN_TOKEN") else fail config.invalid("ADMIN_TOKEN", "it isn't set")
  if not keys.has_min_size(admin_token, 16) {
    fail config.invalid("ADMIN_TOKEN", "it's under 16 bytes, so it could be guessed")
  }

  http_config = http.Config { max_body: 65_536, staff_role: Int(Role.admin) }

  // Check the settings first, since a migration can't be undone.
  http_config.validate(host)

  // An upload would conflict with any other if they were serializable, so writers take turns
  // instead, by a lock in access.stet.
  var opened = db.open_from_settings(db.all_read_committed())
  opened.migrate<database.Migrations>()

  // Up to four cores serve requests. They share what's created above, the database's connections
  // and the turns for reports.
  with turns.Turns = turns.new_turns() {
    cores.each(config.core_count(port), _ => {
      with Db = opened {
        http.serve(
          host,
          port,
          http_config,
          request => access.sign_in(request, admin_token),
          http.json_errors,
          add_routes,
        )
      }
    })
  }
}
