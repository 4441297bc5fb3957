// A site that publishes a town's penalty schedules, and prices violations by them. Any number of
// copies can share the database. NOTES.md lists the rules that must always hold.

import cores
import settings
import system
import server/config
import server/db { Db }
import server/http
import server/members
import server/members_sql
import server/session
import server/session_sql
import ./accounts
import ./clerks
import ./database
import ./layout
import ./ordinance_forms
import ./ordinances
import ./public_pages
import ./record_pages
import ./schedule_forms

// Apart from the library's own, every write is a clerk's, and keeps the rules in ordinances.stet.
claim never uses Db.write except [ordinances.update]

// So the schedules change only by `add_entry`, which is proved to add one entry to the record.
claim never uses ordinances.update except [ordinances.add, ordinances.rename, ordinances.add_entry]

fn add_routes(edit router: http.Router<Text>) {
  // A visitor can sign in, and do nothing else that saves. So nobody can sign themselves up.
  claim before http.Router.adds(_, route, _) {
    not route.writes or route.entry is :credential | :staff or route.text == "POST /sign-in"
  }

  router.ignore_idempotency_keys()  // Forms don't send them, and unique keys refuse a repeat.
  public_pages.add_routes(edit router)
  record_pages.add_routes(edit router)
  ordinance_forms.add_routes(edit router)
  schedule_forms.add_routes(edit router)
  accounts.add_routes(edit router)
  clerks.add_routes(edit router)
  router.health("/healthz", () => true)
}

// HOSTS lists the names that the server answers to, and DATABASE_URL names the database.
// ADMIN_NAME and ADMIN_PASSWORD make an admin's account, the first time that the name is seen.
pub fn main() {
  // A new clerk has role 0, so the routes for staff are the admins' alone.
  claim before http.serve(config: served) { served.staff_role > 0 }

  system.private_file_modes()
  host = settings.host("HOST") else "127.0.0.1"
  port = settings.port("PORT") else 8080
  http_config = http.Config { max_body: 65_536, staff_role: accounts.admin_role }

  // Check the settings first, since a migration can't be undone.
  http_config.validate(host)

  var opened = db.open_from_settings(db.all_serializable())
  opened.migrate<database.Migrations>()
  with Db = opened {
    members.add_admin_from_env_with(
      "ADMIN_NAME",
      "ADMIN_PASSWORD",
      database.accounts,
      accounts.admin_role,
      (tx, admin) => clerks.check_name_is_free(edit tx, admin.name, admin.id),
    )
  }

  cores.each(config.core_count(port), _ => {
    with Db = opened, session.Sessions = session_sql.in_db() {
      http.serve(
        host,
        port,
        http_config,
        request => members_sql.identify_caller(request, database.accounts),
        layout.error_page,
        add_routes,
      )
    }
  })
}
