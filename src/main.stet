// A barge association's service for waiting time claims. Any number of copies can share the
// database. NOTES.md lists what must always hold.

import cores
import error
import json
import keys
import settings
import system
import server/config
import server/db { Db, Tx }
import server/http
import ./access { Role }
import ./accounts
import ./answers
import ./claims
import ./closing
import ./corrections
import ./database
import ./entries
import ./guarantees
import ./reports
import ./rulings
import ./statements
import ./voyages

fn add_routes(edit router: http.Router<Text>) {
  accounts.add_routes(edit router)
  voyages.add_routes(edit router)
  entries.add_routes(edit router)
  claims.add_routes(edit router)
  reports.add_routes(edit router)

  // These may count a whole voyage's time, which for the largest could pass the usual limit of
  // 250 ms on a slow machine.
  router.with(http.Options { cpu: 2s }, group => {
    answers.add_routes(edit group)
    rulings.add_routes(edit group)
    statements.add_routes(edit group)
    closing.add_routes(edit group)
    corrections.add_routes(edit group)
  })

  router.health("/healthz", () => true)
}

// An error's message is logged, so one that quotes the caller's own text is kept as its sentence.
fn show_error(request: http.Request, e: error.Error) -> http.Response {
  (sentence, values) = e.sentence() else return http.json_errors(request, e)
  var message = sentence
  for (name, value) in values { message = message.replace("\{{name}}", value) }
  http.json(e.status, json.object().text("error", message).text("code", e.client_code()).finish())
}

// HOSTS lists the names that the server answers to, and DATABASE_URL names the database.
fn main() {
  system.private_file_modes()  // so that this machine's other users can't read what it saves
  host = settings.host("HOST") else "127.0.0.1"
  port = settings.port("PORT") else 8080
  admin_token = Keys.get("ADMIN_TOKEN") else fail config.invalid("ADMIN_TOKEN", "it isn't set")
  if not keys.has_min_size(admin_token, 16) {
    fail config.invalid("ADMIN_TOKEN", "it's under 16 bytes, so it could be guessed")
  }

  http_config = http.Config { max_body: 65_536, staff_role: Int(Role.association) }

  // Check the settings first, since a migration can't be undone.
  http_config.validate(host)

  // Transactions behave as if they ran one at a time, across all copies of the server. So what a
  // handler has checked is still true when it commits.
  var opened = db.open_from_settings(db.all_serializable())
  opened.migrate<database.Migrations>()

  // Up to four cores serve requests. They share what's created above, and the database's
  // connections. Each has its own copy of anything that's created inside this call.
  cores.each(config.core_count(port), _ => {
    with Db = opened {
      http.serve(
        host,
        port,
        http_config,
        request => access.sign_in(request, admin_token),
        show_error,
        add_routes,
      )
    }
  })
}
