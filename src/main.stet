// A map editing service that catches edits which would trap drivers or cut off an address. Any
// number of copies can share the database.

import cores
import error
import json
import keys
import settings
import system
import server/config
import server/db { Db, Tx }
import server/http
import server/slots
import ./access { Role }
import ./accounts
import ./batches
import ./database
import ./live_map
import ./releases
import ./reports
import ./save_queue { SaveQueue, Saves }

// No other route changes the map, so the claims on `release` cover every change to it.
claim never uses live_map.apply except [releases.release]

// For the routes that may handle a whole map, a whole batch or a whole report.
const large_work = http.Options { time_limit: 5m, cpu: 10s, memory: 2 << 30 }

fn add_routes(edit router: http.Router<Text>) {
  accounts.add_routes(edit router)
  live_map.add_routes(edit router)
  router.with(large_work, group => {
    batches.add_routes(edit group)
    releases.add_routes(edit group)
    reports.add_routes(edit group)
  })

  router.health("/healthz", () => true)
}

// An error's sentence has values, such as the id of the road at fault, which become fields.
// Those are all text, so any other field is attached as JSON.
fn respond_to_error(request: http.Request, e: error.Error) -> http.Response {
  (sentence, values) = e.sentence() else return http.json_errors(request, e)
  var body = json.object().put("error", sentence)
  for (name, value) in values { body = body.put(name, value) }
  for (name, value) in e.attachments() { body = body.raw(name, value.utf8_lossy()) }
  http.json(e.status, body.finish())
}

// HOSTS lists the names that the server answers to, and DATABASE_URL names the database.
fn main() {
  system.private_file_modes()  // so that this machine's other users can't read what it saves
  host = settings.host("HOST") else "127.0.0.1"
  port = settings.port("PORT") else 8080
  admin_token = Keys.get("ADMIN_TOKEN") else fail config.invalid("ADMIN_TOKEN", "it isn't set")
  if not keys.has_min_size(admin_token, 16) {
    fail config.invalid("ADMIN_TOKEN", "it's under 16 bytes, so it could be guessed")
  }

  http_config = http.Config { max_body: 65_536, staff_role: Int(Role.admin) }

  // Check the settings first, since a migration can't be undone.
  http_config.validate(host)

  // Transactions behave as if they ran one at a time, across all copies of the server. So what a
  // handler has checked is still true when it commits.
  var opened = db.open_from_settings(db.all_serializable())

  // A write that keeps losing to others gets to run alone, but only if it takes less than this.
  // Saving the largest report, or releasing the largest batch, takes seconds.
  opened.max_write_pause = 1m
  opened.migrate<database.Migrations>()

  // Up to four cores serve requests. They share what's created above, and the database's
  // connections. Each has its own copy of anything that's created inside this call.
  with slots.Slots = slots.SlotTable.new(), SaveQueue = Saves() {
    cores.each(config.core_count(port), _ => {
      with Db = opened {
        http.serve(
          host,
          port,
          http_config,
          request => access.sign_in(request, admin_token),
          respond_to_error,
          add_routes,
        )
      }
    })
  }
}
