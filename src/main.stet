// Starts the server, which embeds the built page. Its settings are HOST, PORT, HOSTS, DATA,
// STET_BEHIND_PROXY, ADMIN_EMAIL, ADMIN_PASSWORD and those in mail_settings.stet.

import cores
import settings
import system
import server/backend
import server/built_page
import server/compression
import server/config
import server/earlier_pages
import server/http
import server/private_rows
import server/rules
import server/saved_state
import ./access
import ./circle_mail
import ./evenings
import ./people
import ./privacy  // so that it's proved
import ./rescue_mail
import ./routes
import ./state { database }

// What people write in a circle can only be read through a Viewer, which only a member gets.
claim never uses private_rows.read_as except [access.member, access.addressee]

// No route can get a Viewer for anyone but its caller.
claim never uses access.addressee except [circle_mail.add_senders]

fn main() {
  system.private_file_modes()  // so that this machine's other users can't read what it saves
  host = settings.host("HOST") else "127.0.0.1"
  port = settings.port("PORT") else 8080
  routes.config().validate(host)  // so that a bad setting stops it before it upgrades the data
  var page = built_page.load()
  with saved_state.Store = database.open(state.store_options) {
    // After a deploy, a returning visitor then downloads only what has changed in the scripts.
    earlier_pages.remember(edit page, database.upload_folder().path)
    people.add_first_admin()
    repair_older_data()

    // Up to four cores serve requests. They share what's provided above, and each has its own
    // copy of anything that's created inside this call (stet doc SERVICE.cores).
    cores.each(config.core_count(port), _ => {
      http.serve(
        host,
        port,
        routes.config(),
        routes.identify,
        backend.error_response,
        store: database.upkeep(),
        router => {
          routes.add(edit router)

          router.public_page("GET /*", page)
          router.health("/healthz", () => true)
        },
        order: compression.Gzipped(),
      )
    })
  }
}

// Two one-off repairs of what earlier releases saved. Nothing records that they've been made, so
// they run at every start, which does no harm. They can go once every store, and every backup that
// might be restored, has been through a start with them.
fn repair_older_data() {
  database.change(rules.no_caller(), (db, tx) => evenings.include_older_circles(edit db, tx.now))
  database.change(rules.no_caller(), (_, tx) => rescue_mail.retry_older_letters(edit tx))
}
