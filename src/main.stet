// Starts the server, which embeds the built page. Its settings are HOST, PORT, HOSTS, DATA,
// STET_BEHIND_PROXY, TZ, ADMIN_EMAIL, ADMIN_PASSWORD and those in mail_settings.stet.

import cores
import settings
import system
import server/backend
import server/built_page
import server/compression
import server/config
import server/earlier_pages
import server/http
import server/members
import server/private_rows
import server/saved_state
import ./access
import ./business_mail
import ./decisions
import ./events
import ./people
import ./privacy  // so that its claims are proved
import ./routes
import ./sponsors
import ./state { database }
import ./trades

// These are the only ways to a saved amount. The mail only looks at whether there is one, and the
// rules only allow a change or refuse it.
claim never uses private_rows.read_as except [
  access.own_terms,
  access.own_books,
  access.open_as_fundraiser,
  business_mail.has_ordinary_amount,
  state.State.rules,
  state.State.invariants,
]

// These two claim that they only accept what the fundraiser was shown.
claim never uses sponsors.add except [decisions.accept, decisions.accept_all_ordinary]

// The first claims never to promote a business, and the second never to promote anyone.
claim never uses members.set_role except [people.give_role, people.demote]

fn main() {
  system.private_file_modes()  // so that this machine's other users can't read what it saves
  host = settings.host("HOST") else "127.0.0.1"
  port = settings.port("PORT") else 8080
  routes.config().validate(host)  // so that a bad setting stops it before it upgrades the data
  zone = backend.server_zone()
  var page = built_page.load()
  with saved_state.Store = database.open(state.store_options) {
    // After a deploy, a returning visitor then downloads only what has changed in the scripts.
    earlier_pages.remember(edit page, database.upload_folder().path)
    people.demote_businesses()
    people.add_first_admin()
    trades.add_common_trades()
    events.follow_zone(zone)

    // Up to four cores serve requests. They share what's provided above, and each has its own
    // copy of anything that's created inside this call (stet doc SERVICE.cores).
    cores.each(config.core_count(port), _ => {
      http.serve(
        host,
        port,
        routes.config(),
        routes.identify,
        backend.error_response,
        store: database.upkeep(),
        router => {
          routes.add(edit router)

          router.public_page("GET /*", page)
          router.health("/healthz", () => true)
        },
        order: compression.Gzipped(),
      )
    })
  }
}
