// Starts the server, which embeds the built page. Its settings are HOST, PORT, HOSTS, DATA,
// STET_BEHIND_PROXY, ADMIN_EMAIL, ADMIN_PASSWORD and those in mail_settings.stet.

import cores
import settings
import system
import server/backend
import server/built_page
import server/compression
import server/config
import server/earlier_pages
import server/http
import server/members
import server/private_rows
import server/saved_state
import ./access
import ./people
import ./publishing
import ./rounds
import ./routes
import ./secrecy  // for its proofs
import ./state { database }

// Nothing else can look inside a saved entry.
claim never uses private_rows.read_as except [access.Member.own_entry, publishing.results_of]
claim never uses private_rows.Private.read_for_index

// Nor can an export work out the bands of a round that's still open, even on a copy of the data.
claim never uses publishing.results_of except [publishing.publish, state.State.rules]
claim never uses publishing.publish except [rounds.close, publishing.publish_when_due]

// No other code can remove an account, short of withdrawing an invitation that was never accepted.
claim never uses members.remove_account except [people.remove, members.withdraw_invitation]

fn main() {
  system.private_file_modes()  // so that this machine's other users can't read what it saves
  host = settings.host("HOST") else "127.0.0.1"
  port = settings.port("PORT") else 8080
  routes.config().validate(host)  // so that a bad setting stops it before it upgrades the data
  var page = built_page.load()
  with saved_state.Store = database.open(state.store_options) {
    // After a deploy, a returning visitor then downloads only what has changed in the scripts.
    earlier_pages.remember(edit page, database.upload_folder().path)
    people.add_first_organizer()
    publishing.make_overdue_rounds_wait()

    // Up to four cores serve requests, and they share the store.
    cores.each(config.core_count(port), _ => {
      http.serve(
        host,
        port,
        routes.config(),
        routes.identify,
        backend.error_response,
        store: database.upkeep(),
        router => {
          routes.add(edit router)

          router.public_page("GET /*", page)
          router.health("/healthz", () => true)
        },
        order: compression.Gzipped(),
      )
    })
  }
}
