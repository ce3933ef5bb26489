// The server's routes.
import server/backend
import server/http
import server/members
import ./account
import ./account_mail
import ./entries
import ./job_types
import ./notices
import ./people
import ./publishing
import ./reset
import ./results
import ./rounds
import ./state { database }

pub fn config() -> http.Config {
  http.Config {
    logged_params: ["id"],  // The log shows each mutation's id, so it mustn't be a secret.
  }
}

// A file's add_routes serves its queries and mutations.
pub fn add(edit router: backend.Router) {
  account.add_routes(edit router)
  entries.add_routes(edit router)
  job_types.add_routes(edit router)
  people.add_routes(edit router)
  reset.add_routes(edit router)
  results.add_routes(edit router)
  rounds.add_routes(edit router)
  backend.add_sign_out(edit router, database)
  router.background(() => publishing.publish_when_due())
  router.background(() => notices.send_queued())
  router.background(() => account_mail.send_codes(database))
  router.background(() => account_mail.send_links(database))

  // This deletes the replies that were kept for a removed person's retries, which can hold their
  // pay. `people.remove` has already dealt with their rows.
  members.on_removed(edit router, database, (_, _, _) => {})
}

// Says who sent each request.
pub fn identify(request: backend.Credentials) -> backend.Identity {
  backend.identify(request, database.members())
}
