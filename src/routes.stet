// The server's routes.
import server/backend
import server/http
import ./account
import ./account_mail
import ./advice
import ./garden_journal
import ./inbox
import ./jobs
import ./journal
import ./notices
import ./outlook
import ./own_settings
import ./people
import ./plans
import ./private_notes
import ./recording
import ./requests
import ./reset
import ./samples
import ./state { database }
import ./trees

// To keep one user from filling the server, add `calls_per_tenant` (`stet doc OVERLOAD`).
pub fn config() -> http.Config {
  http.Config {
    logged_params: ["id"],  // The log shows each mutation's id, so it mustn't be a secret.
  }
}

// A file's add_routes serves its queries and mutations.
pub fn add(edit router: backend.Router) {
  account.add_routes(edit router)
  advice.add_routes(edit router)
  garden_journal.add_routes(edit router)
  inbox.add_routes(edit router)
  jobs.add_routes(edit router)
  journal.add_routes(edit router)
  outlook.add_routes(edit router)
  own_settings.add_routes(edit router)
  people.add_routes(edit router)
  plans.add_routes(edit router)
  private_notes.add_routes(edit router)
  recording.add_routes(edit router)
  requests.add_routes(edit router)
  reset.add_routes(edit router)
  samples.add_routes(edit router)
  trees.add_routes(edit router)
  backend.add_sign_out(edit router, database)
  router.background(() => account_mail.send_links(database))
  router.background(() => notices.send_to_owner())
  router.background(() => notices.send_to_helpers())
}

// Says who sent each request.
pub fn identify(request: backend.Credentials) -> backend.Identity {
  backend.identify(request, database.members())
}
