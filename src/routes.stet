// The server's routes.
import server/backend
import server/http
import ./account
import ./account_mail
import ./bridges
import ./corrections
import ./history
import ./imports
import ./jobs
import ./looks
import ./merges
import ./people
import ./plans
import ./reset
import ./reviews
import ./state { database }
import ./visits

pub fn config() -> http.Config {
  http.Config {
    logged_params: ["id"],  // The log shows each mutation's id, so it mustn't be a secret.
  }
}

// A file's add_routes serves its queries and mutations.
pub fn add(edit router: backend.Router) {
  account.add_routes(edit router)
  bridges.add_routes(edit router)
  corrections.add_routes(edit router)
  history.add_routes(edit router)
  imports.add_routes(edit router)
  jobs.add_routes(edit router)
  merges.add_routes(edit router)
  people.add_routes(edit router)
  plans.add_routes(edit router)
  reset.add_routes(edit router)
  reviews.add_routes(edit router)
  visits.add_routes(edit router)

  // The largest import has 1,000 notes of 1,000 characters, each of which may take six bytes.
  router.with(http.Options { max_body: 7_000_000 }, group => looks.add_routes(edit group))
  backend.add_sign_out(edit router, database)
  router.background(() => account_mail.send_links(database))
}

// Says who sent each request.
pub fn identify(request: backend.Credentials) -> backend.Identity {
  backend.identify(request, database.members())
}
