// The server's routes.
import server/backend
import server/http
import ./account
import ./account_mail
import ./finding
import ./history
import ./lookup
import ./people
import ./places
import ./proofreading
import ./proposal_lists
import ./proposals
import ./reset
import ./standard
import ./state { database }
import ./tables
import ./words

pub fn config() -> http.Config {
  http.Config {
    logged_params: ["id"],  // The log shows each mutation's id, so it mustn't be a secret.
  }
}

// A file's add_routes serves its queries and mutations.
pub fn add(edit router: backend.Router) {
  account.add_routes(edit router)
  finding.add_routes(edit router)
  history.add_routes(edit router)
  lookup.add_routes(edit router)
  people.add_routes(edit router)
  places.add_routes(edit router)
  proofreading.add_routes(edit router)
  proposal_lists.add_routes(edit router)
  proposals.add_routes(edit router)
  reset.add_routes(edit router)
  standard.add_routes(edit router)
  tables.add_routes(edit router)
  words.add_routes(edit router)
  backend.add_sign_out(edit router, database)
  router.background(() => account_mail.send_codes(database))
  router.background(() => account_mail.send_links(database))
}

// Says who sent each request.
pub fn identify(request: backend.Credentials) -> backend.Identity {
  backend.identify(request, database.members())
}
