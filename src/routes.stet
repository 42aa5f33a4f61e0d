// The server's routes.
import server/backend
import server/http
import ./account
import ./account_mail
import ./assignments
import ./calendar
import ./groups
import ./people
import ./requests
import ./reset
import ./state { database }
import ./subjects
import ./terms

// To keep one user from filling the server, add `calls_per_tenant` (`stet doc OVERLOAD`).
pub fn config() -> http.Config {
  http.Config {
    logged_params: ["id"],  // The log shows each mutation's id, so it mustn't be a secret.
  }
}

// A file's add_routes serves its queries and mutations.
pub fn add(edit router: backend.Router) {
  account.add_routes(edit router)
  assignments.add_routes(edit router)
  calendar.add_routes(edit router)
  groups.add_routes(edit router)
  people.add_routes(edit router)

  // An answer sends back each overloaded night, which for 600 groups and a whole year takes 8 MB.
  router.with(http.Options { max_body: 8 << 20 }, roomy => requests.add_routes(edit roomy))
  reset.add_routes(edit router)
  subjects.add_routes(edit router)
  terms.add_routes(edit router)
  backend.add_sign_out(edit router, database)
  router.background(() => account_mail.send_links(database))
}

// Says who sent each request.
pub fn identify(request: backend.Credentials) -> backend.Identity {
  backend.identify(request, database.members())
}
