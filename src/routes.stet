// The server's routes.
import server/backend
import server/http
import ./account
import ./account_mail
import ./checks
import ./overview
import ./people
import ./prints
import ./reports
import ./reset
import ./reviews
import ./shifts
import ./state { database }
import ./surveys
import ./trackways

// To keep one user from filling the server, add `calls_per_tenant` (`stet doc OVERLOAD`).
pub fn config() -> http.Config {
  http.Config {
    logged_params: ["id"],  // The log shows each mutation's id, so it mustn't be a secret.
  }
}

// A file's add_routes serves its queries and mutations.
pub fn add(edit router: backend.Router) {
  account.add_routes(edit router)
  checks.add_routes(edit router)
  overview.add_routes(edit router)
  people.add_routes(edit router)

  // A confirmation sends back every report of 100 groups, with its note, and a shift those of a
  // day.
  router.with(http.Options { max_body: 16_000_000 }, group => {
    prints.add_routes(edit group)
    shifts.add_routes(edit group)
  })

  reports.add_routes(edit router)
  reset.add_routes(edit router)
  reviews.add_routes(edit router)
  surveys.add_routes(edit router)
  trackways.add_routes(edit router)
  backend.add_sign_out(edit router, database)
  router.background(() => account_mail.send_links(database))
}

// Says who sent each request.
pub fn identify(request: backend.Credentials) -> backend.Identity {
  backend.identify(request, database.members())
}
