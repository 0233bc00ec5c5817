// The server's routes.
import server/backend
import server/http
import ./account
import ./account_mail
import ./bills
import ./bookings
import ./checks
import ./clutches
import ./failures
import ./incubators
import ./namesakes
import ./outlook
import ./people
import ./requests
import ./reset
import ./setting
import ./state { database }
import ./terms

// To keep one user from filling the server, add `calls_per_tenant` (`stet doc OVERLOAD`).
pub fn config() -> http.Config {
  http.Config {
    logged_params: ["id"],  // The log shows each mutation's id, so it mustn't be a secret.
  }
}

// A file's add_routes serves its queries and mutations.
pub fn add(edit router: backend.Router) {
  account.add_routes(edit router)
  bills.add_routes(edit router)
  bookings.add_routes(edit router)
  checks.add_routes(edit router)
  clutches.add_routes(edit router)
  failures.add_routes(edit router)
  incubators.add_routes(edit router)
  namesakes.add_routes(edit router)
  outlook.add_routes(edit router)
  people.add_routes(edit router)
  requests.add_routes(edit router)
  reset.add_routes(edit router)
  setting.add_routes(edit router)
  terms.add_routes(edit router)
  backend.add_sign_out(edit router, database)
  router.background(() => account_mail.send_codes(database))
  router.background(() => account_mail.send_links(database))
}

// Says who sent each request.
pub fn identify(request: backend.Credentials) -> backend.Identity {
  backend.identify(request, database.members())
}
