// The server's routes.
import server/backend
import server/http
import ./account
import ./account_mail
import ./books
import ./collecting
import ./forecast
import ./laps
import ./payments
import ./people
import ./pledges
import ./reports
import ./reset
import ./school_code
import ./sponsors
import ./state { database }
import ./treasury
import ./walkathon
import ./walkers

// To keep one user from filling the server, add `calls_per_tenant` (`stet doc OVERLOAD`).
pub fn config() -> http.Config {
  http.Config {
    logged_params: ["id"],  // The log shows each mutation's id, so it mustn't be a secret.
  }
}

// A file's add_routes serves its queries and mutations.
pub fn add(edit router: backend.Router) {
  account.add_routes(edit router)
  books.add_routes(edit router)
  collecting.add_routes(edit router)
  forecast.add_routes(edit router)
  laps.add_routes(edit router)
  payments.add_routes(edit router)
  people.add_routes(edit router)
  pledges.add_routes(edit router)
  reports.add_routes(edit router)
  reset.add_routes(edit router)
  school_code.add_routes(edit router)
  sponsors.add_routes(edit router)
  treasury.add_routes(edit router)
  walkathon.add_routes(edit router)
  walkers.add_routes(edit router)
  backend.add_sign_out(edit router, database)
  router.background(() => account_mail.send_codes(database))
  router.background(() => account_mail.send_links(database))
}

// Says who sent each request.
pub fn identify(request: backend.Credentials) -> backend.Identity {
  backend.identify(request, database.members())
}
