// The server's routes.
import server/backend
import server/http
import ./account
import ./account_mail
import ./answers
import ./board
import ./businesses
import ./counters
import ./inbox
import ./listings
import ./offer_mail
import ./offers
import ./people
import ./picks
import ./reset
import ./state { database }

// To keep one user from filling the server, add `calls_per_tenant` (`stet doc OVERLOAD`).
pub fn config() -> http.Config {
  http.Config {
    logged_params: ["id"],  // The log shows each mutation's id, so it mustn't be a secret.
  }
}

// A file's add_routes serves its queries and mutations.
pub fn add(edit router: backend.Router) {
  account.add_routes(edit router)
  answers.add_routes(edit router)
  board.add_routes(edit router)
  businesses.add_routes(edit router)
  counters.add_routes(edit router)
  inbox.add_routes(edit router)
  listings.add_routes(edit router)
  offers.add_routes(edit router)
  people.add_routes(edit router)
  picks.add_routes(edit router)
  reset.add_routes(edit router)
  backend.add_sign_out(edit router, database)
  router.background(() => account_mail.send_codes(database))
  router.background(() => account_mail.send_links(database))
  router.background(() => offer_mail.send_notices())
}

// Says who sent each request.
pub fn identify(request: backend.Credentials) -> backend.Identity {
  backend.identify(request, database.members())
}
