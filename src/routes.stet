// The server's routes.
import server/backend
import server/http
import ./account
import ./account_mail
import ./board
import ./bookkeeping
import ./business_mail
import ./businesses
import ./decisions
import ./desk
import ./events
import ./merging
import ./money
import ./offers
import ./people
import ./profile
import ./report
import ./reset
import ./state { database }
import ./trades

pub fn config() -> http.Config {
  http.Config {
    logged_params: ["id"],  // The log shows each mutation's id, so it mustn't be a secret.
  }
}

// A file's add_routes serves its queries and mutations.
pub fn add(edit router: backend.Router) {
  account.add_routes(edit router)
  board.add_routes(edit router)
  bookkeeping.add_routes(edit router)
  businesses.add_routes(edit router)
  decisions.add_routes(edit router)
  desk.add_routes(edit router)
  events.add_routes(edit router)
  merging.add_routes(edit router)
  money.add_routes(edit router)
  offers.add_routes(edit router)
  people.add_routes(edit router)
  profile.add_routes(edit router)
  report.add_routes(edit router)
  reset.add_routes(edit router)
  trades.add_routes(edit router)
  backend.add_sign_out(edit router, database)
  router.background(() => account_mail.send_codes(database))
  router.background(() => account_mail.send_links(database))
  router.background(() => business_mail.send_queued())
}

// Says who sent each request.
pub fn identify(request: backend.Credentials) -> backend.Identity {
  backend.identify(request, database.members())
}
