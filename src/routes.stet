// The server's routes.
import server/backend
import server/http
import ./account
import ./account_mail
import ./bookings
import ./checkout
import ./cohosts
import ./fault_mail
import ./guest_mail
import ./history
import ./houses
import ./overview
import ./repairs
import ./reset
import ./sending
import ./state { database }
import ./stays
import ./things

pub fn config() -> http.Config {
  http.Config {
    logged_params: ["id"],  // The log shows each mutation's id, so it mustn't be a secret.
  }
}

// A file's add_routes serves its queries and mutations.
pub fn add(edit router: backend.Router) {
  account.add_routes(edit router)
  bookings.add_routes(edit router)
  checkout.add_routes(edit router)
  cohosts.add_routes(edit router)
  history.add_routes(edit router)
  houses.add_routes(edit router)
  overview.add_routes(edit router)
  repairs.add_routes(edit router)
  reset.add_routes(edit router)
  stays.add_routes(edit router)
  things.add_routes(edit router)
  backend.add_sign_out(edit router, database)
  add_mail(edit router)
}

// Each of these runs on only one core.
fn add_mail(edit router: backend.Router) {
  router.background(() => sending.warn_of_settings())
  router.background(() => sending.run(mailer => account_mail.send_codes(database, mailer)))
  router.background(() => sending.run(mailer => account_mail.send_links(database, mailer)))
  router.background(() => sending.run(fault_mail.send_notices))
  router.background(() => guest_mail.watch_stays())
  router.background(() => guest_mail.refill_queue())
  router.background(() => sending.run(guest_mail.send_queued))
}

// Says who sent each request.
pub fn identify(request: backend.Credentials) -> backend.Identity {
  backend.identify(request, database.members())
}
