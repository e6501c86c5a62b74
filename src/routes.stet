// The server's routes.
import server/backend
import server/http
import ./account
import ./account_mail
import ./board
import ./calendar
import ./check_ins
import ./circle_mail
import ./circles
import ./covers
import ./evenings
import ./invitations
import ./nudge_mail
import ./nudges
import ./offers
import ./pause_mail
import ./pauses
import ./people
import ./rescue_mail
import ./reset
import ./roster
import ./state { database }

// To keep one user from filling the server, add `calls_per_tenant` (`stet doc OVERLOAD`).
pub fn config() -> http.Config {
  http.Config {
    logged_params: ["id", "circle_id"],  // The log shows these, so they mustn't be secrets.
  }
}

// A file's add_routes serves its queries and mutations.
pub fn add(edit router: backend.Router) {
  account.add_routes(edit router)
  board.add_routes(edit router)
  calendar.add_routes(edit router)
  check_ins.add_routes(edit router)
  circles.add_routes(edit router)
  covers.add_routes(edit router)
  invitations.add_routes(edit router)
  nudges.add_routes(edit router)
  offers.add_routes(edit router)
  pauses.add_routes(edit router)
  people.add_routes(edit router)
  reset.add_routes(edit router)
  roster.add_routes(edit router)
  backend.add_sign_out(edit router, database)
  router.background(() => account_mail.send_codes(database))
  router.background(() => account_mail.send_links(database))
  circle_mail.add_senders(edit router)
  router.background(() => evenings.look_when_due())
}

// Says who sent each request.
pub fn identify(request: backend.Credentials) -> backend.Identity {
  backend.identify(request, database.members())
}
