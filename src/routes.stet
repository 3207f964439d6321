// The server's routes.
import server/backend
import server/http
import ./account
import ./account_mail
import ./languages
import ./profiles
import ./matches
import ./invitations
import ./partners
import ./meetings
import ./plans
import ./proposals
import ./bookings
import ./usual_time
import ./news_mail
import ./reminders
import ./people
import ./reset
import ./state { database }

// To keep one user from filling the server, add `calls_per_tenant` (`stet doc OVERLOAD`).
pub fn config() -> http.Config {
  http.Config {
    logged_params: ["id"],  // The log shows each mutation's id, so it mustn't be a secret.
  }
}

// A file's add_routes serves its queries and mutations.
pub fn add(edit router: backend.Router) {
  account.add_routes(edit router)
  languages.add_routes(edit router)
  profiles.add_routes(edit router)
  matches.add_routes(edit router)
  invitations.add_routes(edit router)
  partners.add_routes(edit router)
  meetings.add_routes(edit router)
  plans.add_routes(edit router)
  proposals.add_routes(edit router)
  bookings.add_routes(edit router)
  usual_time.add_routes(edit router)
  people.add_routes(edit router)
  reset.add_routes(edit router)
  backend.add_sign_out(edit router, database)
  router.background(() => account_mail.send_codes(database))
  router.background(() => account_mail.send_links(database))
  router.background(() => news_mail.send_queued())
  database.background(edit router, operator => reminders.queue_when_due(operator))
}

// Says who sent each request.
pub fn identify(request: backend.Credentials) -> backend.Identity {
  backend.identify(request, database.members())
}
