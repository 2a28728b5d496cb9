// The server's routes.
import server/backend
import server/http
import ./account
import ./account_mail
import ./alerts
import ./bookings
import ./horses
import ./news
import ./paddocks
import ./people
import ./periods
import ./previews
import ./recalls
import ./requests
import ./reset
import ./state { database }
import ./time_zone

// To keep one user from filling the server, add `calls_per_tenant` (`stet doc http.Config`).
pub fn config() -> http.Config {
  http.Config {
    logged_params: ["id"],  // The log shows each mutation's id, so it mustn't be a secret.
  }
}

// A file's add_routes serves its queries and mutations.
pub fn add(edit router: backend.Router) {
  account.add_routes(edit router)
  bookings.add_routes(edit router)
  horses.add_routes(edit router)
  news.add_routes(edit router)
  paddocks.add_routes(edit router)
  people.add_routes(edit router)
  periods.add_routes(edit router)
  previews.add_routes(edit router)
  recalls.add_routes(edit router)
  requests.add_routes(edit router)
  reset.add_routes(edit router)
  time_zone.add_routes(edit router)
  backend.add_sign_out(edit router, database)
  router.background(() => account_mail.send_links(database))
  router.background(() => alerts.deliver_all())
}

// Says who sent each request.
pub fn identify(request: backend.Credentials) -> backend.Identity {
  backend.identify(request, database.members())
}
