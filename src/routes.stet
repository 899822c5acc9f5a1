// The server's routes.
import settings
import server/backend
import server/http
import ./account
import ./account_mail
import ./workshops
import ./bar_views
import ./bars
import ./contest_views
import ./contests
import ./departures
import ./membership
import ./people
import ./reset
import ./server_turns
import ./standings
import ./state { database }

pub fn config() -> http.Config {
  http.Config {
    logged_params: ["id"],  // The log shows each mutation's id, so it mustn't be a secret.

    // No call needs more, and other writes wait while a mutation reads its arguments.
    max_body: 65_536,

    // So that one account can't keep the server busy, or work through the invitation codes.
    calls_per_tenant_per_second: settings.int("CALLS_PER_SECOND", 1, 1_000_000) else 50,
  }
}

// A file's add_routes serves its queries and mutations.
pub fn add(edit router: backend.Router) {
  account.add_routes(edit router)
  bar_views.add_routes(edit router)
  bars.add_routes(edit router)
  contest_views.add_routes(edit router)
  contests.add_routes(edit router)
  departures.add_routes(edit router)
  membership.add_routes(edit router)
  people.add_routes(edit router)
  reset.add_routes(edit router)
  standings.add_routes(edit router)
  workshops.add_routes(edit router)
  backend.add_sign_out(edit router, database)
  server_turns.start(edit router)
  router.background(() => account_mail.send_codes(database))
  router.background(() => account_mail.send_links(database))
}

// Says who sent each request.
pub fn identify(request: backend.Credentials) -> backend.Identity {
  backend.identify(request, database.members())
}
