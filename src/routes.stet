// The server's routes.
import server/backend
import server/http
import ./account
import ./account_mail
import ./crossings
import ./faults
import ./handovers
import ./lists
import ./notices
import ./people
import ./repairs
import ./reports
import ./reset
import ./roster
import ./setup
import ./state { database }

pub fn config() -> http.Config {
  http.Config {
    logged_params: ["id"],  // The log shows each mutation's id, so it mustn't be a secret.
  }
}

// A file's add_routes serves its queries and mutations.
pub fn add(edit router: backend.Router) {
  account.add_routes(edit router)
  crossings.add_routes(edit router)
  faults.add_routes(edit router)
  handovers.add_routes(edit router)
  lists.add_routes(edit router)
  notices.add_routes(edit router)
  people.add_routes(edit router)
  repairs.add_routes(edit router)
  reports.add_routes(edit router)
  reset.add_routes(edit router)
  roster.add_routes(edit router)
  setup.add_routes(edit router)
  backend.add_sign_out(edit router, database)
  router.background(() => account_mail.send_codes(database))
  router.background(() => account_mail.send_links(database))
}

// Says who sent each request.
pub fn identify(request: backend.Credentials) -> backend.Identity {
  backend.identify(request, database.members())
}
