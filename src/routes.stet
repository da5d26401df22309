// The server's routes.
import server/backend
import server/http
import ./account
import ./account_mail
import ./catalog
import ./choices
import ./dates_to_check
import ./desk
import ./drops
import ./kinds
import ./notice_mail
import ./notices
import ./orders
import ./papers
import ./people
import ./proposals
import ./regions
import ./replacements
import ./reset
import ./runs
import ./state { database }
import ./stock

pub fn config() -> http.Config {
  http.Config {
    logged_params: ["id"],  // The log shows each mutation's id, so it mustn't be a secret.
  }
}

// A file's add_routes serves its queries and mutations.
pub fn add(edit router: backend.Router) {
  account.add_routes(edit router)
  catalog.add_routes(edit router)
  choices.add_routes(edit router)
  dates_to_check.add_routes(edit router)
  desk.add_routes(edit router)
  drops.add_routes(edit router)
  kinds.add_routes(edit router)
  notices.add_routes(edit router)
  orders.add_routes(edit router)
  papers.add_routes(edit router)
  people.add_routes(edit router)
  proposals.add_routes(edit router)
  regions.add_routes(edit router)
  replacements.add_routes(edit router)
  reset.add_routes(edit router)
  runs.add_routes(edit router)
  stock.add_routes(edit router)
  backend.add_sign_out(edit router, database)
  router.background(() => account_mail.send_links(database))
  router.background(() => notice_mail.send_queued())
}

// Says who sent each request.
pub fn identify(request: backend.Credentials) -> backend.Identity {
  backend.identify(request, database.members())
}
