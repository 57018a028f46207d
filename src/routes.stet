// The server's routes.
import server/backend
import server/http
import ./account
import ./account_mail
import ./board
import ./crosses
import ./importing
import ./lineage
import ./matchmaking
import ./people
import ./plan
import ./plants
import ./reset
import ./seasons
import ./state { database }
import ./studbook
import ./unused
import ./wild_sites

// To keep one user from filling the server, add `calls_per_tenant` (`stet doc OVERLOAD`).
pub fn config() -> http.Config {
  http.Config {
    logged_params: ["id"],  // The log shows each mutation's id, so it mustn't be a secret.
  }
}

// A file's add_routes serves its queries and mutations.
pub fn add(edit router: backend.Router) {
  account.add_routes(edit router)
  board.add_routes(edit router)
  crosses.add_routes(edit router)
  importing.add_routes(edit router)
  lineage.add_routes(edit router)
  matchmaking.add_routes(edit router)
  people.add_routes(edit router)
  plan.add_routes(edit router)
  plants.add_routes(edit router)
  reset.add_routes(edit router)
  seasons.add_routes(edit router)
  studbook.add_routes(edit router)
  unused.add_routes(edit router)
  wild_sites.add_routes(edit router)
  backend.add_sign_out(edit router, database)
  router.background(() => account_mail.send_codes(database))
  router.background(() => account_mail.send_links(database))
}

// Says who sent each request.
pub fn identify(request: backend.Credentials) -> backend.Identity {
  backend.identify(request, database.members())
}
