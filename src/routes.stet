// The server's routes.
import server/backend
import server/http
import ./account
import ./account_mail
import ./board
import ./hospitals
import ./loads
import ./my_loads
import ./order
import ./people
import ./reset
import ./sample
import ./state { database }
import ./suggested_order
import ./suggested_swap
import ./time_zone
import ./undo
import ./washer
import ./what_if

// To keep one user from filling the server, add `calls_per_tenant` (`stet doc OVERLOAD`).
pub fn config() -> http.Config {
  http.Config {
    logged_params: ["id"],  // The log shows each mutation's id, so it mustn't be a secret.
  }
}

// A file's add_routes serves its queries and mutations.
pub fn add(edit router: backend.Router) {
  account.add_routes(edit router)
  board.add_routes(edit router)
  hospitals.add_routes(edit router)
  loads.add_routes(edit router)
  my_loads.add_routes(edit router)
  order.add_routes(edit router)
  people.add_routes(edit router)
  reset.add_routes(edit router)
  sample.add_routes(edit router)
  suggested_order.add_routes(edit router)
  suggested_swap.add_routes(edit router)
  time_zone.add_routes(edit router)
  undo.add_routes(edit router)
  washer.add_routes(edit router)
  what_if.add_routes(edit router)
  backend.add_sign_out(edit router, database)
  router.background(() => account_mail.send_codes(database))
  router.background(() => account_mail.send_links(database))
}

// Says who sent each request.
pub fn identify(request: backend.Credentials) -> backend.Identity {
  backend.identify(request, database.members())
}
