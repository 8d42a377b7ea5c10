// The server's routes.
import server/backend
import server/http
import ./account
import ./account_mail
import ./answers
import ./call_list
import ./clients
import ./contacts
import ./history
import ./importing
import ./models
import ./people
import ./reset
import ./space
import ./state { database }
import ./undo
import ./workshop

// To keep one user from filling the server, add `calls_per_tenant` (`stet doc OVERLOAD`).
pub fn config() -> http.Config {
  http.Config {
    logged_params: ["id"],  // The log shows each mutation's id, so it mustn't be a secret.
  }
}

// A file's add_routes serves its queries and mutations.
pub fn add(edit router: backend.Router) {
  account.add_routes(edit router)
  answers.add_routes(edit router)
  call_list.add_routes(edit router)
  clients.add_routes(edit router)
  contacts.add_routes(edit router)
  history.add_routes(edit router)
  importing.add_routes(edit router)
  models.add_routes(edit router)
  people.add_routes(edit router)
  reset.add_routes(edit router)
  space.add_routes(edit router)
  undo.add_routes(edit router)
  workshop.add_routes(edit router)
  backend.add_sign_out(edit router, database)
  router.background(() => account_mail.send_links(database))
}

// Says who sent each request.
pub fn identify(request: backend.Credentials) -> backend.Identity {
  backend.identify(request, database.members())
}
