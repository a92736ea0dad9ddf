// The server's routes.
import server/backend
import server/http
import ./account
import ./account_mail
import ./children
import ./hearing
import ./just_said
import ./parents
import ./people
import ./practice
import ./records
import ./reset
import ./roll
import ./state { database }
import ./terms
import ./verses
import ./windows

pub fn config() -> http.Config {
  http.Config {
    logged_params: ["id"],  // The log shows each mutation's id, so it mustn't be a secret.
  }
}

// A file's add_routes serves its queries and mutations.
pub fn add(edit router: backend.Router) {
  account.add_routes(edit router)
  children.add_routes(edit router)
  hearing.add_routes(edit router)
  just_said.add_routes(edit router)
  parents.add_routes(edit router)
  people.add_routes(edit router)
  practice.add_routes(edit router)
  records.add_routes(edit router)
  reset.add_routes(edit router)
  roll.add_routes(edit router)
  terms.add_routes(edit router)
  verses.add_routes(edit router)
  windows.add_routes(edit router)
  backend.add_sign_out(edit router, database)
  router.background(() => account_mail.send_codes(database))
  router.background(() => account_mail.send_links(database))
}

// Says who sent each request.
pub fn identify(request: backend.Credentials) -> backend.Identity {
  backend.identify(request, database.members())
}
