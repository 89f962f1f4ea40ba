// The server's routes.
import server/backend
import server/http
import ../share/sheet_format
import ./account
import ./account_mail
import ./books
import ./drafts
import ./imports
import ./matching
import ./people
import ./policies
import ./publishing
import ./quotes
import ./renewals
import ./reset
import ./state { database }

// To keep one user from filling the server, add `calls_per_tenant` (`stet doc OVERLOAD`).
pub fn config() -> http.Config {
  http.Config {
    logged_params: ["id"],  // The log shows each mutation's id, so it mustn't be a secret.
  }
}

// JSON may take six bytes for each of a sheet's, and a preview adds each row's verdict.
const max_import_body = 7 * sheet_format.max_bytes

// A file's add_routes serves its queries and mutations.
pub fn add(edit router: backend.Router) {
  account.add_routes(edit router)
  books.add_routes(edit router)
  drafts.add_routes(edit router)
  router.with(http.Options { max_body: max_import_body }, group => imports.add_routes(edit group))
  matching.add_routes(edit router)
  people.add_routes(edit router)
  policies.add_routes(edit router)
  publishing.add_routes(edit router)
  quotes.add_routes(edit router)
  renewals.add_routes(edit router)
  reset.add_routes(edit router)
  backend.add_sign_out(edit router, database)
  router.background(() => account_mail.send_links(database))
}

// Says who sent each request.
pub fn identify(request: backend.Credentials) -> backend.Identity {
  backend.identify(request, database.members())
}
