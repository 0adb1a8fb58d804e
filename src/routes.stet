// The server's routes.
import server/backend
import server/http
import server/verbs { Verbs }
import ./account
import ./account_mail
import ./bids
import ./catalog
import ./closing
import ./download
import ./drafts
import ./letters
import ./maximums
import ./people
import ./photos
import ./questions
import ./reset
import ./sales
import ./state { database }
import ./strikes

// To keep one user from filling the server, add `calls_per_tenant` (`stet doc OVERLOAD`).
pub fn config() -> http.Config {
  http.Config {
    logged_params: ["id"],  // The log shows each mutation's id, so it mustn't be a secret.
  }
}

// A file's add_routes serves its queries and mutations.
pub fn add(edit router: backend.Router) {
  account.add_routes(edit router)
  bids.add_routes(edit router)
  catalog.add_routes(edit router)
  closing.add_routes(edit router)
  drafts.add_routes(edit router)
  maximums.add_routes(edit router)
  people.add_routes(edit router)
  photos.add_routes(edit router)
  questions.add_routes(edit router)
  reset.add_routes(edit router)
  sales.add_routes(edit router)
  strikes.add_routes(edit router)
  router.stream("GET /photos/:cell_id/:photo_id", photos.send)
  router.stream("GET /sales/:sale_id/bids.csv", download.send)
  backend.add_sign_out(edit router, database)
  router.background(() => account_mail.send_codes(database))
  router.background(() => account_mail.send_links(database))
  router.background(() => letters.send_queued())
}

// Says who sent each request.
pub fn identify(request: backend.Credentials) -> backend.Identity {
  backend.identify(request, database.members())
}
