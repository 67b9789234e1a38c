// The server's routes.
import server/backend
import server/http
import server/verbs { Verbs }
import ./account
import ./account_mail
import ./activity
import ./board
import ./contacts
import ./endings
import ./listings
import ./markdowns
import ./moderation
import ./news
import ./offers
import ./people
import ./photos
import ./reports
import ./reset
import ./selling
import ./state { database }

pub fn config() -> http.Config {
  http.Config {
    logged_params: ["id"],  // The log shows each mutation's id, so it mustn't be a secret.
  }
}

// A file's add_routes serves its queries and mutations.
pub fn add(edit router: backend.Router) {
  account.add_routes(edit router)
  activity.add_routes(edit router)
  board.add_routes(edit router)
  contacts.add_routes(edit router)
  endings.add_routes(edit router)
  listings.add_routes(edit router)
  markdowns.add_routes(edit router)
  moderation.add_routes(edit router)
  offers.add_routes(edit router)
  people.add_routes(edit router)
  photos.add_routes(edit router)
  reports.add_routes(edit router)
  reset.add_routes(edit router)
  selling.add_routes(edit router)
  router.stream("GET /photos/:id/:photo_id", photos.send)
  backend.add_sign_out(edit router, database)
  router.background(() => account_mail.send_codes(database))
  router.background(() => account_mail.send_links(database))
  router.background(() => news.send_all())
}

// Says who sent each request.
pub fn identify(request: backend.Credentials) -> backend.Identity {
  backend.identify(request, database.members())
}
