// The server's routes.
import server/backend
import server/http
import ./account
import ./account_mail
import ./attention
import ./board
import ./children
import ./daily
import ./guardians
import ./notes
import ./notices
import ./people
import ./replies
import ./reset
import ./schedule
import ./school
import ./state { database }

pub fn config() -> http.Config {
  http.Config {
    logged_params: ["id"],  // The log shows each mutation's id, so it mustn't be a secret.
  }
}

// A file's add_routes serves its queries and mutations.
pub fn add(edit router: backend.Router) {
  account.add_routes(edit router)
  attention.add_routes(edit router)
  board.add_routes(edit router)
  children.add_routes(edit router)
  daily.add_routes(edit router)
  guardians.add_routes(edit router)
  notes.add_routes(edit router)
  people.add_routes(edit router)
  replies.add_routes(edit router)
  reset.add_routes(edit router)
  schedule.add_routes(edit router)
  school.add_routes(edit router)
  backend.add_sign_out(edit router, database)
  router.background(() => account_mail.send_links(database))
  router.background(() => notices.send_queued())
}

// Says who sent each request.
pub fn identify(request: backend.Credentials) -> backend.Identity {
  backend.identify(request, database.members())
}
