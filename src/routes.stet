// The server's routes.
import server/backend
import server/http
import ./absences
import ./account
import ./account_mail
import ./guests
import ./hosting
import ./matches
import ./picnics
import ./people
import ./reset
import ./results
import ./state { database }
import ./talk
import ./turns

pub fn config() -> http.Config {
  http.Config {
    logged_params: ["id"],  // The log shows each mutation's id, so it mustn't be a secret.
  }
}

// A file's add_routes serves its queries and mutations.
pub fn add(edit router: backend.Router) {
  absences.add_routes(edit router)
  account.add_routes(edit router)
  guests.add_routes(edit router)
  hosting.add_routes(edit router)
  matches.add_routes(edit router)
  picnics.add_routes(edit router)
  people.add_routes(edit router)
  reset.add_routes(edit router)
  results.add_routes(edit router)
  talk.add_routes(edit router)
  turns.add_routes(edit router)
  backend.add_sign_out(edit router, database)
  router.background(() => state.play_computer_turns())
  router.background(() => account_mail.send_codes(database))
  router.background(() => account_mail.send_links(database))
}

// Says who sent each request.
pub fn identify(request: backend.Credentials) -> backend.Identity {
  backend.identify(request, database.members())
}
