// The server's routes.
import server/backend
import server/http
import ./account
import ./account_mail
import ./answers
import ./deck_mail
import ./decks
import ./history
import ./instruments
import ./messages
import ./overview
import ./people
import ./proposals
import ./reset
import ./sheets
import ./state { database }

// This sets no limit on one person's calls, since everyone here has been invited.
pub fn config() -> http.Config {
  http.Config {
    logged_params: ["id"],  // The log shows each mutation's id, so it mustn't be a secret.
  }
}

// A file's add_routes serves its queries and mutations.
pub fn add(edit router: backend.Router) {
  account.add_routes(edit router)
  answers.add_routes(edit router)
  decks.add_routes(edit router)
  history.add_routes(edit router)
  instruments.add_routes(edit router)
  messages.add_routes(edit router)
  overview.add_routes(edit router)
  people.add_routes(edit router)
  proposals.add_routes(edit router)
  reset.add_routes(edit router)
  sheets.add_routes(edit router)
  backend.add_sign_out(edit router, database)
  router.background(() => account_mail.send_links(database))
  router.background(() => deck_mail.send_deck_mails())
  router.background(() => deck_mail.send_withdrawal_mails())
}

// Says who sent each request.
pub fn identify(request: backend.Credentials) -> backend.Identity {
  backend.identify(request, database.members())
}
