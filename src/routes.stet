// The server's routes.
import server/backend
import server/http
import ./account
import ./account_mail
import ./decisions
import ./entries
import ./history
import ./item_import
import ./items
import ./movement_log
import ./pastes
import ./people
import ./report
import ./reset
import ./restoring
import ./results
import ./state { database }
import ./stocktakes

pub fn config() -> http.Config {
  http.Config {
    logged_params: ["id"],  // The log shows each mutation's id, so it mustn't be a secret.
  }
}

// The usual 2 MB is too little for 20,000 rows from a till that exports many columns.
const most_paste_bytes = 20_000_000

// A file's add_routes serves its queries and mutations.
pub fn add(edit router: backend.Router) {
  account.add_routes(edit router)
  decisions.add_routes(edit router)
  entries.add_routes(edit router)
  history.add_routes(edit router)
  item_import.add_routes(edit router)
  items.add_routes(edit router)
  movement_log.add_routes(edit router)
  router.with(http.Options { max_body: most_paste_bytes }, group => pastes.add_routes(edit group))
  people.add_routes(edit router)
  report.add_routes(edit router)
  reset.add_routes(edit router)
  restoring.add_routes(edit router)
  results.add_routes(edit router)
  stocktakes.add_routes(edit router)
  backend.add_sign_out(edit router, database)
  router.background(() => account_mail.send_links(database))
}

// Says who sent each request.
pub fn identify(request: backend.Credentials) -> backend.Identity {
  backend.identify(request, database.members())
}
