// The server's routes.
import server/backend
import server/http
import ./account
import ./account_mail
import ./archive
import ./challenges
import ./endings
import ./games
import ./leave
import ./notice_queue
import ./notices
import ./outages
import ./people
import ./reminders
import ./replies
import ./reset
import ./rulebooks
import ./state { database }
import ./turns

// To keep one user from filling the server, add `calls_per_tenant` (`stet doc OVERLOAD`).
pub fn config() -> http.Config {
  http.Config {
    logged_params: ["id"],  // The log shows each mutation's id, so it mustn't be a secret.
  }
}

// A file's add_routes serves its queries and mutations.
pub fn add(edit router: backend.Router) {
  account.add_routes(edit router)
  archive.add_routes(edit router)
  challenges.add_routes(edit router)
  endings.add_routes(edit router)
  games.add_routes(edit router)
  leave.add_routes(edit router)
  notices.add_routes(edit router)
  people.add_routes(edit router)
  replies.add_routes(edit router)
  reset.add_routes(edit router)
  rulebooks.add_routes(edit router)
  turns.add_routes(edit router)
  backend.add_sign_out(edit router, database)
  router.background(() => account_mail.send_codes(database))
  router.background(() => account_mail.send_links(database))
  router.background(() => notice_queue.send_all())
  router.background(() => outages.keep_pulse())
  router.background(() => reminders.queue_all())
  router.background(() => reminders.send_all())
}

// Says who sent each request.
pub fn identify(request: backend.Credentials) -> backend.Identity {
  backend.identify(request, database.members())
}
