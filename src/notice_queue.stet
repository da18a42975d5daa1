// A notice is the mail that tells a member of a challenge, of their turn, or of a game's end. One
// that fails is tried again in the usual way for a queue (`stet doc JOBS.retries`).
import json { Json }
import server/backend { Tx }
import server/jobs
import server/mail
import ./account { name_of }
import ./game_mail
import ./mail_settings { Mailer }
import ./state { State, database }

// Two members who are both at the board don't need a mail for every move.
const delay = 5m

// `id` is a challenge's or a game's. What to say is worked out when the mail is due.
data Notice { member_id: Text, id: Text }
Notice is Json { is_saved = true }

data Notices {}

Notices is jobs.Queue {
  name = "notices"
  Value = Notice
}

// This replaces any notice about the same game that the member hasn't been sent yet.
pub inline fn tell(edit tx: Tx, member_id: Str, id: Str) {
  cancel(edit tx, member_id, id)
  Notices {}.add(edit tx, owner(member_id, id), Notice { member_id, id })
}

// For a member who has just acted, and so knows how the game stands.
pub inline fn cancel(edit tx: Tx, member_id: Str, id: Str) {
  Notices {}.remove_for(edit tx, owner(member_id, id))
}

fn owner(member_id: Str, id: Str) -> Text { "{member_id} {id}" }

// Sends the notices until the server stops. account_mail.stet logs what's wrong with the settings.
pub fn send_all() {
  mailer = mail_settings.mailer() catch _ { return }
  Notices {}.run_calls(database, :one_peer, job => send(mailer, job))
}

fn send(mailer: Mailer, job: jobs.Job<Notice>) {
  time_left = job.added_at + delay - Clock.now()
  if time_left > 0s { fail jobs.again_in(time_left) }

  subject = news(database.state(), job.value) else return
  message = game_mail.compose(mailer, job.value.member_id, subject) else return
  with mail.Transport = mailer.relay { jobs.require_sent(mail.try_send("", message)) }
}

// Returns none if there's no longer anything for the member to do or know.
fn news(db: State, notice: Notice) -> Text? {
  if db.challenges.get(notice.id) is some(challenge) {
    return "{name_of(db, challenge.author_id)} challenges you to {db.design_of(challenge.rulebook_id).name}"
  }

  game = try db.games.get(notice.id)
  side = try game.side_of(notice.member_id)
  which = game_mail.game_name(db, game, side)
  if game.outcome is not none { return "Your game of {which} is over" }
  if game.position.turn == side { "It's your move in {which}" } else { none }
}
