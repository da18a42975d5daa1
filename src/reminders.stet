// A reminder is the mail that tells a player that their clock has 24 hours left. It's a `Reminder`
// in its table until it's due, and then a `QueuedReminder` until it's been sent.
import error
import json { Json }
import time
import server/backend { Tx }
import server/jobs
import server/mail
import ./clocks
import ./game_mail
import ./mail_settings { Mailer }
import ./rows { Game, Reminder }
import ./state { State, database }

// ## When a reminder is due

const before_deadline = 24h

// For a game in which a turn has just begun, or which has ended.
pub fn reset(edit db: State, id: Str, played: Game, now: Moment) {
  if played.pace is none or played.outcome is not none {
    db.reminders.remove(id)
  } else {
    db.reminders.put(id, Reminder { at: due_at(db, played, now) })
  }
}

// For a member whose clocks have just been stopped or started.
pub fn reschedule(edit db: State, member_id: Str, now: Moment) {
  for (id, played) in db.games.all_with_key(it => it.playing, member_id).to_list() {
    if db.reminders.has(id) {
      db.reminders.put(id, Reminder { at: due_at(db, played, now) })
    }
  }
}

// One that was overdue when leave began waits for the clock to run again.
fn due_at(db: State, played: Game, now: Moment) -> Moment? {
  due = (try clocks.deadline(db, played)) - before_deadline
  ends = db.absences_of(played.player(played.position.turn)).leave_ends(now) else return due
  max(due, ends)
}

pub fn queue_all() {
  jobs.when_due(database, db => db.reminders.times(it => it.due), queue)
}

fn queue(edit db: State, edit tx: Tx, id: Str) {
  played = db.games.get(id) else panic("a game is never removed")
  at = due_at(db, played, tx.now)
  is_due = at is some(due) and due <= tx.now
  if not is_due {
    _ = db.reminders.update(id, it => { it.at = at })  // An outage has put it off.
    return
  }

  db.reminders.remove(id)
  Reminders {}.add(edit tx, played.player(played.position.turn), QueuedReminder {
    id,
    ply: played.position.ply,
  })
}

// ## Sending it

// A game's id, and the turn that the mail is about.
data QueuedReminder { id: Text, ply: Int }
QueuedReminder is Json { is_saved = true }

data Reminders {}

Reminders is jobs.Queue {
  name = "reminders"
  Value = QueuedReminder
}

// How long the next try waits. Trying soon after one that surely wasn't taken can't send it twice.
const wait_if_not_taken = 1m
const wait_if_unsure = 1h

// Sends the reminders until the server stops. account_mail.stet logs any bad setting.
//
// A try that fails, runs out of time or is cut short by a crash may have got through, so an hour
// has to follow it. A crash can't ask for that, so it's the next try that does. It finds the last
// one counted in `earlier_tries`, and puts itself off by `again_in`, which clears the count.
pub fn send_all() {
  mailer = mail_settings.mailer() catch _ { return }
  options = jobs.Options {
    // This never gives up. But only a queue with a limit counts a try that a crash cut short.
    give_up: :after_tries(Int.max_value()),

    // After a failure, the next try begins in a second. The hour is only here because `again_in`
    // can't wait longer than the longest of these.
    waits: [1s, wait_if_unsure],
    max_concurrent: 8,
  }

  Reminders {}.run_calls(database, :exact, job => {
    may_have_got_through = job.earlier_tries > 0
    if may_have_got_through { fail jobs.again_in(wait_if_unsure) }
    send(mailer, job.value)
  }, options)
}

fn send(mailer: Mailer, queued: QueuedReminder) {
  (member_id, subject) = news(database.state(), queued, Clock.now()) else return
  message = game_mail.compose(mailer, member_id, subject) else return

  // `mail.try_send` won't do, since it has some permanent refusals tried again.
  match mail.send(mailer.relay, message, mail.Options {}) {
    :accepted(_) | :partly_accepted(_) => {}
    :rejected(receipt) => fail jobs.give_up(error.other("the mail was refused ({receipt.code})"))
    :outcome_unknown(_) => fail error.other("the relay didn't say whether it took the mail")
    :retry(_) => fail jobs.again_in(wait_if_not_taken)
  }
}

// Gives whom to tell and what, unless it's too late. It names the deadline, which is still true if
// the mail was held up.
fn news(db: State, queued: QueuedReminder, now: Moment) -> (Text, Text)? {
  played = try db.games.get(queued.id)
  deadline = try clocks.deadline(db, played)
  if played.outcome is not none or played.position.ply != queued.ply or now >= deadline {
    return none
  }

  (side, at) = (played.position.turn, time.time_of_day(deadline))
  when = "{time.date(deadline)} at {at.hour.zero_pad(2)}:{at.minute.zero_pad(2)} UTC"
  (played.player(side), "Your time in {game_mail.game_name(db, played, side)} runs out on {when}")
}
