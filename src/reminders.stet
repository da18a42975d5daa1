// The mail that tells a player that their clock has 24 hours left.
import error
import json { Json }
import time
import server/backend { Tx }
import server/jobs
import server/mail
import ./clocks
import ./game_mail
import ./mail_settings { Mailer }
import ./rows { Game, Reminder }
import ./state { State, database }

const warning = 24h
const repeat_after = 1h

// A game's id, and the turn that the mail is about.
data Warning { id: Text, ply: Int }
Warning is Json { is_saved = true }

data Warnings {}

Warnings is jobs.Queue {
  name = "reminders"
  Value = Warning
}

// For a game in which a turn has just begun, or which has ended.
pub fn reset(edit db: State, id: Str, played: Game, now: Moment) {
  if played.pace is none or played.outcome is not none {
    db.reminders.remove(id)
  } else {
    db.reminders.put(id, Reminder { at: due_at(db, played, now) })
  }
}

// For a member whose clocks have just been stopped or started.
pub fn reschedule(edit db: State, member_id: Str, now: Moment) {
  for (id, played) in db.games.all_with_key(it => it.playing, member_id).to_list() {
    if db.reminders.has(id) {
      db.reminders.put(id, Reminder { at: due_at(db, played, now) })
    }
  }
}

// One that was overdue when leave began waits for the clock to run again.
fn due_at(db: State, played: Game, now: Moment) -> Moment? {
  due = (try clocks.deadline(db, played)) - warning
  ends = db.absences_of(played.player(played.position.turn)).leave_ends(now) else return due
  max(due, ends)
}

pub fn queue_all() {
  jobs.when_due(database, db => db.reminders.times(it => it.due), queue)
}

fn queue(edit db: State, edit tx: Tx, id: Str) {
  played = db.games.get(id) else panic("a game is never removed")
  at = due_at(db, played, tx.now)
  is_due = at is some(due) and due <= tx.now
  if not is_due {
    _ = db.reminders.update(id, it => { it.at = at })  // An outage has put it off.
    return
  }

  db.reminders.remove(id)
  Warnings {}.add(edit tx, played.player(played.position.turn), Warning {
    id,
    ply: played.position.ply,
  })
}

// Sends the mail until the server stops. `send` does the waiting, for up to the longest of `waits`.
// A queue only counts a try that a crash cut short if it has a limit on tries.
pub fn send_all() {
  mailer = mail_settings.mailer() catch _ { return }
  options = jobs.Options {
    waits: [1s, repeat_after],
    give_up: :after_tries(Int.max_value()),
    max_concurrent: 8,
  }

  Warnings {}.run_calls(database, :exact, job => send(mailer, job), options)
}

fn send(mailer: Mailer, job: jobs.Job<Warning>) {
  // The last try failed or was cut short, so it may have got through. This resets the count.
  if job.earlier_tries > 0 { fail jobs.again_in(repeat_after) }

  (member_id, subject) = news(database.state(), job.value, Clock.now()) else return
  message = game_mail.compose(mailer, member_id, subject) else return

  // `mail.try_send` won't do, since it has some permanent refusals tried again.
  match mail.send(mailer.relay, message, mail.Options {}) {
    :accepted(_) | :partly_accepted(_) => {}
    :rejected(receipt) => fail jobs.give_up(error.other("the mail was refused ({receipt.code})"))
    :outcome_unknown(_) => fail error.other("the relay didn't say whether it took the mail")
    :retry(_) => fail jobs.again_in(1m)  // It wasn't taken, so trying soon can't send it twice.
  }
}

// Gives whom to tell and what, unless it's too late. It names the deadline, which is still true if
// the mail was held up.
fn news(db: State, wanted: Warning, now: Moment) -> (Text, Text)? {
  played = try db.games.get(wanted.id)
  deadline = try clocks.deadline(db, played)
  if played.outcome is not none or played.position.ply != wanted.ply or now >= deadline {
    return none
  }

  (side, at) = (played.position.turn, time.time_of_day(deadline))
  when = "{time.date(deadline)} at {at.hour.zero_pad(2)}:{at.minute.zero_pad(2)} UTC"
  (played.player(side), "Your time in {game_mail.game_name(db, played, side)} runs out on {when}")
}
