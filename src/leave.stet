// A member's own leave, which stops their clock in all their paced games.
import calls
import server/backend { Now, Tx, User }
import ./absences { Span }
import ./reminders
import ./state { State }

// `ends` is none unless they're on leave.
pub data Leave { days_left: Int, ends: Moment? }

export query mine(user: User, db: State, now: Now) -> Leave {
  away = db.absences_of(user.id)
  Leave { days_left: away.days_left(now), ends: away.leave_ends(now) }
}

export mutation begin(user: User, edit db: State, edit tx: Tx, days: Int) {
  spec was = (old db).absences_of(user.id)
  spec now = (old tx).now
  claim succeeds == (was.leave_ends(now) is none and 1 <= days <= was.days_left(now))
  claim if fails {
    identical(db, old db)
  } else {
    away = db.absences_of(user.id)
    away.leave_ends(now) == now + 24h * days and away.days_left(now) == was.days_left(now) - days
  }

  var away = db.absences_of(user.id)
  if away.leave_ends(tx.now) is not none { fail calls.invalid("You're already on leave.") }
  if days < 1 { fail calls.invalid("Take at least one day.", field: "days") }
  days_left = away.days_left(tx.now)
  if days > days_left {
    fail calls.invalid(
      "You have {days_left.with_noun("day", "days")} of leave left this year.",
      field: "days",
    )
  }

  away.leaves.push(Span { from: tx.now, until: tx.now + 24h * days })
  db.absences.put(user.id, away)
  db.mark_active(user.id, tx.now)
  reminders.reschedule(edit db, user.id, tx.now)
}

export mutation end(user: User, edit db: State, edit tx: Tx) {
  claim succeeds == ((old db).absences_of(user.id).leave_ends((old tx).now) is not none)
  claim db.absences_of(user.id).leave_ends((old tx).now) is none

  var away = db.absences_of(user.id)
  if away.leave_ends(tx.now) is none { fail calls.invalid("You aren't on leave.") }
  away.leaves[away.leaves.size - 1].until = tx.now
  db.absences.put(user.id, away)
  db.mark_active(user.id, tx.now)
  reminders.reschedule(edit db, user.id, tx.now)
}
