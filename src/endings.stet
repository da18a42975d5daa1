// Ending a game in which there are still moves to make. `ply` is that of the position which the
// player was looking at.
import calls
import server/backend { Tx, User }
import ../share/game { Outcome, patience_days }
import ./access
import ./clock_laws
import ./clocks
import ./draws
import ./notice_queue
import ./reminders
import ./rows { Game }
import ./state { State }

export mutation resign(user: User, edit db: State, edit tx: Tx, id: Text, ply: Int) {
  claim if access.seat(old db, user, id, ply) is some(own) {
    succeeds and db.games.row(id)?.outcome == Outcome.resigned(own)
  }

  (current, side) = access.game_to_act_in(db, user, id, ply)
  finish(edit db, edit tx, id, current, :resigned(side))
}

// Makes an offer. The game is drawn if the opponent's already stands, since both have then asked.
export mutation ask_for_draw(user: User, edit db: State, edit tx: Tx, id: Text, ply: Int) {
  claim if access.seat(old db, user, id, ply) is some(own) {
    was_offered = (old db).games.row(id)?.draw_offered_by == own.other()
    succeeds
      and db.games.row(id) is some(now)
      and if was_offered { now.outcome == :drawn } else { now.draw_offered_by == own }
  }

  (current, side) = access.game_to_act_in(db, user, id, ply)
  if current.draw_offered_by == side.other() {
    finish(edit db, edit tx, id, current, :drawn)
  } else {
    db.games.put(id, Game { ..current, draw_offered_by: side })
    db.mark_active(user.id, tx.now)
  }
}

// Accepts the opponent's offer, and never makes one.
export mutation agree_to_draw(user: User, edit db: State, edit tx: Tx, id: Text, ply: Int) {
  claim succeeds
    == (access.seat(old db, user, id, ply) is some(own)
      and (old db).games.row(id)?.draw_offered_by == own.other())
  claim if succeeds { db.games.row(id)?.outcome == :drawn } else { identical(db, old db) }

  finish(edit db, edit tx, id, access.game_to_agree_in(db, user, id, ply), :drawn)
}

// Withdraws an offer of a draw, or declines one.
export mutation play_on(user: User, edit db: State, edit tx: Tx, id: Text, ply: Int) {
  claim if access.seat(old db, user, id, ply) is not none {
    succeeds and db.games.row(id)?.draw_offered_by is none
  }

  (current, _) = access.game_to_act_in(db, user, id, ply)
  db.games.put(id, Game { ..current, draw_offered_by: none })
  db.mark_active(user.id, tx.now)
}

export mutation claim_draw(user: User, edit db: State, edit tx: Tx, id: Text, ply: Int) {
  spec found = (old db).games.row(id)
  spec rulebook = (old db).rulebooks.row(found?.rulebook_id else "")
  claim if (found, rulebook?.design.rules) is (some(was), some(agreed)) {
    borne_out = draws.ground(agreed, (old db).record_of(id), was.position)
    succeeds == (access.seat(old db, user, id, ply) is not none and borne_out is not none)
      and if succeeds {
        borne_out is some(why) and db.games.row(id)?.outcome == Outcome.draw_claimed(why)
      }
  }

  claim if fails { identical(db, old db) }

  (current, _) = access.game_to_act_in(db, user, id, ply)
  rules = db.design_of(current.rulebook_id).rules
  ground =
    draws.ground(rules, db.record_of(id), current.position) else fail calls.invalid(no_ground)
  finish(edit db, edit tx, id, current, :draw_claimed(ground))
}

const no_ground = "This position hasn't stood three times, and there haven't been 50 moves each without a capture or a promotion."

export mutation claim_win(user: User, edit db: State, edit tx: Tx, id: Text, ply: Int) {
  spec found = (old db).games.row(id)
  spec is_late = found is some(was) and clock_laws.has_used_pace(old db, was, (old tx).now)
  claim succeeds == (is_late and access.is_waiting(old db, user, id, ply))
  claim if fails {
    identical(db, old db)
  } else {
    found is some(was) and db.games.row(id)?.outcome == Outcome.timed_out(was.position.turn)
  }

  current = access.game_to_wait_in(db, user, id, ply)
  if current.pace is none { fail calls.invalid("This game has no clock.") }
  if not clocks.has_run_out(db, current, tx.now) {
    fail calls.invalid("Your opponent's time hasn't run out.")
  }

  finish(edit db, edit tx, id, current, :timed_out(current.position.turn))
}

export mutation call_off(user: User, edit db: State, edit tx: Tx, id: Text, ply: Int) {
  spec has_waited =
    (old db).games.row(id) is some(was) and clock_laws.has_used_patience(old db, was, (old tx).now)
  claim succeeds == (has_waited and access.is_waiting(old db, user, id, ply))
  claim if succeeds { db.games.row(id)?.outcome == Outcome.called_off }

  current = access.game_to_wait_in(db, user, id, ply)
  if tx.now < clocks.patience_ends(db, current) {
    but_for = if current.pace is none { "" } else { ", not counting your opponent's leave" }
    fail calls.invalid(
      "You can only call a game off after waiting {patience_days} days for a move{but_for}."
    )
  }

  finish(edit db, edit tx, id, current, :called_off)
}

fn finish(edit db: State, edit tx: Tx, id: Str, current: Game, outcome: Outcome) {
  ended = Game { ..current, outcome, since: tx.now, draw_offered_by: none }
  reminders.reset(edit db, id, ended, tx.now)
  db.games.put(id, ended)
  db.remove_envelope(id)
  db.mark_active(tx.user_id, tx.now)
  notice_queue.tell(edit tx, current.opponent_of(tx.user_id), id)
  notice_queue.cancel(edit tx, tx.user_id, id)
}
