// Making a move, and playing the stored replies that it sets off.
import calls
import server/backend { Tx, User }
import server/private_rows
import ../share/board { Move }
import ../share/game { Note, Plan }
import ../share/moves
import ../share/rules { Rules }
import ../share/wards
import ./access
import ./envelope { Envelope }
import ./notice_queue
import ./reminders
import ./rows { Game, Turn }
import ./state { State }

// `ply` is that of the position which the player was looking at.
export mutation send(
  user: User,
  edit db: State,
  edit tx: Tx,
  id: Text,
  ply: Int,
  move: Move,
  note: Note,
  plans: List<Plan>,
) {
  // Nothing is refused once the opponent's envelope is open. A refusal undoes the move, so it would
  // let a player try answers for free.
  claim if fails { access.reply_due never called }

  spec found = (old db).games.row(id)
  spec rulebook = (old db).rulebooks.row(found?.rulebook_id else "")

  // A legal move is accepted from the player to move, with any replies that they may leave.
  claim if (found, rulebook?.design.rules) is (some(was), some(agreed)) {
    succeeds
      == (was.outcome is none
        and ply == was.position.ply
        and user.id == was.player(was.position.turn)
        and moves.is_legal(agreed, was.position, move)
        and envelope.may_leave(agreed, moves.after(agreed, was.position, move), plans))
  }

  // It's recorded as it was sent.
  claim if succeeds {
    db.turns.row((id, ply)) is some(first) and first.move == move and first.note == note
  }

  // If the opponent's reply answers it at once, just the plan for that answer is played.
  claim if succeeds and db.games.row(id) is some(now) and now.position.ply > ply + 1 {
    db.turns.row((id, ply + 1)) is some(answer)
      and envelope.is_planned(
        plans,
        answer.move,
        if now.position.ply > ply + 2 { db.turns.row((id, ply + 2))?.move } else { none },
      )
  }

  // Otherwise the plans are stored.
  claim if succeeds
      and db.games.row(id) is some(now)
      and now.position.ply == ply + 1
      and now.outcome is none {
    db.envelope_table().row(id) is some(sealed)
      and sealed.read(private_rows.read_as(user.id)) is some(own)
      and own.holds(plans)
      and rulebook is some(book)
      and every reply in own.replies { reply.fits(book.design.rules, now.position) }
  }

  var current = access.game_to_move_in(db, user, id, ply)
  rules = db.design_of(current.rulebook_id).rules
  if not moves.is_legal(rules, current.position, move) {
    fail calls.invalid(moves.objection(rules, current.position, move))
  }

  record(edit db, id, edit current, rules, Turn {
    faced: current.position,
    move,
    played_at: tx.now,
    note,
  })

  own = Envelope.of(rules, current.position, plans)
  spec to_answer = current.position

  // The opponent's reply is an answer like any other, so it may set off one of these plans.
  was_answered = open_envelope(edit db, id, edit current, rules, tx.now)

  // For the proof: the plan that's due now is the one for that reply, and it's legal.
  spec answered = db.turns.row((id, ply + 1))?.move else move
  proof envelope.follows_its_plans(own, rules, to_answer, plans, answered)
  prove if was_answered {
    envelope.is_planned(plans, answered, own.reply_for(current.position))
  }

  prove if was_answered and own.reply_for(current.position) is some(due) {
    moves.is_legal(rules, current.position, due)
  }

  if current.outcome is none {
    db.put_envelope(id, own.sealed_for(user.id))
    if was_answered { _ = open_envelope(edit db, id, edit current, rules, tx.now) }
  }

  db.games.put(id, current)
  db.mark_active(user.id, tx.now)
  reminders.reset(edit db, id, current, tx.now)
  notice_queue.tell(edit tx, current.opponent_of(user.id), id)
  if was_answered {
    notice_queue.tell(edit tx, user.id, id)
  } else {
    notice_queue.cancel(edit tx, user.id, id)
  }
}

// Plays the reply that the player to move has left for this position, and returns whether there
// was one. The rest are thrown away unseen.
fn open_envelope(edit db: State, id: Str, edit current: Game, rules: Rules, now: Moment) -> Bool {
  due = access.reply_due(db, id, current)
  db.remove_envelope(id)
  move = due else return false
  if not moves.is_legal(rules, current.position, move) { return false }
  record(edit db, id, edit current, rules, Turn {
    faced: current.position,
    move,
    played_at: now,
    is_reply: true,
  })

  true
}

fn record(edit db: State, id: Str, edit current: Game, rules: Rules, turn: Turn) {
  proof wards.outlast_a_move(rules, turn.faced, turn.move)
  db.turns.insert((id, turn.faced.ply), turn)
  current.position = moves.after(rules, turn.faced, turn.move)
  current.since = turn.played_at
  current.draw_offered_by = none
  if moves.legal(rules, current.position).is_empty() {
    current.outcome = :stuck(current.position.turn)
  }
}
