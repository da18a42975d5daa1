// Making a move.
import calls
import server/backend { Tx, User }
import ../share/board { Move }
import ../share/game { Note }
import ../share/moves
import ../share/rules { Rules }
import ./access
import ./rows { Game, Turn }
import ./state { State }

// `ply` is that of the position which the player was looking at.
export mutation send(
  user: User,
  edit db: State,
  edit tx: Tx,
  id: Text,
  ply: Int,
  move: Move,
  note: Note,
) {
  var current = access.game_to_move_in(db, user, id, ply)
  rules = db.design_of(current.rulebook_id).rules
  if not moves.is_legal(rules, current.position, move) {
    fail calls.invalid(moves.objection(rules, current.position, move))
  }

  turn = Turn { faced: current.position, move, played_at: tx.now, note }
  record(edit db, id, edit current, rules, turn)
  db.games.put(id, current)
}

fn record(edit db: State, id: Str, edit current: Game, rules: Rules, turn: Turn) {
  db.turns.insert((id, turn.faced.ply), turn)
  current.position = moves.after(rules, turn.faced, turn.move)
  current.since = turn.played_at
  if moves.legal(rules, current.position).is_empty() {
    current.outcome = :stuck(current.position.turn)
  }
}
