// When a game's record lets either player claim a draw.
import ../share/board { Position }
import ../share/game { Ground }
import ../share/laws
import ../share/moves
import ../share/rules { Rules }
import ./rows { Turn }

const quiet_moves_needed = 100

// `record` has the moves that led to `position`, in order.
pub fn ground(rules: Rules, record: [Turn], position: Position) -> Ground? {
  claim (result == :repetition) == (times_stood(record, position) >= 3)
  claim (result is not none) == (times_stood(record, position) >= 3 or has_stalled(rules, record))

  // A position can come back after a promotion, since two pieces may each turn into the other.
  earlier =
    record.count(turn => turn.faced.turn == position.turn and turn.faced.board == position.board)
  if earlier >= 2 { return :repetition }
  if record.size < quiet_moves_needed { return none }
  latest = record[record.size - quiet_moves_needed..]
  if latest.all(turn => moves.is_quiet(rules, turn.faced.board, turn.move)) {
    :fifty_moves
  } else {
    none
  }
}

// The present counts, and so does each position that a move was played in.
spec fn times_stood(record: [Turn], position: Position) -> Int {
  1 + record.count(turn => turn.faced.board == position.board and turn.faced.turn == position.turn)
}

// Whether the last 100 moves each went to an empty square, where the piece stayed what it was.
spec fn has_stalled(rules: Rules, record: [Turn]) -> Bool {
  record.size >= 100 and every ply in record.size - 100..record.size {
    Turn { faced, move, .. } = record[ply]
    faced.board.at(move.to) is none
      and faced.board.at(move.from) is some(piece)
      and laws.arrives_as(rules, piece, move.to) == piece.emblem
  }
}
