// The club's laws of movement, as NOTES.md words them. moves.stet is proved to follow them. They
// share none of its code, so that one slip can't change both.
import ./board { Board, Emblem, Move, Piece, Side, Square, max_length }
import ./rules { Rules, Step }

// Whether `to` is this many steps away from `from`. Black's steps are White's, turned half way
// round.
pub spec fn is_away(from: Square, to: Square, step: Step, side: Side, count: Int) -> Bool {
  if side is :white {
    to.file == from.file + count * step.right and to.rank == from.rank + count * step.forward
  } else {
    to.file == from.file - count * step.right and to.rank == from.rank - count * step.forward
  }
}

// A leap takes its step once. A slide repeats it, and every square that it passes is empty.
pub spec fn spans(step: Step, side: Side, board: Board, move: Move) -> Bool {
  any count in 1..max_length {
    (count == 1 or step.gait is :slide)
      and is_away(move.from, move.to, step, side, count)
      and every fewer in 1..count {
        every passed: Square {
          if is_away(move.from, passed, step, side, fewer) { board.at(passed) is none }
        }
      }
  }
}

// Whether a piece's steps allow this move, whoever's turn it is and whatever it exposes.
pub spec fn allow(rules: Rules, board: Board, move: Move) -> Bool {
  piece = board.at(move.from) else return false
  kind = rules.kinds.first_where(it => it.emblem == piece.emblem) else return false
  move.from.file < rules.files
    and move.from.rank < rules.ranks
    and move.to.file < rules.files
    and move.to.rank < rules.ranks
    and any step in kind.steps {
      spans(step, piece.side, board, move) and match board.at(move.to) {
        none => step.purpose is not :capturing
        some(target) => step.purpose is not :moving and target.side != piece.side
      }
    }
}

// Whether any piece could capture this side's protected one.
pub spec fn is_open_to_capture(rules: Rules, board: Board, side: Side) -> Bool {
  any attack: Move {
    board.at(attack.to) == Piece { side, emblem: rules.protected } and allow(rules, board, attack)
  }
}

// A piece stays what it was, unless it moves to its far rank and its kind turns into another there.
pub spec fn arrives_as(rules: Rules, piece: Piece, square: Square) -> Emblem {
  is_far = if piece.side is :white { square.rank + 1 == rules.ranks } else { square.rank == 0 }
  becomes = rules.kinds.first_where(it => it.emblem == piece.emblem)?.becomes
  if is_far and becomes is some(other) { other } else { piece.emblem }
}

// ## The protected piece

pub spec fn has_one_ward(rules: Rules, board: Board, side: Side) -> Bool {
  ward = Piece { side, emblem: rules.protected }
  any home: Square {
    board.at(home) == ward and every other: Square { other == home or board.at(other) != ward }
  }
}

// The protected piece never turns into another, and nothing turns into it.
pub spec fn spares_ward(rules: Rules) -> Bool {
  every kind in rules.kinds {
    kind.becomes is none or (kind.emblem != rules.protected and kind.becomes != rules.protected)
  }
}
