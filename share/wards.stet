// Each side keeps exactly one protected piece from start to finish. With none on the board, every
// move would count as safe.
import ./board { Move, Position, Side }
import ./design
import ./laws
import ./moves
import ./rules { Rules }

// Each side has one protected piece, and the player to move can't capture the other's.
pub fn are_safe(rules: Rules, position: Position) -> Bool {
  claim result
    == (laws.has_one_ward(rules, position.board, :white)
      and laws.has_one_ward(rules, position.board, :black)
      and not laws.is_open_to_capture(rules, position.board, position.turn.other()))

  Side.all.all(side => design.has_one_ward(rules, position.board, side))
    and not moves.is_exposed(rules, position.board, position.turn.other())
}

// Whether these rules begin that way, and have no promotion that would spoil it.
pub fn stay_safe(rules: Rules) -> Bool {
  claim result == (laws.spares_ward(rules) and are_safe(rules, rules.start()))
  claim if design.is_playable(rules) { result }

  are_safe(rules, rules.start()) and not rules.kinds.any(kind => {
    kind.becomes is some(other) and (other == rules.protected or kind.emblem == rules.protected)
  })
}

pub proof fn outlast_a_move(rules: Rules, position: Position, move: Move) {
  claim if stay_safe(rules)
      and are_safe(rules, position)
      and moves.is_legal(rules, position, move) {
    are_safe(rules, moves.after(rules, position, move))
  }
}
