// Which moves are legal, and what they do. The page lists moves with this, and the server judges
// them with it.
import ./board { Board, Move, Piece, Position, Side, Square, max_length }
import ./laws
import ./rules { Purpose, Rules, Step }

// Lists them by the square that they start from.
pub fn legal(rules: Rules, position: Position) -> List<Move> {
  claim every move: Move { result.has(move) == is_legal(rules, position, move) }

  squares = rules.squares()
  var found = List<Move>()
  for done, from in squares {
    invariant every move: Move {
      found.has(move) == (squares[..done].has(move.from) and is_legal(rules, position, move))
    }

    if position.board.at(from)?.side == position.turn { found += legal_from(rules, position, from) }
  }

  found
}

fn legal_from(rules: Rules, position: Position, from: Square) -> List<Move> {
  claim every move: Move {
    result.has(move) == (move.from == from and is_legal(rules, position, move))
  }

  rules.squares().map(to => Move { from, to }).filter(move => is_legal(rules, position, move))
}

pub fn is_legal(rules: Rules, position: Position, move: Move) -> Bool {
  // A player may make any move that their piece's steps allow, unless it exposes their protected
  // piece, and may make no other.
  spec next = after(rules, position, move).board
  claim result
    == (position.board.at(move.from)?.side == position.turn
      and laws.allow(rules, position.board, move)
      and not laws.is_open_to_capture(rules, next, position.turn))

  // After a legal move, nothing that any piece could do would take the mover's protected piece.
  spec ward = Piece { side: position.turn, emblem: rules.protected }
  claim if result {
    every answer: Move {
      not (can_reach(rules, next, answer) and next.at(answer.to) == ward)
    }
  }

  position.board.at(move.from)?.side == position.turn
    and can_reach(rules, position.board, move)
    and not is_exposed(rules, after(rules, position, move).board, position.turn)
}

// Whether this side's protected piece is open to capture. An attacker counts even if capturing
// would expose its own side's.
pub fn is_exposed(rules: Rules, board: Board, side: Side) -> Bool {
  claim result == laws.is_open_to_capture(rules, board, side)

  squares = rules.squares()
  squares.any(to => {
    board.at(to) == rules.ward_of(side)
      and squares.any(from => can_reach(rules, board, Move { from, to }))
  })
}

pub fn after(rules: Rules, position: Position, move: Move) -> Position {
  claim result.turn != position.turn and result.ply == position.ply + 1
  claim result.board.at(move.to)?.side == position.board.at(move.from)?.side
  claim move.from == move.to or result.board.at(move.from) is none
  claim every other: Square {
    other == move.from or other == move.to or result.board.at(other) == position.board.at(other)
  }

  claim if position.board.at(move.from) is some(piece) {
    result.board.at(move.to)?.emblem == laws.arrives_as(rules, piece, move.to)
  }

  var board = copy position.board
  arrival = board.at(move.from).map(piece => on_arrival(rules, piece, move.to))
  board.put(move.from, none)
  board.put(move.to, arrival)
  Position { board, turn: position.turn.other(), ply: position.ply + 1 }
}

// So a reply that's written for the position after one answer is never set off by another.
pub proof fn each_leads_elsewhere(rules: Rules, position: Position, one: Move, other: Move) {
  claim if is_legal(rules, position, one) and is_legal(rules, position, other) and one != other {
    after(rules, position, one) != after(rules, position, other)
  }
}

pub fn after_all(rules: Rules, start: Position, line: [Move]) -> Position {
  var position = copy start
  for move in line { position = after(rules, position, move) }
  position
}

// Whether a move neither captures nor promotes.
pub fn is_quiet(rules: Rules, board: Board, move: Move) -> Bool {
  board.at(move.to) is none
    and board.at(move.from) is some(piece)
    and on_arrival(rules, piece, move.to) == piece
}

// What a piece is once it has moved to this square.
fn on_arrival(rules: Rules, piece: Piece, square: Square) -> Piece {
  if square.rank != rules.far_rank(piece.side) { return piece }
  Piece { side: piece.side, emblem: rules.kind(piece.emblem)?.becomes else piece.emblem }
}

// Whether the piece's steps allow the move, whoever's turn it is and whatever it exposes.
fn can_reach(rules: Rules, board: Board, move: Move) -> Bool {
  claim result == laws.allow(rules, board, move)

  // No piece leaves the board, or captures one of its own side.
  claim if result {
    rules.has_square(move.to) and board.at(move.to)?.side != board.at(move.from)?.side
  }

  if not (rules.has_square(move.from) and rules.has_square(move.to)) { return false }
  piece = board.at(move.from) else return false
  kind = rules.kind(piece.emblem) else return false
  target = board.at(move.to)
  if target?.side == piece.side { return false }
  kind.steps.any(step => {
    suits(step.purpose, is_capture: target is not none) and leads(step, piece.side, board, move)
  })
}

table suits(purpose: Purpose, is_capture: Bool) -> Bool {
  :moving    | true  => false
  :capturing | false => false
  _          | _     => true
}

// Whether the step takes a piece of this side all the way.
fn leads(step: Step, side: Side, board: Board, move: Move) -> Bool {
  claim result == laws.spans(step, side, board, move)

  var square = move.from
  for _ in 1..max_length {
    square = step_from(square, step, side) else return false
    if square == move.to { return true }
    if step.gait is :leap or board.at(square) is not none { return false }
  }

  false
}

fn step_from(square: Square, step: Step, side: Side) -> Square? {
  facing = if side is :white { 1 } else { -1 }
  Square {
    file: try board.Coordinate.of(square.file + facing * step.right),
    rank: try board.Coordinate.of(square.rank + facing * step.forward),
  }
}

// Says what's wrong with a move that isn't legal.
pub fn objection(rules: Rules, position: Position, move: Move) -> Text {
  if position.board.at(move.from)?.side != position.turn {
    "{position.turn.label} has no piece on {move.from.name()}."
  } else if not can_reach(rules, position.board, move) {
    "The piece on {move.from.name()} can't go to {move.to.name()}."
  } else {
    "That would leave {position.turn.label}'s {rules.name_of(rules.protected)} open to capture."
  }
}

// Writes a move as in "Rider b1–c3", "Rider c3×d5" or "Letter a5–a6, becomes Express".
pub fn describe(rules: Rules, board: Board, move: Move) -> Text {
  piece = board.at(move.from) else return route(board, move)
  arrived = on_arrival(rules, piece, move.to)
  ending = if arrived == piece { "" } else { ", becomes {rules.name_of(arrived.emblem)}" }
  "{rules.name_of(piece.emblem)} {route(board, move)}{ending}"
}

fn route(board: Board, move: Move) -> Text {
  sign = if board.at(move.to) is none { "–" } else { "×" }
  "{move.from.name()}{sign}{move.to.name()}"
}
