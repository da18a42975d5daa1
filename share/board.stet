// Squares, pieces and positions, whatever the game.

// The most files or ranks that a board can have.
pub const max_length = 8

pub table Side | label: Str {
  white        | "White"
  black        | "Black"
}

pub table Side.other(self) -> Side {
  :white => :black
  :black => :white
}

// The picture on a piece. Each kind of piece in a game has its own, so it also identifies the kind.
pub type Emblem =
  | crown
  | castle
  | shield
  | sword
  | mail
  | bike
  | ship
  | anchor
  | bird
  | rabbit
  | turtle
  | cat
  | dog
  | fish
  | snail
  | squirrel
  | feather
  | flame
  | gem
  | star
  | moon
  | bell
  | sprout
  | ghost

pub data Piece { side: Side, emblem: Emblem }

pub type Coordinate = Int where 0 <= it < max_length

// Both count from 0, at White's near left corner.
pub data Square { file: Coordinate, rank: Coordinate }

pub fn Square.letter(self) -> Text { "{Char(u8('a') + u8(@file))}" }
pub fn Square.name(self) -> Text { "{@letter()}{@rank + 1}" }

pub data Move { from: Square, to: Square }

type Cells = List<Piece?> where it.size == max_length * max_length

// Every board has the largest size, and a smaller game uses one corner of it.
pub type Board { cells: Cells }

pub data Placed { square: Square, piece: Piece }

// A board is saved and sent as just its pieces.
pub Board is StandIn {
  is_lossless = true

  fn stand_in(self) -> List<Placed> { @pieces() }

  fn from_stand_in(take pieces: List<Placed>) -> Board? { Board.of(pieces) }
}

pub fn Board.empty() -> Board { Board { cells: List.filled(max_length * max_length, none) } }

pub fn Board.of(pieces: [Placed]) -> Board {
  claim every placed in pieces { result.at(placed.square) is not none }
  claim every square: Square {
    if result.at(square) is some(piece) { pieces.has(Placed { square, piece }) }
  }

  var board = Board.empty()
  for placed in pieces { board.put(placed.square, placed.piece) }
  board
}

pub fn Board.pieces(self) -> List<Placed> {
  claim every placed: Placed { result.has(placed) == (@at(placed.square) == placed.piece) }
  claim every square: Square {
    if @at(square) is some(piece) { result.has(Placed { square, piece }) }
  }

  claim every i in 0..result.size {
    every j in 0..i { result[i].square != result[j].square }
  }

  var found = List<Placed>()
  for index, cell in @cells {
    piece = cell else continue
    found.push(Placed {
      square: Square { file: index % max_length, rank: index / max_length },
      piece,
    })
  }

  found
}

// Saving or sending a board loses nothing.
pub proof fn reads_back(board: Board) {
  claim every square: Square { Board.of(board.pieces()).at(square) == board.at(square) }
}

pub fn Board.at(self, square: Square) -> Piece? { @cells[square.rank * max_length + square.file] }

pub fn Board.put(edit self, square: Square, piece: Piece?) {
  claim @at(square) == piece
  claim every other: Square { other == square or @at(other) == (old self).at(other) }

  @cells[square.rank * max_length + square.file] = piece
}

// `ply` counts both sides' moves so far, so a game never has the same position twice, even if its
// pieces return to the same squares.
pub data Position { board: Board, turn: Side, ply: Int }
