// What an invented game is made of. moves.stet works out what its rules allow.
import ./board { Board, Emblem, Piece, Position, Side, Square, max_length }

pub const min_length = 3
pub const max_step = 3
pub const max_kinds = 8

pub type Length = Int where min_length <= it <= max_length, "Choose from 3 to 8."
pub type Offset = Int where -max_step <= it <= max_step

// A leap takes its step once, over anything between. A slide repeats it across empty squares.
pub table Gait | label: Str {
  leap         | "Leap"
  slide        | "Slide"
}

pub table Purpose | label: Str {
  either          | "Move or capture"
  moving          | "Move only"
  capturing       | "Capture only"
}

// Directions are as the piece's owner sees them, so one step serves both sides.
pub data Step { right: Offset, forward: Offset, gait: Gait, purpose: Purpose }
  where right != 0 or forward != 0

pub table Symmetry | label: Str {
  all_round        | "All round"
  both_sides       | "Left and right"
  single           | "One square"
}

// Gives the step and its mirror images.
pub fn Step.mirrored(self, symmetry: Symmetry) -> List<Step> {
  (x, y) = (@right, @forward)
  offsets: List<(Offset, Offset)> = match symmetry {
    :single => [(x, y)]
    :both_sides => [(x, y), (-x, y)]
    :all_round => [(x, y), (-x, y), (x, -y), (-x, -y), (y, x), (-y, x), (y, -x), (-y, -x)]
  }

  var images = List<Step>()
  for (right, forward) in Set.of(offsets) { images.push(Step { ..self, right, forward }) }
  images
}

// That's one for each square within `max_step` of the piece.
pub type Steps = List<Step> where it.size <= 48, "That piece has too many steps."

pub type KindName = Text where it.char_count() <= 20, "Keep a piece's name to 20 characters."

// `becomes` is what it turns into when it moves to the far rank.
pub data Kind { emblem: Emblem, name: KindName, steps: Steps, becomes: Emblem? = none }

pub fn Kind.step_to(self, right: Int, forward: Int) -> Step? {
  @steps.first_where(step => step.right == right and step.forward == forward)
}

pub type Kinds = List<Kind> where it.size <= max_kinds, "A game can have 8 kinds of piece."

pub data Rules { files: Length, ranks: Length, kinds: Kinds, protected: Emblem, setup: Board }

pub fn Rules.start(self) -> Position { Position { board: @setup, turn: :white, ply: 0 } }

pub fn Rules.kind(self, emblem: Emblem) -> read Kind? {
  @kinds.first_where(kind => kind.emblem == emblem)
}

pub fn Rules.name_of(self, emblem: Emblem) -> Text { @kind(emblem)?.name else emblem.name }

// The piece that this side has to protect.
pub fn Rules.ward_of(self, side: Side) -> Piece { Piece { side, emblem: @protected } }

pub fn Rules.has_square(self, square: Square) -> Bool {
  square.file < @files and square.rank < @ranks
}

pub fn Rules.far_rank(self, side: Side) -> Int {
  if side is :white { @ranks - 1 } else { 0 }
}

// Goes along each rank in turn, from a1.
pub fn Rules.squares(self) -> List<Square> {
  claim every square: Square { result.has(square) == @has_square(square) }

  var found = List<Square>()
  for rank in 0..@ranks {
    for file in 0..@files { found.push(Square { file, rank }) }
  }

  found
}

// The square that is to Black what this one is to White.
pub fn Rules.opposite(self, square: Square) -> Square {
  require @has_square(square)

  Square { file: @files - 1 - square.file, rank: @ranks - 1 - square.rank }
}
