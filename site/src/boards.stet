// The grid that every board on the page is drawn on.
import ../../share/board { Board, Side, Square }
import ../../share/rules { Rules }
import ./token { Token }

// `near` is the side that the board is seen from.
pub view Grid(rules: Rules, near: Side, cell: view(Square), ...div) {
  <div class="board" style.--files={rules.files} style.--ranks={rules.ranks} ...>
    for square in rules.squares().sorted_by(it => place(rules, near, it)) key square.name() {
      (row, column) = place(rules, near, square)
      <div class="square" class.shaded={(square.file + square.rank) % 2 == 0}>
        cell(square)
        if column == 0 {
          <span class="rank-name" aria-hidden="true">"{square.rank + 1}"</span>
        }
        if row == rules.ranks - 1 {
          <span class="file-name" aria-hidden="true">{square.letter()}</span>
        }
      </div>
    }
  </div>
}

// A square's row and column on the screen, from the top left.
fn place(rules: Rules, near: Side, square: Square) -> (Int, Int) {
  match near {
    :white => (rules.ranks - 1 - square.rank, square.file)
    :black => (square.rank, rules.files - 1 - square.file)
  }
}

pub view Thumbnail(rules: Rules, board: Board, near: Side = :white) {
  <div class="thumbnail" aria-hidden="true">
    <Grid rules={rules} near={near}>
      view cell(square) {
        <Occupant rules={rules} board={board} square={square}/>
      }
    </Grid>
  </div>
}

// What's on a square, with its name for screen readers, as in "b1 White Dove".
pub view Occupant(rules: Rules, board: Board, square: Square) {
  if board.at(square) is some(piece) {
    <Token emblem={piece.emblem} side={piece.side} is_protected={piece.emblem == rules.protected}/>
    <span class="sr-only occupant">
      "{square.name()} {piece.side.label} {rules.name_of(piece.emblem)}"
    </span>
  } else {
    <span class="sr-only">{square.name()}</span>
  }
}
