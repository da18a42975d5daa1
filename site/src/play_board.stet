// The two ways to pick a legal move: on the board, and from a list.
import ../../share/board { Move, Position, Side, Square }
import ../../share/moves
import ../../share/rules { Rules }
import ./boards { Grid, Occupant }
import ./token { Token }

// A press on a piece shows where it can go, and a press there picks the move. With no `options`,
// the board is only for looking at.
pub view PlayBoard(
  rules: Rules,
  position: Position,
  near: Side,
  options: [Move],
  last: Move?,
  on.pick: Move,
) {
  // A piece is put down again whenever the position changes.
  var lifted_in: (Position, Square)? = none
  live lifted: Square? = if @lifted_in is some((then, square)) and then == position {
    square
  } else {
    none
  }

  live is_attacked = moves.is_exposed(rules, position.board, position.turn)

  fn press(square: Square) {
    from = @lifted
    @lifted_in = none
    if options.first_where(move => move.from == from and move.to == square) is some(move) {
      on.pick(move)
    } else if from != square {
      @lifted_in = (position, square)
    }
  }

  <Grid rules={rules} near={near} role="group" aria-label="Board">
    view cell(square) {
      is_target = options.any(move => move.from == @lifted and move.to == square)
      is_ward = position.board.at(square) == rules.ward_of(position.turn)
      <button
        type="button"
        class.last={last?.from == square or last?.to == square}
        class.target={is_target}
        class.attacked={is_ward and @is_attacked}
        data-square="{square.file}-{square.rank}"
        aria-pressed={@lifted == square}
        disabled={not (is_target or options.any(move => move.from == square))}
        on.click={press(square)}
      >
        <Occupant rules={rules} board={position.board} square={square}/>
      </button>
    }
  </Grid>
}

// Each piece that can move has a row, with a button for each square that it can go to.
pub view MoveChoices(rules: Rules, position: Position, options: [Move], on.pick: Move) {
  <ul class="choices" aria-label="Legal moves" tabindex="-1">
    for placed in position.board.pieces() key placed.square.name() {
      own = options.filter(move => move.from == placed.square)
      if own.is_empty() { continue }
      <li>
        <Token emblem={placed.piece.emblem} side={placed.piece.side}/>
        <span>"{rules.name_of(placed.piece.emblem)} {placed.square.name()}"</span>
        <div>
          for move in own key move.to.name() {
            is_capture = position.board.at(move.to) is not none
            <button
              type="button"
              class="small"
              class.capture={is_capture}
              aria-label={moves.describe(rules, position.board, move)}
              on.click={on.pick(move)}
            >
              if is_capture { "×" }
              {move.to.name()}
            </button>
          }
        </div>
      </li>
    }
  </ul>
}
