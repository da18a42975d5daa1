// A game's moves so far, and the buttons that step through them. Each sends the ply to show.
import icons { Icon }
import locale
import /share/board { Position, Side }
import /share/moves
import /src/games { Game, Record, Turn }
import ../game_words { move_number, player }

// Every position that the game has been in, by ply.
pub fn positions(record: Record) -> List<Position> {
  rules = record.game.rules
  var found: List<Position> = [rules.start()]
  for ply, turn in record.turns { found.push(moves.after(rules, found[ply], turn.move)) }
  found
}

pub table Jump | label: Str      | keys: Str     | icon: icons.Drawing {
  first        | "To the start"  | "shift+left"  | icons.chevron_first
  back         | "Previous move" | "left"        | icons.chevron_left
  forward      | "Next move"     | "right"       | icons.chevron_right
  last         | "To the end"    | "shift+right" | icons.chevron_last
}

pub fn Jump.target(self, ply: Int, last_ply: Int) -> Int {
  match self {
    :first => 0
    :back => max(ply - 1, 0)
    :forward => min(ply + 1, last_ply)
    :last => last_ply
  }
}

pub view Stepper(ply: Int, last_ply: Int, on.go: Int) {
  <div class="row stepper">
    for jump in Jump.all {
      target = jump.target(ply, last_ply)
      if jump is :forward {
        <span class="muted counter" role="status">"{ply} of {last_ply}"</span>
      }
      <button
        class="icon"
        aria-label={jump.label}
        data-tip={jump.label}
        disabled={target == ply}
        on.click={on.go(target)}
      >
        <Icon name={jump.icon}/>
      </button>
    }
  </div>
}

// Names the move under the board, since a long list may have scrolled past it.
pub view Caption(record: Record, history: [Position], ply: Int) {
  turn = record.turns.get(ply) else return

  <p class="caption muted">
    "{numeral(history[ply])} {moves.describe(record.game.rules, history[ply].board, turn.move)}"
  </p>
}

// White's third move is "3.", and Black's is "3…".
fn numeral(faced: Position) -> Text {
  "{move_number(faced.ply)}{if faced.turn is :white { "." } else { "…" }}"
}

pub view ScoreSheet(record: Record, history: [Position], shown_ply: Int, on.go: Int) {
  <div class="card stack">
    <h2>"Moves"</h2>
    if record.turns.is_empty() { <p class="muted">"No move has been made."</p> }
    <div class="scroller">
      <ol class="sheet">
        for ply, turn in record.turns key ply {
          faced = history[ply]
          <li class={faced.turn.name}>
            <button
              class="plain"
              aria-current={if ply + 1 == shown_ply { "step" }}
              on.click={on.go(ply + 1)}
            >
              <span class="muted">"{numeral(faced)} "</span>
              <span class="move">{moves.describe(record.game.rules, faced.board, turn.move)}</span>
              <Postmark turn={turn}/>
            </button>
            <Remark author={player(record.game, faced.turn)} note={turn.note}/>
          </li>
        }
      </ol>
    </div>
  </div>
}

view Postmark(turn: Turn) {
  <span class="postmark">
    if locale.local_date(turn.played_at) is some(day) {
      <small class="muted">{locale.date(day)}</small>
    }
    if turn.is_reply { <span class="badge primary">"Stored reply"</span> }
  </span>
}

// The last move that a player sent, and any replies that it set off.
pub view LatestMoves(record: Record, history: [Position]) {
  last_sent = record.turns.find_last_where(turn => not turn.is_reply) else return

  for ply in last_sent..record.turns.size {
    (turn, faced) = (record.turns[ply], history[ply])
    <p>
      "{subject(record.game, faced.turn, turn)} played {moves.describe(record.game.rules, faced.board, turn.move)}."
    </p>
    <Remark author={player(record.game, faced.turn)} note={turn.note}/>
  }
}

fn subject(game: Game, side: Side, turn: Turn) -> Text {
  match (side == game.my_side, turn.is_reply) {
    (true, true) => "Your stored reply"
    (true, false) => "You"
    (false, true) => "{player(game, side)}'s stored reply"
    (false, false) => player(game, side)
  }
}

view Remark(author: Str, note: Str) {
  if not note.is_blank() { <p class="remark">"“{note}” — {author}"</p> }
}
