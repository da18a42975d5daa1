// How the screens speak of a game.
import ../../share/board { Side }
import ../../share/game { Outcome, Pace }
import ../../src/games { Game }

pub fn player(game: Game, side: Side) -> Text {
  if side is :white { game.white } else { game.black }
}

// White's move and Black's share a number.
pub fn move_number(ply: Int) -> Int { ply / 2 + 1 }

pub fn pace_label(pace: Pace?) -> Text {
  if pace is some(days) { "{days} days a move" } else { "No clock" }
}

pub fn verdict(outcome: Outcome, white: Str, black: Str) -> Text {
  match outcome.winner() {
    some(:white) => "{white} won"
    some(:black) => "{black} won"
    none => if outcome is :called_off { "Called off" } else { "Drawn" }
  }
}

pub fn opponent(game: Game) -> Text {
  if game.my_side == :white { game.black } else { game.white }
}
