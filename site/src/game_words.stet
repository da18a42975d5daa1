// How the screens speak of a game, and of whose move it is.
import ../../share/board { Side }
import ../../share/game { Outcome, Pace }
import ../../src/games { Game }

pub fn player(game: Game, side: Side) -> Text {
  if side is :white { game.white } else { game.black }
}

pub fn opponent(game: Game) -> Text {
  if game.my_side == :white { game.black } else { game.white }
}

// Whether the game is waiting for the reader. A finished one waits for nobody.
pub fn is_my_turn(game: Game) -> Bool {
  game.outcome is none and game.my_side == game.position.turn
}

// White's move and Black's share a number.
pub fn move_number(ply: Int) -> Int { ply / 2 + 1 }

pub fn pace_label(pace: Pace?) -> Text {
  if pace is some(days) { "{days} days a move" } else { "No clock" }
}

pub fn verdict(outcome: Outcome, white: Str, black: Str) -> Text {
  match outcome.winner() {
    some(:white) => "{white} won"
    some(:black) => "{black} won"
    none => if outcome is :called_off { "Called off" } else { "Drawn" }
  }
}

pub fn ending(game: Game, outcome: Outcome) -> Text {
  match outcome {
    :stuck(loser) => "{player(game, loser)} was left with no legal move."
    :resigned(loser) => "{player(game, loser)} resigned."
    :timed_out(loser) => "{player(game, loser)} ran out of time."
    :drawn => "The players agreed to a draw."
    :draw_claimed(:repetition) => "It was drawn by repetition: the same position stood three times."
    :draw_claimed(:fifty_moves) => "There were 50 moves each without a capture or a promotion."
    :called_off => "{player(game, game.position.turn)} stopped answering, so it counts for nobody."
  }
}

// What happened at `game.since`, for one of its players. The time follows it.
pub fn latest_event(game: Game) -> Text {
  if game.outcome is some(outcome) and outcome is not :stuck(_) { return "The game ended" }
  if game.position.ply == 0 { return "The game began" }
  last_mover = game.position.turn.other()
  match (game.my_side == last_mover, game.is_after_reply) {
    (true, true) => "Your stored reply was played"
    (true, false) => "You moved"
    (false, true) => "{opponent(game)}'s stored reply was played"
    (false, false) => "{opponent(game)} moved"
  }
}
