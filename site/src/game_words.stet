// How the screens speak of a game.
import ../../share/board { Side }
import ../../src/games { Game }

pub fn player(game: Game, side: Side) -> Text {
  if side is :white { game.white } else { game.black }
}

// White's move and Black's share a number.
pub fn move_number(ply: Int) -> Int { ply / 2 + 1 }
