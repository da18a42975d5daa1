// What the page and the server both know about a game between two members.
import ./board { Move, Side }

pub const max_replies = 5

// How long a player has to wait for a move before they may call the game off.
pub const patience_days = 30
pub const patience = 24h * patience_days

// Each member has this many in a calendar year.
pub const leave_days = 30

// The days that a player has for each move. A game that has none has no clock.
pub const paces = [3, 7, 14]
pub type Pace = Int where paces.has(it), "Choose 3, 7 or 14 days a move, or no clock."

// "If they give this answer, play this reply."
pub data Plan { answer: Move, reply: Move }

pub type Note = Text where it.char_count() <= 200, "Keep your note to 200 characters."

// Why one player alone may claim a draw.
pub type Ground = repetition | fifty_moves

// The side that an outcome names is the one that lost. `drawn` is by agreement.
pub type Outcome =
  | stuck(Side)
  | resigned(Side)
  | drawn
  | called_off
  | draw_claimed(Ground)
  | timed_out(Side)

pub fn Outcome.winner(self) -> Side? {
  match self {
    :stuck(loser) | :resigned(loser) | :timed_out(loser) => loser.other()
    :drawn | :draw_claimed(_) | :called_off => none
  }
}
