// The clock of the player who is to move.
import ./rows { Game }

// When it will have run for the game's pace, if it has one.
pub fn deadline(played: Game) -> Moment? { played.since + 24h * (try played.pace) }

pub fn has_run_out(played: Game, now: Moment) -> Bool {
  deadline(played) is some(due) and now >= due
}
