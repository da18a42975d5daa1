// The clock of the player who is to move. It isn't saved, but worked out from when their turn began
// and when they've been away since. So it can't get out of step, or depend on a stored reply.
import ../share/game { patience }
import ./absences { Span }
import ./rows { Game }
import ./state { State }

// When it will have run for the game's pace, if it has one. Any leave runs its full length.
// It's none while they're disabled, unless it had come by then.
pub fn deadline(db: State, played: Game) -> Moment? {
  pace = try played.pace
  away = db.absences_of(played.player(played.position.turn))
  due = runs_out(played.since, 24h * pace, away.leaves + away.disablings)
  if away.disabled_since is some(stopped) and stopped < due { none } else { due }
}

pub fn has_run_out(db: State, played: Game, now: Moment) -> Bool {
  deadline(db, played) is some(due) and now >= due
}

// When the waiting player may first call the game off.
pub fn patience_ends(db: State, played: Game) -> Moment {
  if played.pace is none { return played.since + patience }
  runs_out(played.since, patience, db.absences_of(played.player(played.position.turn)).leaves)
}

// When a clock that starts at `since` has first run for `allowed`. Its stops may overlap.
fn runs_out(since: Moment, allowed: Duration, stops: [Span]) -> Moment {
  var at = since, left = allowed
  for stop in stops.sorted_by(it => it.from) {
    if stop.from - at >= left { break }
    if stop.from > at {
      left -= stop.from - at
      at = stop.from
    }

    at = max(at, stop.until)
  }

  at + left
}
