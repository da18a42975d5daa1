// The clock of the player who is to move. It isn't saved, but worked out from when their turn began
// and when they or the server have been away since. So it can't get out of step, or depend on a
// stored reply.
import server/backend { Now }
import ../share/game { patience }
import ./absences { Span }
import ./clock_laws { is_stopped, stretch, time_run }
import ./rows { Game }
import ./state { State }

// When it will have run for the game's pace, if it has one. Any leave runs its full length.
// It's none while they're disabled, unless it had come by then.
pub fn deadline(db: State, played: Game) -> Moment? {
  claim every now: Now {
    (result is some(due) and now >= due) == clock_laws.has_used_pace(db, played, now)
  }

  pace = try played.pace
  away = db.absences_of(played.player(played.position.turn))
  outages = db.outages.all().to_list().map(((from, until)) => Span { from, until })
  due = runs_out(played.since, 24h * pace, away.leaves + away.disablings + outages)
  if away.disabled_since is some(stopped) and stopped < due { none } else { due }
}

pub fn has_run_out(db: State, played: Game, now: Now) -> Bool {
  claim result == clock_laws.has_used_pace(db, played, now)

  // Whatever leave was taken or ended, it never brings a loss on time forward.
  claim if result {
    played.pace is some(pace) and now - played.since >= 24h * pace
  }

  deadline(db, played) is some(due) and now >= due
}

// When the waiting player may first call the game off.
pub fn patience_ends(db: State, played: Game) -> Moment {
  claim every now: Now {
    (now >= result) == clock_laws.has_used_patience(db, played, now)
  }

  if played.pace is none { return played.since + patience }
  runs_out(played.since, patience, db.absences_of(played.player(played.position.turn)).leaves)
}

// When a clock that starts at `since` has first run for `allowed`. Its stops may overlap.
fn runs_out(since: Moment, allowed: Duration, stops: [Span]) -> Moment {
  require allowed > 0s
  claim every now: Moment {
    if now < result {
      time_run(stops, since.micros(), now.micros()) < allowed.micros()
    }
  }

  claim result.micros() == 1 << 59 or every now: Moment {
    if now >= result {
      time_run(stops, since.micros(), now.micros()) >= allowed.micros()
    }
  }

  spec start = since.micros()
  sorted = stops.sorted_by(it => it.from)
  var at = since, left = allowed
  for done, stop in sorted {
    invariant at >= since and left > 0s
    invariant time_run(stops, start, at.micros()) == allowed.micros() - left.micros()
    invariant every i in 0..done { sorted[i].until <= at }

    if stop.from - at >= left { break }
    if stop.from > at {
      proof stretch(stops, start, at.micros(), stop.from.micros())
      left -= stop.from - at
      at = stop.from
    }

    proof stretch(stops, start, at.micros(), stop.until.micros())
    at = max(at, stop.until)
  }

  spec end = at.micros() + left.micros()
  prove every t in at.micros()..end { not is_stopped(stops, t) }
  proof stretch(stops, start, at.micros(), end - 1)
  proof stretch(stops, start, at.micros(), end)
  prove every now: Moment {
    (now.micros() >= end) == (time_run(stops, start, now.micros()) >= allowed.micros())
  } by {
    stretch(stops, start, now.micros(), end - 1)
    stretch(stops, start, end, now.micros())
  }

  at + left
}
