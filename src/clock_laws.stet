// How long a clock has run, as NOTES.md words it. clocks.stet is proved to follow this, and shares
// none of its code. Times are in microseconds here, and each one is counted by itself.
import ./absences { Span }
import ./rows { Game }
import ./state { State }

const day = 86_400_000_000

// Whether the clock of the player to move has run for the whole pace in this turn.
pub spec fn has_used_pace(db: State, played: Game, now: Moment) -> Bool {
  pace = played.pace else return false
  away = db.absences.row(played.player(played.position.turn)) else absences.Absences {}
  until = min(now, away.disabled_since else now)
  stops = away.leaves + away.disablings + outages(db)
  time_run(stops, played.since.micros(), until.micros()) >= pace * day
}

spec fn outages(db: State) -> [Span] {
  db.outages.entries().map(((from, until)) => Span { from, until })
}

// Whether they've been silent for 30 days, which in a paced game leave out their leave.
pub spec fn has_used_patience(db: State, played: Game, now: Moment) -> Bool {
  if played.pace is none { return now.micros() - played.since.micros() >= 30 * day }
  away = db.absences.row(played.player(played.position.turn)) else absences.Absences {}
  time_run(away.leaves, played.since.micros(), now.micros()) >= 30 * day
}

pub spec fn is_stopped(stops: [Span], at: Int) -> Bool {
  any stop in stops { stop.from.micros() <= at < stop.until.micros() }
}

pub spec fn time_run(stops: [Span], since: Int, until: Int) -> Int {
  claim 0 <= result <= max(0, until - since)
  decreases max(0, until - since)

  if until <= since { return 0 }
  time_run(stops, since, until - 1) + if is_stopped(stops, until - 1) { 0 } else { 1 }
}

// What a clock gains from `from` to `until`.
pub proof fn stretch(stops: [Span], since: Int, from: Int, until: Int) {
  spec gain = time_run(stops, since, until) - time_run(stops, since, from)
  claim if from <= until { 0 <= gain <= until - from }
  claim if from <= until and every at in from..until { is_stopped(stops, at) } { gain == 0 }
  claim if since <= from <= until and every at in from..until { not is_stopped(stops, at) } {
    gain == until - from
  }

  decreases max(0, until - from)

  if from < until { stretch(stops, since, from, until - 1) }
}

// However an outage falls, whoever loses on time has had the whole pace outside it.
pub proof fn outages_cost_nothing(db: State, played: Game, now: Moment) {
  spec (since, end) = (played.since.micros(), now.micros())
  claim if has_used_pace(db, played, now) and played.pace is some(pace) {
    every outage in outages(db) { end - since - overlap(outage, since, end) >= pace * day }
  }

  away = db.absences.row(played.player(played.position.turn)) else absences.Absences {}
  stops = away.leaves + away.disablings + outages(db)
  stretch(stops, since, min(now, away.disabled_since else now).micros(), end)
  prove every outage in outages(db) {
    time_run(stops, since, end) <= max(0, end - since - overlap(outage, since, end))
  } by {
    stretch(stops, since, max(outage.from.micros(), since), min(outage.until.micros(), end))
    stretch(stops, since, min(outage.until.micros(), end), end)
  }
}

spec fn overlap(span: Span, since: Int, until: Int) -> Int {
  max(0, min(span.until.micros(), until) - max(span.from.micros(), since))
}
