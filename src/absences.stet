// The times for which one member's clocks are stopped.
import time
import ../share/game { leave_days }

// It includes `from`, and not `until`.
pub data Span { from: Moment, until: Moment }

// Each list is in the order that its spans began. Leave that's under way has its full length.
pub data Absences {
  leaves: List<Span> = [],
  disablings: List<Span> = [],  // those that are over
  disabled_since: Moment? = none,
}

// Doing either twice changes nothing.
pub fn Absences.set_disabled(edit self, is_disabled: Bool, now: Moment) {
  if is_disabled {
    @disabled_since = @disabled_since else now
  } else if @disabled_since.take() is some(from) {
    @disablings.push(Span { from, until: now })
  }
}

// It's none unless they're on leave.
pub fn Absences.leave_ends(self, now: Moment) -> Moment? {
  latest = try @leaves.last()
  if now < latest.until { latest.until } else { none }
}

// All of a leave is charged to the year in which it began.
pub fn Absences.days_left(self, now: Moment) -> Int {
  year = time.date(now).year
  leave_days
    - @leaves.sum(leave => if time.date(leave.from).year == year { days_begun(leave) } else { 0 })
}

// Leave starts at once, so its first day has always begun.
fn days_begun(leave: Span) -> Int { max(1, (leave.until - leave.from).round_up(24h) / 24h) }
