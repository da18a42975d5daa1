// These break each rule on purpose. No mutation does, so nothing else would notice a rule weakened.
import ./helpers/by_hand { after_line, broken_by, club, end, force, game_between, set_clock }
import ./helpers/timing { days }
import ./rows { Reminder }

fn day(count: Int) -> Moment { Moment.epoch() + days(count) }

fn spans(bounds: [(Int, Int)]) -> List<Span> {
  bounds.map(((from, until)) => Span { from: day(from), until: day(until) })
}

test "a game's clock runs from its start, its last move or its end" {
  rule = "a game's clock runs from its start, its last move or its end"
  (begun, later) = (after_line("c1d3"), Moment.epoch() + 1h)
  expect broken_by("bo", before: begun, now: later, db => set_clock(edit db, later)) == rule
  expect broken_by("ann", before: begun, db => set_clock(edit db, Moment.epoch() - 1h)) == rule
  expect broken_by("bo", before: begun, now: later, db => force(edit db, "b5a3")) == rule
  expect broken_by("bo", before: begun, now: later, db => end(edit db, :resigned(:black))) == rule
  expect broken_by("bo", now: later, db => db.games.put("new", game_between("ann", "bo"))) == rule
  expect broken_by("bo", before: begun, now: later, db => {
    force(edit db, "b5a3")
    set_clock(edit db, later)
  }) is none
}

// Whether this member may change Bo's leave like this on day 10.
fn may_change_leave(user_id: Str, was: [(Int, Int)], now: [(Int, Int)]) -> Bool {
  var before = club()
  before.absences.put("bo", Absences { leaves: spans(was) })
  broken = broken_by(user_id, role: :admin, before: before, now: day(10), db => {
    db.absences.put("bo", Absences { leaves: spans(now) })
  })

  broken is none
}

test may_change_leave {
  "bo", [(0, 5)], [(0, 5), (10, 35)]   => true
  "bo", [(0, 5)], [(0, 5), (10, 36)]   => false
  "bo", [(0, 5)], [(10, 12)]           => false
  "bo", [(0, 5)], []                   => false
  "bo", [], [(9, 12)]                  => false
  "bo", [], [(11, 12)]                 => false
  "ann", [], [(10, 12)]                => false
  "bo", [(8, 12)], [(8, 10)]           => true
  "bo", [(8, 12)], [(8, 9)]            => false
  "bo", [(8, 12)], [(8, 13)]           => false
  "bo", [(8, 12)], [(8, 12), (10, 11)] => false
  "ann", [(8, 12)], [(8, 10)]          => false
}

test "a disabled member's clock is stopped and started by an organizer, from now" {
  (free, stopped) = (Absences {}, Absences { disabled_since: day(4) })
  (was, now, is_allowed) = each(
    (free, Absences { disabled_since: day(10) }, true),
    (free, stopped, false),
    (free, Absences { disablings: spans([(4, 10)]) }, false),
    (stopped, Absences { disablings: spans([(4, 10)]) }, true),
    (stopped, Absences { disablings: spans([(4, 9)]) }, false),
    (stopped, Absences { disabled_since: day(10) }, false),
    (stopped, free, false),
  )
  var before = club()
  before.absences.put("bo", was)
  role = each(Role.member, Role.organizer)
  broken =
    broken_by("ann", role: role, before: before, now: day(10), db => db.absences.put("bo", now))
  expect (broken is none) == (is_allowed and role is :organizer)
}

test "an outage runs from when the server was last up until now" {
  var before = club()
  before.outages.put(day(1), day(2))
  before.last_up = day(4)
  expect broken_by("", before: before, now: day(10), db => {
    db.outages.put(day(4), day(10))
    db.last_up = day(10)
  }) is none

  rule = "an outage runs from when the server was last up until now"
  expect broken_by("", before: before, now: day(4) + 59m, db => {
    db.outages.put(day(4), day(4) + 59m)
  }) == rule

  expect broken_by("", before: before, now: day(10), db => {
    match each("early", "late", "short", "long", "forgotten", "backdated") {
      "early" => db.outages.put(day(3), day(10))
      "late" => db.outages.put(day(5), day(10))
      "short" => db.outages.put(day(4), day(9))
      "long" => db.outages.put(day(4), day(11))
      "forgotten" => db.outages.remove(day(1))
      else => db.last_up = day(3)
    }
  }) == rule
}

test "a reminder is only set as a turn begins" {
  (begun, reminder) = (after_line("c1d3"), Reminder { at: day(2) })
  expect broken_by("bo", before: begun, db => db.reminders.put("game", reminder))
    == "a reminder is only set as a turn begins"
  expect broken_by("bo", before: begun, db => {
    force(edit db, "b5a3")
    db.reminders.put("game", reminder)
  }) is none
}
