// These break each rule on purpose. No mutation does, so nothing else would notice a rule weakened.
import ./helpers/by_hand { broken_by, club }
import ./state { forget_activity }

test "only an organizer can set someone else's name" {
  expect broken_by("ann", db => db.names.put("ann", "Ann")) is none
  expect broken_by("bo", role: :organizer, db => db.names.put("ann", "Ann")) is none
  expect broken_by("bo", db => db.names.put("ann", "Ann")) is not none
}

test "a new name can be read, and told from every other" {
  var twins = club()
  for id in ["ann", "amy"] { twins.names.put(id, "Ann Lee") }
  expect broken_by(
    "bo",
    before: twins,
    db => db.names.put("bo", each("ann  lee", "\u{ad}", "B\no")),
  ) == "a new name can be read, and told from every other"

  // Names that were saved before this rule don't hold anything up.
  expect broken_by("bo", before: twins, db => db.names.put("bo", "Bo")) is none
  expect broken_by("amy", before: twins, db => db.names.put("amy", "Amy")) is none
}

test "only a member turns their own mail on or off" {
  expect broken_by("ann", db => db.wants_mail.put("ann", false)) is none
  expect broken_by("bo", role: :admin, db => db.wants_mail.put("ann", false))
    == "only a member turns their own mail on or off"
}

test "only a member makes themselves active, as of now" {
  (rule, now) = ("only a member makes themselves active, as of now", Moment.epoch() + 48h)
  var before = club()
  before.mark_active("ann", Moment.epoch())
  expect broken_by("ann", before: before, now: now, db => db.mark_active("ann", now)) is none
  expect broken_by(each("bo", ""), role: :admin, before: before, now: now, db => {
    db.mark_active(each("ann", "cy"), now)
  }) == rule

  expect broken_by("ann", before: before, now: now, db => {
    db.mark_active("ann", now + each(-1s, 1s))
  }) == rule

  expect broken_by("ann", before: before, now: now, db => forget_activity(edit db, "ann")) == rule
}
