// These tests break each rule in `State.rules` on purpose. The mutations never do, so nothing else
// would notice if a rule were weakened or removed.
import ../share/samples
import ./helpers/by_hand { broken_by, challenge_from, club, game_between, rulebook }
import ./rows { Stage }

// This is here, and not in helpers/, since no other module can build a State.
pub fn empty_club() -> State { State {} }

test "only an organizer can set someone else's name" {
  expect broken_by("ann", db => db.names.put("ann", "Ann")) is none
  expect broken_by("bo", role: :organizer, db => db.names.put("ann", "Ann")) is none
  expect broken_by("bo", db => db.names.put("ann", "Ann")) is not none
}

test "a new name can be read, and told from every other" {
  var twins = club()
  for id in ["ann", "amy"] { twins.names.put(id, "Ann Lee") }
  expect broken_by(
    "bo",
    before: twins,
    db => db.names.put("bo", each("ann  lee", "\u{ad}", "B\no")),
  ) == "a new name can be read, and told from every other"

  // Names that were saved before this rule don't hold anything up.
  expect broken_by("bo", before: twins, db => db.names.put("bo", "Bo")) is none
  expect broken_by("amy", before: twins, db => db.names.put("amy", "Amy")) is none
}

test "only a member turns their own mail on or off" {
  expect broken_by("ann", db => db.wants_mail.put("ann", false)) is none
  expect broken_by("bo", role: :admin, db => db.wants_mail.put("ann", false))
    == "only a member turns their own mail on or off"
}

test "only a member makes themselves active, as of now" {
  (rule, now) = ("only a member makes themselves active, as of now", Moment.epoch() + 48h)
  var before = club()
  before.mark_active("ann", Moment.epoch())
  expect broken_by("ann", before: before, now: now, db => db.mark_active("ann", now)) is none
  expect broken_by(each("bo", ""), role: :admin, before: before, now: now, db => {
    db.mark_active(each("ann", "cy"), now)
  }) == rule

  expect broken_by("ann", before: before, now: now, db => {
    db.mark_active("ann", now + each(-1s, 1s))
  }) == rule

  expect broken_by("ann", before: before, now: now, db => db.last_active.remove("ann")) == rule
}

test "only an organizer can change a rulebook" {
  expect broken_by("ann", role: :organizer, db => db.rulebooks.remove("draft")) is none
  expect broken_by("ann", db => db.rulebooks.remove("draft")) is not none
  expect broken_by("ann", db => db.rulebooks.put("new", rulebook(:draft))) is not none
}

test "a published rulebook never changes" {
  rule = "a published rulebook never changes"
  altered = each(rulebook(:draft), Rulebook { ..rulebook(:published), design: samples.hedgerow() })
  expect broken_by("ann", role: :organizer, db => db.rulebooks.put("harbor", altered)) == rule
  expect broken_by("ann", role: :organizer, db => db.rulebooks.remove("harbor")) == rule
}

test "a published rulebook can be played" {
  var bare = rulebook(:published)
  bare.design.rules.kinds = []
  var before = club()
  if each(false, true) {
    before.rulebooks.put("draft", Rulebook { ..bare, stage: :retired })
  }

  expect broken_by("ann", role: :organizer, before: before, db => db.rulebooks.put("draft", bare))
    == "a published rulebook can be played"
}

test "a rulebook is published under a title that can be read, and told from every other" {
  rule = "a rulebook is published under a title that can be read, and told from every other"
  var before = club(), added = rulebook(:published)
  added.design.name = each("Harbor Lights", "harbor  lights", "\u{ad}", "Two\nlines")
  before.rulebooks.put("new", Rulebook { ..added, stage: each(:draft, :retired) })
  expect broken_by("ann", role: :organizer, before: before, db => db.rulebooks.put("new", added))
    == rule

  // Nor can one change publish two under a title that was free.
  hedgerow = Rulebook { ..added, design: samples.hedgerow() }
  expect broken_by("ann", role: :organizer, db => db.rulebooks.put("one", hedgerow)) is none
  expect broken_by("ann", role: :organizer, db => {
    for id in ["one", "two"] { db.rulebooks.put(id, hedgerow) }
  }) == rule
}

test "nobody sends a challenge in someone else's name" {
  expect broken_by("cy", db => db.challenges.put("more", challenge_from("cy"))) is none
  expect broken_by("cy", db => db.challenges.put("more", challenge_from("ann"))) is not none
}

test "a challenge is never edited, or removed by a bystander" {
  rule = "a challenge is never edited, or removed by a bystander"
  switched = Challenge { ..challenge_from("ann"), author_side: :black }
  expect broken_by(each("ann", "bo"), db => db.challenges.remove("new")) is none
  expect broken_by("cy", role: :organizer, db => db.challenges.remove("new")) is none
  expect broken_by("cy", db => db.challenges.remove("new")) == rule
  expect broken_by("cy", db => db.challenges.put("new", challenge_from("cy"))) == rule
  expect broken_by("ann", db => db.challenges.put("new", switched)) == rule
}

test "a game begins as both players agreed" {
  (rule, agreed) = ("a game begins as both players agreed", game_between("ann", "bo"))
  head_start = Game { ..agreed, position: samples.hedgerow().rules.start() }
  expect broken_by("bo", db => db.games.put("new", agreed)) is none
  expect broken_by("ann", db => db.games.put("new", agreed)) == rule
  expect broken_by("bo", db => db.games.put("unasked", agreed)) == rule
  expect broken_by("bo", db => db.games.put("new", game_between("bo", "ann"))) == rule
  expect broken_by("cy", db => db.games.put("new", game_between("ann", "cy"))) == rule
  expect broken_by("bo", db => db.games.put("new", head_start)) == rule
  expect broken_by("bo", db => db.games.put("new", Game { ..agreed, pace: 3 })) == rule
  expect broken_by("bo", db => db.games.put("new", Game { ..agreed, draw_offered_by: :white }))
    == rule
}
