// These break each rule on purpose. No mutation does, so nothing else would notice a rule weakened.
import ../share/samples
import ./helpers/by_hand { broken_by, challenge_from, club, game_between, rulebook }
import ./rows { Challenge, Game, Rulebook }

test "only an organizer can change a rulebook" {
  expect broken_by("ann", role: :organizer, db => db.rulebooks.remove("draft")) is none
  expect broken_by("ann", db => db.rulebooks.remove("draft")) is not none
  expect broken_by("ann", db => db.rulebooks.put("new", rulebook(:draft))) is not none
}

test "a published rulebook never changes" {
  rule = "a published rulebook never changes"
  altered = each(rulebook(:draft), Rulebook { ..rulebook(:published), design: samples.hedgerow() })
  expect broken_by("ann", role: :organizer, db => db.rulebooks.put("harbor", altered)) == rule
  expect broken_by("ann", role: :organizer, db => db.rulebooks.remove("harbor")) == rule
}

test "a published rulebook can be played" {
  var bare = rulebook(:published)
  bare.design.rules.kinds = []
  var before = club()
  if each(false, true) {
    before.rulebooks.put("draft", Rulebook { ..bare, stage: :retired })
  }

  expect broken_by("ann", role: :organizer, before: before, db => db.rulebooks.put("draft", bare))
    == "a published rulebook can be played"
}

test "a rulebook is published under a title that can be read, and told from every other" {
  rule = "a rulebook is published under a title that can be read, and told from every other"
  var before = club(), added = rulebook(:published)
  added.design.name = each("Harbor Lights", "harbor  lights", "\u{ad}", "Two\nlines")
  before.rulebooks.put("new", Rulebook { ..added, stage: each(:draft, :retired) })
  expect broken_by("ann", role: :organizer, before: before, db => db.rulebooks.put("new", added))
    == rule

  // Nor can one change publish two under a title that was free.
  hedgerow = Rulebook { ..added, design: samples.hedgerow() }
  expect broken_by("ann", role: :organizer, db => db.rulebooks.put("one", hedgerow)) is none
  expect broken_by("ann", role: :organizer, db => {
    for id in ["one", "two"] { db.rulebooks.put(id, hedgerow) }
  }) == rule
}

test "nobody sends a challenge in someone else's name" {
  expect broken_by("cy", db => db.challenges.put("more", challenge_from("cy"))) is none
  expect broken_by("cy", db => db.challenges.put("more", challenge_from("ann"))) is not none
}

test "a challenge is never edited, or removed by a bystander" {
  rule = "a challenge is never edited, or removed by a bystander"
  switched = Challenge { ..challenge_from("ann"), author_side: :black }
  expect broken_by(each("ann", "bo"), db => db.challenges.remove("new")) is none
  expect broken_by("cy", role: :organizer, db => db.challenges.remove("new")) is none
  expect broken_by("cy", db => db.challenges.remove("new")) == rule
  expect broken_by("cy", db => db.challenges.put("new", challenge_from("cy"))) == rule
  expect broken_by("ann", db => db.challenges.put("new", switched)) == rule
}

test "a game begins as both players agreed" {
  (rule, agreed) = ("a game begins as both players agreed", game_between("ann", "bo"))
  head_start = Game { ..agreed, position: samples.hedgerow().rules.start() }
  expect broken_by("bo", db => db.games.put("new", agreed)) is none
  expect broken_by("ann", db => db.games.put("new", agreed)) == rule
  expect broken_by("bo", db => db.games.put("unasked", agreed)) == rule
  expect broken_by("bo", db => db.games.put("new", game_between("bo", "ann"))) == rule
  expect broken_by("cy", db => db.games.put("new", game_between("ann", "cy"))) == rule
  expect broken_by("bo", db => db.games.put("new", head_start)) == rule
  expect broken_by("bo", db => db.games.put("new", Game { ..agreed, pace: 3 })) == rule
  expect broken_by("bo", db => db.games.put("new", Game { ..agreed, draw_offered_by: :white }))
    == rule
}
