// These tests break each rule in `State.rules` on purpose. The mutations never do, so nothing else
// would notice if a rule were weakened or removed.
import ../share/samples

// Ann has a draft and a published rulebook.
fn club() -> State {
  var sample = State {}
  sample.rulebooks.insert("draft", rulebook(:draft))
  sample.rulebooks.insert("harbor", rulebook(:published))
  sample
}

fn rulebook(stage: Stage) -> Rulebook {
  Rulebook { design: samples.harbor_lights(), inventor_id: "ann", stage }
}

// Returns the name of the first rule that this edit breaks, if any.
fn broken_by(
  user_id: Str,
  role: Role = :member,
  before: State = club(),
  make_edit: fn(edit State),
) -> Text? {
  var after = copy before, tx = saved_state.fake_tx(user_id, Moment.epoch(), role.rank())
  make_edit(edit after)
  saved_state.run_rules(before, after, edit tx)
  tx.broken_rule.map(rule => "{rule.text()}")
}

test "only an organizer can set someone else's name" {
  expect broken_by("ann", db => db.names.put("ann", "Ann")) is none
  expect broken_by("bo", role: :organizer, db => db.names.put("ann", "Ann")) is none
  expect broken_by("bo", db => db.names.put("ann", "Ann")) is not none
}

test "only an organizer can change a rulebook" {
  expect broken_by("ann", role: :organizer, db => db.rulebooks.remove("draft")) is none
  expect broken_by("ann", db => db.rulebooks.remove("draft")) is not none
  expect broken_by("ann", db => db.rulebooks.put("new", rulebook(:draft))) is not none
}

test "a published rulebook never changes" {
  rule = "a published rulebook never changes"
  altered = each(rulebook(:draft), Rulebook { ..rulebook(:published), design: samples.hedgerow() })
  expect broken_by("ann", role: :organizer, db => db.rulebooks.put("harbor", altered)) == rule
  expect broken_by("ann", role: :organizer, db => db.rulebooks.remove("harbor")) == rule
}

test "a published rulebook can be played" {
  var bare = rulebook(:published)
  bare.design.rules.kinds = []
  expect broken_by("ann", role: :organizer, db => db.rulebooks.put("draft", bare))
    == "a published rulebook can be played"
}
