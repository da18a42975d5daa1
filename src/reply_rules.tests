// These break each rule on purpose. No mutation does, so nothing else would notice a rule weakened.
import ./helpers/by_hand { after_line, broken_by, end, force, leave_reply }
import ./helpers/pairing { plan }

// Ann has played c1d3, and will meet b5a3 with d3c5.
fn waiting() -> State {
  var db = after_line("c1d3")
  leave_reply(edit db, "ann", "c1d3 b5a3")
  db
}

test "only its author writes a reply" {
  begun = after_line("c1d3")
  expect broken_by("ann", before: begun, db => leave_reply(edit db, "ann", "c1d3 b5a3")) is none
  expect broken_by("bo", before: begun, db => leave_reply(edit db, "ann", "c1d3 b5a3"))
    == "only its author writes a reply"
}

test "a reply is kept until its game moves on" {
  rule = "a reply is kept until its game moves on"
  expect broken_by("ann", before: waiting(), db => db.remove_envelope("game")) is none
  expect broken_by(
    each("bo", "cy", ""),
    role: :admin,
    before: waiting(),
    db => db.remove_envelope("game"),
  ) == rule
  expect broken_by("bo", before: waiting(), db => leave_reply(edit db, "bo", "c1d3 b5a3")) == rule
  expect broken_by("bo", before: waiting(), db => {
    if each(true, false) { force(edit db, "b5c3") } else { end(edit db, :resigned(:black)) }
    db.remove_envelope("game")
  }) is none
}

test "a reply is written for the very next answer" {
  (rule, begun) = ("a reply is written for the very next answer", after_line("c1d3"))
  elsewhere = each("c1d3 b5c3", "c1d3 b5a3 d3c1 a3b5 c1d3 b5a3")
  expect broken_by("ann", before: begun, db => leave_reply(edit db, "ann", elsewhere)) == rule
  expect broken_by("ann", db => leave_reply(edit db, "ann", "c1d3 b5a3")) == rule

  // The first has an illegal answer, and the second an illegal reply.
  names = each("b5b4 d3c1", "b5a3 d3d4")
  written_for = (after_line("c1d3 {names[..4]}").games.get("game") else never).position
  illegal = Private("ann", Envelope { replies: [Reply { plan: plan(names), written_for }] })
  expect broken_by("ann", before: begun, db => db.put_envelope("game", illegal)) == rule
}

test "replies are thrown away when their game moves on" {
  rule = "replies are thrown away when their game moves on"
  expect broken_by("bo", before: waiting(), db => force(edit db, "b5c3")) == rule
  expect broken_by("bo", before: waiting(), db => end(edit db, :resigned(:black))) == rule
}

test "a reply that's due is played" {
  expect broken_by("bo", before: waiting(), db => {
    force(edit db, "b5a3")
    db.remove_envelope("game")
  }) == "a reply that's due is played"
}

test "a reply leaves no trace in other rows" {
  expect broken_by("ann", role: :organizer, before: waiting(), db => {
    db.remove_envelope("game")
    match each("name", "mail", "rulebook", "challenge", "activity", "pulse", "game") {
      "name" => db.names.put("ann", "Ann")
      "mail" => db.wants_mail.put("ann", false)
      "rulebook" => db.rulebooks.remove("draft")
      "challenge" => db.challenges.remove("new")
      "activity" => db.mark_active("ann", Moment.epoch())
      "pulse" => db.last_up = Moment.epoch()
      else => _ = db.games.update("game", it => { it.draw_offered_by = :white })
    }
  }) == "a reply leaves no trace in other rows"
}
