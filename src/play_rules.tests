// These break each rule on purpose. No mutation does, so nothing else would notice a rule weakened.
import ../share/board { move }
import ./absences { Absences, Span }
import ./helpers/by_hand {
  after_line, broken_by, end, force, game_between, leave_reply, set_clock, set_pace,
}
import ./helpers/pairing { seven_shuffles }
import ./rows { Turn }

test "every move is legal" {
  expect broken_by("ann", before: after_line(""), db => force(edit db, "c1d3")) is none
  expect broken_by("ann", before: after_line(""), db => force(edit db, "c1c3"))
    == "every move is legal"

  // Black's Gull is attacking White's Beacon.
  attacked = after_line("b2c3 b5a3 c1d3 a3c2")
  expect broken_by("ann", before: attacked, db => force(edit db, "d3c5")) == "every move is legal"
}

test "every move is its player's own" {
  expect broken_by(each("bo", "cy", ""), before: after_line(""), db => force(edit db, "c1d3"))
    == "every move is its player's own"
}

test "a move is marked as a reply exactly when it is one" {
  rule = "every move is its player's own"
  expect broken_by("ann", before: after_line(""), db => force(edit db, "c1d3", is_reply: true))
    == rule
  var waiting = after_line("c1d3")
  leave_reply(edit waiting, "ann", "c1d3 b5a3")
  expect broken_by("bo", before: waiting, db => {
    force(edit db, "b5a3")
    force(edit db, "d3c5")
  }) == rule
}

test "the board follows the moves on record" {
  (rule, opened) = ("the board follows the moves on record", after_line("c1d3"))
  first = opened.turns.get(("game", 0)) else never
  rewritten = Turn { ..first, move: move("c1b3") }
  expect broken_by("ann", before: opened, db => db.games.put("game", game_between("ann", "bo")))
    == rule
  expect broken_by("ann", before: opened, db => db.turns.put(("game", each(0, 1)), rewritten))
    == rule
  expect broken_by("ann", before: opened, db => db.turns.remove(("game", 0))) == rule
}

test "what has been played stands" {
  rule = "what has been played stands"
  var over = after_line("")
  end(edit over, :resigned(:white))
  expect broken_by("ann", before: over, db => end(edit db, none)) == rule
  expect broken_by("ann", before: after_line(""), db => db.games.remove("game")) == rule
  expect broken_by(
    "ann",
    before: after_line(""),
    db => db.games.put("game", game_between("ann", "cy")),
  ) == rule
}

test "a game's pace never changes" {
  var paced = after_line("")
  set_pace(edit paced, 7)
  expect broken_by("ann", before: paced, db => set_pace(edit db, each(none, some(3))))
    == "what has been played stands"
}

test "a player with no legal move loses" {
  (rule, close) = ("a player with no legal move loses", after_line("c1d3 b5a3"))
  expect broken_by("ann", before: close, db => force(edit db, "d3b4")) == rule
  expect broken_by("ann", before: close, db => end(edit db, :stuck(:black))) == rule
  expect broken_by("ann", before: close, db => {
    force(edit db, "d3c5")
    end(edit db, :stuck(:black))
  }) == rule
}

test "nobody gives up a game for someone else" {
  (rule, begun) = ("nobody gives up a game for someone else", after_line("c1d3"))
  unfair: Outcome = each(:resigned(:black), :drawn, :called_off)
  expect broken_by("ann", before: begun, db => end(edit db, :resigned(:white))) is none
  expect broken_by("ann", before: begun, db => end(edit db, unfair)) == rule
  forged = Game { ..(begun.games.get("game") else never), draw_offered_by: :black }
  expect broken_by("ann", before: begun, db => db.games.put("game", forged)) == rule
}

test "a draw is claimed only on the ground that the record gives" {
  (rule, repeated) =
    ("nobody gives up a game for someone else", after_line("{seven_shuffles} a3b5"))
  claimed = Outcome.draw_claimed(:repetition)
  expect broken_by(each("ann", "bo"), before: repeated, db => end(edit db, claimed)) is none
  expect broken_by("cy", before: repeated, db => end(edit db, claimed)) == rule
  expect broken_by("ann", before: repeated, db => end(edit db, :draw_claimed(:fifty_moves))) == rule
  expect broken_by("ann", before: after_line(seven_shuffles), db => end(edit db, claimed)) == rule
}

// Bo is to move, and has been for this long.
fn may_call_off(user_id: Str, waited: Duration) -> Bool {
  now = Moment.epoch() + waited
  broken = broken_by(user_id, before: after_line("c1d3"), now: now, db => {
    end(edit db, :called_off)
    set_clock(edit db, now)
  })

  broken is none
}

test may_call_off {
  "ann", 720h       => true
  "ann", 720h - 1ms => false
  "bo", 720h        => false
  "cy", 720h        => false
}

// Bo is to move at 3 days a move, and has been for this long.
fn may_end_on_time(
  user_id: Str,
  loser: board.Side,
  waited: Duration,
  pace: game.Pace? = 3,
) -> Bool {
  var before = after_line("c1d3")
  set_pace(edit before, pace)
  now = Moment.epoch() + waited
  broken = broken_by(user_id, before: before, now: now, db => {
    end(edit db, :timed_out(loser))
    set_clock(edit db, now)
  })

  broken is none
}

test "only the player to move loses on time, after the whole pace, and by their opponent's claim" {
  expect may_end_on_time("ann", :black, 72h)
  expect not may_end_on_time("ann", :black, 72h - 1ms)
  expect not may_end_on_time("ann", :black, 9000h, pace: none)
  expect not may_end_on_time(each("bo", "cy", ""), :black, 72h)
  expect not may_end_on_time(each("ann", "bo"), :white, 72h)
}

test "the silent player's leave puts off their loss on time, and the calling off of a paced game" {
  var before = after_line("c1d3")
  set_pace(edit before, 3)
  leave = Span { from: Moment.epoch() + 1h, until: Moment.epoch() + 25h }
  before.absences.put("bo", Absences { leaves: [leave] })
  (outcome, wait) = each((Outcome.timed_out(:black), 96h), (Outcome.called_off, 744h))
  is_early = each(true, false)
  now = Moment.epoch() + wait - if is_early { 1ms } else { 0s }
  broken = broken_by("ann", before: before, now: now, db => {
    end(edit db, outcome)
    set_clock(edit db, now)
  })

  expect (broken is not none) == is_early
}

test "an offer of a draw lapses at the next move" {
  var offered = after_line("")
  _ = offered.games.update("game", it => { it.draw_offered_by = :black })
  expect broken_by("ann", before: offered, db => force(edit db, "c1d3"))
    == "an offer of a draw lapses at the next move"
}

// Whether Bo's answer of b5a3 may be followed by this reply in Ann's name.
fn may_follow(reply: Str, owner: Str = "ann", left_for: Str = "c1d3 b5a3") -> Bool {
  var waiting = after_line("c1d3")
  leave_reply(edit waiting, owner, left_for)
  broken = broken_by("bo", before: waiting, db => {
    force(edit db, "b5a3")
    force(edit db, reply, is_reply: true)
    db.remove_envelope("game")
  })

  broken is none
}

test "a reply is played only as its player left it, in the position that it was written for" {
  expect may_follow("d3c5")
  expect not may_follow("d3c1")
  expect not may_follow("d3c5", owner: "bo")
  expect not may_follow("d3c5", left_for: "c1d3 b5c3")

  // The pieces are on the same squares here, but two moves later.
  expect not may_follow("d3c5", left_for: "c1d3 b5a3 d3c1 a3b5 c1d3 b5a3")
}
