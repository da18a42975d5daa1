// A club's rows with no server around them, for tests that make changes which no mutation would.
import server/private_rows { Private }
import server/saved_state
import /share/board { move }
import /share/game { Outcome, Pace }
import /share/moves
import /share/samples
import ../envelope { Envelope, Reply }
import ../roles { Role }
import ../rows { Challenge, Game, Rulebook, Stage, Turn }
import ../state { State, empty_club }
import ./pairing { plan }

// Returns the name of the first rule that this edit breaks, if any.
pub fn broken_by(
  user_id: Str,
  role: Role = :member,
  before: State = club(),
  now: Moment = Moment.epoch(),
  make_edit: fn(edit State),
) -> Text? {
  var after = copy before, tx = saved_state.fake_tx(user_id, now, role.rank())
  make_edit(edit after)
  saved_state.run_rules(before, after, edit tx)
  tx.broken_rule.map(rule => "{rule.text()}")
}

// ## Rows to start from

// Ann has a draft and a published rulebook, and has challenged Bo.
pub fn club() -> State {
  var sample = empty_club()
  sample.rulebooks.insert("draft", rulebook(:draft))
  sample.rulebooks.insert("harbor", rulebook(:published))
  sample.challenges.insert("new", challenge_from("ann"))
  sample
}

// Ann has White and Bo has Black, and they've played these moves.
pub fn after_line(line: Str) -> State {
  var db = club()
  db.games.insert("game", game_between("ann", "bo"))
  for name in line.words() { force(edit db, name) }
  db
}

pub fn rulebook(stage: Stage) -> Rulebook {
  Rulebook { design: samples.harbor_lights(), inventor_id: "ann", stage }
}

pub fn challenge_from(author_id: Str) -> Challenge {
  Challenge {
    rulebook_id: "harbor",
    author_id,
    author_side: :white,
    invitee_id: "bo",
    sent_at: Moment.epoch(),
  }
}

pub fn game_between(white_id: Str, black_id: Str) -> Game {
  position = samples.harbor_lights().rules.start()
  Game { rulebook_id: "harbor", white_id, black_id, position, since: Moment.epoch() }
}

// ## Changes to the game that `after_line` begins

// Records a move and makes it, with no checks.
pub fn force(edit db: State, name: Str, is_reply: Bool = false) {
  var played = db.games.get("game") else never
  turn = Turn { faced: played.position, move: move(name), played_at: Moment.epoch(), is_reply }
  db.turns.put(("game", played.position.ply), turn)
  played.position = moves.after(samples.harbor_lights().rules, played.position, move(name))
  db.games.put("game", played)
}

pub fn end(edit db: State, outcome: Outcome?) {
  _ = db.games.update("game", it => { it.outcome = outcome })
}

pub fn set_pace(edit db: State, pace: Pace?) {
  _ = db.games.update("game", it => { it.pace = pace })
}

pub fn set_clock(edit db: State, since: Moment) {
  _ = db.games.update("game", it => { it.since = since })
}

// Stores d3c5 as a reply for the position that these moves lead to.
pub fn leave_reply(edit db: State, owner: Str, line: Str) {
  written_for = (after_line(line).games.get("game") else never).position
  reply = Reply { plan: plan("b5a3 d3c5"), written_for }
  db.put_envelope("game", Private(owner, Envelope { replies: [reply] }))
}
