// The rules for moves and endings. `keep_all` lists them, and the functions after it say whether a
// change has kept one.
import server/backend { Now }
import server/private_rows
import server/saved_state { Tx }
import ../share/board { Position }
import ../share/game { Outcome }
import ../share/moves
import ../share/rules { Rules }
import ./clocks
import ./draws
import ./rows { Game, Turn }
import ./state { State }

pub fn keep_all(before: State, after: State, edit tx: Tx) {
  is_legal = tx.keeps_rule("every move is legal", moves_are_legal(before, after))
  proved require is_legal

  by_mover =
    tx.keeps_rule("every move is its player's own", moves_are_own(before, after, tx.user_id))
  proved require by_mover

  on_record =
    tx.keeps_rule("the board follows the moves on record", boards_follow_record(before, after))
  proved require on_record

  stands = tx.keeps_rule("what has been played stands", history_is_fixed(before, after))
  proved require stands

  stuck_loses =
    tx.keeps_rule("a player with no legal move loses", stuck_players_lose(before, after))
  proved require stuck_loses

  ends_fairly = tx.keeps_rule(
    "nobody gives up a game for someone else",
    endings_are_fair(before, after, tx.user_id, tx.now),
  )
  proved require ends_fairly

  lapses = tx.keeps_rule("an offer of a draw lapses at the next move", offers_lapse(before, after))
  proved require lapses
}

pub fn rules_of(db: State, played: Game) -> Rules? {
  db.rulebooks.get(played.rulebook_id)?.design.rules
}

fn moves_are_legal(before: State, after: State) -> Bool {
  after.turns.all_changes(before.turns, ((id, _), _, new_row) => {
    turn = new_row else return true
    played = before.games.get(id) else return false
    rules_of(before, played) is some(rules) and moves.is_legal(rules, turn.faced, turn.move)
  })
}

// Its player is making it now, or left it as a reply for exactly that position. Only a change's
// first move is made by hand. A reply that comes with it may be played before it's ever saved, so
// no rule can see that one, and `turns.send` has the claim about it.
pub fn moves_are_own(before: State, after: State, user_id: Str) -> Bool {
  after.turns.all_changes(before.turns, ((id, _), _, new_row) => {
    turn = new_row else return true
    played = before.games.get(id) else return false
    player_id = played.player(turn.faced.turn)
    if turn.faced.ply <= played.position.ply { return player_id == user_id and not turn.is_reply }
    turn.is_reply and (player_id == user_id or was_left(before, id, player_id, turn))
  })
}

fn was_left(db: State, id: Str, player_id: Str, turn: Turn) -> Bool {
  sealed = db.envelope_table().get(id) else return false
  envelope = sealed.read(private_rows.read_as(player_id)) else return false
  envelope.replies.any(reply => reply.written_for == turn.faced and reply.plan.reply == turn.move)
}

// Each board is where the new moves lead, and no move is recorded beyond that. One change
// can have three: a move, the reply to it, and the reply to that.
fn boards_follow_record(before: State, after: State) -> Bool {
  are_explained = after.games.all_changes(before.games, (id, old_row, new_row) => {
    (some(was), some(now)) = (old_row, new_row) else return true
    if now.position == was.position { return true }
    rules = rules_of(before, was) else return false
    first = next_on_record(after, id, rules, was.position) else return false
    if first == now.position { return true }
    second = next_on_record(after, id, rules, first) else return false
    second == now.position or next_on_record(after, id, rules, second) == now.position
  })

  are_used = after.turns.all_changes(before.turns, ((id, ply), _, _) => {
    (some(was), some(now)) = (before.games.get(id), after.games.get(id)) else return false
    was.position.ply <= ply < now.position.ply
  })

  are_explained and are_used
}

fn next_on_record(db: State, id: Str, rules: Rules, position: Position) -> Position? {
  turn = try db.turns.get((id, position.ply))
  if turn.faced == position { moves.after(rules, turn.faced, turn.move) } else { none }
}

// `boards_follow_record` already keeps earlier moves from changing.
fn history_is_fixed(before: State, after: State) -> Bool {
  after.games.all_changes(before.games, (_, old_row, new_row) => {
    was = old_row else return true
    now = new_row else return false
    was.outcome is none
      and now.rulebook_id == was.rulebook_id
      and now.white_id == was.white_id
      and now.black_id == was.black_id
      and now.pace == was.pace
  })
}

fn stuck_players_lose(before: State, after: State) -> Bool {
  after.games.all_changes(before.games, (_, old_row, new_row) => {
    (some(was), some(now)) = (old_row, new_row) else return true
    if now.position.ply == was.position.ply { return now.outcome is not some(:stuck(_)) }
    rules = rules_of(before, was) else return false
    if moves.legal(rules, now.position).is_empty() {
      now.outcome == Outcome.stuck(now.position.turn)
    } else {
      now.outcome is none
    }
  })
}

// The wait is written out here, so that a slip in `patience` can't change the rule too.
fn endings_are_fair(before: State, after: State, user_id: Str, time: Now) -> Bool {
  after.games.all_changes(before.games, (id, old_row, new_row) => {
    (some(was), some(now)) = (old_row, new_row) else return true
    side = was.side_of(user_id) else return false
    was_offered = was.draw_offered_by == side.other()
    if now.draw_offered_by == side.other() and not was_offered { return false }
    match now.outcome {
      none | some(:stuck(_)) => true
      some(:resigned(loser)) => loser == side
      some(:drawn) => was_offered
      some(:draw_claimed(ground)) => rules_of(before, was) is some(rules)
        and draws.ground(rules, before.record_of(id), was.position) == ground
      some(:timed_out(loser)) =>
        loser == was.position.turn and side != loser and clocks.has_run_out(before, was, time)
      some(:called_off) => side != was.position.turn
        and time >= was.since + 24h * 30
        and time >= clocks.patience_ends(before, was)
    }
  })
}

// Whether a move has been made, or the game has ended.
pub fn has_moved_on(was: Game, now: Game) -> Bool {
  now.position.ply != was.position.ply or now.outcome is not none
}

fn offers_lapse(before: State, after: State) -> Bool {
  after.games.all_changes(before.games, (_, old_row, new_row) => {
    (some(was), some(now)) = (old_row, new_row) else return true
    now.draw_offered_by is none or not has_moved_on(was, now)
  })
}
