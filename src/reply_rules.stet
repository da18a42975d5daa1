// The rules for stored replies. `keep_all` lists them, but for one that `State.rules` names itself.
// The functions after it say whether a change has kept one.
import server/private_rows { Private }
import server/saved_state { Tx }
import ../share/moves
import ./envelope { Envelope, Reply }
import ./play_rules { has_moved_on, rules_of }
import ./state { State }

pub fn keep_all(before: State, after: State, edit tx: Tx) {
  by_author =
    tx.keeps_rule("only its author writes a reply", replies_are_own(before, after, tx.user_id))
  proved require by_author

  do_fit = tx.keeps_rule(
    "a reply is written for the very next answer",
    replies_fit(before, after, tx.user_id),
  )
  proved require do_fit

  are_dropped = tx.keeps_rule(
    "replies are thrown away when their game moves on",
    spent_replies_are_dropped(before, after, tx.user_id),
  )
  proved require are_dropped

  are_played = tx.keeps_rule("a reply that's due is played", due_replies_are_played(before, after))
  proved require are_played

  is_traceless =
    tx.keeps_rule("a reply leaves no trace in other rows", replies_leave_no_trace(before, after))
  proved require is_traceless
}

fn moved_on(before: State, after: State, id: Str) -> Bool {
  before.games.get(id) is some(was) and after.games.get(id) is some(now) and has_moved_on(was, now)
}

pub fn replies_are_own(before: State, after: State, user_id: Str) -> Bool {
  after.envelope_table().all_changes(before.envelope_table(), (_, _, new_row) => {
    new_row is none or new_row?.owner == user_id
  })
}

// Only their author can take them away before the answer comes or the game ends.
pub fn replies_are_kept(before: State, after: State, user_id: Str) -> Bool {
  after.envelope_table().all_changes(before.envelope_table(), (id, old_row, _) => {
    old_row is none or old_row?.owner == user_id or moved_on(before, after, id)
  })
}

// Each new reply is a legal one, written for the position after an answer that can be given next.
pub fn replies_fit(before: State, after: State, user_id: Str) -> Bool {
  after.envelope_table().all_changes(before.envelope_table(), (id, old_row, new_row) => {
    (kept, replies) = (left_by(user_id, old_row), left_by(user_id, new_row))
    if after.games.get(id) is some(played) and rules_of(before, played) is some(rules) {
      replies.all(reply => kept.has(reply) or reply.fits(rules, played.position))
    } else {
      replies.all(reply => kept.has(reply))
    }
  })
}

fn left_by(user_id: Str, row: Private<Envelope>?) -> List<Reply> {
  sealed = row else return []
  sealed.read(private_rows.read_as(user_id))?.replies else []
}

// All that can be left is what came with the move.
pub fn spent_replies_are_dropped(before: State, after: State, user_id: Str) -> Bool {
  after.games.all_changes(before.games, (id, _, _) => {
    // This comes first, or an opponent could time the envelope's fetch by offering draws.
    if not moved_on(before, after, id) { return true }
    sealed = after.envelope_table().get(id) else return true
    sealed.owner == user_id
  })
}

// No change leaves a game standing in a position that has a reply. `moves_are_own` says what's
// played there.
pub fn due_replies_are_played(before: State, after: State) -> Bool {
  after.games.all_changes(before.games, (id, old_row, new_row) => {
    (some(was), some(now)) = (old_row, new_row) else return true
    if now.position.ply != was.position.ply + 1 { return true }
    sealed = before.envelope_table().get(id) else return true
    envelope = sealed.read(private_rows.read_as(was.player(now.position.turn))) else return true
    rules = rules_of(before, was) else return false
    due = envelope.replies.first_where(reply => reply.written_for == now.position) else return true
    not moves.is_legal(rules, now.position, due.plan.reply)
  })
}

// Adding a reply or taking one back changes no other row, since someone else might be sent that.
pub fn replies_leave_no_trace(before: State, after: State) -> Bool {
  after.envelope_table()
      .all_changes(before.envelope_table(), (id, _, _) => moved_on(before, after, id))
    or after.looks_unchanged(before)
}
