// Proofs that a stored reply stays hidden. Nothing calls them.
import calls { CallError }
import error { Error }
import server/backend { Now, Tx, User }
import ../share/board { Move }
import ../share/game { Note, Plan }
import ./archive
import ./challenges
import ./games
import ./leave
import ./rulebooks
import ./state { State }
import ./turns

type Response<T> = given(T) | refused(CallError) | failed(Error)

fn response<T: Owned>(call: fn() -> T fails CallError | Error) -> Response<T> {
  value = call() catch failure {
    return match failure {
      CallError(refusal) => :refused(refusal)
      Error(fault) => :failed(fault)
    }
  }

  :given(value)
}

// `games.get` is the only query that opens an envelope. Whichever game the user asks it for, they
// get the same response with someone else's envelope as without it.
pub fn a_game_looks_the_same(
  edit db: State,
  user: User,
  now: Now,
  asked_id: Text,
  id: Text,
) -> ProofOnly<Bool> fails nothing {
  claim result

  if db.envelope_table().get(id)?.owner == user.id { return proof_only(true) }
  with_replies = response(() => games.get(user, db, now, asked_id))
  db.remove_envelope(id)
  without = response(() => games.get(user, db, now, asked_id))
  proof_only(identical(with_replies, without))
}

// All the rows that a member is shown in lists, in their order.
data Lists {
  playing: List<games.Game>,
  latest_results: List<games.Game>,
  waiting: List<challenges.Challenge>,
  library: List<rulebooks.Rulebook>,
  finished: List<archive.Entry>,
  standings: List<archive.Tally>,
  own_leave: leave.Leave,
}

fn lists(user: User, db: State, now: Now) -> Lists {
  Lists {
    playing: games.mine(user, db, now),
    latest_results: games.my_latest_results(user, db),
    waiting: challenges.list(user, db),
    library: rulebooks.list(user, db),
    finished: archive.list(user, db),
    standings: archive.tallies(user, db),
    own_leave: leave.mine(user, db, now),
  }
}

// This holds however a query gets at the envelopes, so it doesn't rest on the claims in main.stet.
pub fn the_lists_look_the_same(edit db: State, user: User, now: Now, id: Text) -> ProofOnly<Bool>
    fails nothing {
  claim result

  if db.envelope_table().get(id)?.owner == user.id { return proof_only(true) }
  with_replies = response(() => lists(user, db, now))
  db.remove_envelope(id)
  without = response(() => lists(user, db, now))
  proof_only(identical(with_replies, without))
}

pub data Sending { id: Text, ply: Int, move: Move, note: Note }

// Sends the same move at the same time in two copies of the club. In the second, the opponent has
// left no replies and the player leaves none. Unless a reply is played, all else ends up the same.
pub fn a_move_looks_the_same(
  edit db: State,
  user: User,
  edit tx: Tx,
  edit bare_tx: Tx,
  sent: Sending,
  plans: List<Plan>,
  asked: (Text, Int),
) -> ProofOnly<Bool> fails nothing {
  claim result

  if tx.now != bare_tx.now { return proof_only(true) }
  Sending { id, ply, move, note } = sent
  var bare = copy db

  // allow(lost-edit): the copy is only for comparing.
  bare.remove_envelope(id)
  turns.send(user, edit db, edit tx, id, ply, move, note, plans) catch _ { return proof_only(true) }
  turns.send(user, edit bare, edit bare_tx, id, ply, move, note, []) catch _ {
    return proof_only(false)
  }

  if db.games.get(id)?.position.ply != ply + 1 { return proof_only(true) }
  proof_only(
    identical(db.games.row(asked.0), bare.games.row(asked.0))
      and identical(db.reminders.row(asked.0), bare.reminders.row(asked.0))
      and identical(db.turns.row(asked), bare.turns.row(asked))
      and identical(db.active_at(asked.0), bare.active_at(asked.0))
      and identical(db.names, bare.names)
      and identical(db.wants_mail, bare.wants_mail)
      and identical(db.rulebooks, bare.rulebooks)
      and identical(db.challenges, bare.challenges)
      and identical(db.absences, bare.absences)
      and identical(db.outages, bare.outages)
      and identical(db.last_up, bare.last_up)
  )
}
