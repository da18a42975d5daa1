// A proof that a stored reply stays hidden. Nothing calls it.
import calls { CallError }
import error { Error }
import server/backend { User }
import ./games
import ./state { State }

type Response<T> = given(T) | refused(CallError) | failed(Error)

fn response<T: Owned>(call: fn() -> T fails CallError | Error) -> Response<T> {
  value = call() catch failure {
    return match failure {
      CallError(refusal) => :refused(refusal)
      Error(fault) => :failed(fault)
    }
  }

  :given(value)
}

// `games.get` is the only query that opens an envelope. Whichever game the user asks it for, they
// get the same response with someone else's envelope as without it.
pub fn a_game_looks_the_same(
  edit db: State,
  user: User,
  asked_id: Text,
  id: Text,
) -> ProofOnly<Bool> fails nothing {
  claim result

  if db.envelopes.get(id)?.owner == user.id { return proof_only(true) }
  with_replies = response(() => games.get(user, db, asked_id))
  db.envelopes.remove(id)
  without = response(() => games.get(user, db, asked_id))
  proof_only(identical(with_replies, without))
}
