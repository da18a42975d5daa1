// A player's stored replies, while they wait for an answer. turns.stet takes those that come with a
// move, and plays them.
import calls
import server/backend { User }
import ../share/game { Plan }
import ./access
import ./state { State }

export mutation add(user: User, edit db: State, id: Text, ply: Int, plan: Plan) {
  current = access.game_to_wait_in(db, user, id, ply)
  var envelope = access.own_envelope(db, user, id)
  envelope.add(db.design_of(current.rulebook_id).rules, current.position, plan)
  db.put_envelope(id, envelope.sealed_for(user.id))
}

export mutation take_back(user: User, edit db: State, id: Text, ply: Int, plan: Plan) {
  _ = access.game_to_wait_in(db, user, id, ply)
  var envelope = access.own_envelope(db, user, id)
  index = envelope.replies.find_where(reply => reply.plan == plan)
    else fail calls.invalid("You've already taken that reply back.")
  _ = envelope.replies.remove(index)
  db.put_envelope(id, envelope.sealed_for(user.id))
}
